// The links between a customer's screens.

pub type Section = cutoffs | tolerances | lots

pub view CustomerNav(id: Str, current: Section) {
  <nav aria-label="This customer">
    <a href="/customers/{id}" aria-current={if current is :cutoffs { "page" }}>
      "Cutoffs"
    </a>
    <a href="/customers/{id}/tolerances" aria-current={if current is :tolerances { "page" }}>
      "Tolerances"
    </a>
    <a href="/customers/{id}/lots" aria-current={if current is :lots { "page" }}>
      "Lots"
    </a>
  </nav>
}
