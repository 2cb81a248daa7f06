.columns { column-gap: 3rem }
#let-through h3 { color: var(--fail) }
#held-back h3 { color: var(--pass) }
small { margin-top: 0.25rem }

/* A long list scrolls, so that the table below stays within reach. */
@media screen {
  .list { max-height: 28rem; overflow-y: auto }
}
