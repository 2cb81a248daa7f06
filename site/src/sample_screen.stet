// One sample as the lab sees it, with each inspector's verdict.
import avatar { Avatar }
import icons { Icon }
import locale
import router
import widgets/dialog
import ../../src/samples { Opinion, SamplePage }
import ./decision { held_until_refused }
import ./layout { Empty, Shell }
import ./sample_forms { CorrectDialog }
import ./sample_parts { Swatch, tally_text }

view SampleScreen(id: Text) at "/samples/{id}" in Shell {
  live page = await Server.samples.one(id)
  live details = @page.sample.details
  live deletion = held_until_refused(@page.sample)
  var is_correcting = false

  fn delete() {
    question = "Delete {@details.code}?"
    detail = "Its reading and any verdicts go with it, and can't be brought back."
    if await dialog.confirm(question, detail: detail, accept: "Delete it", is_destructive: true) {
      await @deletion.send(seen => await Server.samples.delete(seen))
      router.replace("/customers/{@page.customer.id}")
    }
  }

  <title>{@details.code}</title>
  <main class="flow">
    <a class="back" href="/customers/{@page.customer.id}">
      <Icon name={icons.arrow_left}/>{@page.customer.name}
    </a>
    <header>
      <Swatch hue={@details.hue}/>
      <hgroup>
        <h1>{@details.code}</h1>
        <p>
          {@details.shade}
          if not @details.fabric.is_blank() { " · {@details.fabric}" }
        </p>
      </hgroup>
      <button on.click={@is_correcting = true}><Icon name={icons.pencil}/>"Correct"</button>
      if @page.may_delete {
        <button class="ghost" on.click={await delete()}><Icon name={icons.trash}/>"Delete"</button>
      }
    </header>
    if @is_correcting {
      <CorrectDialog
        sample={@page.sample}
        on.save={@deletion.allow_for(sample => { sample.details = value })}
        on.close={@is_correcting = false}
      />
    }
    <Facts page={@page}/>
    <section id="verdicts">
      <h2>"Verdicts"</h2>
      if @page.opinions.is_empty() {
        <Empty title="No verdicts yet">"It's on the list for this customer's inspectors."</Empty>
      }
      <ul class="list">
        for opinion in @page.opinions { <OpinionRow opinion={opinion}/> }
      </ul>
    </section>
  </main>
}

view Facts(page: SamplePage) {
  live sample = page.sample

  <dl class="stats">
    <div>
      <dt>"The instrument"</dt><dd>"ΔE {@sample.details.reading}"</dd><dd>"From the target"</dd>
    </div>
    <div>
      <dt>"The eye"</dt><dd>{@sample.tally.outcome()}</dd><dd>{tally_text(@sample.tally)}</dd>
    </div>
    <div>
      <dt>"Recorded"</dt>
      <dd>{locale.moment_date(@sample.recorded_at)}</dd>
      <dd>"By {page.recorded_by}"</dd>
    </div>
  </dl>
}

view OpinionRow(opinion: Opinion) {
  <li>
    <Avatar name={opinion.name}/>
    <div>
      <strong>{opinion.name}</strong>
      if not opinion.remark.is_blank() { <p>"“{opinion.remark}”"</p> }
      <small>{locale.date_time(opinion.given_at)}</small>
    </div>
    <span class="badge {opinion.mark.name}">{opinion.mark.label}</span>
  </li>
}
