// An inspector's screen, with their company's samples to judge.
import drafts
import text_search
import extra/data_table/pagination { Pagination }
import widgets/tabs
import ../../share/spelling { tidy }
import ../../src/inspection { Entry, Worklist }
import ./cloth_card { ClothCard }
import ./layout { Empty }

table Pile | label: Str {
  waiting  | "To judge"
  again    | "Look again"
  judged   | "Judged"
}

fn pile_of(entry: Entry) -> Pile {
  if entry.cloth.mark is none { return :waiting }
  if entry.differences.is_empty() { :judged } else { :again }
}

fn is_match(entry: Entry, search: Str) -> Bool {
  label = entry.cloth.label
  text_search.contains(tidy("{label.code} {label.shade} {label.fabric}"), tidy(search))
}

pub view InspectorHome(worklist: Worklist) {
  var pile = Pile.waiting
  var search = ""

  // A card stays put once it's been pressed, or a double click would judge the one that followed.
  // A correction still moves it.
  var pressed = Set<Text>()

  // A search looks in every pile, since whoever holds the cloth may not know which it's in.
  live shown = worklist.entries.filter(entry => {
    if not @search.is_blank() { return is_match(entry, @search) }
    pile_of(entry) == @pile or (@pressed.has(entry.cloth.id) and pile_of(entry) != :again)
  })

  fn size_of(counted: Pile) -> Int { worklist.entries.count(entry => pile_of(entry) == counted) }

  fn open(chosen: Pile) { (@pile, @search, @pressed) = (chosen, "", Set<Text>()) }

  <title>"Samples for {worklist.company}"</title>
  <header>
    <hgroup>
      <h1>"Samples for {worklist.company}"</h1>
      <p>"Judge the real cloth against its target. The colors here only help you to find it."</p>
    </hgroup>
    <input
      type="search"
      aria-label="Find a sample"
      placeholder="Find by code or shade"
      value={edit @search}
    />
  </header>
  <drafts.UnsavedDrafts/>
  <tabs.Tabs
    id="piles"
    aria-label="Samples"
    items={Pile.all}
    selected={@pile}
    on.select={open(value)}
  >
    view label(tab) { "{tab.label} ({size_of(tab)})" }
  </tabs.Tabs>
  <tabs.Panel id="piles">
    if not @shown.is_empty() {
      <Cards entries={@shown} key={(@pile, @search)} on.press={_ = @pressed.add(value)}/>
    } else if not @search.is_blank() {
      <Empty title="No sample matches">"Check the code on the cloth."</Empty>
    } else if @pile is :waiting {
      <Empty title="Nothing to judge">"Samples appear here as the lab records them."</Empty>
    } else if @pile is :again {
      <Empty title="Nothing to look at again">
        "A sample appears here if the lab corrects its shade, fabric or color family after your verdict."
      </Empty>
    } else if size_of(:again) > 0 {
      <Empty title="Your verdicts need another look">"They're under Look again."</Empty>
    } else {
      <Empty title="No verdicts yet">"You can change yours here once you've given them."</Empty>
    }
  </tabs.Panel>
}

const cards_per_page = 24

view Cards(entries: List<Entry>, on.press: Text) {
  var chosen_page = 1
  live page_count = max(1, entries.size.ceil_div(cards_per_page))
  live page = @chosen_page.clamp(1, @page_count)

  <div class="stack">
    <ul class="cards">
      for i, entry in entries if i / cards_per_page + 1 == @page key entry.cloth.id {
        <ClothCard entry={entry} on.press={on.press(entry.cloth.id)}/>
      }
    </ul>
    if @page_count > 1 {
      <Pagination page={@page} page_count={@page_count} on.change={@chosen_page = value}/>
    }
  </div>
}
