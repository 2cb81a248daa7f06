// Working the page as a person does, and reading it back.
import csv
import test_tabs { BrowserTab, css, wait }
import server/scenarios { TestClient }
import ./bench { Bench }

// ## Any screen

// Gives each row of a table as "cell | cell".
pub fn table_rows(tab: BrowserTab, table: Str) -> List<Text> {
  cells = tab.texts(css("{table} tbody tr > *"))
  cells.chunks(tab.count(css("{table} thead th"))).map(row => row.join(" | "))
}

pub fn click_beside_dialog(tab: BrowserTab) {
  tab.point_at(css("dialog[open]"), -50.0, -20.0)
  tab.pointer_down()
  tab.pointer_up()
}

// ## A customer's screen

// Gives the cutoff and its agreement, and then how many samples are decided and left out.
pub fn figures(tab: BrowserTab) -> Text { tab.texts(css(".stats dt + dd")).join(" | ") }

// Downloads the spreadsheet, and gives its rows, with the headings first.
pub fn download_sheet(tab: BrowserTab) -> List<List<Text>> {
  tab.click("More")
  tab.click("Download as CSV")
  csv.rows(tab.downloads()[0].text(), ',')
}

// ## The forms that stay open for a run

// Presses each key wherever the focus is, as in "S 3 tab".
pub fn press_keys(tab: BrowserTab, keys: Str) {
  for key in keys.words() { tab.press(key) }
}

// Sends a form with Enter, and presses those keys during the 0.3 s that its save takes.
pub fn send_slowly(tab: BrowserTab, early_keys: Str) {
  tab.set_network(:late_request(300ms))
  tab.press_in("Reading (ΔE)", "enter")
  press_keys(tab, early_keys)
  wait(5s)
}

// Whether a notice says that this typing was left out.
pub fn was_left_out(tab: BrowserTab, typed: Str) -> Bool {
  tab.screen().contains("didn't take what you typed: “{typed}”")
}

fn choose_family(tab: BrowserTab, label: Str) { tab.click(css(".hues label", text: label)) }

// ## The sample form

pub fn open_sample_form(bench: Bench) -> BrowserTab {
  tab = bench.open_report()
  tab.click("Record samples")
  tab
}

const sample_fields: [Str] = [
  "Code on the cloth", "Reading (ΔE)", "Target shade", "Fabric (optional)",
]

// Takes an entry such as "S1|0.4|Navy|Twill|Blue". With a blank family, it chooses none.
pub fn fill_sample(tab: BrowserTab, entry: Str) {
  parts = entry.split('|').list()
  for i, field in sample_fields { tab.type(field, parts[i]) }
  if not parts[4].is_empty() { choose_family(tab, parts[4]) }
}

// Gives it as `fill_sample` takes it.
pub fn sample_in_form(tab: BrowserTab) -> Text {
  family = tab.texts(css(".hues label:has(:checked)")).join("")
  "{sample_fields.map(field => tab.value(field)).join("|")}|{family}"
}

// ## The lot form

pub fn open_lots(bench: Bench) -> BrowserTab {
  tab = bench.open_report()
  tab.click("Lots")
  tab
}

pub fn open_lot_form(bench: Bench) -> BrowserTab {
  tab = open_lots(bench)
  tab.click("Check a lot")
  tab
}

pub fn fill_lot(tab: BrowserTab, code: Str, family: Str?, reading: Str) {
  tab.type("Lot code", code)
  tab.type("Reading (ΔE)", reading)
  if family is some(label) { choose_family(tab, label) }
}

// Gives its parts, or nothing once it has shrunk to a line.
pub fn large_answer(tab: BrowserTab) -> List<Text> { tab.texts(css(".answer > *")) }

// Gives the plain line that takes the large answer's place.
pub fn last_check(tab: BrowserTab) -> Text { tab.texts(css("#last-check")).join("") }

pub fn is_colored(tab: BrowserTab) -> Bool { tab.is_visible(css("dialog :is(.ship, .hold)")) }

// ## An inspector's piles

// Gives their counts as "1, 0, 3".
pub fn counts(inspector: TestClient) -> Text {
  tab = inspector.open_tab("/")
  found = tab.texts(css("[role=tab]")).map(label => label.cut('(').1?.replace(")", "") else "?")
  tab.close()
  found.join(", ")
}

pub fn open_pile(inspector: TestClient, pile: Str) -> BrowserTab {
  tab = inspector.open_tab("/")
  tab.click(pile)
  tab
}

// Gives each card's code, then its differences, its verdict and its remark.
pub fn cards(tab: BrowserTab) -> Text {
  tab.texts(css(".cloth :is(h2, .notice p, [aria-pressed=true], .remark)")).join(" | ")
}
