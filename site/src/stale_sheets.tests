// Any change that makes the crew's sheet wrong says to print it again.
import test_tabs { BrowserTab, wait }
import ./page_helpers {
  changed, edit_row, enter_girder, gantry_line, notice, open_project, plain_line, read_order,
}
import ./rules/records { Records }
import ./words

with test_tabs

// Reads the notice, and waits for it to go.
fn take_notice(tab: BrowserTab) -> Text {
  said = notice(tab)
  wait(15s)
  expect notice(tab) == ""
  said
}

fn three_spans() -> Records { plain_line([32_600, 32_600, 32_600], [1, 2, 3]) }

test "a girder that fits nowhere changes no released row without a word" {
  var records = gantry_line(days: [0, 1, 2, 3])
  for at, error in [15, -20, -10, 0, -20] { records.piers[at].chainage += error }
  for at, error in [-5, 15, 30, -30] { records.girders["G{at + 1}"].length += error }
  tab = open_project(records)
  tab.click("Span P0–P1")
  tab.click("Record as erected…")
  tab.click("Record for good")
  before = read_order(tab)
  expect before.map(row => "{row.words().list()[1]}") == ["G3", "G2", "G1"]

  enter_girder(tab, "N1", 24_600)
  after = read_order(tab)
  stale = before.filter(row => not after.has(row)).map(row => "{row.cut(' ').0}")
  expect notice(tab) == if stale.is_empty() { "" } else { changed(words.listed(stale)) }
}

test "a new length names the spans that it shifts, and so do Undo and Redo" {
  tab = open_project(three_spans())
  if each(true, false) {
    edit_row(tab, "Girders", "G2", "Length", "32624")
  } else {
    tab.click("Girders")
    tab.click("Import…")
    tab.paste("Rows", "G2,,32624")
    tab.click("Import these")
  }

  expect read_order(tab) == ["P0–P1 G1 2 mm back", "P1–P2 G2 centred", "P2–P3 G3 2 mm ahead"]
  expect take_notice(tab) == changed("P0–P1 and P2–P3")
  for button in ["Undo", "Redo", "Undo"] {
    tab.click(button)
    expect take_notice(tab) == changed("P0–P1 and P2–P3")
  }

  enter_girder(tab, "N1", 32_600)
  expect read_order(tab) == ["P0–P1 G1 centred", "P1–P2 G2 centred", "P2–P3 G3 centred"]
  expect notice(tab) == ""
}
