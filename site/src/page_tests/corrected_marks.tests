// What becomes of the spans' intended girders when a mark is corrected.
import test_tabs { BrowserTab }
import ./helpers/actions { edit_row, enter_girder, open_project }
import ./helpers/lines { plain_line }
import ./helpers/readings { read_order, table_row }

with test_tabs

fn intended(tab: BrowserTab) -> List<Text> {
  tab.click("Spans")
  ["P0–P1", "P1–P2", "P2–P3"].map(span => "{table_row(tab, span).split('|').list()[4]}")
}

test "a girder that was entered under another span's mark goes to its own once that's corrected" {
  tab = open_project(plain_line([32_600], [1, 2, 3]))
  enter_girder(tab, "G2", 32_604)
  edit_row(tab, "Girders", "G2", "Mark", "G3")
  expect intended(tab) == ["G1", "G2", "G3"]
  enter_girder(tab, "G2", 32_598)
  expect read_order(tab) == ["P0–P1 G1 centred", "P1–P2 G2 centred", "P2–P3 G3 centred"]

  edit_row(tab, "Girders", "G1", "Mark", "G1A")
  expect intended(tab) == ["G1A", "G2", "G3"]
}
