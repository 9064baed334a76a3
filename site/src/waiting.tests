// Where a gantry stops, and what the page says of the spans that wait for it.
import csv
import test_tabs { css }
import ./page_helpers {
  add_girder, gantry_line, in_days, joined, line_with_long_span, open_project, order_rows,
  read_order,
}
import ./rules/run { Run }

with test_tabs

test "one day's rows go by rising chainage, except that a run's go in its direction" {
  var records = gantry_line(days: [1, 1, 1, 1, 1])
  records.runs = [Run { name: "West", first: 4, last: 0, per_day: 2 }]
  expect read_order(open_project(records)) == [
    "P3–P4 G4 centred", "P2–P3 G3 centred", "P1–P2 G2 centred", "P0–P1 G1 centred",
    "P4–P5 G5 centred",
  ]
}

test "the spans beyond a hold wait, until a spare fills it" {
  var records = line_with_long_span()
  tab = open_project(records)
  expect read_order(tab)
    == ["P0–P1 G1 centred", "P1–P2 G2 centred", "P2–P3 HOLD", "P3–P4 WAIT", "P4–P5 WAIT"]
  expect joined(tab, ".tally") == "2 to erect, 1 on hold, 2 waiting, 0 already erected"
  expect joined(tab, ".notes li").contains("It needs a 32 m box of 32,630 to 32,690 mm")
  expect order_rows(tab)[3][3..10].join("|") == "WAIT||||||Waiting"
  tab.click("Download CSV")
  expect csv.rows(tab.downloads()[0].text(), ',')[4][..12].join("|")
    == "4|{in_days(4)}|P3–P4|WAIT|Waiting|||||||"

  add_girder(edit records, "S1", 32_660)
  records.girders["S1"].ready = in_days(0)
  expect read_order(open_project(records)) == [
    "P0–P1 G1 centred", "P1–P2 G2 centred", "P2–P3 S1 centred", "P3–P4 G4 centred",
    "P4–P5 G5 centred",
  ]
}

test "a gantry stops at a span that's dated earlier than the one before it" {
  tab = open_project(gantry_line(days: [1, 2, 4, 3, 5]))
  expect read_order(tab)
    == ["P0–P1 G1 centred", "P1–P2 G2 centred", "P3–P4 WAIT", "P2–P3 G3 centred", "P4–P5 WAIT"]
  expect order_rows(tab)[3][8] == "100 / open"
  expect joined(tab, ".tally") == "3 to erect, 0 on hold, 2 waiting, 0 already erected"
}
