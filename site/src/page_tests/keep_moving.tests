// A gantry that would stop at an empty span takes a girder from further along its run.
import test_tabs
import ../rules/records { Records }
import ../rules/run { Run }
import ./helpers/actions { open_project, pin, redate }
import ./helpers/lines { add_girder, gantry_line, in_days }
import ./helpers/readings { joined, read_order }

with test_tabs

fn line_with_short_second() -> Records {
  var records = gantry_line()
  records.girders["G2"].length = 32_550
  records
}

test "the later girders come forward, so that it's the last span that's held" {
  tab = open_project(line_with_short_second())
  expect read_order(tab) == [
    "P0–P1 G1 centred", "P1–P2 G3 centred", "P2–P3 G4 centred", "P3–P4 G5 centred", "P4–P5 HOLD",
  ]
  expect joined(tab, ".topic-hold li").contains("It needs a 32 m box of 32,570 to 32,630 mm")
}

test "a pinned girder doesn't come forward" {
  var records = line_with_short_second()
  records.spans[4].decision = :pinned("G5", 0)
  expect read_order(open_project(records))
    == ["P0–P1 G1 centred", "P1–P2 G3 centred", "P2–P3 G4 centred", "P3–P4 HOLD", "P4–P5 WAIT"]
}

test "with no run, no girder comes forward" {
  expect read_order(open_project(Records { ..line_with_short_second(), runs: [] })) == [
    "P0–P1 G1 centred", "P1–P2 HOLD", "P2–P3 G3 centred", "P3–P4 G4 centred", "P4–P5 G5 centred",
  ]
}

test "later suggestions are cleared to make room where the gantry starts" {
  var records = gantry_line(days: [3, 2, 1])
  records.runs = [Run { name: "West", first: 3, last: 0, per_day: 2 }]
  for mark in ["G2", "G3"] { records.girders[mark].length = 32_630 }
  expect read_order(open_project(records))
    == ["P2–P3 G3 centred", "P1–P2 G1 5 mm back", "P0–P1 HOLD"]
  expect read_order(open_project(Records { ..records, runs: [] }))[0] == "P2–P3 HOLD"
}

test "on one date, a spare goes where the gantry comes first, and not to the lower chainage" {
  var records = gantry_line(days: [1, 1, 1])
  records.runs = [Run { name: "West", first: 3, last: 0, per_day: 2 }]
  for mark in ["G1", "G3"] { records.girders[mark].length = 32_550 }
  add_girder(edit records, "S1", 32_600)
  expect read_order(open_project(records)) == ["P2–P3 S1 centred", "P1–P2 G2 centred", "P0–P1 HOLD"]
}

// P0–P1 is in no run, is due first, and has no girder either.
test "an earlier span in no run gets a spare, but not a girder that has come forward" {
  var records = gantry_line(days: [1, 2, 3, 4])
  records.runs[0].first = 1
  for mark in ["G1", "G2"] { records.girders[mark].length = 32_550 }
  has_spare = each(false, true)
  if has_spare { add_girder(edit records, "S1", 32_600) }
  order: List<Text> = [
    if has_spare { "P0–P1 S1 centred" } else { "P0–P1 HOLD" },
    "P1–P2 G3 centred",
    "P2–P3 G4 centred",
    "P3–P4 HOLD",
  ]
  tab = open_project(records)
  expect read_order(tab) == order
  pin(tab, "P1–P2")
  expect read_order(tab) == order
}

test "a spare that a gantry had goes to a span in no run, once that's due first" {
  var records = gantry_line(days: [9, 2, 3])
  records.runs[0].first = 1
  for mark in ["G1", "G2"] { records.girders[mark].length = 32_550 }
  add_girder(edit records, "S1", 32_600)
  tab = open_project(records)
  expect read_order(tab) == ["P1–P2 S1 centred", "P2–P3 G3 centred", "P0–P1 HOLD"]
  pin(tab, "P2–P3")
  tab.click("Unpin")
  redate(tab, "P0–P1", 1)
  expect read_order(tab) == ["P0–P1 S1 centred", "P1–P2 G3 centred", "P2–P3 HOLD"]
}

test "no girder comes forward to a span that the gantry can't reach anyway" {
  var records = gantry_line()
  records.girders["G4"].length = 32_550
  records.spans[0].date = in_days(3)
  expect read_order(open_project(records))[3..] == ["P3–P4 HOLD", "P4–P5 WAIT"]
}
