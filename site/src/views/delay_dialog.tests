import test_tabs { BrowserTab, css, role }
import ../page_tests/helpers/actions { open_project, start_delay }
import ../page_tests/helpers/lines { gantry_line, in_days }
import ../page_tests/helpers/readings { joined, read_order, view_order }
import ../rules/run { DailyNumber }

with test_tabs

const as_intended: List<Text> = [
  "P0–P1 G1 centred", "P1–P2 G2 centred", "P2–P3 G3 centred", "P3–P4 G4 centred",
  "P4–P5 G5 centred",
]

fn is_due_in(tab: BrowserTab, days: [Int]) -> Bool {
  view_order(tab).map(row => row.date) == days.map(it => "{in_days(it)}")
}

fn line_with_late_girders(per_day: DailyNumber) -> Records {
  var records = gantry_line(days: [1, 1, 2, 2, 9])
  records.runs[0].per_day = per_day
  for mark in ["G2", "G3", "G4", "G5"] { records.girders[mark].ready = in_days(3) }
  records
}

test "a delay offers the late girder's date, shows the new dates, and is undone in one step" {
  tab = open_project(line_with_late_girders(2))
  expect read_order(tab)[1..] == ["P1–P2 HOLD", "P2–P3 HOLD", "P3–P4 HOLD", "P4–P5 WAIT"]
  start_delay(tab, "P1–P2")
  expect tab.value("New date") == "{in_days(3)}" and tab.is_visible("G2 is ready on {in_days(3)}.")
  expect tab.texts(css(".new-dates li")) == [
    "P1–P2 moves from {in_days(1)} to {in_days(3)}.",
    "P2–P3 moves from {in_days(2)} to {in_days(3)}.",
    "P3–P4 moves from {in_days(2)} to {in_days(4)}.",
  ]
  tab.click("Delay")
  expect is_due_in(tab, [1, 3, 3, 4, 9]) and read_order(tab) == as_intended
  tab.click("Undo")
  expect is_due_in(tab, [1, 1, 2, 2, 9]) and tab.is_disabled("Undo")
}

test "at one girder a day, each later span takes a day of its own" {
  tab = open_project(line_with_late_girders(1))
  start_delay(tab, "P1–P2")
  tab.click("Delay")
  expect is_due_in(tab, [1, 3, 4, 5, 9])
}

test "a delay to the span's own date or an earlier one is refused" {
  tab = open_project(line_with_late_girders(2))
  start_delay(tab, "P1–P2")
  tab.type("New date", "{in_days(each(1, 0))}")
  tab.click("Delay")
  expect tab.has_text(role(:alert), "a delay has to be to a later date")
  tab.click("Cancel")
  expect is_due_in(tab, [1, 1, 2, 2, 9]) and tab.is_disabled("Undo")
}

test "delaying a span that's dated too early releases the rest, and moves no other date" {
  tab = open_project(gantry_line(days: [1, 2, 4, 3, 5]))
  start_delay(tab, "P3–P4")
  expect joined(tab, ".new-dates li") == "P3–P4 moves from {in_days(3)} to {in_days(4)}."
  tab.click("Delay")
  expect is_due_in(tab, [1, 2, 4, 4, 5]) and read_order(tab) == as_intended
}

test "a span that has another girder is offered the date of its late intended one" {
  var records = gantry_line()
  records.girders["G2"].ready = in_days(4)
  tab = open_project(records)
  start_delay(tab, "P1–P2")
  expect joined(tab, ".verdict .trouble") == "G2 isn't ready until {in_days(4)}."
  expect tab.value("New date") == "{in_days(4)}"
}

test "only a span that's left in a run can be delayed" {
  var records = gantry_line()
  records.runs[0].last = 4
  records.spans[0].decision = :erected("G1", 1_000_050)
  tab = open_project(records)
  tab.click(each("Span P0–P1", "Span P4–P5"))
  expect not tab.is_visible("Delay…")
}
