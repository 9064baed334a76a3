// A casting yard's whole section of line, entered as an engineer would.
import random
import test_tabs { BrowserTab, css, open_tab, wait }
import ../notation
import ../rules/run { Run }
import ./helpers/actions { enter_girder, open_project, paste, record_as_planned }
import ./helpers/lines { gantry_line, in_days }
import ./helpers/readings { joined, notice, order_rows, print_again, view_order }

const span_count = 600

// Two spans go up each day. One girder in twenty is badly out, and one in twenty is late.
fn enter_long_line(tab: BrowserTab) {
  var rng = random.new(7)
  var piers = List<Text>(), spans = List<Text>(), girders = List<Text>()
  for at in 0..=span_count {
    piers.push("{at}#,,{notation.chainage(200_000_000 + at * 32_700 + rng.below(13) - 6)}")
    if at == span_count { break }
    error = if rng.below(20) == 0 { rng.below(91) - 45 } else { rng.below(25) - 12 }
    lead = if rng.below(20) == 0 { -5 } else { 30 }
    spans.push("{at}#,32 m box,{in_days(at / 2)},QS-32-{at.zero_pad(4)}")
    girders.push("QS-32-{at.zero_pad(4)},32 m box,{32_600 + error},{in_days(at / 2 - lead)}")
  }

  tab.click("New")
  paste(tab, "Piers", piers)
  paste(tab, "Girders", girders)
  paste(tab, "Spans", spans)
  tab.click("Plan")
}

test "600 spans are planned, pinned and put in order" with test_tabs {
  set_time_limit(2m)
  tab = open_tab("/")
  enter_long_line(tab)
  expect tab.count(css(".joint.bad")) == 0
  tab.click("Shift 1 mm ahead")
  tab.click("Cancel")
  tab.click("Pin all suggestions")
  marks = view_order(tab).map(row => row.girder).filter(mark => mark != "HOLD")
  expect Set.of(marks).size == marks.size
  expect joined(tab, ".tally") == "597 to erect, 3 on hold, 0 already erected"
}

test "a gantry along 600 spans gets past their holds, and its first span is delayed"
    with test_tabs {
  set_time_limit(2m)
  tab = open_tab("/")
  enter_long_line(tab)
  tab.click("Runs")
  tab.click("Add runs")
  for (field, text) in [
    ("Name", "East"), ("Girders a day", "1"), ("First pier", "0#"), ("Last pier", "600#"),
  ] {
    tab.type(field, text)
  }

  tab.click("Add")
  tab.click("Close")
  tab.click("Plan")
  expect joined(tab, ".stops li") == "East stops at 598#–599#, which is unresolved."
  tab.click("Span 0#–1#")
  tab.click("Shift 1 mm ahead")
  tab.click("Cancel")
  tab.click("Delay…")
  expect tab.count(css(".new-dates li")) == 600
  tab.click("Delay")
  tab.click("Erection order")
  expect order_rows(tab)[599].date == "{in_days(600)}"
}

test "one bad girder brings the other 599 of its run forward, in either direction" with test_tabs {
  set_time_limit(2m)
  var records = gantry_line(days: List.filled(600, -1))
  (first, last, bad, start) = each((0, 600, "G1", "P0–P1"), (600, 0, "G600", "P599–P600"))
  records.runs = [Run { name: "Long", first, last, per_day: 10 }]
  records.girders[bad].length = 32_550
  tab = open_project(records)
  record_as_planned(tab, "{start}")
  expect tab.count(css("[data-kind=warning]")) == 0
  tab.click("Erection order")
  expect joined(tab, ".tally") == "598 to erect, 1 on hold, 1 already erected"
}

test "a recast girder sends 599 others back to their spans, and a late sheet counts those before it"
    with test_tabs {
  set_time_limit(2m)
  var records = gantry_line(days: List.filled_by(span_count, at => at / 2))
  records.girders.retain((mark, _) => mark != "G1")
  tab = open_project(records)
  enter_girder(tab, "G1", 32_600)
  expect notice(tab) == print_again("P0–P1, P1–P2, P2–P3 and 596 more")
  tab.click("Erection order")
  tab.type("First day", "{in_days(299)}")
  expect order_rows(tab).map(row => row.girder) == ["G599", "G600"]
  expect joined(tab, ".notes li") == "East's 598 spans from P0–P1 to P597–P598 have to go up first."
}

test "a week is picked out of 600 spans, far beyond where their gantry stops" with test_tabs {
  set_time_limit(2m)
  var records = gantry_line(days: List.filled_by(span_count, at => at / 2))
  for pier in 3..=span_count { records.piers[pier].chainage += 60 }
  tab = open_project(records)
  tab.click("Erection order")
  whole = order_rows(tab)
  tab.type("Last day", "{in_days(286)}")
  tab.type("First day", "{in_days(280)}")
  expect order_rows(tab) == whole[560..574]
  expect joined(tab, ".tally") == "0 to erect, 0 on hold, 14 waiting, 0 already erected"
  expect joined(tab, ".notes li") == "East stops at P2–P3, which is unresolved."
  tab.type("First day", "")
  tab.type("Last day", "")
  expect order_rows(tab) == whole and whole.size == span_count
}

test "the ribbon of a long line leads to any span, and the drawing scrolls there" with test_tabs {
  tab = open_tab("/")
  expect tab.count(css(".ribbon")) == 0
  tab.click("New")
  paste(tab, "Piers", List.filled_by(41, at => "P{at},,{notation.chainage(at * 32_700)}"))
  tab.click("Plan")
  expect tab.count(css(".ribbon rect.tone-unresolved")) == 40
  tab.point_at(css(".ribbon svg"), 30.5, 5.0)
  tab.pointer_down()
  tab.pointer_up()
  wait(1s)
  expect joined(tab, "#inspector-title") == "P30–P31"
  expect 0.0 < tab.bounding_box("Span P30–P31").x < tab.bounding_box(css("#viaduct")).width
}
