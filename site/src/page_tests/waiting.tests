// Where a gantry stops, and what the page says of the spans that wait for it.
import test_tabs { css, role }
import ../rules/run { Run }
import ./helpers/actions { open_project, pin }
import ./helpers/lines { add_girder, gantry_line, in_days, line_with_long_span }
import ./helpers/readings { DownloadRow, OrderRow, download_order, joined, order_rows, read_order }

with test_tabs

test "one day's rows go by rising chainage, except that a run's go in its direction" {
  var records = gantry_line(days: [1, 1, 1, 1, 1])
  records.runs = [Run { name: "West", first: 4, last: 0, per_day: 2 }]
  expect read_order(open_project(records)) == [
    "P3–P4 G4 centred", "P2–P3 G3 centred", "P1–P2 G2 centred", "P0–P1 G1 centred",
    "P4–P5 G5 centred",
  ]
}

test "the spans beyond a hold wait, until a spare fills it" {
  var records = line_with_long_span()
  tab = open_project(records)
  expect read_order(tab)
    == ["P0–P1 G1 centred", "P1–P2 G2 centred", "P2–P3 HOLD", "P3–P4 WAIT", "P4–P5 WAIT"]
  expect joined(tab, ".tally") == "2 to erect, 1 on hold, 2 waiting, 0 already erected"
  expect joined(tab, ".notes li").contains("It needs a 32 m box of 32,630 to 32,690 mm")

  // A waiting row has no figures, on the screen or in the download.
  (date, span) = ("{in_days(4)}", "P3–P4")
  expect order_rows(tab)[3]
    == OrderRow { number: "4", date, span, girder: "WAIT", basis: "Waiting", run: "East" }
  expect download_order(tab)[3]
    == DownloadRow { number: "4", date, span, girder: "WAIT", basis: "Waiting", run: "East" }
  expect joined(tab, ".topic-stop li") == "East stops at P2–P3, which is unresolved."

  add_girder(edit records, "S1", 32_660)
  records.girders["S1"].ready = in_days(0)
  expect read_order(open_project(records)) == [
    "P0–P1 G1 centred", "P1–P2 G2 centred", "P2–P3 S1 centred", "P3–P4 G4 centred",
    "P4–P5 G5 centred",
  ]
}

test "a gantry stops at a span that's dated earlier than the one before it" {
  tab = open_project(gantry_line(days: [1, 2, 4, 3, 5]))
  expect read_order(tab)
    == ["P0–P1 G1 centred", "P1–P2 G2 centred", "P3–P4 WAIT", "P2–P3 G3 centred", "P4–P5 WAIT"]
  expect order_rows(tab)[3].joints == "100 / open"
  expect joined(tab, ".notes li") == "East stops at P3–P4, which is dated earlier than P2–P3."
  expect joined(tab, ".tally") == "3 to erect, 0 on hold, 2 waiting, 0 already erected"
}

test "Plan marks and counts waiting spans apart from unresolved ones, and they can be pinned" {
  tab = open_project(line_with_long_span())
  expect joined(tab, ".bay .caption") == "Fits Fits Unresolved Waiting Waiting"
  expect joined(tab, ".bay .mark") == "G1 G2 G4 G5"
  expect joined(tab, ".summary").ends_with("leaves 1 unresolved and 2 waiting.")
  expect joined(tab, ".stops li") == "East stops at P2–P3, which is unresolved."
  pin(tab, "P4–P5")
  expect joined(tab, ".inspector .tag, .verdict")
    == "Waiting G5 is pinned, centred. East stops at P2–P3, which is unresolved."
  expect joined(tab, ".bay .basis") == "Fits Pinned"
  tab.click("Spans")
  expect joined(tab, "tbody .tag") == "Fits Fits Unresolved Waiting Waiting"
}

test "Plan lists a span that stops a gantry only by its date" {
  tab = open_project(gantry_line(days: [1, 2, 4, 3, 5]))
  expect joined(tab, ".summary").ends_with("leaves none unresolved and 2 waiting.")
  expect joined(tab, "#inspector-title, .finding strong") == "P3–P4 P3–P4"
  expect joined(tab, ".finding .gantry")
    == "East stops at P3–P4, which is dated earlier than P2–P3."
  expect joined(open_project(line_with_long_span(days: [1, 3, 2, 4, 5])), ".stops li")
    == "East stops at P2–P3, which is unresolved and is dated earlier than P1–P2."
}

test "Plan draws each run in its direction, and breaks it from where its gantry stops" {
  var records = line_with_long_span(days: [4, 3, 2, 1, 1])
  records.runs = [
    Run { name: "West", first: 4, last: 0, per_day: 2 },
    Run { name: "East", first: 4, last: 5, per_day: 2 },
  ]
  tab = open_project(records)
  expect tab.is_visible(role(:img, "West, from P4 to P0"))
    and joined(tab, ".run text") == "West East"
  expect tab.count(css(".way[transform='scale(-1 1)']")) == 4 and tab.count(css(".way")) == 5
  expect tab.count(css(".unreached")) == 3 and tab.count(css(".way .stop")) == 1
  expect tab.texts(css(".stops li"))
    == ["West stops at P2–P3, which is unresolved.", "East has nothing to stop it before P5."]
}

test "a trial says which spans it would make wait" {
  var records = gantry_line()
  records.girders["G3"].length = 32_610
  tab = open_project(records)
  tab.click("Span P2–P3")
  tab.type("Shift", "12")
  expect joined(tab, ".consequences").contains("It would make P3–P4 and P4–P5 wait.")
  tab.click("Pin")
  tab.type("Shift", "0")
  expect joined(tab, ".consequences").contains("It would end the wait for P3–P4 and P4–P5.")
}

test "Pin all suggestions pins those that wait too" {
  var records = line_with_long_span()
  records.spans[4].intended = none
  tab = open_project(records)
  expect joined(tab, ".finding .tag") == "Unresolved Waiting"
  tab.click("Pin all suggestions")
  expect joined(tab, ".bay .basis") == "Fits Pinned"
}
