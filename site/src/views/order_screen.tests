import test_tabs { BrowserTab, css, open_tab }
import ../page_tests/helpers/actions { choose_run, open_project, open_sample_without_run }
import ../page_tests/helpers/lines { gantry_line, in_days }
import ../page_tests/helpers/readings { DownloadRow, OrderRow, download_order, joined, order_rows }
import ../rules/run { Run }

with test_tabs

fn row(tab: BrowserTab, number: Int) -> OrderRow { order_rows(tab)[number - 1] }

test "the order gives the crew each girder's place, and holds the unresolved span" {
  tab = open_sample_without_run()
  tab.click("Erection order")
  expect joined(tab, ".tally") == "10 to erect, 1 on hold, 3 already erected"
  expect joined(tab, ".order .girder") == "G104 G105 G109 G107 G108 G106 G112 G111 G110 HOLD G114"
  expect row(tab, 1) == OrderRow {
    number: "1",
    date: "{in_days(0)}",
    span: "P3–P4",
    girder: "G104",
    length: "32,613",
    shift: "3 mm ahead",
    back_end: "DK128+548.398",
    bearings: "−5 / +10",
    joints: "90 / 96",
    basis: "Suggested shift",
  }

  last = row(tab, 11)
  expect [last.back_end, last.bearings, last.joints, last.basis]
    == ["DK128+859.411", "−3 / +2", "open / 98", "As intended"]
  expect joined(tab, ".notes h3") == "Unresolved spans: do not erect"
  expect joined(tab, ".notes li").starts_with("P12–P13: G113 is 41 mm shorter")
  expect joined(tab, ".notes li").contains("It needs a 24 m box of 24,574 to 24,634 mm")
}

test "the sample's gantry stops at its unresolved span, and the last span waits" {
  tab = open_tab("/")
  tab.click("Erection order")
  expect joined(tab, ".tally") == "9 to erect, 1 on hold, 1 waiting, 3 already erected"
  expect joined(tab, ".order .girder") == "G104 G105 G109 G107 G108 G106 G112 G111 G110 HOLD WAIT"
  expect joined(tab, ".topic-stop li") == "East stops at P12–P13, which is unresolved."
}

test "a trial isn't in the order, and a pin that's out of tolerance is on hold" {
  tab = open_sample_without_run()
  tab.type("Shift", "2")
  tab.click("Erection order")
  expect row(tab, 1).shift == "3 mm ahead"
  tab.click("Plan")
  tab.type("Shift", "2")
  tab.click("Pin")
  tab.click("Erection order")
  expect row(tab, 1).girder == "HOLD"
  expect joined(tab, ".tally") == "9 to erect, 2 on hold, 3 already erected"
}

test "the download has the rows that are shown" {
  tab = open_sample_without_run()
  tab.click("Erection order")
  rows = download_order(tab)
  expect rows.size == 11 and rows[9].girder == "HOLD"
  expect rows[0] == DownloadRow {
    number: "1",
    date: "{in_days(0)}",
    span: "P3–P4",
    girder: "G104",
    basis: "Suggested shift",
    length: "32613",
    shift: "3",
    back_end: "DK128+548.398",
    back_bearing: "-5",
    ahead_bearing: "10",
    back_joint: "90",
    ahead_joint: "96",
  }
}

test "on paper there's only the order, and it fits across an A4 sheet" {
  tab = open_tab("/")
  tab.click("Erection order")
  expect tab.is_visible("Print") and not tab.is_visible("Checked by")
  tab.resize(700, 1000)
  tab.set_printing(true)
  expect tab.is_visible("Checked by") and not tab.is_visible("Print") and not tab.is_visible("Undo")
  expect not tab.overflows_horizontally(css(".order"))
}

test "the order tells a pin from a suggestion" {
  tab = open_tab("/")
  tab.click("Pin")
  tab.click("Erection order")
  expect [1, 2, 3].map(number => row(tab, number).basis)
    == ["Pinned", "As intended", "Suggested swap"]
}

test "a pin that's on hold gives no joint, and doesn't put an erected girder out of tolerance" {
  tab = open_sample_without_run()
  tab.type("Shift", "2")
  tab.click("Pin")
  tab.click("Erection order")
  expect joined(tab, ".notes h3") == "Unresolved spans: do not erect"
  expect row(tab, 2).joints == "open / 104"
}

test "one run's rows can be shown, printed and downloaded alone, with the same figures" {
  var records = gantry_line(days: [1, 1, 1, 1, 1])
  records.runs = [Run { name: "West", first: 4, last: 0, per_day: 2 }]
  tab = open_project(records)
  tab.click("Erection order")
  whole = order_rows(tab)
  expect whole.map(it => it.run) == ["West", "West", "West", "West", ""]
  whole_file = download_order(tab)
  choose_run(tab, "West")
  expect order_rows(tab) == whole[..4]
    and (whole[0].span, whole[0].joints) == ("P3–P4", "100 / 100")
  expect whole_file.size == 5 and download_order(tab) == whole_file[..4]

  tab.set_printing(true)
  expect joined(tab, "#sheet-title") == "Erection order: New viaduct, run West"
  expect order_rows(tab).size == 4 and not tab.is_visible("Spans to show")
}

// Each run has a span that's 60 mm too long, and West's first girder went up off its seats.
test "one run's notes and tally are its own, in the download too" {
  var records = gantry_line(days: [1, 2, 2, 1, -1])
  records.runs = [
    Run { name: "East", first: 0, last: 2, per_day: 2 },
    Run { name: "West", first: 5, last: 2, per_day: 2 },
  ]
  for pier in 1..=5 {
    records.piers[pier].chainage += if pier < 4 { 60 } else { 120 }
  }

  records.spans[4].decision = :erected("G5", 1_130_986)
  tab = open_project(records)
  tab.click("Erection order")
  notes = tab.texts(css(".notes li"))
  expect notes.size == 5

  choose_run(tab, "East")
  expect tab.texts(css(".notes li")) == [notes[0], "East stops at P0–P1, which is unresolved."]
  expect joined(tab, ".tally") == "0 to erect, 1 on hold, 1 waiting, 0 already erected"

  choose_run(tab, "West")
  expect tab.texts(css(".notes li")) == [notes[1], notes[3], notes[4]]
  expect joined(tab, ".tally") == "0 to erect, 1 on hold, 1 waiting, 1 already erected"
  expect download_order(tab).map(it => "{it.number} {it.girder} {it.run} {it.span}: {it.notes}")
    == [
      "2 HOLD West {notes[1]} West stops at P3–P4, which is unresolved.",
      "4 WAIT West P2–P3: ",
      "  West {notes[4]}",
    ]
}
