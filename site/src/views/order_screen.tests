import csv
import test_tabs { BrowserTab, css, open_tab }
import ../page_tests/helpers/actions { choose_run, open_project, open_sample_without_run }
import ../page_tests/helpers/lines { gantry_line, in_days }
import ../page_tests/helpers/readings { joined, order_rows }
import ../rules/run { Run }

with test_tabs

fn row(tab: BrowserTab, number: Int) -> List<Text> { order_rows(tab)[number - 1] }

test "the order gives the crew each girder's place, and holds the unresolved span" {
  tab = open_sample_without_run()
  tab.click("Erection order")
  expect joined(tab, ".tally") == "10 to erect, 1 on hold, 3 already erected"
  expect joined(tab, ".order .girder") == "G104 G105 G109 G107 G108 G106 G112 G111 G110 HOLD G114"
  expect row(tab, 1) == [
    "1",
    "{in_days(0)}",
    "P3–P4",
    "G104",
    "32,613",
    "3 mm ahead",
    "DK128+548.398",
    "−5 / +10",
    "90 / 96",
    "Suggested shift",
  ]
  expect row(tab, 11)[6..] == ["DK128+859.411", "−3 / +2", "open / 98", "As intended"]
  expect joined(tab, ".notes h3") == "Unresolved spans: do not erect"
  expect joined(tab, ".notes li").starts_with("P12–P13: G113 is 41 mm shorter")
  expect joined(tab, ".notes li").contains("It needs a 24 m box of 24,574 to 24,634 mm")
}

test "the sample's gantry stops at its unresolved span, and the last span waits" {
  tab = open_tab("/")
  tab.click("Erection order")
  expect joined(tab, ".tally") == "9 to erect, 1 on hold, 1 waiting, 3 already erected"
  expect joined(tab, ".order .girder") == "G104 G105 G109 G107 G108 G106 G112 G111 G110 HOLD WAIT"
  expect joined(tab, ".topic-stop li") == "East stops at P12–P13, which is unresolved."
}

test "a trial isn't in the order, and a pin that's out of tolerance is on hold" {
  tab = open_sample_without_run()
  tab.type("Shift", "2")
  tab.click("Erection order")
  expect row(tab, 1)[5] == "3 mm ahead"
  tab.click("Plan")
  tab.type("Shift", "2")
  tab.click("Pin")
  tab.click("Erection order")
  expect row(tab, 1)[3] == "HOLD"
  expect joined(tab, ".tally") == "9 to erect, 2 on hold, 3 already erected"
}

test "the download has the rows that are shown" {
  tab = open_sample_without_run()
  tab.click("Erection order")
  tab.click("Download CSV")
  rows = csv.rows(tab.downloads()[0].text(), ',')
  expect rows.size == 12 and rows[0][3] == "Girder"
  expect rows[1].join("|")
    == "1|{in_days(0)}|P3–P4|G104|Suggested shift|32613|3|DK128+548.398|-5|10|90|96"
  expect rows[10][3] == "HOLD"
}

test "on paper there's only the order, and it fits across an A4 sheet" {
  tab = open_tab("/")
  tab.click("Erection order")
  expect tab.is_visible("Print") and not tab.is_visible("Checked by")
  tab.resize(700, 1000)
  tab.set_printing(true)
  expect tab.is_visible("Checked by") and not tab.is_visible("Print") and not tab.is_visible("Undo")
  expect not tab.overflows_horizontally(css(".order"))
}

test "the order tells a pin from a suggestion" {
  tab = open_tab("/")
  tab.click("Pin")
  tab.click("Erection order")
  expect [1, 2, 3].map(number => row(tab, number)[9]) == ["Pinned", "As intended", "Suggested swap"]
}

test "a pin that's on hold gives no joint, and doesn't put an erected girder out of tolerance" {
  tab = open_sample_without_run()
  tab.type("Shift", "2")
  tab.click("Pin")
  tab.click("Erection order")
  expect joined(tab, ".notes h3") == "Unresolved spans: do not erect"
  expect row(tab, 2)[8] == "open / 104"
}

test "one run's rows can be shown, printed and downloaded alone, with the same figures" {
  var records = gantry_line(days: [1, 1, 1, 1, 1])
  records.runs = [Run { name: "West", first: 4, last: 0, per_day: 2 }]
  tab = open_project(records)
  tab.click("Erection order")
  whole = order_rows(tab)
  expect whole.map(cells => cells[10]) == ["West", "West", "West", "West", ""]
  tab.click("Download CSV")
  choose_run(tab, "West")
  expect order_rows(tab) == whole[..4] and (whole[0][2], whole[0][8]) == ("P3–P4", "100 / 100")
  tab.click("Download CSV")
  sheets = tab.downloads().map(file => csv.rows(file.text(), ','))
  expect sheets[0].size == 6 and sheets[1] == sheets[0][..5]

  tab.set_printing(true)
  expect joined(tab, "#sheet-title") == "Erection order: New viaduct, run West"
  expect order_rows(tab).size == 4 and not tab.is_visible("Spans to show")
}

// Each run has a span that's 60 mm too long, and West's first girder went up off its seats.
test "one run's notes and tally are its own, in the download too" {
  var records = gantry_line(days: [1, 2, 2, 1, -1])
  records.runs = [
    Run { name: "East", first: 0, last: 2, per_day: 2 },
    Run { name: "West", first: 5, last: 2, per_day: 2 },
  ]
  for pier in 1..=5 {
    records.piers[pier].chainage += if pier < 4 { 60 } else { 120 }
  }

  records.spans[4].decision = :erected("G5", 1_130_986)
  tab = open_project(records)
  tab.click("Erection order")
  notes = tab.texts(css(".notes li"))
  expect notes.size == 5

  choose_run(tab, "East")
  expect tab.texts(css(".notes li")) == [notes[0], "East stops at P0–P1, which is unresolved."]
  expect joined(tab, ".tally") == "0 to erect, 1 on hold, 1 waiting, 0 already erected"

  choose_run(tab, "West")
  expect tab.texts(css(".notes li")) == [notes[1], notes[3], notes[4]]
  expect joined(tab, ".tally") == "0 to erect, 1 on hold, 1 waiting, 1 already erected"
  tab.click("Download CSV")
  rows = csv.rows(tab.downloads()[0].text(), ',')
  expect rows.map(it => "{it[0]} {it[3]} {it[12]} {it[2]}: {it[13]}") == [
    "No. Girder Run Span: Notes",
    "2 HOLD West {notes[1]} West stops at P3–P4, which is unresolved.",
    "4 WAIT West P2–P3: ",
    "  West {notes[4]}",
  ]
}
