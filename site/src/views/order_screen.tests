import csv
import test_tabs { BrowserTab, css, open_tab }
import ../page_helpers { in_days, joined }

with test_tabs

fn row(tab: BrowserTab, number: Int) -> List<Text> {
  tab.texts(css(".order td span"))[(number - 1) * 10..number * 10]
}

test "the order gives the crew each girder's place, and holds the unresolved span" {
  tab = open_tab("/")
  tab.click("Erection order")
  expect joined(tab, ".tally") == "10 to erect, 1 on hold, 3 already erected"
  expect joined(tab, ".order .girder") == "G104 G105 G109 G107 G108 G106 G112 G111 G110 HOLD G114"
  expect row(tab, 1) == [
    "1",
    "{in_days(0)}",
    "P3–P4",
    "G104",
    "32,613",
    "3 mm ahead",
    "DK128+548.398",
    "−5 / +10",
    "90 / 96",
    "Suggested shift",
  ]
  expect row(tab, 11)[6..] == ["DK128+859.411", "−3 / +2", "open / 98", "As intended"]
  expect joined(tab, ".notes h3") == "Unresolved spans: do not erect"
  expect joined(tab, ".notes li").starts_with("P12–P13: G113 is 41 mm shorter")
  expect joined(tab, ".notes li").contains("It needs a 24 m box of 24,574 to 24,634 mm")
}

test "a trial isn't in the order, and a pin that's out of tolerance is on hold" {
  tab = open_tab("/")
  tab.type("Shift", "2")
  tab.click("Erection order")
  expect row(tab, 1)[5] == "3 mm ahead"
  tab.click("Plan")
  tab.type("Shift", "2")
  tab.click("Pin")
  tab.click("Erection order")
  expect row(tab, 1)[3] == "HOLD"
  expect joined(tab, ".tally") == "9 to erect, 2 on hold, 3 already erected"
}

test "the download has the rows that are shown" {
  tab = open_tab("/")
  tab.click("Erection order")
  tab.click("Download CSV")
  rows = csv.rows(tab.downloads()[0].text(), ',')
  expect rows.size == 12 and rows[0][3] == "Girder"
  expect rows[1].join("|")
    == "1|{in_days(0)}|P3–P4|G104|Suggested shift|32613|3|DK128+548.398|-5|10|90|96"
  expect rows[10][3] == "HOLD"
}

test "on paper there's only the order, and it fits across an A4 sheet" {
  tab = open_tab("/")
  tab.click("Erection order")
  expect tab.is_visible("Print") and not tab.is_visible("Checked by")
  tab.resize(700, 1000)
  tab.set_printing(true)
  expect tab.is_visible("Checked by") and not tab.is_visible("Print") and not tab.is_visible("Undo")
  expect not tab.overflows_horizontally(css(".order"))
}

test "the order tells a pin from a suggestion" {
  tab = open_tab("/")
  tab.click("Pin")
  tab.click("Erection order")
  expect [1, 2, 3].map(number => row(tab, number)[9]) == ["Pinned", "As intended", "Suggested swap"]
}

test "a pin that's on hold gives no joint, and doesn't put an erected girder out of tolerance" {
  tab = open_tab("/")
  tab.type("Shift", "2")
  tab.click("Pin")
  tab.click("Erection order")
  expect joined(tab, ".notes h3") == "Unresolved spans: do not erect"
  expect row(tab, 2)[8] == "open / 104"
}
