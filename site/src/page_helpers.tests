import json
import test_tabs { BrowserTab, css, open_tab }
import time { Date }
import ./rules/records { Chainage, Girder, Length, Pier, Records, Span }
import ./rules/run { Run }
import ./sample

// A tab in a browser that has this project saved.
pub fn open_project(records: Records, browser: Str = "tab") -> BrowserTab {
  tab = open_tab("/", browser: browser)
  tab.store(:unsent, "project", json.encode(records))
  tab.reload()
  tab
}

// The sample, with every span left to a crane.
pub fn open_sample_without_run() -> BrowserTab {
  open_project(Records { ..sample.viaduct(in_days(0)), runs: [] })
}

// The text of all that a selector finds, with spaces between.
pub fn joined(tab: BrowserTab, selector: Literal) -> Text { tab.texts(css(selector)).join(" ") }

// The sample's dates are counted from the day on which it's opened.
pub fn in_days(days: Int) -> Date {
  time.date(Clock.now()).plus_days(days) else panic("that's within the calendar")
}

// The cells of the table's row that starts with this text, with bars between them.
pub fn table_row(tab: BrowserTab, first: Str) -> Text {
  rows = tab.texts(css("tbody td")).chunks(tab.count(css("thead th"))).map(cells => cells.join("|"))
  rows.first_where(row => row.starts_with("{first}|")) else "no such row"
}

// A line of 32 m boxes on ordinary piers, which stand just as drawn. Each span is due in so many
// `days`. The first is meant to get G1, which has the first of the `lengths`, and so on.
pub fn plain_line(lengths: [Length], days: [Int]) -> Records {
  var records = Records {
    ..sample.empty(),
    piers: List.filled_by(days.size + 1, at => {
      Pier {
        name: "P{at}",
        chainage: Chainage(1_000_000 + at * 32_700),
        back_seat: 600,
        ahead_seat: 600,
      }
    }),
    spans: List.filled_by(days.size, at => {
      Span { kind: sample.empty().kinds[0], date: in_days(days[at]), intended: "G{at + 1}" }
    }),
  }

  for at, length in lengths { add_girder(edit records, "G{at + 1}", length) }
  records
}

// A plain line of girders that are all as drawn, which the run East erects from P0 to its end.
pub fn gantry_line(days: [Int] = [1, 2, 3, 4, 5]) -> Records {
  Records {
    ..plain_line(List.filled(days.size, 32_600), days),
    runs: [Run { name: "East", first: 0, last: days.size, per_day: 2 }],
  }
}

// P2–P3 is 60 mm too long for any of its girders.
pub fn line_with_long_span(days: [Int] = [1, 2, 3, 4, 5]) -> Records {
  var records = gantry_line(days: days)
  for pier in 3..=5 { records.piers[pier].chainage += 60 }
  records
}

// It has been ready for a month.
pub fn add_girder(edit records: Records, mark: Str, length: Length) {
  records.girders[mark] = Girder { mark, kind: records.kinds[0], length, ready: in_days(-30) }
}

// Goes to the erection order, and reads each row's span, girder and shift.
pub fn read_order(tab: BrowserTab) -> List<Text> {
  tab.click("Erection order")
  order_rows(tab).map(cells => "{cells[2]} {cells[3]} {cells[5]}".trim())
}

pub fn order_rows(tab: BrowserTab) -> List<List<Text>> {
  tab.texts(css(".order td")).chunks(tab.count(css(".order thead th"))).map(cells => cells.list())
}

// Enters a 32 m box that's ready in so many days.
pub fn enter_girder(tab: BrowserTab, mark: Str, length: Length, ready: Int = -30) {
  tab.click("Girders")
  tab.click("Add girders")
  tab.type("Mark", mark)
  tab.type("Length", "{length}")
  tab.type("Ready date", "{in_days(ready)}")
  tab.click("Add")
  tab.click("Close")
}

// Changes one field of a row, in the list on that screen.
pub fn edit_row(tab: BrowserTab, screen: Str, row: Str, field: Str, text: Str) {
  tab.click(screen)
  tab.click("Edit {row}")
  tab.type(field, text)
  tab.click("Save")
}

// What the page warns of, without the button that dismisses it.
pub fn notice(tab: BrowserTab) -> Text { joined(tab, "[data-kind=warning]").replace(" ×", "") }

pub fn changed(spans: Str) -> Text {
  "The girder, shift, hold or wait changed for {spans}. Print the order again."
}

pub fn paste(tab: BrowserTab, screen: Str, rows: [Text]) {
  tab.click(screen)
  tab.click("Import…")
  tab.paste("Rows", rows.join("\n"))
  tab.click("Import these")
}
