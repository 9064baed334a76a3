import json
import test_tabs { BrowserTab, css, open_tab }
import time { Date }
import ./rules/records { Records }

// A tab in a browser that has this project saved.
pub fn open_project(records: Records, browser: Str = "tab") -> BrowserTab {
  tab = open_tab("/", browser: browser)
  tab.store(:unsent, "project", json.encode(records))
  tab.reload()
  tab
}

// The text of all that a selector finds, with spaces between.
pub fn joined(tab: BrowserTab, selector: Literal) -> Text { tab.texts(css(selector)).join(" ") }

// The sample's dates are counted from the day on which it's opened.
pub fn in_days(days: Int) -> Date {
  time.date(Clock.now()).plus_days(days) else panic("that's within the calendar")
}

// The cells of the table's row that starts with this text, with bars between them.
pub fn table_row(tab: BrowserTab, first: Str) -> Text {
  rows = tab.texts(css("tbody td")).chunks(tab.count(css("thead th"))).map(cells => cells.join("|"))
  rows.first_where(row => row.starts_with("{first}|")) else "no such row"
}
