// What the engineer sees on the page.
import test_tabs { BrowserTab, css }

// The text of all that a selector finds, with spaces between.
pub fn joined(tab: BrowserTab, selector: Literal) -> Text { tab.texts(css(selector)).join(" ") }

// The cells of the table's row that starts with this text, with bars between them.
pub fn table_row(tab: BrowserTab, first: Str) -> Text {
  rows = tab.texts(css("tbody td")).chunks(tab.count(css("thead th"))).map(cells => cells.join("|"))
  rows.first_where(row => row.starts_with("{first}|")) else "no such row"
}

// Goes to the erection order, and reads each row's span, girder and shift.
pub fn read_order(tab: BrowserTab) -> List<Text> {
  tab.click("Erection order")
  order_rows(tab).map(cells => "{cells[2]} {cells[3]} {cells[5]}".trim())
}

pub fn order_rows(tab: BrowserTab) -> List<List<Text>> {
  tab.texts(css(".order td")).chunks(tab.count(css(".order thead th"))).map(cells => cells.list())
}

// What the page warns of, without the button that dismisses it.
pub fn notice(tab: BrowserTab) -> Text { joined(tab, "[data-kind=warning]").replace(" ×", "") }

pub fn changed(spans: Str) -> Text {
  "The girder, shift, hold or wait changed for {spans}. Print the order again."
}
