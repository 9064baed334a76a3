// What the engineer sees on the page, and in what she downloads from it.
import csv
import test_tabs { BrowserTab, css, wait }

// The text of all that a selector finds, with spaces between.
pub fn joined(tab: BrowserTab, selector: Literal) -> Text { tab.texts(css(selector)).join(" ") }

// The cells of the table's row that starts with this text, with bars between them.
pub fn table_row(tab: BrowserTab, first: Str) -> Text {
  rows = tab.texts(css("tbody td")).chunks(tab.count(css("thead th"))).map(cells => cells.join("|"))
  rows.first_where(row => row.starts_with("{first}|")) else "no such row"
}

// Goes to Spans, and reads the girder that each is intended to have.
pub fn intended_girders(tab: BrowserTab) -> List<Text> {
  tab.click("Spans")
  headings = tab.texts(css("thead th"))
  tab.texts(css("tbody td")).chunks(headings.size).map(cells => under("Intended", headings, cells))
}

// A row of the erection order, as it's shown and printed. A project with no runs has no column for
// them, and `run` is then empty.
pub data OrderRow {
  number: Text,
  date: Text,
  span: Text,
  girder: Text,
  length: Text = "",
  shift: Text = "",
  back_end: Text = "",
  bearings: Text = "",
  joints: Text = "",
  basis: Text,
  run: Text = "",
}

pub fn OrderRow.is_released(self) -> Bool { @girder is not "HOLD" | "WAIT" }

// The same in a download, where a project with no runs has neither `run` nor `notes`.
pub data DownloadRow {
  number: Text,
  date: Text,
  span: Text,
  girder: Text,
  basis: Text,
  length: Text = "",
  shift: Text = "",
  back_end: Text = "",
  back_bearing: Text = "",
  ahead_bearing: Text = "",
  back_joint: Text = "",
  ahead_joint: Text = "",
  run: Text = "",
  notes: Text = "",
}

pub fn DownloadRow.is_released(self) -> Bool { @girder is not "HOLD" | "WAIT" }

const order_headings = "No.|Date|Span|Girder|Length|Shift|Back end at|Bearings|Joints|Basis"
const download_headings = "No.|Date|Span|Girder|Basis|Length|Shift ahead|Back end at|Back bearing|Ahead bearing|Back joint|Ahead joint"

fn under(heading: Str, headings: [Text], cells: [Text]) -> Text {
  expect cells.size == headings.size
  cells[headings.find(heading) else panic("there's no such column")]
}

// The rows that Erection order is showing.
pub fn order_rows(tab: BrowserTab) -> List<OrderRow> {
  headings = tab.texts(css(".order thead th"))
  with_runs = headings.has("Run")
  expect headings.join("|") == if with_runs { "{order_headings}|Run" } else { order_headings }
  tab.texts(css(".order td span")).chunks(headings.size).map(cells => OrderRow {
    number: under("No.", headings, cells),
    date: under("Date", headings, cells),
    span: under("Span", headings, cells),
    girder: under("Girder", headings, cells),
    length: under("Length", headings, cells),
    shift: under("Shift", headings, cells),
    back_end: under("Back end at", headings, cells),
    bearings: under("Bearings", headings, cells),
    joints: under("Joints", headings, cells),
    basis: under("Basis", headings, cells),
    run: if with_runs { under("Run", headings, cells) } else { "" },
  })
}

// Downloads what Erection order is showing, and returns the rows below the headings.
pub fn download_order(tab: BrowserTab) -> List<DownloadRow> {
  tab.click("Download CSV")
  rows = csv.rows((tab.downloads().last() else panic("nothing was downloaded")).text(), ',')
  (headings, with_runs) = (rows[0], tab.texts(css(".order thead th")).has("Run"))
  expect headings.join("|")
    == if with_runs { "{download_headings}|Run|Notes" } else { download_headings }
  rows[1..].map(cells => DownloadRow {
    number: under("No.", headings, cells),
    date: under("Date", headings, cells),
    span: under("Span", headings, cells),
    girder: under("Girder", headings, cells),
    basis: under("Basis", headings, cells),
    length: under("Length", headings, cells),
    shift: under("Shift ahead", headings, cells),
    back_end: under("Back end at", headings, cells),
    back_bearing: under("Back bearing", headings, cells),
    ahead_bearing: under("Ahead bearing", headings, cells),
    back_joint: under("Back joint", headings, cells),
    ahead_joint: under("Ahead joint", headings, cells),
    run: if with_runs { under("Run", headings, cells) } else { "" },
    notes: if with_runs { under("Notes", headings, cells) } else { "" },
  })
}

// Goes to Erection order, and reads its rows.
pub fn view_order(tab: BrowserTab) -> List<OrderRow> {
  tab.click("Erection order")
  order_rows(tab)
}

// The same, for just each row's span, girder and shift, as in "P0–P1 G1 centred".
pub fn read_order(tab: BrowserTab) -> List<Text> {
  view_order(tab).map(row => "{row.span} {row.girder} {row.shift}".trim())
}

// The same, for just the girders, as in "G1 HOLD G3".
pub fn ordered_girders(tab: BrowserTab) -> Text { view_order(tab).map(row => row.girder).join(" ") }

// What the page warns of, without the button that dismisses it.
pub fn notice(tab: BrowserTab) -> Text { joined(tab, "[data-kind=warning]").replace(" ×", "") }

// Reads the notice, and waits for it to go.
pub fn take_notice(tab: BrowserTab) -> Text {
  said = notice(tab)
  wait(15s)
  expect notice(tab) == ""
  said
}

// The notice that names these spans.
pub fn print_again(spans: Str) -> Text {
  "The girder, shift, hold or wait changed for {spans}. Print the order again."
}
