// What the engineer does on the page. A day is counted from today, which is day 0.
import json
import test_tabs { BrowserTab, open_tab, wait }
import ../../rules/records { Length, Records }
import ../../sample
import ./lines { in_days }

// A tab in a browser that has this project saved.
pub fn open_project(records: Records, browser: Str = "tab") -> BrowserTab {
  tab = open_tab("/", browser: browser)
  tab.store(:unsent, "project", json.encode(records))
  tab.reload()
  tab
}

// The sample, with every span left to a crane.
pub fn open_sample_without_run() -> BrowserTab {
  open_project(Records { ..sample.viaduct(in_days(0)), runs: [] })
}

// Chooses a project file that has this text. The page may then ask before it replaces her work.
pub fn open_file(tab: BrowserTab, text: Str) {
  tab.add_file("line.json", "application/json", text.bytes)
  tab.type("Open", "line.json")
  wait(1s)
}

// Enters a 32 m box that's ready on that day.
pub fn enter_girder(tab: BrowserTab, mark: Str, length: Length, ready: Int = -30) {
  tab.click("Girders")
  tab.click("Add girders")
  tab.type("Mark", mark)
  tab.type("Length", "{length}")
  tab.type("Ready date", "{in_days(ready)}")
  tab.click("Add")
  tab.click("Close")
}

// Changes one field of a row, in the list on that screen.
pub fn edit_row(tab: BrowserTab, screen: Str, row: Str, field: Str, text: Str) {
  tab.click(screen)
  tab.click("Edit {row}")
  tab.type(field, text)
  tab.click("Save")
}

pub fn remove_row(tab: BrowserTab, screen: Str, row: Str) {
  tab.click(screen)
  tab.click("Edit {row}")
  tab.click("Remove")
}

// Pastes rows into the list on that screen, and stops at the preview.
pub fn preview_import(tab: BrowserTab, screen: Str, rows: [Text]) {
  tab.click(screen)
  tab.click("Import…")
  tab.paste("Rows", rows.join("\n"))
}

pub fn paste(tab: BrowserTab, screen: Str, rows: [Text]) {
  preview_import(tab, screen, rows)
  tab.click("Import these")
}

pub fn choose_span(tab: BrowserTab, span: Str) {
  tab.click("Plan")
  tab.click("Span {span}")
}

// Pins the span's girder as it stands.
pub fn pin(tab: BrowserTab, span: Str) {
  choose_span(tab, span)
  tab.click("Pin")
}

pub fn unpin(tab: BrowserTab, span: Str) {
  choose_span(tab, span)
  tab.click("Unpin")
}

// Gives just this span another date, from its close-up on Plan.
pub fn redate(tab: BrowserTab, span: Str, day: Int) {
  choose_span(tab, span)
  tab.click("Edit span")
  tab.type("Erection date", "{in_days(day)}")
  tab.click("Save")
}

pub fn start_delay(tab: BrowserTab, span: Str) {
  choose_span(tab, span)
  tab.click("Delay…")
}

// Opens the dialog that records an erection, which starts with the plan's girder and shift.
pub fn start_recording(tab: BrowserTab, span: Str) {
  choose_span(tab, span)
  tab.click("Record as erected…")
}

pub fn finish_recording(tab: BrowserTab) { tab.click("Record for good") }

pub fn record_as_planned(tab: BrowserTab, span: Str) {
  start_recording(tab, span)
  finish_recording(tab)
}

// On Erection order. With none, the field is left blank.
pub fn choose_days(tab: BrowserTab, first: Int?, last: Int?) {
  tab.type("First day", first.map(day => "{in_days(day)}") else "")
  tab.type("Last day", last.map(day => "{in_days(day)}") else "")
}

// On Erection order. With none, it's the whole line.
pub fn choose_run(tab: BrowserTab, run: Text?) {
  tab.type("Spans to show", run.map(name => "{name} alone") else "The whole line")
}
