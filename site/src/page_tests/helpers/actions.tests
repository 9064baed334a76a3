// What the engineer does on the page.
import json
import test_tabs { BrowserTab, open_tab }
import ../../rules/records { Length, Records }
import ../../sample
import ./lines { in_days }

// A tab in a browser that has this project saved.
pub fn open_project(records: Records, browser: Str = "tab") -> BrowserTab {
  tab = open_tab("/", browser: browser)
  tab.store(:unsent, "project", json.encode(records))
  tab.reload()
  tab
}

// The sample, with every span left to a crane.
pub fn open_sample_without_run() -> BrowserTab {
  open_project(Records { ..sample.viaduct(in_days(0)), runs: [] })
}

// Enters a 32 m box that's ready in so many days.
pub fn enter_girder(tab: BrowserTab, mark: Str, length: Length, ready: Int = -30) {
  tab.click("Girders")
  tab.click("Add girders")
  tab.type("Mark", mark)
  tab.type("Length", "{length}")
  tab.type("Ready date", "{in_days(ready)}")
  tab.click("Add")
  tab.click("Close")
}

// Changes one field of a row, in the list on that screen.
pub fn edit_row(tab: BrowserTab, screen: Str, row: Str, field: Str, text: Str) {
  tab.click(screen)
  tab.click("Edit {row}")
  tab.type(field, text)
  tab.click("Save")
}

pub fn paste(tab: BrowserTab, screen: Str, rows: [Text]) {
  tab.click(screen)
  tab.click("Import…")
  tab.paste("Rows", rows.join("\n"))
  tab.click("Import these")
}
