import test_tabs { BrowserTab, css, open_tab, role, wait }
import ../page_tests/helpers/actions { paste, preview_import }
import ../page_tests/helpers/lines { in_days }
import ../page_tests/helpers/readings { download_order, joined, table_row }

with test_tabs

fn open_import(screen: Str) -> BrowserTab {
  tab = open_tab("/")
  tab.click(screen)
  tab.click("Import…")
  tab
}

test "a paste is previewed, and then imported as one step" {
  tab = open_import("Girders")
  tab.type(
    "Rows",
    "Mark\tLength\tType\tReady date\nG113\t24600\nG116\t32599\t32 m box\t{in_days(0)}",
  )
  expect joined(tab, ".preview") == "1 new, 1 changed, 0 unchanged."
  tab.click("Import these")
  expect table_row(tab, "G113").ends_with("|24,600|0|{in_days(0)}|Planned|P12–P13|")
  tab.click("Undo")
  expect table_row(tab, "G116") == "no such row" and tab.is_disabled("Undo")
}

test "one bad row, or one change to an erected girder, stops the whole import" {
  tab = open_import("Girders")
  (row, reason) =
    each(("G114,abc", "Row 3: Length has to be"), ("G101,32600", "G101 is erected on A0–P1"))
  tab.type("Rows", "Mark,Length\nG113,24600\n{row}")
  expect tab.has_text(role(:alert), reason)
  tab.click("Import these")
  tab.click("Cancel")
  expect table_row(tab, "G113").contains("24,563")
}

test "an import warns before it records erections" {
  tab = open_import("Spans")
  tab.type("Rows", "From pier,Erected girder,Erected shift\nP3,G104,4")
  expect joined(tab, "dialog .warning")
    == "This records 1 girder as erected, which can't be undone."
  tab.click("Import these")
  expect table_row(tab, "P3–P4").ends_with("|G104|+4|Erected|") and tab.is_disabled("Undo")
}

test "an exported file imports unchanged, and one that isn't UTF-8 is refused" {
  tab = open_tab("/")
  tab.click("Spans")
  tab.click("Export")
  tab.add_file("spans.csv", "text/csv", tab.downloads()[0].text().bytes)
  tab.add_file("gbk.csv", "text/csv", [0xc1, 0xba, 0xba, 0xc5])
  tab.click("Import…")
  tab.drop_files("Rows", ["spans.csv"])
  wait(1s)
  expect joined(tab, ".preview") == "0 new, 0 changed, 14 unchanged."
  tab.drop_files("Rows", ["gbk.csv"])
  wait(1s)
  expect tab.has_text(role(:alert), "That file isn't UTF-8 text.") and joined(tab, ".preview") == ""
}

test "an import warns of the pins that it would cost" {
  tab = open_tab("/")
  tab.click("Pin")
  preview_import(tab, "Girders", ["Mark,Ready date", "G104,{in_days(1)}"])
  expect joined(tab, "dialog .warning") == "This unpins P3–P4."
}

test "an erected girder that's listed again in full-width letters doesn't become a spare" {
  tab = open_import("Girders")
  tab.type("Rows", "{each("Ｇ１０１", "G101\u{200b}")},32 m box,32605,{in_days(-12)}")
  expect joined(tab, ".preview") == "0 new, 0 changed, 1 unchanged."
}

test "an import warns that a misspelled pier would split a span" {
  tab = open_import("Piers")
  tab.paste("Rows", "P03,,DK128+548.360")
  expect joined(tab, "dialog .warning")
    == "This removes P3–P4, with any date, intended girder and pin."
}

test "a mark that a spreadsheet would turn into a number or a date is downloaded as text" {
  mark = each("007", "3-4", "12E3")
  tab = open_tab("/")
  paste(tab, "Girders", ["{mark},24 m box,24604,{in_days(0)}"])
  tab.click("Export")
  tab.click("Erection order")
  _ = download_order(tab)
  expect tab.downloads().map(file => file.text().contains("'{mark}")) == [true, true]

  preview_import(tab, "Girders", [tab.downloads()[0].text()])
  expect joined(tab, ".preview") == "0 new, 0 changed, 16 unchanged."
}
