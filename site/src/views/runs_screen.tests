import test_tabs { BrowserTab, css, role }
import ../page_tests/helpers/actions { open_project, remove_row }
import ../page_tests/helpers/lines { gantry_line }
import ../page_tests/helpers/readings { joined, table_row }
import ../rules/records { Records }

with test_tabs

fn add_run(tab: BrowserTab, name: Str, first: Str, last: Str, per_day: Str = "2") {
  if tab.count(css("dialog")) == 0 { tab.click("Add runs") }
  tab.type("Name", name)
  tab.type("First pier", first)
  tab.type("Last pier", last)
  tab.type("Girders a day", per_day)
  tab.click("Add")
}

fn open_with_west() -> BrowserTab {
  tab = open_project(Records { ..gantry_line(), runs: [] })
  tab.click("Runs")
  expect tab.is_visible("There are no runs, so no span has to wait for another.")
  add_run(tab, "West", "P4", "P0")
  tab.click("Close")
  tab
}

test "runs may share a pier, but not a span or a name" {
  tab = open_with_west()
  (name, first, last, per_day, refusal) = each(
    ("East", "P3", "P5", "2", "West and East can't both have P3–P4."),
    ("East", "P5", "P5", "2", "East has to go from one pier to another."),
    ("East", "P4", "", "2", "Last pier is missing."),
    ("ｗest ", "P4", "P5", "2", "There's already a run West."),
    (" ", "P4", "P5", "2", "Name is missing."),
    ("East", "P4", "P5", "0", "Girders a day has to be a whole number from 1 to 10, and not “0”."),
    (
      "East",
      "P4",
      "P5",
      "11",
      "Girders a day has to be a whole number from 1 to 10, and not “11”.",
    ),
  )
  add_run(tab, name, first, last, per_day: per_day)
  expect tab.has_text(role(:alert), refusal)
  add_run(tab, "East", "P4", "P5", per_day: "10")
  tab.click("Close")
  expect joined(tab, "tbody td") == "West P4 P0 4 2  East P4 P5 1 10 "
}

test "a run can be changed and removed, and each can be undone" {
  tab = open_with_west()
  tab.click("Edit West")
  tab.type("Name", "Left")
  tab.type("Last pier", "P2")
  tab.click("Save")
  expect table_row(tab, "Left") == "Left|P4|P2|2|2|"
  tab.click("Edit Left")
  tab.click("Remove")
  expect not tab.is_visible("Left")
  tab.click("Undo")
  tab.click("Undo")
  expect table_row(tab, "West") == "West|P4|P0|4|2|"
}

test "a run's end pier can't be removed, and the run follows it when it's renamed" {
  tab = open_with_west()
  remove_row(tab, "Piers", "P4")
  expect tab.has_text(role(:alert), "West starts at P4. Change or remove that run first.")
  tab.type(css("#field-pier"), "P4A")
  tab.click("Save")
  tab.reload()
  tab.click("Runs")
  expect table_row(tab, "West") == "West|P4A|P0|4|2|"
}
