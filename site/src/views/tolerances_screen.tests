import test_tabs { css, open_tab, role }
import ../desk { Screen }
import ../page_tests/helpers/actions { edit_row, remove_row }
import ../page_tests/helpers/readings { joined, table_row }

with test_tabs

test "wider tolerances take effect once they're applied, and an undo puts the form back" {
  tab = open_tab("/")
  tab.click("Tolerances")
  tab.type("Bearing limit", "25")
  tab.type("Narrowest joint", "80")
  tab.type("Widest joint", "120")
  expect tab.is_visible("Not applied yet.")
  tab.click("Apply")
  tab.click("Plan")
  expect joined(tab, ".summary")
    == "11 spans to erect. 1 doesn't fit as intended, and the plan leaves none unresolved."
  tab.click("Tolerances")
  tab.click("Undo")
  expect tab.value("Bearing limit") == "15" and tab.is_visible("These are in force.")
}

test "limits that cross are refused" {
  tab = open_tab("/")
  tab.click("Tolerances")
  tab.type("Narrowest joint", "111")
  tab.click("Apply")
  expect tab.has_text(role(:alert), "The narrowest joint can't be wider than the widest.")
  expect tab.is_disabled("Undo")
}

test "a type can be renamed everywhere, but not removed while it's in use" {
  tab = open_tab("/")
  remove_row(tab, "Tolerances", "24 m box")
  expect tab.has_text(role(:alert), "24 m box is still the type of some spans or girders.")
  tab.type("Name", "24米箱梁")
  tab.click("Save")
  expect table_row(tab, "24米箱梁") == "24米箱梁|24,600|550|"
  tab.click("Plan")
  expect tab.count(css(".bay .kind"), showing: "24米箱梁") == 2
}

test "once a girder of a type is erected, the type can be renamed but its bearings can't move" {
  tab = open_tab("/")
  edit_row(tab, "Tolerances", "32 m box", "Bearing inset", "600")
  expect tab.has_text(role(:alert), "G101 is erected on A0–P1, and that can't be changed.")
  tab.type("Bearing inset", "550")
  tab.type("Name", "32米箱梁")
  tab.click("Save")
  expect table_row(tab, "32米箱梁") == "32米箱梁|32,600|550|"
  tab.click("Undo")
  expect table_row(tab, "32 m box") == "32 m box|32,600|550|"
}

test "a limit that isn't applied yet is still there after a look at the plan" {
  tab = open_tab("/")
  tab.click("Tolerances")
  tab.type("Bearing limit", "5")
  tab.click("Plan")
  tab.click("Tolerances")
  expect tab.value("Bearing limit") == "5" and tab.is_visible("Not applied yet.")
}

test "every other screen says that a setting isn't applied, until it is" {
  set_time_limit(2m)
  field = each(settings.setting_fields)
  screen = each(Screen.all.filter(it => it is not :tolerances))
  reminder = "What you typed under Tolerances isn't applied yet."
  tab = open_tab("/")
  tab.click("Tolerances")
  tab.type(field.label, "100")
  tab.click(screen.label)
  expect tab.is_visible(reminder)
  tab.click("Tolerances")
  expect tab.value(field.label) == "100"
  tab.click("Apply")
  tab.click(screen.label)
  expect not tab.is_visible(reminder)
  tab.click("Undo")
  expect not tab.is_visible(reminder)
}
