import test_tabs { BrowserTab, css, open_tab, role }
import ../page_tests/helpers/actions { choose_span, edit_row, open_sample_without_run, remove_row }
import ../page_tests/helpers/lines { in_days }
import ../page_tests/helpers/readings { joined, table_row }

with test_tabs

fn open_screen(name: Str) -> BrowserTab {
  tab = open_tab("/")
  tab.click(name)
  tab
}

test "the lists show what was entered, and where each girder goes" {
  tab = open_screen("Girders")
  expect table_row(tab, "G106") == "G106|32 m box|32,627|+27|{in_days(-7)}|Planned|P8–P9|"
  expect table_row(tab, "G113") == "G113|24 m box|24,563|−37|{in_days(0)}|Unused||"
  expect table_row(tab, "G102").ends_with("|Erected|P1–P2|")
  tab.click("Piers")
  expect table_row(tab, "A0") == "A0|Abutment|DK128+450.200||650|32,752|"
  expect table_row(tab, "P5") == "P5|Pier|DK128+613.754|600|600|32,691|"
  expect table_row(tab, "A14") == "A14|Abutment|DK128+892.110|650|||"
}

test "a recast girder resolves its span, and adding it twice is refused" {
  tab = open_screen("Girders")
  tab.click("Add girders")
  for _ in 0..2 {
    tab.type("Mark", "g116")
    tab.type(css("dialog select"), "24 m box")
    tab.type("Length", "24.604")
    tab.press_in("Length", "enter")
  }

  expect tab.has_text(role(:alert), "There's already a girder G116.")
  tab.click("Close")
  tab.click("Plan")
  expect joined(tab, ".summary").ends_with("leaves none unresolved.")
  expect tab.is_visible("Use the spare G116, centred.")
}

test "a half-filled form says what's missing, and keeps nothing once it's closed" {
  tab = open_screen("Piers")
  tab.click("Add piers")
  tab.type("Pier", "X")
  tab.click("Add")
  expect tab.has_text(role(:alert), "Chainage is missing.") and tab.value("Pier") == "X"
  tab.click("Close")
  tab.click("Add piers")
  expect tab.value("Pier") == "" and tab.is_disabled("Undo")
}

test "a girder that's running late loses its pin, and the page says so" {
  tab = open_tab("/")
  tab.click("Pin")
  edit_row(tab, "Girders", "G104", "Ready date", "{in_days(1)}")
  expect tab.is_visible("Unpinned P3–P4, as the girder can no longer go there.")
  expect not table_row(tab, "G104").contains("P3–P4")
  tab.click("Undo")
  expect table_row(tab, "G104").ends_with("|Pinned|P3–P4|")
}

type Change = measure | rename | remove

test "an erected girder can't be measured again, renamed or removed" {
  tab = open_screen("Girders")
  tab.click("Edit G102")
  match each(Change.all) {
    :measure => tab.type("Length", "32600")
    :rename => tab.type("Mark", "G999")
    :remove => tab.click("Remove")
  }

  if tab.count(role(:alert)) == 0 { tab.click("Save") }
  expect tab.has_text(role(:alert), "G102 is erected on P1–P2, and that can't be changed.")
}

test "a new survey of a pier leaves the erected girders where they stand" {
  tab = open_sample_without_run()
  edit_row(tab, "Piers", "P2", "Chainage", "DK128+515.669")
  choose_span(tab, "P2–P3")
  expect tab.texts(css(".gauge .reading")) == ["104 mm", "−20 mm out", "+5 mm", "90 mm"]
  tab.click("Erection order")
  expect tab.texts(css(".notes h3"))
    == ["Unresolved spans: do not erect", "Erected out of tolerance"]
  expect joined(tab, ".notes li")
    .contains("P2–P3: G103 has its back bearing 20 mm off centre, over the limit of 15.")
}

test "removing the selected span's pier leaves the plan with a span to show" {
  tab = open_sample_without_run()
  tab.click("Span P13–A14")
  remove_row(tab, "Piers", "A14")
  tab.click("Plan")
  expect joined(tab, "#inspector-title") == "P3–P4"
  tab.click("Undo")
  expect joined(tab, "#inspector-title") == "P13–A14"
  tab.click("Redo")
  expect joined(tab, "#inspector-title") == "P3–P4"
}

test "after a girder is added, the form is ready for the next of its type" {
  tab = open_screen("Girders")
  tab.click("Add girders")
  tab.type("Mark", "S1")
  tab.type(css("dialog select"), "24 m box")
  tab.type("Length", "24600")
  tab.click("Add")
  expect tab.is_visible("Added S1. Enter another, or close.") and tab.is_focused(css("#field-mark"))
  expect tab.value("Length") == "" and tab.value(css("dialog select")) == "24 m box"
}

test "whatever is done to a pier, the page names just the spans that it costs" {
  (button, name, chainage, accept, lost) = each(
    ("Add piers", "X", "DK128+560", "Add", "P3–P4"),
    ("Edit P5", "P5", "DK128+613.754", "Remove", "P4–P5 and P5–P6"),
    ("Edit A14", "A14", "DK128+892.110", "Remove", "P13–A14"),
    ("Edit P5", "X", "DK128+613.754", "Save", ""),
    ("Edit P5", "P5", "DK128+613.760", "Save", ""),
  )
  tab = open_sample_without_run()
  tab.click("Piers")
  tab.click(button)
  tab.type(css("#field-pier"), name)
  tab.type(css("#field-chainage"), chainage)
  tab.click(accept)
  expect not tab.is_disabled("Undo")
  if lost.is_empty() {
    expect not tab.screen().contains("Removed")
  } else {
    expect tab.screen().contains("Removed {lost}, with any date, intended girder and pin.")
  }
}
