import json
import test_tabs { BrowserTab, css, open_tab, role, wait }
import ./page_tests/helpers/actions { open_file, paste }
import ./page_tests/helpers/lines { in_days }
import ./page_tests/helpers/readings { joined }
import ./rules/fixtures { line }

with test_tabs

test "a viaduct is entered from nothing, and planned" {
  tab = open_tab("/")
  tab.click("New")
  tab.click("Erection order")
  expect tab.is_visible("No span is left to erect.")
  tab.click("Plan")
  tab.click("Go to Piers")
  tab.click("Add piers")
  for (name, chainage) in [("1#", "K5+000"), ("2#", "K5+032.700"), ("3#", "K5+065.400")] {
    tab.type(css("#field-pier"), name)
    tab.type(css("#field-chainage"), chainage)
    tab.click("Add")
  }

  tab.click("Close")
  tab.click("Plan")
  expect joined(tab, ".bay .caption") == "Unresolved Unresolved"
  paste(tab, "Girders", ["A,32 m box,32616,{in_days(0)}", "B,32 m box,32616,{in_days(1)}"])
  tab.click("Plan")
  expect joined(tab, ".bay .mark, .bay .nudge") == "A ← 3 mm B 3 mm →"
  expect joined(tab, ".pier .joint") == "– 90 –"
}

test "a project is saved to a file and opened again, and replacing work is confirmed" {
  tab = open_tab("/")
  tab.click("Pin")
  tab.click("Save file")
  tab.click("New")
  tab.click("Cancel")
  expect joined(tab, ".bay.tone-pinned .mark") == "G104"
  tab.click("New")
  tab.click("Replace it")
  expect joined(tab, "h1") == "New viaduct" and tab.is_disabled("Undo")
  open_file(tab, tab.downloads()[0].text())
  tab.click("Replace it")
  expect joined(tab, ".bay.tone-pinned .mark") == "G104"
}

type Replacement = new | sample | open
type Work = saved | in_another_tab | not_stored | unreadable

fn ask_to_replace(tab: BrowserTab, replacement: Replacement) {
  match replacement {
    :new => tab.click("New")
    :sample => tab.click("Sample")
    :open => open_file(tab, json.encode(line([0, 0])))
  }
}

test "New, Sample and Open ask before any work is lost, and a no keeps it" {
  set_time_limit(2m)
  replacement = each(Replacement.new, Replacement.sample, Replacement.open)
  tab = open_tab("/")
  match each(Work.saved, Work.in_another_tab, Work.not_stored, Work.unreadable) {
    :saved => tab.click("Pin")
    :in_another_tab => open_tab("/").click("Pin")
    :not_stored => {
      tab.set_storage_full(true)
      tab.click("Pin")
    }
    :unreadable => tab.store(:unsent, "project", "damaged")
  }

  wait(1s)
  (stored, shown) = (tab.stored(:unsent, "project"), joined(tab, "h1, .bay .caption"))
  ask_to_replace(tab, replacement)
  tab.click("Cancel")
  expect tab.stored(:unsent, "project") == stored and joined(tab, "h1, .bay .caption") == shown

  tab.set_storage_full(false)
  ask_to_replace(tab, replacement)
  tab.click("Replace it")
  tab.reload()
  expect tab.count(css(".bay.tone-pinned, .alert")) == 0
  expect joined(tab, "h1") == match replacement {
    :new => "New viaduct"
    :sample => "Qingshui River Viaduct (sample)"
    :open => "Test line"
  }
}

test "a file that uses a girder twice isn't opened" {
  tab = open_tab("/")
  tab.click("Save file")
  open_file(tab, tab.downloads()[0].text().replace(`"erected":["G102"`, `"erected":["G101"`))
  expect tab.is_visible("That isn't a project file, or it breaks one of the rules.")
}

test "a file with two piers of one name, or with a type that it doesn't list, isn't opened" {
  (from, to) = each(
    (`"name":"P6"`, `"name":"P5"`),
    (`"name":"P6"`, `"name":"p5"`),
    (`"kinds":[{"name":"32 m box"`, `"kinds":[{"name":"40 m box"`),
  )
  tab = open_tab("/")
  tab.click("Save file")
  open_file(tab, tab.downloads()[0].text().replace(from, to))
  expect tab.is_visible("That isn't a project file, or it breaks one of the rules.")
  expect tab.stored(:unsent, "project") is none
}

// This is as the first version of the page wrote it, both in the browser and in a file.
const first_version: Str = embed "golden/first_version.json"

test "a project that the first version saved is still read" {
  tab = open_tab("/")
  if each(true, false) {
    tab.store(:unsent, "project", first_version)
    tab.reload()
  } else {
    open_file(tab, first_version)
  }

  expect joined(tab, "h1, .bay .mark, .bay .caption") == "Test line G0 Erected G1 Pinned"
  expect joined(tab, ".pier .joint") == "95 102 105"
}

test "the page says so if it can't save, or can't read what was saved" {
  tab = open_tab("/")
  tab.set_storage_full(true)
  tab.click("Pin")
  expect tab.has_text(role(:alert), "This browser couldn't save your changes.")
  expect joined(tab, ".bay.tone-pinned .mark") == "G104"
  tab.set_storage_full(false)
  tab.store(:unsent, "project", "damaged")
  tab.reload()
  expect tab.has_text(role(:alert), "can't be read")
}

test "undoing the only piers while their span is being tried goes back to the first steps" {
  tab = open_tab("/")
  tab.click("New")
  paste(tab, "Girders", ["A,32 m box,32600,{in_days(0)}"])
  paste(tab, "Piers", ["P1,,0", "P2,,32.7"])
  tab.click("Plan")
  tab.click("Shift 1 mm back")
  tab.click("Undo")
  expect tab.is_visible("There's no span to plan yet")
  tab.click("Redo")
  expect joined(tab, ".inspector .outcome") == "Use the spare A, centred."
}

test "a pin on the sample doesn't replace a saved project that can't be read" {
  tab = open_tab("/")
  tab.store(:unsent, "project", "damaged")
  tab.reload()
  tab.click("Pin")
  expect tab.stored(:unsent, "project") == "damaged"
  expect tab.screen().contains("That would replace the project that can't be read.")
  tab.click("Save file")
  expect tab.downloads()[0].text() == "damaged"
}
