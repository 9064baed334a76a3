import test_tabs { css, open_tab, role, wait }
import ../page_tests/helpers/actions { finish_recording, record_as_planned }
import ../page_tests/helpers/lines { in_days }
import ../page_tests/helpers/readings { joined }

with test_tabs

test "an erected girder has no controls, can't be undone, and isn't offered elsewhere" {
  tab = open_tab("/")
  tab.click("Pin")
  tab.click("Record as erected…")
  expect tab.value("Girder erected") == "G104" and tab.value("Shift as built, mm") == "3"
  tab.type("Erected on", "{in_days(-1)}")
  tab.type("Shift as built, mm", "5")
  finish_recording(tab)
  expect joined(tab, ".inspector .outcome") == "G104 was erected on {in_days(-1)}, 5 mm ahead."
  expect tab.count(css(".inspector select, .inspector input, .inspector footer button")) == 0
  expect tab.is_disabled("Undo")
  tab.click("Next span")
  expect joined(tab, ".controls option").contains("G105")
    and not joined(tab, ".controls option").contains("G104")
}

test "a girder that went up out of tolerance is recorded as it is, after a warning" {
  tab = open_tab("/")
  tab.click("Record as erected…")
  tab.type("Shift as built, mm", "-1")
  fault = "G104 leaves a joint of 86 mm at P3, under the limit of 90."
  expect joined(tab, "dialog .warning") == "Out of tolerance: {fault}"
  finish_recording(tab)
  expect joined(tab, ".inspector .trouble") == fault
}

test "a record is refused for a day to come, a girder that wasn't ready, or a bad shift" {
  tab = open_tab("/")
  tab.click("Record as erected…")
  tab.type("Erected on", "{in_days(1)}")
  finish_recording(tab)
  expect tab.has_text(role(:alert), "{in_days(1)} hasn't come yet.")
  tab.type("Erected on", "{in_days(0)}")
  tab.type("Girder erected", "G110")
  finish_recording(tab)
  expect tab.has_text(role(:alert), "G110 isn't ready until {in_days(8)}")
  tab.type("Shift as built, mm", "2.5")
  finish_recording(tab)
  expect tab.has_text(role(:alert), "The shift has to be whole millimetres")
  tab.click("Cancel")
  expect tab.count(css(".bay.tone-erected")) == 3
}

test "two tabs can't both record one span" {
  (here, there) = (open_tab("/"), open_tab("/"))
  here.click("Record as erected…")
  here.type("Girder erected", "G105")
  record_as_planned(there, "P3–P4")
  wait(1s)
  expect here.count(css("dialog")) == 0
  expect joined(here, ".bay.tone-erected .mark") == "G101 G102 G103 G104"
}

test "a span that goes up early is dated today, and its swap has no arrow any more" {
  tab = open_tab("/")
  record_as_planned(tab, "P5–P6")
  expect joined(tab, ".inspector .outcome") == "G109 was erected on {in_days(0)}, centred."
  expect tab.count(css(".move")) == 3 and tab.count(css(".move[data-to='5']")) == 0
}

// G104 is 32,613 mm long, and the sample's order has it at DK128+548.398 when it's 3 mm ahead.
test "what's saved is the position for the shift that was typed" {
  (typed, start) = each(("−7", 128_548_388), (" +12 ", 128_548_407), ("0", 128_548_395))
  tab = open_tab("/")
  tab.click("Record as erected…")
  tab.type("Shift as built, mm", typed)
  finish_recording(tab)
  expect (tab.stored(:unsent, "project") else "").contains("\{\"erected\":[\"G104\",{start}]}")
}
