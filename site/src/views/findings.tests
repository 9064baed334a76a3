import test_tabs { css, open_tab }
import ../page_tests/helpers/lines { in_days }
import ../page_tests/helpers/readings { joined }

with test_tabs

test "the list says what to do about each misfit and why, with the unresolved span first" {
  tab = open_tab("/")
  expect joined(tab, ".summary")
    == "11 spans to erect. 8 don't fit as intended, and the plan leaves 1 unresolved and 1 waiting."
  expect joined(tab, ".finding strong") == "P12–P13 P3–P4 P5–P6 P8–P9 P9–P10 P11–P12"
  expect tab.texts(css(".finding .outcome")) == [
    "No girder was found for it.",
    "Shift G104 3 mm ahead.",
    "Use G109 from P8–P9, centred.",
    "Use G106 from P5–P6, centred.",
    "Use G112 from P11–P12, centred.",
    "Use G110 from P9–P10, centred.",
  ]
  expect tab.texts(css(".finding .trouble")) == [
    "G113 is 41 mm shorter than the seats call for, and they can take up 30.",
    "Centred, G104 leaves a joint of 87 mm at P3, under the limit of 90.",
    "G106 is 36 mm longer than the seats call for, and they can take up 30.",
    "G109 is needed on P5–P6.",
    "G110 isn't ready until {in_days(8)}.",
    "As intended, G112 leaves a joint of 119 mm at P12, over the limit of 110.",
  ]
}

test "the list and the drawing select the same span" {
  tab = open_tab("/")
  expect joined(tab, ".bay[aria-pressed=true] .mark") == "G104"
  tab.click("Review P8–P9")
  expect joined(tab, ".bay[aria-pressed=true] .mark") == "G106"
  tab.focus("Span P8–P9")
  for key in ["left", "left", "left", "left", "right"] { tab.press(key) }
  expect tab.is_focused("Span P5–P6")
  expect joined(tab, ".finding[aria-current=true] strong") == "P5–P6"
}

test "a shift is explained by the neighbour that's planned, and not the one that was intended" {
  tab = open_tab("/")
  tab.click("Span P5–P6")
  tab.type("Shift", "14")
  tab.click("Pin")
  tab.click("Review P4–P5")
  expect joined(tab, ".verdict")
    == "Shift G105 8 mm ahead. Centred, G105 leaves a joint of 118 mm at P5, over the limit of 110."
}
