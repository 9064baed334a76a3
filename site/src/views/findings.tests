import test_tabs { css, open_tab }
import ../page_helpers { in_days, joined }

with test_tabs

test "the list says what to do about each misfit and why, with the unresolved span first" {
  tab = open_tab("/")
  expect joined(tab, ".summary") == "11 spans to erect: 8 out as intended, 1 unresolved as planned."
  expect joined(tab, ".finding strong") == "P12–P13 P3–P4 P5–P6 P8–P9 P9–P10 P11–P12"
  expect tab.texts(css(".finding .outcome")) == [
    "No girder was found for it.",
    "Shift G104 3 mm ahead.",
    "Use G109 from P8–P9, centred.",
    "Use G106 from P5–P6, centred.",
    "Use G112 from P11–P12, centred.",
    "Use G110 from P9–P10, centred.",
  ]
  expect tab.texts(css(".finding .trouble")) == [
    "With G113 centred: The girder is 41 mm shorter than its seats call for, and they can take up 30.",
    "With G104 centred: The joint at P3 is 87 mm, and the least is 90.",
    "With G106 centred: The girder is 36 mm longer than its seats call for, and they can take up 30.",
    "G109 is needed on P5–P6.",
    "G110 isn't ready until {in_days(8)}.",
    "With G112 centred: The joint at P12 is 119 mm, and the most is 110.",
  ]
}

test "the list and the drawing select the same span" {
  tab = open_tab("/")
  expect joined(tab, ".bay[aria-pressed=true] .mark") == "G104"
  tab.click("Review P8–P9")
  expect joined(tab, ".bay[aria-pressed=true] .mark") == "G106"
  tab.press_in("Span P5–P6", "enter")
  expect joined(tab, ".finding[aria-current=true] strong") == "P5–P6"
}
