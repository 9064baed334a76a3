import test_tabs { css, open_tab }
import ../page_tests/helpers/lines { in_days }
import ../page_tests/helpers/readings { joined }

with test_tabs

test "a span's close-up has its joints, its bearings and its neighbours" {
  tab = open_tab("/")
  expect joined(tab, ".inspector .facts") == "32 m box · {in_days(0)} · intended girder: G104"
  expect tab.texts(css(".gauge dt"))
    == ["Joint at P3", "Bearing on P3", "Bearing on P4", "Joint at P4"]
  expect tab.texts(css(".gauge .reading")) == ["90 mm", "−5 mm", "+10 mm", "96 mm"]
  expect joined(tab, ".close-up .beam text") == "G103 32,609 mm G105 32,591 mm G104 32,613 mm"
  expect joined(tab, ".close-up .support text") == "90 mm P3 DK128+548.353 96 mm P4 DK128+581.051"
  expect tab.is_visible("The seats call for 32,598 mm")

  // At 15 mm of tolerance, a millimetre is drawn as one unit. The ideal ends are at 177 and 623.
  expect tab.attribute(css(".subject .body"), "x") == "172"
  expect tab.attribute(css(".subject .body"), "width") == "461"
}

test "an unresolved span says what would resolve it" {
  tab = open_tab("/")
  tab.click("Span P12–P13")
  expect tab.texts(css(".gauge .reading")) == ["–", "–", "–", "–"]
  expect joined(tab, ".remedy")
    == "It needs a 24 m box of 24,574 to 24,634 mm, ready by {in_days(9)}. G115 would fit, but isn't ready until {in_days(16)}."
}

test "the arrows stop at the abutments" {
  tab = open_tab("/")
  tab.click("Span P1–P2")
  tab.click("Previous span")
  expect joined(tab, "#inspector-title") == "A0–P1" and tab.is_disabled("Previous span")
  tab.click("Span P12–P13")
  tab.click("Next span")
  expect joined(tab, "#inspector-title") == "P13–A14" and tab.is_disabled("Next span")
}

test "a span that fits, but was out as intended, says that its neighbour was the cause" {
  tab = open_tab("/")
  tab.click("Span P4–P5")
  expect joined(tab, ".verdict")
    == "G105 fits, centred. Its joint at P5 is out only if its neighbour goes up as intended."
}
