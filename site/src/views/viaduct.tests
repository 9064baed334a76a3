import test_tabs { css, open_tab }
import ../page_tests/helpers/readings { joined }

with test_tabs

test "the drawing has each span's girder, each joint's width, and an arrow for each move" {
  tab = open_tab("/")
  expect joined(tab, ".pier-name") == "A0 P1 P2 P3 P4 P5 P6 P7 P8 P9 P10 P11 P12 P13 A14"
  expect joined(tab, ".bay .mark")
    == "G101 G102 G103 G104 G105 G109 G107 G108 G106 G112 G111 G110 G114"
  expect joined(tab, ".bay .caption")
    == "Erected Erected Erected Shift Fits Swap Fits Fits Swap Swap Fits Swap Unresolved Waiting"
  expect joined(tab, ".bay .nudge") == "← 2 mm 3 mm → 3 mm →"
  expect joined(tab, ".pier .joint") == "98 98 104 90 96 104 102 102 94 92 99 102 – – 98"
  expect tab.count(css(".joint.bad")) == 0
  expect tab.count(css(".move")) == 4
  expect tab.attribute(css(".move[data-to='5']"), "data-from") == "8"
}

test "as intended, the drawing shows each misfit" {
  tab = open_tab("/")
  tab.click("As intended")
  expect joined(tab, ".pier .joint") == "98 98 104 87 99 88 85 102 110 – – 101 119 118 98"
  expect joined(tab, ".joint.bad") == "87 88 85 119 118"
  expect tab.texts(css(".bay.tone-unresolved .caption")) == [
    "Joint out", "Joint out", "Too long", "Joint out", "Not ready", "Joint out", "Too short",
    "Joint out",
  ]
  expect tab.count(css(".move")) == 0
}
