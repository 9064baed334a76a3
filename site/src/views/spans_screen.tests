import test_tabs { css, open_tab, role }
import ../page_tests/helpers/actions { edit_row, open_sample_without_run, redate }
import ../page_tests/helpers/lines { in_days }
import ../page_tests/helpers/readings { joined, table_row }

with test_tabs

test "each span's check is beside its plan, and leads to its close-up" {
  tab = open_tab("/")
  tab.click("Spans")
  expect table_row(tab, "P3–P4")
    == "P3–P4|32 m box|{in_days(0)}|32,598|G104|Joint out|G104|+3|Shift|"
  expect table_row(tab, "P9–P10")
    == "P9–P10|32 m box|{in_days(6)}|32,597|G110|Not ready|G112|0|Swap|"
  expect table_row(tab, "P12–P13")
    == "P12–P13|24 m box|{in_days(9)}|24,604|G113|Too short|||Unresolved|"
  tab.click("P9–P10")
  expect joined(tab, "#inspector-title") == "P9–P10"
}

test "waiting for the late girder, as the remedy says, resolves the span and puts it last" {
  tab = open_sample_without_run()
  redate(tab, "P12–P13", 16)
  expect joined(tab, ".inspector .outcome") == "Use the spare G115, centred."
  tab.click("Erection order")
  expect joined(tab, ".order .girder").ends_with("G110 G114 G115") and tab.count(css(".notes")) == 0
}

test "an erected span's date can't be changed" {
  tab = open_tab("/")
  edit_row(tab, "Spans", "P1–P2", "Erection date", "{in_days(-1)}")
  expect tab.has_text(role(:alert), "G102 is erected on P1–P2, and that can't be changed.")
}
