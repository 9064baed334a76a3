// An erection can be recorded by its dialog, or by importing its span's row.
import test_tabs { BrowserTab, css, open_tab, wait }
import ./page_helpers { joined, open_project }
import ./rules/fit
import ./rules/planner { suggest }
import ./rules/project { Project }
import ./rules/rough_lines { troubled_line }

with test_tabs

// The tests' clock starts before any span of a troubled line is due.
fn wait_until_due() { wait(24h * 30) }

fn paste_erection(tab: BrowserTab, span: Size, mark: Str, shift: Int) {
  tab.click("Spans")
  tab.click("Import…")
  tab.paste("Rows", "From pier,Erected girder,Erected shift\nP{span},{mark},{shift}")
}

test "importing an erection that went just as ordered puts no other span on hold" {
  wait_until_due()
  records = troubled_line(30, 20)
  plan = suggest(Project(records))
  placement = plan.layout[10] else panic("that span has a girder")
  tab = open_project(records)
  paste_erection(tab, 10, placement.girder.mark, fit.shift_of(records, 10, placement))
  tab.click("Import these")
  tab.click("Plan")
  expect tab.count(css(".bay.vacant")) == plan.layout.count(placed => placed is none)
}

test "an import warns before it records a girder out of tolerance" {
  tab = open_tab("/")
  paste_erection(tab, 3, "G104", -3)
  expect joined(tab, "dialog .warning")
    .ends_with("Out of tolerance: G104 leaves a joint of 84 mm at P3, under the limit of 90.")
}

test "the dialog and an import give the same warning, and save the same project" {
  set_time_limit(2m)
  wait_until_due()
  seed = each(0..10)
  records = troubled_line(u64(seed), 20)
  plan = suggest(Project(records))
  suggested = List
    .filled_by(20, at => at)
    .filter(at => records.spans[at].decision is :open and plan.layout[at] is not none)
  span = suggested[seed % suggested.size]
  (mark, shift) = (plan.layout[span]?.girder.mark else "", seed - 5)

  typed = open_project(records, browser: "typed")
  typed.click("Span {records.span_name(span)}")
  typed.click("Record as erected…")
  typed.type("Shift as built, mm", "{shift}")
  pasted = open_project(records, browser: "pasted")
  paste_erection(pasted, span, mark, shift)
  expect joined(pasted, "dialog .warning").cut_text("can't be undone.").1?.trim()
    == joined(typed, "dialog .warning")

  typed.click("Record for good")
  pasted.click("Import these")
  expect typed.count(css(".bay.tone-erected")) == records.erected_count() + 1
  expect pasted.stored(:unsent, "project") == typed.stored(:unsent, "project")
}
