// An erection can be recorded by its dialog, or by importing its span's row.
import test_tabs { BrowserTab, css, open_tab, wait }
import ../rules/fit
import ../rules/planner { suggest }
import ../rules/project { Project }
import ../rules/records { Records }
import ../rules/rough_lines { troubled_line }
import ./helpers/actions { finish_recording, open_project, paste, preview_import, start_recording }
import ./helpers/lines { gantry_line, in_days, line_with_long_span, plain_line }
import ./helpers/readings { joined, notice, order_rows, print_again, read_order }

with test_tabs

// The tests' clock starts before any span of a troubled line is due.
fn wait_until_due() { wait(24h * 30) }

fn preview_erection(tab: BrowserTab, span: Size, mark: Str, shift: Int) {
  preview_import(tab, "Spans", ["From pier,Erected girder,Erected shift", "P{span},{mark},{shift}"])
}

type Way = dialog | pasted

// Returns what the page warned of first, apart from its being for good.
fn record(tab: BrowserTab, way: Way, span: Size, mark: Str, shift: Int) -> ignorable Text {
  if way is :pasted {
    preview_erection(tab, span, mark, shift)
    warning = joined(tab, "dialog .warning").cut_text("can't be undone.").1?.trim() else ""
    tab.click("Import these")
    return warning
  }

  start_recording(tab, "P{span}–P{span + 1}")
  tab.type("Girder erected", mark)
  tab.type("Shift as built, mm", "{shift}")
  warning = joined(tab, "dialog .warning")
  finish_recording(tab)
  warning
}

fn record_centred(tab: BrowserTab, way: Way, span: Size, mark: Str) {
  record(tab, way, span, mark, 0)
}

test "importing an erection that went just as ordered puts no other span on hold" {
  wait_until_due()
  records = troubled_line(30, 20)
  plan = suggest(Project(records))
  placement = plan.layout[10] else panic("that span has a girder")
  tab = open_project(records)
  record(tab, :pasted, 10, placement.girder.mark, fit.shift_of(records, 10, placement))
  tab.click("Plan")
  expect tab.count(css(".bay.vacant")) == plan.layout.count(placed => placed is none)
}

test "an import warns before it records a girder out of tolerance" {
  tab = open_tab("/")
  preview_erection(tab, 3, "G104", -3)
  expect joined(tab, "dialog .warning")
    .ends_with("Out of tolerance: G104 leaves a joint of 84 mm at P3, under the limit of 90.")
}

test "the dialog and an import give the same warning, and save the same project" {
  set_time_limit(2m)
  wait_until_due()
  seed = each(0..10)
  records = troubled_line(u64(seed), 20)
  plan = suggest(Project(records))
  suggested = List
    .filled_by(20, at => at)
    .filter(at => records.spans[at].decision is :open and plan.layout[at] is not none)
  span = suggested[seed % suggested.size]
  (mark, shift) = (plan.layout[span]?.girder.mark else "", seed - 5)

  typed = open_project(records, browser: "typed")
  start_recording(typed, records.span_name(span))
  typed.type("Shift as built, mm", "{shift}")
  pasted = open_project(records, browser: "pasted")
  preview_erection(pasted, span, mark, shift)
  expect joined(pasted, "dialog .warning").cut_text("can't be undone.").1?.trim()
    == joined(typed, "dialog .warning")

  finish_recording(typed)
  pasted.click("Import these")
  expect typed.count(css(".bay.tone-erected")) == records.erected_count() + 1
  expect pasted.stored(:unsent, "project") == typed.stored(:unsent, "project")
}

// G1 fits nowhere. Once two girders are up, G4 could serve either of the spans that are left.
fn line_short_of_a_girder() -> Records {
  var records = plain_line([32_515, 32_600, 32_570, 32_600], [-4, -3, -2, -1])
  records.piers[2].chainage = 1_065_355
  records.piers[3].chainage = 1_098_055
  records.piers[4].chainage = 1_130_785
  records
}

test "the next span keeps its girder while the crew erects just as ordered" {
  way = each(Way.dialog, Way.pasted)
  tab = open_project(line_short_of_a_girder())
  order: List<Text> = ["P0–P1 G2 centred", "P1–P2 G3 centred", "P2–P3 G4 centred", "P3–P4 HOLD"]
  expect read_order(tab) == order
  record_centred(tab, way, 0, "G2")
  expect read_order(tab) == order[1..]
  record_centred(tab, way, 1, "G3")
  expect read_order(tab) == order[2..] and notice(tab) == ""
  tab.reload()
  expect read_order(tab) == order[2..]
}

test "the next span still keeps its girder when the yard enters another that's no use" {
  tab = open_project(line_short_of_a_girder())
  record_centred(tab, :dialog, 0, "G2")
  record_centred(tab, :dialog, 1, "G3")
  paste(tab, "Girders", ["S1,24 m box,24600,{in_days(0)}"])
  expect read_order(tab) == ["P2–P3 G4 centred", "P3–P4 HOLD"]
}

test "a recording names the other spans whose girder changed" {
  tab = open_project(plain_line([32_600, 32_600, 32_600], [-3, -2, -1]))
  record_centred(tab, each(Way.dialog, Way.pasted), 0, "G2")
  expect notice(tab) == print_again("P1–P2")
  expect read_order(tab) == ["P1–P2 G1 centred", "P2–P3 G3 centred"]
}

// G1 goes up 11 mm back, which leaves a joint of 111 mm unless G2 shifts too.
test "a recording names a span that it holds, or that has to shift" {
  var records = plain_line([32_600, 32_600, 32_600], [-3, -2, -1])
  is_pinned = each(true, false)
  if is_pinned { records.spans[1].decision = :pinned("G2", 0) }
  tab = open_project(records)
  record(tab, :pasted, 0, "G1", -11)
  if is_pinned {
    expect notice(tab).starts_with("The girder, shift, hold or wait changed for P1–P2.")
  } else {
    expect notice(tab) == print_again("P1–P2") and read_order(tab)[0] == "P1–P2 G2 1 mm back"
  }
}

const last_five_days: List<Int> = [-5, -4, -3, -2, -1]

test "a waiting span is recorded after a warning, and the gantry still stops where it did" {
  way = each(Way.dialog, Way.pasted)
  tab = open_project(line_with_long_span(days: last_five_days))
  expect record(tab, way, 0, "G1", 0) == "" and notice(tab) == ""
  expect record(tab, way, 3, "G4", 0)
    == "P3–P4 is waiting for a gantry, so the order hasn't released it."
  expect notice(tab) == "" and read_order(tab) == ["P1–P2 G2 centred", "P2–P3 HOLD", "P4–P5 WAIT"]
  expect joined(tab, ".topic-stop li") == "East stops at P2–P3, which is unresolved."
}

test "a recording names the one span whose ordered shift changed, in a run or not" {
  var records = gantry_line(days: last_five_days)
  if each(true, false) { records.runs = [] }
  tab = open_project(records)
  record(tab, each(Way.dialog, Way.pasted), 0, "G1", 15)
  expect notice(tab) == print_again("P1–P2")
  expect read_order(tab)[0] == "P1–P2 G2 5 mm ahead" and order_rows(tab)[0].joints == "90 / 95"
}

test "a recording names the spans whose wait it ends" {
  tab = open_project(gantry_line(days: [-5, -4, -2, -3, -1]))
  record_centred(tab, each(Way.dialog, Way.pasted), 2, "G3")
  expect notice(tab) == print_again("P3–P4 and P4–P5")
}

test "a waiting span has no ordered shift, so it isn't named for a new one" {
  tab = open_project(line_with_long_span(days: last_five_days))
  record(tab, :dialog, 3, "G4", 15)
  tab.click("Span P4–P5")
  expect joined(tab, ".inspector .outcome") == "Shift G5 5 mm ahead." and notice(tab) == ""
}
