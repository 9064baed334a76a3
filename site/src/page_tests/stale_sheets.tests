// Any change that makes the crew's sheet wrong says to print it again.
import json
import random
import test_tabs { BrowserTab, css }
import ../rules/records { Records }
import ../rules/fixtures { march }
import ../rules/rough_lines { undecided_line, with_runs }
import ../words
import ./helpers/actions {
  choose_span, edit_row, enter_girder, open_file, open_project, paste, pin, record_as_planned,
  remove_row, start_delay,
}
import ./helpers/lines { gantry_line, in_days, plain_line }
import ./helpers/readings {
  OrderRow, notice, order_rows, ordered_girders, print_again, read_order, take_notice, view_order,
}

with test_tabs

// What she'd find by laying the two sheets side by side. These spans' names sort along the line.
fn notice_for(before: [OrderRow], after: [OrderRow]) -> Text {
  stale = before
    .filter(row => row.is_released() and not after.any(other => says_the_same(row, other)))
    .map(row => row.span)
  if stale.is_empty() { "" } else { print_again(words.listed(stale.sorted())) }
}

fn says_the_same(one: OrderRow, other: OrderRow) -> Bool {
  one.span == other.span and one.girder == other.girder and one.shift == other.shift
}

fn three_spans() -> Records { plain_line([32_600, 32_600, 32_600], [1, 2, 3]) }

test "a girder that fits nowhere changes no released row without a word" {
  var records = gantry_line(days: [0, 1, 2, 3])
  for at, error in [15, -20, -10, 0, -20] { records.piers[at].chainage += error }
  for at, error in [-5, 15, 30, -30] { records.girders["G{at + 1}"].length += error }
  tab = open_project(records)
  record_as_planned(tab, "P0–P1")
  before = view_order(tab)
  expect before.map(row => row.girder) == ["G3", "G2", "G1"]

  enter_girder(tab, "N1", 24_600)
  expect notice(tab) == notice_for(before, view_order(tab))
}

test "a new length names the spans that it shifts, and so do Undo and Redo" {
  tab = open_project(three_spans())
  if each(true, false) {
    edit_row(tab, "Girders", "G2", "Length", "32624")
  } else {
    paste(tab, "Girders", ["G2,,32624"])
  }

  expect read_order(tab) == ["P0–P1 G1 2 mm back", "P1–P2 G2 centred", "P2–P3 G3 2 mm ahead"]
  expect take_notice(tab) == print_again("P0–P1 and P2–P3")
  for button in ["Undo", "Redo", "Undo"] {
    tab.click(button)
    expect take_notice(tab) == print_again("P0–P1 and P2–P3")
  }

  enter_girder(tab, "N1", 32_600)
  expect read_order(tab) == ["P0–P1 G1 centred", "P1–P2 G2 centred", "P2–P3 G3 centred"]
  expect notice(tab) == ""
}

test "a span that goes on hold is named with those that now wait, and none is when they're released" {
  tab = open_project(gantry_line(days: [1, 2, 3]))
  edit_row(tab, "Spans", "P1–P2", "Type", "24 m box")
  expect read_order(tab) == ["P0–P1 G1 centred", "P1–P2 HOLD", "P2–P3 WAIT"]
  expect take_notice(tab) == print_again("P1–P2 and P2–P3")
  tab.click("Undo")
  expect notice(tab) == ""
}

test "a span is known by its piers when others come and go, and is named if it goes itself" {
  tab = open_project(three_spans())
  paste(tab, "Piers", ["Q,,DK0+967.300"])
  edit_row(tab, "Piers", "P1", "Pier", "P1A")
  expect notice(tab) == ""

  remove_row(tab, "Piers", "P3")
  expect take_notice(tab).contains(print_again("P2–P3"))

  // That freed G3 for the new span, which has to give it back.
  tab.click("Undo")
  expect take_notice(tab) == print_again("Q–P0")
  for _ in 0..2 { tab.click("Undo") }
  expect notice(tab) == "" and tab.is_disabled("Undo")
}

test "a corrected mark names its span, since the sheet has the old one" {
  tab = open_project(three_spans())
  edit_row(tab, "Girders", "G2", "Mark", "G2A")
  expect notice(tab) == print_again("P1–P2")
}

test "removing a pinned girder says both that it's unpinned and to print again" {
  tab = open_project(three_spans())
  pin(tab, "P1–P2")
  remove_row(tab, "Girders", "G2")
  expect take_notice(tab)
    == "Unpinned P1–P2, as the girder can no longer go there. {print_again("P1–P2")}"
  expect ordered_girders(tab) == "G1 HOLD G3"

  tab.click("Undo")
  expect ordered_girders(tab) == "G1 G2 G3" and order_rows(tab)[1].basis == "Pinned"
  expect notice(tab) == ""
}

test "a delay that changes only dates gives no notice" {
  tab = open_project(gantry_line(days: [1, 2, 3]))
  start_delay(tab, "P0–P1")
  tab.type("New date", "{in_days(3)}")
  tab.click("Delay")
  expect read_order(tab) == ["P0–P1 G1 centred", "P1–P2 G2 centred", "P2–P3 G3 centred"]
  expect order_rows(tab).map(row => row.date) == [3, 3, 4].map(day => "{in_days(day)}")
  expect notice(tab) == ""
}

test "a trial, New, Open and Sample give no notice" {
  tab = open_project(three_spans())
  tab.click("Shift 1 mm ahead")
  expect notice(tab) == ""
  button = each("New", "Open", "Sample")
  if button == "Open" {
    open_file(tab, json.encode(plain_line([32_600], [1, 2, 3])))
  } else {
    tab.click(button)
  }

  tab.click("Replace it")
  expect notice(tab) == "" and not tab.texts(css(".bay .mark")).has("G2")
}

type Change = measure | add | survey | redate | intend | tighten | pin | pin_all | undo | redo

fn click_if_enabled(tab: BrowserTab, button: Str) {
  if tab.is_visible(button) and tab.is_enabled(button) { tab.click(button) }
}

fn make(tab: BrowserTab, change: Change, at: Int, amount: Int) {
  match change {
    :measure => paste(tab, "Girders", ["G{at},,{32_596 + 2 * amount}"])
    :add => paste(tab, "Girders", ["N{at},32 m,{32_598 + amount},{march(1)}"])
    :survey => paste(tab, "Piers", ["P{at},,,,{598 + amount}"])
    :redate => paste(tab, "Spans", ["P{at},,{march(10 + amount)}"])
    :intend => paste(tab, "Spans", ["P{at},,,G{amount}"])
    :tighten => {
      tab.click("Tolerances")
      tab.type(css("#field-bearing"), "{1 + amount}")
      click_if_enabled(tab, "Apply")
    }
    :pin => {
      choose_span(tab, "P{at}–P{at + 1}")
      for button in ["Unpin", "Shift 1 mm ahead", "Pin"] {
        if notice(tab) == "" { click_if_enabled(tab, button) }
      }
    }
    :pin_all => {
      tab.click("Plan")
      click_if_enabled(tab, "Pin all suggestions")
    }
    :undo => click_if_enabled(tab, "Undo")
    :redo => click_if_enabled(tab, "Redo")
  }
}

test "on rough lines, each change names just the released rows that it alters" {
  set_time_limit(2m)
  seed = u64(each(0..8))
  tab = open_project(with_runs(undecided_line(seed, 7, 4), seed))
  var rng = random.new(seed), before = view_order(tab)
  for turn in 0..2 * Change.all.size {
    make(tab, Change.all[turn % Change.all.size], rng.below(7), rng.below(5))
    after = view_order(tab)
    said = tab.texts(css("[data-kind=warning]")).filter(it => not it.starts_with("Unpinned"))
    expect said.join(" ").replace(" ×", "") == notice_for(before, after)
    _ = take_notice(tab)
    before = after
  }
}
