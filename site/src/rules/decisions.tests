import random
import ./edits
import ./fixtures { girder, line, march }
import ./gantry
import ./long_model { SpanCount }
import ./memory
import ./order
import ./planner { suggest }
import ./project { Project }
import ./records { Girder, Kind, Length }
import ./rough_lines { badly_pinned_line, troubled_line, with_runs }
import ./run { Run }

// The plan that follows a change, as the page would make it.
fn after(plan: Plan, make_change: fn(edit Records) fails Refusal) -> Plan {
  var records = copy plan.records
  make_change(edit records)
  memory.update(edit records, plan)
  suggest(Project(records))
}

// The span's girder is recorded just as it's planned.
fn after_erecting(plan: Plan, span: Size) -> Plan {
  placement = plan.layout[span] else panic("the span has a girder")
  shift = Shift(fit.shift_of(plan.records, span, placement))
  date = plan.records.spans[span].date
  after(plan, records => erect(edit records, span, placement.girder.mark, shift, date, march(99)))
}

// While the crew is on plan, girders move only to release a span. Filling a stop wouldn't do that
// if it's also dated too early, and might not if there's a held pin.
fn expect_gantries_moving(plan: Plan) {
  for at, span in plan.records.spans {
    if span.decision is :pinned(_, _) and plan.is_unresolved(at) { return }
  }

  for run in plan.records.runs {
    if gantry.stop_of(plan, run)?.dated_before is none { gantry.expect_no_needless_stop(plan, run) }
  }
}

// Erects all that the order releases, in any sequence, and holds each order to the one before.
fn expect_steady_order(records: Records, seed: u64) {
  var plan = suggest(Project(records)), rng = random.new(seed)
  spans = List.filled_by(records.spans.size, span => span)
  loop {
    released = order.erection_order(plan).filter(step => step.clearance is :released(_))
    if released.is_empty() { return }
    next = after_erecting(plan, released[rng.below(released.size)].span)
    (was, now) = (order.as_ordered(plan), order.as_ordered(next))
    expect spans.filter(span => was[span] is not none and now[span] is none) == []

    releases_more = spans.any(span => plan.is_unresolved(span) and now[span] is not none)
    is_as_intended = spans.all(span => {
      next.records.spans[span].decision is not :open
        or (next.layout[span] is some(it) and it.girder.mark == records.spans[span].intended)
    })

    expect releases_more or is_as_intended or next.layout == plan.layout
    expect_gantries_moving(next)
    plan = next
  }
}

test "erecting as ordered holds no span, and moves no girder unless that does some good" (
  seed: u64,
  count: SpanCount,
) {
  set_time_limit(2m)
  expect_steady_order(troubled_line(seed, count), seed)
  expect_steady_order(badly_pinned_line(seed, count), seed)
}

test "erecting as ordered makes no released span wait, and keeps the gantries moving" (
  seed: u64,
  count: SpanCount,
) {
  set_time_limit(2m)
  expect_steady_order(with_runs(troubled_line(seed, count), seed), seed)
  expect_steady_order(with_runs(badly_pinned_line(seed, count), seed), seed)
}

type Move = pin_all | pin_one | erect | add_girder

// Each is listed as often as it should come up in ten turns.
const moves: List<Move> = [
  :pin_all, :pin_one, :pin_one, :pin_one, :pin_one, :erect, :add_girder, :add_girder, :add_girder,
  :add_girder,
]

// Adds girders, pins suggestions and erects as ordered, at random, and holds each order to the one
// before. A corrected name in between has to change nothing.
fn expect_releases_kept(records: Records, seed: u64) {
  var plan = suggest(Project(records)), rng = random.new(seed)
  for turn in 0..10 {
    at = rng.below(records.spans.size)
    span = copy plan.records.spans[at]
    next = match moves[rng.below(moves.size)] {
      :pin_all => after(plan, it => pin_suggestions(edit it, plan))
      :pin_one => {
        placement = plan.layout[at] else continue
        if span.is_erected() { continue }
        shift = Shift(fit.shift_of(records, at, placement))
        after(plan, it => pin(edit it, at, placement.girder.mark, shift))
      }
      :erect => {
        if span.is_erected() or order.as_ordered(plan)[at] is none { continue }
        after_erecting(plan, at)
      }
      :add_girder => {
        cast = Girder {
          mark: if plan.records.girders.has("G{at}") { "N{turn}" } else { "G{at}" },
          kind: span.kind,
          length: Length(span.kind.length + rng.below(13) - 6),
          ready: march(9 + rng.below(6)),
        }

        after(plan, it => edits.put_girder(edit it, none, cast))
      }
    }

    ordered = order.as_ordered(next)
    for other, placed in order.as_ordered(plan) {
      expect placed is none or ordered[other] is not none
    }

    plan = after(next, it => it.title = "Title {turn}")
    expect plan.layout == next.layout
  }
}

test "adding a girder, or pinning a suggestion as it stands, never takes back a release" (
  seed: u64,
  count: SpanCount,
  has_bad_pins: Bool,
  is_half_cast: Bool,
) {
  set_time_limit(2m)
  var records = if has_bad_pins {
    badly_pinned_line(seed, count)
  } else {
    troubled_line(seed, count)
  }

  for at in 0..count by 2 {
    if is_half_cast and records.holder_of("G{at}") is none {
      edits.remove_girder(edit records, "G{at}")
    }
  }

  expect_releases_kept(records, seed)
  expect_releases_kept(with_runs(records, seed), seed)
}

// The run's second span is dated before its first, and its third has no girder. The spare on the
// last span could serve the one before it, which is due sooner, but the crew has been given it.
test "a gantry that an erection lets go on takes a waiting girder, and no released one" {
  var records = line([0, 0, 60, 0, 60, 60])
  records.runs = [Run { name: "East", first: 0, last: 4, per_day: 1 }]
  records.spans[0].date = march(12)
  records.girders["S"] = Girder { ..girder("S", 0), ready: march(14) }
  records.spans[5].last_planned = "S"
  for span in [0, 1, 3] { records.spans[span].last_planned = "G{span}" }
  records.is_on_plan = true
  plan = suggest(Project(records))
  expect plan.layout.map(it => it?.girder.mark) == ["G0", "G1", none, "G3", none, "S"]
  expect after_erecting(plan, 0).layout.map(it => it?.girder.mark)
    == ["G0", "G1", "G3", none, none, "S"]
}

type RunChange = rename | change_pace | shorten | remove | redate_pinned_span

test "a change to a run's piers or dates takes the crew off plan, and its name or pace doesn't" {
  var records = line([0, 0, 0])
  records.runs = [Run { name: "East", first: 0, last: 3, per_day: 1 }]
  records.spans[2].decision = :pinned("G2", 0)
  plan = after_erecting(suggest(Project(records)), 0)
  change = each(RunChange.all)
  next = after(plan, it => match change {
    :rename => it.runs[0].name = "Renamed"
    :change_pace => it.runs[0].per_day = 10
    :shorten => it.runs[0].last = 2
    :remove => it.runs = []
    :redate_pinned_span => it.spans[2].date = march(20)
  })

  expect next.records.is_on_plan == (change is :rename | :change_pace)
}

type Harmless = rename_project | rename_pier | rename_girder | rename_kind | pin_as_planned

test "a plan that the crew is working to outlasts a corrected name, and pins that agree with it" {
  plan = after_erecting(suggest(Project(troubled_line(99, 8))), 0)

  // Left to itself, the search would now change this plan for one with fewer swaps.
  expect suggest(Project(Records { ..plan.records, is_on_plan: false })).layout != plan.layout

  (change, span) = (each(Harmless.all), each(1..8))
  placement = plan.layout[span] else return
  if plan.records.spans[span].decision is not :open { return }
  (mark, kind) = (placement.girder.mark, placement.girder.kind)
  next = after(plan, records => match change {
    :rename_project => records.title = "Renamed"
    :rename_pier => records.piers[span].name = "NEW"
    :rename_girder =>
      edits.put_girder(edit records, mark, Girder { ..placement.girder, mark: "NEW" })
    :rename_kind => edits.put_kind(edit records, kind.name, Kind { ..kind, name: "New" })
    :pin_as_planned => pin(edit records, span, mark, Shift(fit.shift_of(records, span, placement)))
  })

  expect next.layout.map(it => (it?.start, it?.girder.length))
    == plan.layout.map(it => (it?.start, it?.girder.length))
}

test "new facts still end a swap that isn't needed, after a girder has gone up as ordered" {
  var records = line([0, 0, 0, 60])
  records.girders["G1"].ready = march(12)
  plan = after_erecting(suggest(Project(records)), 0)
  expect plan.layout.map(it => it?.girder.mark) == ["G0", "G2", "G1", none]
  next = after(plan, it => it.girders["G1"].ready = march(1))
  expect next.layout.map(it => it?.girder.mark) == ["G0", "G1", "G2", none]
}

test "a spare follows a change of date, after a girder has gone up as ordered" {
  var records = line([0, 60, 0, 60])
  records.girders["S"] = girder("S", 0)
  plan = after_erecting(suggest(Project(records)), 0)
  expect plan.span_of("S") == 1
  expect after(plan, it => it.spans[1].date = march(20)).span_of("S") == 3
}

test "a girder that was pinned on an earlier span goes back to its own when it's unpinned" {
  first = suggest(Project(line([0, 60, 0])))
  plan = after_erecting(after(first, records => pin(edit records, 1, "G2", 0)), 0)
  expect after(plan, records => unpin(edit records, 1)).span_of("G2") == 2
}
