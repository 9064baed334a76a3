// The erection order: what the crew does on each span that has no girder yet.
import time { Date }
import ./days { Days }
import ./fit { Layout, Placement }
import ./gantry
import ./plan { Plan, is_in_tolerance }
import ./records { Records }
import ./run { Run }

part proofs/order

// What the order says of a span that's left. Only a released span has anything to put up.
pub type Clearance<T> =
  | released(T)
  // It has a girder in tolerance, but its gantry stops before it can put that up.
  | waiting
  // It's unresolved.
  | held

pub data Step { span: Size, date: Date, clearance: Clearance<Placement> }

pub spec fn is_released(plan: Plan, span: Int) -> Bool {
  gantry.is_left(plan, span) and as_ordered(plan)[span] is not none
}

// The girders that the order gives the crew to put up. A span has none here if it's erected, waits
// or is on hold.
pub fn releases(plan: Plan) -> Layout {
  claim result.size == plan.layout.size
  claim every span, placed in result {
    placed == if is_released(plan, span) { as_ordered(plan)[span] } else { none }
  }

  var layout = as_ordered(plan)
  for at, span in plan.records.spans {
    if span.is_erected() { layout[at] = none }
  }

  layout
}

// The line as it will stand once the crew has done all that the order says.
pub fn as_ordered(plan: Plan) -> Layout {
  spec spans = plan.records.spans
  claim never panics
  claim result.size == spans.size
  claim every span in 0..spans.size {
    result[span] == if gantry.waits(plan, span) { none } else { without_holds(plan)[span] }
  }

  // Each girder that goes up is the plan's. It's in tolerance there, and also among just the
  // girders that will be standing, so it never counts on one that waits or is on hold.
  claim every span in 0..spans.size {
    if spans[span].is_erected() {
      result[span] == plan.layout[span]
    } else if result[span] is not none {
      result[span] == plan.layout[span]
        and is_in_tolerance(plan.records, plan.layout, span)
        and is_in_tolerance(plan.records, result, span)
    }
  }

  (resolved, waiting) = (without_holds(plan), gantry.waiting(plan))
  List.filled_by(resolved.size, span => if waiting[span] { none } else { resolved[span] })
}

// The line as it would stand if no span had to wait for a gantry.
pub fn without_holds(plan: Plan) -> Layout {
  spec spans = plan.records.spans
  claim never panics
  claim result.size == spans.size

  // Each girder that's left is the plan's, and never counts on one that's on hold.
  claim every span in 0..spans.size {
    if spans[span].is_erected() {
      result[span] == plan.layout[span]
    } else if result[span] is not none {
      result[span] == plan.layout[span]
        and is_in_tolerance(plan.records, plan.layout, span)
        and is_in_tolerance(plan.records, result, span)
    }
  }

  // No girder is held that's in tolerance once the pins that aren't have been taken away.
  claim every span in 0..spans.size {
    if is_in_tolerance(plan.records, without_misfits(plan.records, plan.layout), span) {
      result[span] == plan.layout[span]
    }
  }

  // First the bad pins go, and then the girders whose joints only they could close. Those are on
  // their seats, so a later girder could do all that they did, and no more have to go.
  without_misfits(plan.records, without_misfits(plan.records, plan.layout))
}

fn without_misfits(records: Records, layout: [Placement?]) -> Layout {
  require layout.size == records.spans.size
  claim result.size == layout.size
  claim every at, span in records.spans {
    result[at]
      == if span.is_erected() or is_in_tolerance(records, layout, at) { layout[at] } else { none }
  }

  List.filled_by(layout.size, span => {
    stays = records.spans[span].is_erected() or fit.fits(records, layout, span)
    if stays { layout[span] } else { none }
  })
}

pub fn erection_order(plan: Plan) -> List<Step> {
  spec spans = plan.records.spans

  // Every span that isn't erected has one step, and no other span has any.
  claim every span in 0..spans.size {
    result.count(step => step.span == span) == if spans[span].is_erected() { 0 } else { 1 }
  }

  // A step has its span's date, and the girder that's to go up there, if any.
  claim every step in result {
    step.span < spans.size
      and step.date == spans[step.span].date
      and has_clearance(plan, step.span, step.clearance)
  }

  // The crew is never sent for a girder that isn't ready.
  claim every step in result {
    if step.clearance is :released(placement) { placement.girder.ready <= step.date }
  }

  claim every at in 1..result.size { result[at - 1].date <= result[at].date }

  // One day's spans go by rising chainage, except that a run's go in its direction.
  claim every later, step in result {
    every earlier in 0..later {
      result[earlier].date < step.date or comes_first(plan.records, result[earlier].span, step.span)
    }
  }

  // A gantry is never sent to a span before all those that it has to cross are up.
  claim every row, step in result {
    every run in plan.records.runs {
      every span in 0..spans.size {
        if step.clearance is :released(_) and run.is_before(span, step.span) {
          spans[span].is_erected() or any above in 0..row {
            result[above].span == span and result[above].clearance is :released(_)
          }
        }
      }
    }
  }

  (ordered, waiting) = (as_ordered(plan), gantry.waiting(plan))
  var steps = List<Step>()
  for at, span in plan.records.spans {
    invariant every other in 0..spans.size {
      steps.count(step => step.span == other)
        == if other >= at or spans[other].is_erected() { 0 } else { 1 }
    }

    if span.is_erected() { continue }
    clearance: Clearance<Placement> = match ordered[at] {
      some(placement) => :released(placement)
      none if waiting[at] => :waiting
      none => :held
    }

    steps.push(Step { span: at, date: span.date, clearance })
  }

  steps.sort_by(step => (step.date, place_in_day(plan.records, step.span)))
  prove every later, step in steps {
    every earlier in 0..later {
      steps[earlier].date < step.date or comes_first(plan.records, steps[earlier].span, step.span)
    }
  } by {
    prove steps[earlier].span != step.span
    places_are_in_turn(plan, steps[earlier].span, step.span)
  }

  proof rows_can_be_reached(plan, steps)
  steps
}

spec fn has_clearance(plan: Plan, span: Size, clearance: Clearance<Placement>) -> Bool {
  require span < plan.layout.size

  (ordered, waits) = (as_ordered(plan)[span], gantry.waits(plan, span))
  match clearance {
    :released(placement) => ordered == placement and not waits
    :waiting => ordered is none and waits
    :held => ordered is none and not waits
  }
}

// `next` is the first span of a run that a sheet releases, and `spans` are those left before it.
pub data Backlog { next: Size, spans: List<Size> }

// What has to go up before a run's gantry can start on the sheet for these days. There's none if
// that sheet releases nothing in the run.
pub fn backlog_of(plan: Plan, run: Run, days: Days) -> Backlog? {
  proved require plan.records.runs.has(run)
  spec spans = plan.records.spans

  // A sheet never sends a gantry across a span that isn't up, released on it or in the backlog.
  claim every later in 0..spans.size {
    every span in 0..spans.size {
      if is_released_on(plan, days, later) and run.is_before(span, later) {
        not gantry.is_left(plan, span)
          or is_released_on(plan, days, span)
          or (result is some(backlog) and backlog.spans.has(span))
      }
    }
  }

  // The backlog has no other spans, and has them as the gantry comes to them.
  claim if result is some(backlog) {
    is_released_on(plan, days, backlog.next) and every turn, span in backlog.spans {
      gantry.is_left(plan, span)
        and not days.has(spans[span].date)
        and run.is_before(span, backlog.next)
        and (turn == 0 or run.is_before(backlog.spans[turn - 1], span))
    }
  }

  stop = gantry.stop_of(plan, run)?.span
  prove every other in plan.records.runs {
    every span in 0..spans.size { not (run.has(span) and other.has(span)) or other == run }
  }

  var passed = List<Size>()
  for turn, span in run.spans() {
    invariant stop is not some(at) or run.turn_of(at) >= turn
    invariant every at in 0..spans.size {
      if run.has(at) and run.turn_of(at) < turn and gantry.is_left(plan, at) { passed.has(at) }
    }

    invariant every place, at in passed {
      run.has(at)
        and run.turn_of(at) < turn
        and gantry.is_left(plan, at)
        and not days.has(spans[at].date)
        and (place == 0 or run.is_before(passed[place - 1], at))
    }

    if span == stop { return none }
    if plan.records.spans[span].is_erected() { continue }
    if days.has(plan.records.spans[span].date) { return Backlog { next: span, spans: passed } }
    passed.push(span)
  }

  none
}

spec fn is_released_on(plan: Plan, days: Days, span: Int) -> Bool {
  is_released(plan, span) and days.has(plan.records.spans[span].date)
}

spec fn comes_first(records: Records, one: Int, other: Int) -> Bool {
  (any run in records.runs { run.is_before(one, other) })
    or (one < other and every run in records.runs { not run.is_before(other, one) })
}

// A day's spans go by rising chainage, but those of a run that goes back trade places end for end.
fn place_in_day(records: Records, span: Size) -> Int {
  run = records.run_of(span) else return span
  if run.is_rising() { span } else { run.first + run.last - 1 - span }
}
