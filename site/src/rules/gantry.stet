// A launching gantry can't pass a gap. This finds where each one stops, and which spans wait for
// it.
import ./order
import ./plan { Plan }
import ./run { Run }

// `dated_before` is the span left before this one, if that's due after it.
pub data Stop { span: Size, is_unresolved: Bool, dated_before: Size? }

// `spans` are the open ones that the gantry would come to, in turn, if each of them had a girder.
pub data Way { run: Run, spans: List<Size> }

pub spec fn Way.is_in_turn(self, span_count: Int) -> Bool {
  every later, span in @spans {
    span < span_count and every earlier in 0..later { @run.is_before(@spans[earlier], span) }
  }
}

pub spec fn is_left(plan: Plan, span: Int) -> Bool {
  0 <= span < plan.layout.size and not plan.records.spans[span].is_erected()
}

// A gantry stops at a span that's dated earlier than the one left just before it. The first such
// span is also the first that's earlier than any left before it, which is simpler to state.
pub spec fn is_early(plan: Plan, run: Run, span: Int) -> Bool {
  is_left(plan, span) and any earlier in 0..plan.layout.size {
    run.is_before(earlier, span)
      and is_left(plan, earlier)
      and plan.records.spans[span].date < plan.records.spans[earlier].date
  }
}

pub spec fn is_obstacle(plan: Plan, run: Run, span: Int) -> Bool {
  run.has(span)
    and is_left(plan, span)
    and (order.without_holds(plan)[span] is none or is_early(plan, run, span))
}

pub spec fn stops_at(plan: Plan, run: Run, span: Int) -> Bool {
  is_obstacle(plan, run, span) and every earlier in 0..plan.layout.size {
    not (run.is_before(earlier, span) and is_obstacle(plan, run, earlier))
  }
}

// The span's gantry has stopped by the time that it comes there.
pub spec fn is_cut_off(plan: Plan, run: Run, span: Int) -> Bool {
  any at in 0..plan.layout.size {
    (at == span or run.is_before(at, span)) and is_obstacle(plan, run, at)
  }
}

spec fn can_wait(plan: Plan, span: Int) -> Bool {
  is_left(plan, span) and order.without_holds(plan)[span] is not none
}

pub spec fn waits(plan: Plan, span: Int) -> Bool {
  can_wait(plan, span) and any run in plan.records.runs { is_cut_off(plan, run, span) }
}

pub fn stop_of(plan: Plan, run: Run) -> Stop? {
  require max(run.first, run.last) <= plan.layout.size
  claim if result is some(stop) {
    stops_at(plan, run, stop.span)
      and stop.is_unresolved == (order.without_holds(plan)[stop.span] is none)
      and (stop.dated_before is not none) == is_early(plan, run, stop.span)
  } else {
    every span in 0..plan.layout.size { not is_obstacle(plan, run, span) }
  }

  first_stop(plan, run, passes_open: false)
}

// With `passes_open`, an open span is taken to have a girder that will do.
spec fn blocks(plan: Plan, run: Run, span: Int, passes_open: Bool) -> Bool {
  is_obstacle(plan, run, span)
    and (not passes_open
      or plan.records.spans[span].decision is not :open
      or is_early(plan, run, span))
}

pub spec fn is_way_of(way: Way, plan: Plan, run: Run) -> Bool {
  way.run == run and way.is_in_turn(plan.layout.size) and every span in 0..plan.layout.size {
    way.spans.has(span)
      == (run.has(span)
        and plan.records.spans[span].decision is :open
        and every at in 0..plan.layout.size {
          not (run.is_before(at, span) and blocks(plan, run, at, true))
        })
  }
}

// Only the plan's pins and dates count here, and none of its suggestions.
pub fn way_of(plan: Plan, run: Run) -> Way {
  require max(run.first, run.last) <= plan.layout.size
  claim is_way_of(result, plan, run)

  stop = first_stop(plan, run, passes_open: true)
  Way {
    run,
    spans: run.spans().filter(span => {
      plan.records.spans[span].decision is :open
        and not (stop is some(found) and run.is_before(found.span, span))
    }),
  }
}

fn first_stop(plan: Plan, run: Run, passes_open: Bool) -> Stop? {
  require max(run.first, run.last) <= plan.layout.size
  claim every span in 0..plan.layout.size {
    if blocks(plan, run, span, passes_open) {
      result is some(stop) and (stop.span == span or run.is_before(stop.span, span))
    }
  }

  claim if result is some(stop) {
    blocks(plan, run, stop.span, passes_open)
      and (passes_open or stop.is_unresolved == (order.without_holds(plan)[stop.span] is none))
      and (stop.dated_before is not none) == is_early(plan, run, stop.span)
  }

  spans = plan.records.spans
  var behind: Size? = none
  for turn, span in run.spans() {
    invariant every at in 0..spans.size {
      if run.has(at) and run.turn_of(at) < turn and is_left(plan, at) {
        not blocks(plan, run, at, passes_open)
          and behind is some(previous)
          and spans[at].date <= spans[previous].date
      }
    }

    invariant if behind is some(previous) {
      run.has(previous) and run.turn_of(previous) < turn and is_left(plan, previous)
    }

    if spans[span].is_erected() { continue }
    is_unresolved = not (passes_open and spans[span].decision is :open) and plan.is_unresolved(span)
    is_sooner = behind is some(previous) and spans[span].date < spans[previous].date
    if is_unresolved or is_sooner {
      return Stop { span, is_unresolved, dated_before: if is_sooner { behind } else { none } }
    }

    behind = span
  }

  none
}

// Whether each span waits.
pub fn waiting(plan: Plan) -> List<Bool> {
  claim never panics
  claim result.size == plan.layout.size
  claim every span in 0..result.size { result[span] == waits(plan, span) }

  var found = List.filled(plan.layout.size, false)
  for done, run in plan.records.runs {
    invariant found.size == plan.layout.size and every span in 0..found.size {
      found[span]
        == (can_wait(plan, span)
          and any earlier in 0..done { is_cut_off(plan, plan.records.runs[earlier], span) })
    }

    stop = stop_of(plan, run) else continue
    spec before = found
    for at, span in plan.records.spans {
      invariant found.size == before.size and every other in 0..found.size {
        found[other]
          == if other < at and (other == stop.span or run.is_before(stop.span, other)) {
            can_wait(plan, other)
          } else {
            before[other]
          }
      }

      if at != stop.span and not run.is_before(stop.span, at) { continue }
      found[at] = not (span.is_erected() or plan.is_unresolved(at))
    }
  }

  found
}
