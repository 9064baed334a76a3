// A launching gantry can't pass a gap. This finds where each one stops, and which spans wait for
// it.
import ./plan { Plan }
import ./run { Run }

// `dated_before` is the span left before this one, if that's due after it.
pub data Stop { span: Size, is_unresolved: Bool, dated_before: Size? }

// `spans` are the open ones that the gantry would come to, in turn, if each of them had a girder.
pub data Way { run: Run, spans: List<Size> }

pub fn stop_of(plan: Plan, run: Run) -> Stop? { first_stop(plan, run, passes_open: false) }

// Only the plan's pins and dates count here, and none of its suggestions.
pub fn way_of(plan: Plan, run: Run) -> Way {
  stop = first_stop(plan, run, passes_open: true)
  Way {
    run,
    spans: run.spans().filter(span => {
      plan.records.spans[span].decision is :open
        and not (stop is some(found) and run.is_before(found.span, span))
    }),
  }
}

fn first_stop(plan: Plan, run: Run, passes_open: Bool) -> Stop? {
  spans = plan.records.spans
  var behind: Size? = none
  for span in run.spans() {
    if spans[span].decision is :erected(_, _) { continue }
    is_unresolved = not (passes_open and spans[span].decision is :open) and plan.is_unresolved(span)
    is_early = behind is some(previous) and spans[span].date < spans[previous].date
    if is_unresolved or is_early {
      return Stop { span, is_unresolved, dated_before: if is_early { behind } else { none } }
    }

    behind = span
  }

  none
}

// Whether each span waits.
pub fn waiting(plan: Plan) -> List<Bool> {
  var found = List.filled(plan.layout.size, false)
  for run in plan.records.runs {
    stop = stop_of(plan, run) else continue
    for at, span in plan.records.spans {
      if at != stop.span and not run.is_before(stop.span, at) { continue }
      found[at] = span.decision is not :erected(_, _) and not plan.is_unresolved(at)
    }
  }

  found
}
