// What the drawing of the viaduct shows, for the plan or for the pairings as they were intended.
import ../rules/advice { Status }
import ../rules/faults { Fault, Intended }
import ../rules/fit { Joint, Layout }
import ../rules/gantry
import ../rules/plan { Plan }
import ../rules/records { Records }
import ../rules/run { Run }

// `from` is the span that the girder was meant for, if that's another one. A span that waits
// has its girder's own status as its `basis`.
pub data Bay {
  name: Text,
  kind: Text,
  mark: Text?,
  status: Status,
  caption: Text,
  shift: Int = 0,
  from: Size? = none,
  has_fault: Bool,
  basis: Text? = none,
}

pub data Support { name: Text, is_abutment: Bool, joint: Joint }

// `stop` is the span at which the run's gantry stops.
pub data Route { run: Run, stop: Size? = none }

pub data Elevation { bays: List<Bay>, supports: List<Support>, routes: List<Route> }

pub fn of_plan(plan: Plan, tried_span: Size?) -> Elevation {
  (records, statuses) = (plan.records, advice.statuses(plan))
  bays = List.filled_by(records.spans.size, span => {
    (status, mark) = (statuses[span], plan.layout[span]?.girder.mark)
    is_moved = status is not :erected and mark != records.spans[span].intended
    Bay {
      name: records.span_name(span),
      kind: records.spans[span].kind.name,
      mark,
      status,
      caption: if span == tried_span { "Trying" } else { status.label },
      shift: plan.layout[span].map(it => fit.shift_of(records, span, it)) else 0,
      from: if is_moved and mark is some(moved) { records.span_intending(moved) } else { none },
      has_fault: not plan.fits(span),
      basis: if status is :waiting { advice.status_of(plan, span).label } else { none },
    }
  })

  routes = records.runs.map(run => Route { run, stop: gantry.stop_of(plan, run)?.span })
  Elevation { bays, supports: supports(records, plan.layout), routes }
}

pub fn of_intended(records: Records, intended: Intended) -> Elevation {
  bays = List.filled_by(records.spans.size, span => {
    fault = intended.faults[span].first()
    status: Status = if records.spans[span].is_erected() {
      :erected
    } else if fault is none {
      :fits
    } else {
      :unresolved
    }

    Bay {
      name: records.span_name(span),
      kind: records.spans[span].kind.name,
      mark: intended.layout[span]?.girder.mark,
      status,
      caption: if status is :unresolved and fault is some(first) {
        headline(first)
      } else {
        status.label
      },
      shift: intended.layout[span].map(it => fit.shift_of(records, span, it)) else 0,
      has_fault: fault is not none,
    }
  })

  routes = records.runs.map(run => Route { run })
  Elevation { bays, supports: supports(records, intended.layout), routes }
}

fn supports(records: Records, layout: Layout) -> List<Support> {
  if layout.is_empty() { return [] }
  List.filled_by(records.piers.size, pier => {
    Support {
      name: records.piers[pier].name,
      is_abutment: records.piers[pier].is_abutment,
      joint: fit.joint_at(records, layout, pier),
    }
  })
}

pub fn headline(fault: Fault) -> Str {
  match fault {
    :nothing_intended => "No girder"
    :not_measured => "Not measured"
    :wrong_kind(_) => "Wrong type"
    :not_ready(_) => "Not ready"
    :needed_on(_) => "Taken"
    :wrong_length(excess) => if excess > 0 { "Too long" } else { "Too short" }
    :off_seat(_, _) => "Off its seat"
    :bad_joint(_, _) => "Joint out"
  }
}
