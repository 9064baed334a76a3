// What the drawing of the viaduct shows, for the plan or for the pairings as they were intended.
import ../rules/advice { Status }
import ../rules/faults { Fault, Intended }
import ../rules/fit { Joint, Layout }
import ../rules/plan { Plan }
import ../rules/records { Records }

// `from` is the span that the girder was meant for, if that's another one.
pub data Bay {
  name: Text,
  kind: Text,
  mark: Text?,
  status: Status,
  caption: Text,
  shift: Int = 0,
  from: Size? = none,
  has_fault: Bool,
}

pub data Support { name: Text, is_abutment: Bool, joint: Joint }

pub data Elevation { bays: List<Bay>, supports: List<Support> }

pub fn of_plan(plan: Plan, tried_span: Size?) -> Elevation {
  records = plan.records
  bays = List.filled_by(records.spans.size, span => {
    (status, mark) = (advice.status_of(plan, span), plan.layout[span]?.girder.mark)
    is_moved = status is not :erected and mark != records.spans[span].intended
    Bay {
      name: records.span_name(span),
      kind: records.spans[span].kind.name,
      mark,
      status,
      caption: if span == tried_span { "Trying" } else { status.label },
      shift: plan.layout[span].map(it => fit.shift_of(records, span, it)) else 0,
      from: if is_moved and mark is some(moved) { records.span_intending(moved) } else { none },
      has_fault: not plan.fits(span),
    }
  })

  Elevation { bays, supports: supports(records, plan.layout) }
}

pub fn of_intended(records: Records, intended: Intended) -> Elevation {
  bays = List.filled_by(records.spans.size, span => {
    fault = intended.faults[span].first()
    status: Status = if records.spans[span].decision is :erected(_, _) {
      :erected
    } else if fault is none {
      :fits
    } else {
      :unresolved
    }

    Bay {
      name: records.span_name(span),
      kind: records.spans[span].kind.name,
      mark: intended.layout[span]?.girder.mark,
      status,
      caption: if status is :unresolved and fault is some(first) {
        headline(first)
      } else {
        status.label
      },
      shift: intended.layout[span].map(it => fit.shift_of(records, span, it)) else 0,
      has_fault: fault is not none,
    }
  })

  Elevation { bays, supports: supports(records, intended.layout) }
}

fn supports(records: Records, layout: Layout) -> List<Support> {
  if layout.is_empty() { return [] }
  List.filled_by(records.piers.size, pier => {
    Support {
      name: records.piers[pier].name,
      is_abutment: records.piers[pier].is_abutment,
      joint: fit.joint_at(records, layout, pier),
    }
  })
}

pub fn headline(fault: Fault) -> Str {
  match fault {
    :nothing_intended => "No girder"
    :not_measured => "Not measured"
    :wrong_kind(_) => "Wrong type"
    :not_ready(_) => "Not ready"
    :needed_on(_) => "Taken"
    :wrong_length(excess) => if excess > 0 { "Too long" } else { "Too short" }
    :off_seat(_, _) => "Off its seat"
    :bad_joint(_, _) => "Joint out"
  }
}
