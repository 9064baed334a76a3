// Says what's wrong with a pairing.
import time { Date }
import ./fit { Layout, Placement }
import ./plan { is_in_tolerance }
import ./records { Records }
import ./survey

pub type Side = back | ahead

pub type Fault =
  | nothing_intended
  | not_measured
  | wrong_kind(kind: Text)
  | not_ready(ready: Date)
  | needed_on(span: Size)
  // No shift can seat both bearings. `excess` is how much longer the girder is than the ideal.
  | wrong_length(excess: Int)
  | off_seat(side: Side, offset: Int)
  // With no width, the joint is beside an empty span, and no girder there could close it.
  | bad_joint(pier: Size, width: Int?)

// What's out of tolerance about the girder that lies on a span.
pub fn of_placement(records: Records, layout: [Placement?], span: Size) -> List<Fault> {
  require span < layout.size and layout.size == records.spans.size
  claim if layout[span] is not none { result.is_empty() == is_in_tolerance(records, layout, span) }

  placement = layout[span] else return []
  reach = records.tolerances.bearing
  (back, ahead) = fit.bearing_offsets(records, span, placement)
  var faults = List<Fault>()
  if (ahead - back).abs() > 2 * reach {
    faults.push(:wrong_length(ahead - back))
  } else {
    if back.abs() > reach { faults.push(:off_seat(:back, back)) }
    if ahead.abs() > reach { faults.push(:off_seat(:ahead, ahead)) }
  }

  faults + of_joint(records, layout, span) + of_joint(records, layout, span + 1)
}

fn of_joint(records: Records, layout: [Placement?], pier: Size) -> List<Fault> {
  joint = fit.joint_at(records, layout, pier)
  if joint.is_fine { [] } else { [:bad_joint(pier, joint.width)] }
}

// The line as it would be with no swaps, shifts or pins, and the faults of each span in it.
pub data Intended { layout: Layout, faults: List<List<Fault>> }

pub fn check_intended(records: Records) -> Intended {
  claim result.layout.size == records.spans.size and result.faults.size == records.spans.size

  // A pairing passes just when its girder is in place and in tolerance.
  claim every at, span in records.spans {
    span.is_erected() or result.faults[at].is_empty() == is_in_tolerance(records, result.layout, at)
  }

  // What's in place is the intended girder, centred, if it's of the span's type and is ready.
  claim every at, span in records.spans {
    span.is_erected() or is_intended_or_none(records, at, result.layout[at])
  }

  var layout = Layout(), obstacles = List<Fault?>()
  var claimed = erected_spans_by_mark(records)
  for at, span in records.spans {
    invariant layout.size == at and obstacles.size == at
    invariant every done in 0..at {
      records.spans[done].is_erected()
        or ((layout[done] is none) == (obstacles[done] is not none)
          and is_intended_or_none(records, done, layout[done]))
    }

    if span.is_erected() {
      layout.push(fit.decided_placement(records, at))
      obstacles.push(none)
      continue
    }

    placement = place_intended(records, at, claimed) catch obstacle {
      layout.push(none)
      obstacles.push(obstacle)
      continue
    }

    claimed[placement.girder.mark] = at
    layout.push(placement)
    obstacles.push(none)
  }

  faults = List.filled_by(layout.size, span => {
    if obstacles[span] is some(obstacle) { [obstacle] } else { of_placement(records, layout, span) }
  })

  Intended { layout, faults }
}

spec fn is_intended_or_none(records: Records, at: Size, placed: Placement?) -> Bool {
  require at < records.spans.size

  placement = placed else return true
  (span, girder) = (records.spans[at], placement.girder)
  span.intended is some(mark)
    and records.girders.get(mark) == girder
    and girder.kind == span.kind
    and girder.ready <= span.date
    and survey.has_shift(records, at, placement, 0)
}

pub fn erected_spans_by_mark(records: Records) -> Map<Text, Size> {
  var spans = Map<Text, Size>()
  for at, span in records.spans {
    if span.decision is :erected(mark, _) { spans[mark] = at }
  }

  spans
}

fn place_intended(records: Records, at: Size, claimed: Map<Text, Size>) -> Placement fails Fault {
  span = records.spans[at]
  mark = span.intended else fail Fault.nothing_intended
  girder = records.girders.get(mark) else fail Fault.not_measured
  if claimed.get(mark) is some(other) { fail Fault.needed_on(other) }
  if girder.kind != span.kind { fail Fault.wrong_kind(girder.kind.name) }
  if girder.ready > span.date { fail Fault.not_ready(girder.ready) }
  fit.place(records, at, girder, 0)
}
