// A plan says which girder lies where on each span. The search only offers placements to it, so the
// rules below hold whatever the search does.
import ./fit { Layout, Placement }
import ./order
import ./project { Project, has_runs_apart }
import ./records { Records }

pub type Plan { pub readonly records: Records, pub readonly layout: Layout }
  where layout.size == records.spans.size
  claim has_runs_apart(@records)
  // Each girder is from the yard's list, is of its span's type, and is ready by the span's date.
  claim every span in 0..@layout.size {
    if @layout[span] is some(Placement { girder, .. }) {
      @records.girders.get(girder.mark) == girder
        and girder.kind == @records.spans[span].kind
        and girder.ready <= @records.spans[span].date
    }
  }
  // No girder serves two spans.
  claim every later in 0..@layout.size {
    every earlier in 0..later {
      @layout[later] is none or @layout[earlier]?.girder.mark != @layout[later]?.girder.mark
    }
  }
  // Erected and pinned girders lie where they were put, and every other girder is in tolerance and
  // loses no release.
  claim every span in 0..@layout.size {
    match @records.spans[span].decision {
      :erected(mark, start) => @layout[span]?.girder.mark == mark and @layout[span]?.start == start
      :pinned(mark, shift) => @layout[span] is some(placement)
        and placement.girder.mark == mark
        and fit.shift_of(@records, span, placement) == shift
      :open => @layout[span] is none or may_be_suggested(@records, @layout, span)
    }
  }

pub spec fn may_be_suggested(records: Records, layout: [Placement?], span: Size) -> Bool {
  is_in_tolerance(records, layout, span)
    and layout[span] is some(placement)
    and not fit.loses_release(records, span, placement)
}

// The rule in SPEC.md, worked out from the survey's own figures and without the help of fit.stet.
// Beside an empty span, a joint is taken against the end of a girder that's centred on its seat,
// and may be out by as much as that girder's bearing could make up. Nothing is known of what goes
// beyond an ordinary pier at the end of the line, so its joint has no limit.
pub spec fn is_in_tolerance(records: Records, layout: [Placement?], span: Size) -> Bool {
  placement = layout[span] else return false
  (back, ahead) = (records.piers[span], records.piers[span + 1])
  (start, end) = (placement.start, placement.start + placement.girder.length)
  inset = records.spans[span].kind.inset
  reach = records.tolerances.bearing

  (face_behind, slack_behind) = if span == 0 {
    (back.chainage, 0)
  } else if layout[span - 1] is some(neighbour) {
    (neighbour.start + neighbour.girder.length, 0)
  } else {
    (back.chainage - back.back_seat + records.spans[span - 1].kind.inset, reach)
  }

  (face_ahead, slack_ahead) = if span + 1 == layout.size {
    (ahead.chainage, 0)
  } else if layout[span + 1] is some(neighbour) {
    (neighbour.start, 0)
  } else {
    (ahead.chainage + ahead.ahead_seat - records.spans[span + 1].kind.inset, reach)
  }

  is_open_behind = span == 0 and not back.is_abutment
  is_open_ahead = span + 1 == layout.size and not ahead.is_abutment
  (least, most) = (records.tolerances.min_joint, records.tolerances.max_joint)
  -reach <= (start + inset) - (back.chainage + back.ahead_seat) <= reach
    and -reach <= (end - inset) - (ahead.chainage - ahead.back_seat) <= reach
    and (is_open_behind or least - slack_behind <= start - face_behind <= most + slack_behind)
    and (is_open_ahead or least - slack_ahead <= face_ahead - end <= most + slack_ahead)
}

// A plan with just the girders that are pinned or erected.
pub fn Plan.new(project: Project) -> Plan {
  claim identical(result.records, project.records)

  records = project.records
  Plan {
    records,
    layout: List.filled_by(records.spans.size, span => fit.decided_placement(records, span)),
  }
}

// Puts a girder on an empty span if that keeps every rule, and says whether it did.
pub fn Plan.offer(edit self, span: Size, placement: Placement) -> Bool {
  require span < @layout.size
  spec offered = (old @layout)[..span] + [some(placement)] + (old @layout)[span + 1..]
  spec girder = placement.girder
  claim result
    == (old @layout[span] is none
      and @records.girders.get(girder.mark) == girder
      and girder.can_serve(@records.spans[span])
      and (every other in old @layout { other?.girder.mark != girder.mark })
      and may_be_suggested(@records, offered, span))
  claim identical(@records, old @records)
  claim @layout == if result { offered } else { old @layout }

  if @layout[span] is not none or @span_of(placement.girder.mark) is not none { return false }
  if @records.girders.get(placement.girder.mark) != placement.girder { return false }
  if not placement.girder.can_serve(@records.spans[span]) { return false }
  if fit.loses_release(@records, span, placement) { return false }

  @layout[span] = placement
  if fit.fits(@records, @layout, span) { return true }
  @layout[span] = none
  false
}

pub fn Plan.span_of(self, mark: Str) -> Size? {
  @layout.find_where(placed => placed is some(placement) and placement.girder.mark == mark)
}

pub fn Plan.fits(self, span: Size) -> Bool {
  require span < @layout.size
  claim result == is_in_tolerance(@records, @layout, span)

  fit.fits(@records, @layout, span)
}

// A span is unresolved if it has no girder, if its pin is out of tolerance, or if it has a joint
// that only such a pin could close. Those are just the spans that the erection order holds.
pub fn Plan.is_unresolved(self, span: Size) -> Bool {
  require span < @layout.size
  claim result == (order.without_holds(self)[span] is none)

  if @records.spans[span].is_erected() { return false }
  not @fits(span) or @leans_on(span, span - 1) or @leans_on(span, span + 1)
}

// The span `beside` this one has a pin that's out of tolerance, and no girder in tolerance there
// could close their joint.
pub fn Plan.leans_on(self, span: Size, beside: Int) -> Bool {
  @records.spans.get(beside)?.decision is some(:pinned(_, _))
    and not @fits(beside)
    and @layout[span] is some(placement)
    and not fit.is_closable(@records, span, placement, beside)
}

// The spans next to this one that are pinned and on hold.
pub fn Plan.held_pins_beside(self, span: Size) -> List<Size> {
  var held = List<Size>()
  for beside in [span - 1, span + 1] {
    if @records.spans.get(beside)?.decision is some(:pinned(_, _)) and @is_unresolved(beside) {
      held.push(beside)
    }
  }

  held
}
