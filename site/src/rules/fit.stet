// Measures girders against their seats and against each other.
import ./range { Range, around, exactly }
import ./records { Girder, Pier, Position, Records, Shift }
import ./survey

// A girder, and the chainage of its back end.
pub data Placement { girder: Girder, start: Position }

// What lies on each span, if anything does.
pub type Layout = List<Placement?>

pub fn Placement.end(self) -> Int { @start + @girder.length }

// Where a girder on this span starts, if its back bearing is on the centre of its seat.
pub fn ideal_start(records: Records, span: Size) -> Int {
  pier = records.piers[span]
  pier.chainage + pier.ahead_seat - records.spans[span].kind.inset
}

// Where a girder on this span ends, if its ahead bearing is on the centre of its seat.
pub fn ideal_end(records: Records, span: Size) -> Int {
  pier = records.piers[span + 1]
  pier.chainage - pier.back_seat + records.spans[span].kind.inset
}

// The length of a girder that would have both bearings on the centres of their seats.
pub fn ideal_length(records: Records, span: Size) -> Int {
  ideal_end(records, span) - ideal_start(records, span)
}

// Where a girder starts when its bearings share its error, to within a millimetre.
pub fn centred_start(records: Records, span: Size, girder: Girder) -> Int {
  (ideal_start(records, span) + ideal_end(records, span) - girder.length).floor_div(2)
}

pub fn place(records: Records, span: Size, girder: Girder, shift: Shift) -> Placement {
  require span < records.spans.size
  claim result.girder == girder and survey.has_shift(records, span, result, shift)

  Placement { girder, start: Position(centred_start(records, span, girder) + shift) }
}

pub fn shift_of(records: Records, span: Size, placement: Placement) -> Int {
  require span < records.spans.size
  claim survey.has_shift(records, span, placement, result)

  placement.start - centred_start(records, span, placement.girder)
}

// How far the back bearing and the ahead bearing lie ahead of the centres of their seats.
pub fn bearing_offsets(records: Records, span: Size, placement: Placement) -> (Int, Int) {
  (placement.start - ideal_start(records, span), placement.end() - ideal_end(records, span))
}

pub fn is_seated(records: Records, span: Size, placement: Placement) -> Bool {
  (back, ahead) = bearing_offsets(records, span, placement)
  max(back.abs(), ahead.abs()) <= records.tolerances.bearing
}

pub fn allowed_widths(records: Records) -> Range {
  Range { low: records.tolerances.min_joint, high: records.tolerances.max_joint }
}

// Where the face on the back side of a pier's joint is. With no girder there, that's wherever one
// could later end with its bearing in tolerance. If the survey stops at an ordinary pier, there's
// none, since nothing is known of the span beyond it.
pub fn face_behind(records: Records, layout: [Placement?], at: Size) -> Range? {
  if at == 0 { return wall_of(records.piers[at]) }
  if layout[at - 1] is some(placement) { return exactly(placement.end()) }
  open_face_behind(records, at)
}

pub fn open_face_behind(records: Records, at: Size) -> Range {
  (pier, inset) = (records.piers[at], records.spans[at - 1].kind.inset)
  around(pier.chainage - pier.back_seat + inset, records.tolerances.bearing)
}

// The same, for the ahead side.
pub fn face_ahead(records: Records, layout: [Placement?], at: Size) -> Range? {
  if at == layout.size { return wall_of(records.piers[at]) }
  if layout[at] is some(placement) { return exactly(placement.start) }
  open_face_ahead(records, at)
}

pub fn open_face_ahead(records: Records, at: Size) -> Range {
  (pier, inset) = (records.piers[at], records.spans[at].kind.inset)
  around(pier.chainage + pier.ahead_seat - inset, records.tolerances.bearing)
}

fn wall_of(pier: Pier) -> Range? {
  if pier.is_abutment { exactly(pier.chainage) } else { none }
}

// A joint beside an empty span has no `width` yet. It's fine if a girder could still close it.
pub data Joint { width: Int?, is_fine: Bool }

pub fn joint_at(records: Records, layout: [Placement?], pier: Size) -> Joint {
  faces = (face_behind(records, layout, pier), face_ahead(records, layout, pier))
  (some(behind), some(ahead)) = faces else return Joint { width: none, is_fine: true }
  widths = ahead.minus(behind)
  has_back = pier == 0 or layout[pier - 1] is not none
  has_ahead = pier == layout.size or layout[pier] is not none
  Joint {
    width: if has_back and has_ahead { widths.low } else { none },
    is_fine: not widths.within(allowed_widths(records)).is_empty(),
  }
}

// Whether this girder's joint with the span `beside` it would be fine, if that span were empty.
pub fn is_closable(records: Records, span: Size, placement: Placement, beside: Size) -> Bool {
  widths = if beside < span {
    exactly(placement.start).minus(open_face_behind(records, span))
  } else {
    open_face_ahead(records, beside).minus(exactly(placement.end()))
  }

  not widths.within(allowed_widths(records)).is_empty()
}

// Whether this would hold a span that stays released, by leaving a joint that only a pin out of
// tolerance could close.
pub fn loses_release(records: Records, span: Size, placement: Placement) -> Bool {
  (records.does_without_pin(span, span - 1) and not is_closable(records, span, placement, span - 1))
    or (records.does_without_pin(span, span + 1)
      and not is_closable(records, span, placement, span + 1))
}

// Whether the span has a girder, with both bearings and both joints in tolerance.
pub fn fits(records: Records, layout: [Placement?], span: Size) -> Bool {
  layout[span] is some(placement)
    and is_seated(records, span, placement)
    and joint_at(records, layout, span).is_fine
    and joint_at(records, layout, span + 1).is_fine
}

// Where the span's girder lies, if it's pinned or erected.
pub fn decided_placement(records: Records, span: Size) -> Placement? {
  match records.spans[span].decision {
    :open => none
    :pinned(mark, shift) => place(records, span, try records.girders.get(mark), shift)
    :erected(mark, start) => Placement { girder: try records.girders.get(mark), start }
  }
}
