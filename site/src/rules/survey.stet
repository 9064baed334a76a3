// What the crew would measure on site, worked out from the survey's own figures. Only claims use
// these, so they have to stay apart from fit.stet, whose sums they check.
import ./fit { Placement }
import ./records { Records }

// How far the back bearing lies ahead of the centre of its seat.
pub spec fn back_bearing(records: Records, span: Size, placement: Placement) -> Int {
  pier = records.piers[span]
  (placement.start + records.spans[span].kind.inset) - (pier.chainage + pier.ahead_seat)
}

pub spec fn ahead_bearing(records: Records, span: Size, placement: Placement) -> Int {
  pier = records.piers[span + 1]
  end = placement.start + placement.girder.length
  (end - records.spans[span].kind.inset) - (pier.chainage - pier.back_seat)
}

// A girder's shift is the mean of how far its bearings lie ahead, with a half rounded up.
pub spec fn has_shift(records: Records, span: Size, placement: Placement, shift: Int) -> Bool {
  total = back_bearing(records, span, placement) + ahead_bearing(records, span, placement)
  total == 2 * shift or total == 2 * shift - 1
}

// The gap over a pier, once there's a girder or a wall on each side of it.
pub spec fn joint(records: Records, layout: [Placement?], at: Size) -> Int? {
  pier = records.piers[at]
  wall: Int? = if pier.is_abutment { some(pier.chainage) } else { none }
  behind = if at == 0 { wall } else { layout[at - 1].map(it => it.start + it.girder.length) }
  ahead = if at == layout.size { wall } else { layout[at].map(it => Int(it.start)) }
  (try ahead) - (try behind)
}

// The span has this girder on record as erected, at this shift from the seats as they're surveyed.
pub spec fn is_erected_at(records: Records, span: Size, mark: Str, shift: Int) -> Bool {
  records.spans[span].decision is :erected(erected, start)
    and erected == mark
    and records.girders.get(mark) is some(girder)
    and has_shift(records, span, Placement { girder, start }, shift)
}
