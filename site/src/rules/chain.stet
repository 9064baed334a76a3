// The joints tie the girders into a chain, so where one may lie depends on all those beside it.
// This keeps track of how much room each span has, if the others shift as far as they can to help.
import ./fit { Placement }
import ./plan { may_be_suggested }
import ./range { Range, around }
import ./records { Records }

part proofs/chain

// Where a span's girder may start, and where it may end.
pub data Room { starts: Range, ends: Range }

// Where a girder of this length may start.
pub fn Room.window(self, length: Int) -> Range { @starts.within(@ends.moved(-length)) }

pub fn Room.takes(self, length: Int) -> Bool { not @window(length).is_empty() }

pub fn Room.lengths(self) -> Range? {
  if @starts.is_empty() or @ends.is_empty() { none } else { @ends.minus(@starts) }
}

// The room on a span, if the girders in `layout` stay where they are.
pub fn room_among(records: Records, layout: [Placement?], span: Size) -> Room {
  (reach, widths) = (records.tolerances.bearing, fit.allowed_widths(records))
  var starts = around(fit.ideal_start(records, span), reach)
  var ends = around(fit.ideal_end(records, span), reach)
  if fit.face_behind(records, layout, span) is some(face) {
    starts = starts.within(face.plus(widths))
  }

  if fit.face_ahead(records, layout, span + 1) is some(face) {
    ends = ends.within(face.minus(widths))
  }

  if records.does_without_pin(span, span - 1) {
    starts = starts.within(fit.open_face_behind(records, span).plus(widths))
  }

  if records.does_without_pin(span, span + 1) {
    ends = ends.within(fit.open_face_ahead(records, span + 1).minus(widths))
  }

  Room { starts, ends }
}

// `lengths` has the girders that are free to shift. Those that aren't are allowed for in
// `bare_rooms`, which is what each span would have with none of the free girders in place.
pub type Chain {
  pub readonly widths: Range,
  pub readonly bare_rooms: List<Room>,
  pub readonly rooms: List<Room>,
  pub readonly lengths: List<Int?>,
} where rooms.size == bare_rooms.size and lengths.size == bare_rooms.size
  claim @widths.low <= @widths.high
  // Each room is up to date with its neighbours, and no girder is ever left without room.
  claim every span in 0..@rooms.size {
    has_true_starts(@bare_rooms, @rooms, @lengths, @widths, span)
  }
  claim every span in 0..@rooms.size { has_true_ends(@bare_rooms, @rooms, @lengths, @widths, span) }
  claim every span in 0..@rooms.size { @rooms[span].holds(@lengths[span]) }

pub fn Chain.new(records: Records, fixed: [Placement?]) -> Chain {
  require fixed.size == records.spans.size
  claim result.is_on(records, fixed)
  claim every length in result.lengths { length is none }

  bare_rooms = List.filled_by(fixed.size, span => room_among(records, fixed, span))
  Chain {
    widths: fit.allowed_widths(records),
    bare_rooms,
    rooms: bare_rooms,
    lengths: fixed.map(_ => none),
  }
}

// Puts a girder on a span that has room for it, or takes one off. Taking one off never leaves the
// others short of room, since an empty span asks less of its neighbours than any girder does.
pub fn Chain.set(edit self, span: Size, length: Int?) {
  require span < @rooms.size
  require length is not some(given) or @rooms[span].takes(given)
  claim @lengths == (old @lengths).with_item_at(span, length)
  claim @bare_rooms == old @bare_rooms and @widths == old @widths

  spec was = self
  @lengths[span] = length
  for ahead in span + 1..@rooms.size {
    invariant every at in 0..@rooms.size {
      @rooms[at].ends == was.rooms[at].ends
        and (span < at < ahead or @rooms[at].starts == was.rooms[at].starts)
    }

    // Only the next room can be out of date.
    invariant every at in 0..@rooms.size {
      at == ahead or has_true_starts(@bare_rooms, @rooms, @lengths, @widths, at)
    }

    // The girder behind ends within its room, which already allows for this one.
    invariant every at in 0..@rooms.size { @rooms[at].holds(@lengths[at]) }

    starts = starts_of(@bare_rooms, @rooms, @lengths, @widths, ahead)
    if starts == @rooms[ahead].starts { break }
    @rooms[ahead].starts = starts
  }

  spec midway = @rooms
  for back in reverse 0..span {
    invariant every at in 0..@rooms.size {
      @rooms[at].starts == midway[at].starts
        and (back <= at < span or @rooms[at].ends == was.rooms[at].ends)
    }

    // The same again, going back.
    invariant every at in 0..@rooms.size {
      at == back - 1 or has_true_ends(@bare_rooms, @rooms, @lengths, @widths, at)
    }

    // The girder ahead starts within its room, which already allows for this one.
    invariant every at in 0..@rooms.size { @rooms[at].holds(@lengths[at]) }

    ends = ends_of(@bare_rooms, @rooms, @lengths, @widths, back)
    if ends == @rooms[back].ends { break }
    @rooms[back].ends = ends
  }
}

// Where a span's girder may start, for the sake of all that's behind it.
fn starts_of(bare: [Room], rooms: [Room], lengths: [Int?], widths: Range, span: Size) -> Range {
  length = lengths[span - 1] else return bare[span].starts
  ends_behind = rooms[span - 1].starts.moved(length).within(bare[span - 1].ends)
  bare[span].starts.within(ends_behind.plus(widths))
}

// Where a span's girder may end, for the sake of all that's ahead of it.
fn ends_of(bare: [Room], rooms: [Room], lengths: [Int?], widths: Range, span: Size) -> Range {
  length = lengths[span + 1] else return bare[span].ends
  starts_ahead = rooms[span + 1].ends.moved(-length).within(bare[span + 1].starts)
  bare[span].ends.within(starts_ahead.minus(widths))
}

// The chain is on these records, with the `fixed` girders staying where they are.
pub spec fn Chain.is_on(self, records: Records, fixed: [Placement?]) -> Bool {
  fixed.size == records.spans.size
    and @rooms.size == fixed.size
    and @widths == fit.allowed_widths(records)
    and every span in 0..fixed.size { @bare_rooms[span] == room_among(records, fixed, span) }
}

// The `fixed` girders are where they were, and every other girder in the layout may be suggested.
pub spec fn is_arrangement(records: Records, fixed: [Placement?], layout: [Placement?]) -> Bool {
  fixed.size == records.spans.size and layout.size == fixed.size and every span in 0..fixed.size {
    if fixed[span] is none {
      layout[span] is none or may_be_suggested(records, layout, span)
    } else {
      layout[span] == fixed[span]
    }
  }
}

pub spec fn free_lengths(fixed: [Placement?], layout: [Placement?]) -> [Int?] {
  require layout.size == fixed.size

  range_list(0, fixed.size).map(span => if fixed[span] is none and layout[span] is some(it) {
    some(Int(it.girder.length))
  } else {
    none
  })
}

pub spec fn free_starts(fixed: [Placement?], layout: [Placement?]) -> [Int?] {
  require layout.size == fixed.size

  range_list(0, fixed.size).map(span => if fixed[span] is none and layout[span] is some(it) {
    some(Int(it.start))
  } else {
    none
  })
}

pub spec fn Chain.is_part_of(self, lengths: [Int?]) -> Bool {
  lengths.size == @lengths.size
    and every span, length in @lengths { length is none or length == lengths[span] }
}

// There's somewhere in the room for a girder of this length, if one is given.
pub spec fn Room.holds(self, length: Int?) -> Bool {
  given = length else return true
  max(@starts.low, @ends.low - given) <= min(@starts.high, @ends.high - given)
}

pub spec fn Room.allows(self, start: Int, length: Int) -> Bool {
  @starts.low <= start <= @starts.high and @ends.low <= start + length <= @ends.high
}

// Girders of these lengths, at these starts, are each in their bare room and have good joints.
pub spec fn lie_well(bare: [Room], widths: Range, lengths: [Int?], starts: [Int?]) -> Bool {
  lengths.size == bare.size
    and starts.size == bare.size
    and every span in 0..bare.size { lies_well(bare, widths, lengths, starts, span) }
}

pub spec fn lies_well(
  bare: [Room],
  widths: Range,
  lengths: [Int?],
  starts: [Int?],
  span: Int,
) -> Bool {
  require 0 <= span < bare.size, lengths.size == bare.size, starts.size == bare.size

  length = lengths[span] else return starts[span] is none
  start = starts[span] else return false
  bare[span].allows(start, length)
    and if span + 1 < bare.size and starts[span + 1] is some(next) {
      widths.low <= next - (start + length) <= widths.high
    } else {
      true
    }
}

spec fn has_true_starts(
  bare: [Room],
  rooms: [Room],
  lengths: [Int?],
  widths: Range,
  span: Int,
) -> Bool {
  require 0 <= span < bare.size, rooms.size == bare.size, lengths.size == bare.size

  (starts, most) = (rooms[span].starts, bare[span].starts)
  if span == 0 { return starts == most }
  length = lengths[span - 1] else return starts == most
  (behind, ends) = (rooms[span - 1].starts, bare[span - 1].ends)
  starts.low == max(most.low, max(behind.low + length, ends.low) + widths.low)
    and starts.high == min(most.high, min(behind.high + length, ends.high) + widths.high)
}

spec fn has_true_ends(
  bare: [Room],
  rooms: [Room],
  lengths: [Int?],
  widths: Range,
  span: Int,
) -> Bool {
  require 0 <= span < bare.size, rooms.size == bare.size, lengths.size == bare.size

  (ends, most) = (rooms[span].ends, bare[span].ends)
  if span + 1 == bare.size { return ends == most }
  length = lengths[span + 1] else return ends == most
  (ahead, starts) = (rooms[span + 1].ends, bare[span + 1].starts)
  ends.low == max(most.low, max(ahead.low - length, starts.low) - widths.high)
    and ends.high == min(most.high, min(ahead.high - length, starts.high) - widths.low)
}
