// The joints tie the girders into a chain, so where one may lie depends on all those beside it.
// This keeps track of how much room each span has, if the others shift as far as they can to help.
import ./fit { Placement }
import ./range { Range, around }
import ./records { Records }

// Where a span's girder may start, and where it may end.
pub data Room { starts: Range, ends: Range }

// Where a girder of this length may start.
pub fn Room.window(self, length: Int) -> Range { @starts.within(@ends.moved(-length)) }

pub fn Room.takes(self, length: Int) -> Bool { not @window(length).is_empty() }

pub fn Room.lengths(self) -> Range? {
  if @starts.is_empty() or @ends.is_empty() { none } else { @ends.minus(@starts) }
}

// The room on a span, if the girders in `layout` stay where they are.
pub fn room_among(records: Records, layout: [Placement?], span: Size) -> Room {
  (reach, widths) = (records.tolerances.bearing, fit.allowed_widths(records))
  Room {
    starts: around(fit.ideal_start(records, span), reach)
      .within(fit.face_behind(records, layout, span).plus(widths)),
    ends: around(fit.ideal_end(records, span), reach)
      .within(fit.face_ahead(records, layout, span + 1).minus(widths)),
  }
}

// `lengths` has the girders that are free to shift. Those that aren't are allowed for in
// `bare_rooms`, which is what each span would have with none of the free girders in place.
pub type Chain {
  pub readonly widths: Range,
  pub readonly bare_rooms: List<Room>,
  pub readonly rooms: List<Room>,
  pub readonly lengths: List<Int?>,
}

pub fn Chain.new(records: Records, fixed: [Placement?]) -> Chain {
  bare_rooms = List.filled_by(fixed.size, span => room_among(records, fixed, span))
  Chain {
    widths: fit.allowed_widths(records),
    bare_rooms,
    rooms: bare_rooms,
    lengths: fixed.map(_ => none),
  }
}

// Puts a girder on a span that has room for it, or takes one off. Taking one off never leaves the
// others short of room, since an empty span asks less of its neighbours than any girder does.
pub fn Chain.set(edit self, span: Size, length: Int?) {
  require length is not some(given) or @rooms[span].takes(given)

  @lengths[span] = length
  for ahead in span + 1..@rooms.size {
    starts = @starts_of(ahead)
    if starts == @rooms[ahead].starts { break }
    @rooms[ahead].starts = starts
  }

  for back in reverse 0..span {
    ends = @ends_of(back)
    if ends == @rooms[back].ends { break }
    @rooms[back].ends = ends
  }
}

// Where a span's girder may start, for the sake of all that's behind it.
fn Chain.starts_of(self, span: Size) -> Range {
  length = @lengths[span - 1] else return @bare_rooms[span].starts
  ends_behind = @rooms[span - 1].starts.moved(length).within(@bare_rooms[span - 1].ends)
  @bare_rooms[span].starts.within(ends_behind.plus(@widths))
}

// Where a span's girder may end, for the sake of all that's ahead of it.
fn Chain.ends_of(self, span: Size) -> Range {
  length = @lengths[span + 1] else return @bare_rooms[span].ends
  starts_ahead = @rooms[span + 1].ends.moved(-length).within(@bare_rooms[span + 1].starts)
  @bare_rooms[span].ends.within(starts_ahead.minus(@widths))
}
