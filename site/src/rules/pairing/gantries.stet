// Keeps the gantries moving. One that would stop at an empty span takes a girder from further along
// its run, which may leave a gap there in its turn.
part of pairing

// The gaps that are left behind are repaired, but not with the spare of a span that a gantry
// reaches, or that's `released`. Each round takes a gantry further and sets none back, so this
// ends.
fn Pairing.keep_moving_by_repairs(edit self, ways: [Way], released: [Size]) {
  proved require every way in ways { way.is_in_turn(@needs.size) }
  proved require @has_used_spares()
  claim @has_used_spares()
  claim every way in ways { @is_stuck(way) }
  claim if ways.is_empty() or old @is_all_content() { @girder_on == old @girder_on }
  claim if old @fills(released) and come_first(released, ways) { @fills(released) }

  while @advance_gantries(ways) { @fill_gaps(@reached(ways).union(Set.of(released))) }
}

// The same, but a gap that's left behind gets only an unused girder, so no other has to move.
fn Pairing.keep_moving_by_spares(edit self, ways: [Way]) {
  proved require every way in ways { way.is_in_turn(@needs.size) }
  proved require @has_used_spares()
  claim @has_used_spares()
  claim every way in ways { @is_stuck(way) }
  claim if ways.is_empty() or old @is_all_content() { @girder_on == old @girder_on }
  claim every released: List<Size> {
    if old @fills(released) and come_first(released, ways) { @fills(released) }
  }

  while @advance_gantries(ways) { @use_spares() }
}

// Takes each gantry past its first gap, if it can, and says whether any moved.
fn Pairing.advance_gantries(edit self, ways: [Way]) -> Bool {
  proved require every way in ways { way.is_in_turn(@needs.size) }
  claim result or (identical(self, old self) and every way in ways { @is_stuck(way) })
  claim if ways.is_empty() or old @is_all_content() { not result }
  claim every released: List<Size> {
    if old @fills(released) and come_first(released, ways) { @fills(released) }
  }

  var has_moved = false
  for way in ways {
    invariant every released: List<Size> {
      if old @fills(released) and come_first(released, ways) { @fills(released) }
    }

    if @gap_on(way) is some(gap) and @could_fill(gap, way.run) {
      @advance(way, gap)
      has_moved = true
    }
  }

  has_moved
}

// Whether any girder could go on the gap, if the spans after it in the run gave theirs up.
fn Pairing.could_fill(self, gap: Size, run: Run) -> Bool {
  require gap < @needs.size
  claim result or @has_nothing_for(gap, run)
  claim if @needs[gap].options.is_empty() { not result }

  var cleared = copy @chain
  for span in 0..@needs.size {
    invariant every at in 0..@needs.size {
      cleared.lengths[at]
        == if at < span and run.is_before(gap, at) { none } else { @chain.lengths[at] }
    }

    if run.is_before(gap, span) { cleared.set(span, none) }
  }

  prove every lengths: List<Int?> {
    every starts: List<Int?> {
      if lie_well(@chain.bare_rooms, @chain.widths, lengths, starts)
          and @is_kept_by(lengths, gap, run) {
        cleared.rooms[gap].holds(lengths[gap])
      }
    }
  } by {
    rooms_allow(cleared, lengths, starts)
  }

  @needs[gap].options.any(girder => {
    cleared.rooms[gap].takes(@stock[girder].length)
      and (@span_under[girder] is not some(donor) or run.is_before(gap, donor))
  })
}

// Clears the run beyond the gap, and fills it again in turn for as far as that goes. Each span has
// its own girder back if it can, or else its intended one, an unused one, the nearest spare on a
// later span, or the nearest girder of all.
fn Pairing.advance(edit self, way: Way, gap: Size) {
  claim every span, girder in old @girder_on {
    girder is none or way.run.is_before(gap, span) or @girder_on[span] is not none
  }

  (had, was_under) = (copy @girder_on, copy @span_under)
  for span in 0..@needs.size {
    if way.run.is_before(gap, span) { @lift(span) }
  }

  for span in way.spans {
    if @girder_on[span] is not none { continue }
    need = @needs[span]
    best = need.options.filter(it => @span_under[it] is none and @has_room(span, it)).min_by(it => {
      loss = if was_under[it] is some(donor) and way.run.is_before(span, donor) {
        (it == @needs[donor].intended, (donor - span).abs())
      } else {
        (false, 0)
      }

      (it != had[span], it != need.intended, loss, (@stock[it].length - need.ideal_length).abs())
    })

    @put(span, best else break)
  }

  @restore(had)
}

// The first empty span that the gantry comes to.
fn Pairing.gap_on(self, way: Way) -> Size? {
  way.spans.first_where(span => @girder_on[span] is none)
}

// The spans whose suggested girders the gantries can put up.
fn Pairing.reached(self, ways: [Way]) -> Set<Size> {
  claim every span in result { span < @girder_on.size and @girder_on[span] is not none }

  var spans = Set<Size>()
  for way in ways {
    for span in way.spans {
      if @girder_on[span] is none { break }
      spans.add(span)
    }
  }

  spans
}

// Of the spans that they reach, those whose girders were intended for their own run, and so aren't
// spares to others.
fn Pairing.brought_forward(self, ways: [Way]) -> Set<Size> {
  reached = @reached(ways)
  Set.of(ways.flat_map(way => {
    own = Set.of(way.run.spans().map(span => @needs[span].intended))
    way.spans.filter(span => reached.has(span) and own.has(@girder_on[span]))
  }))
}
