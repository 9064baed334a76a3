// The words in which `pair_up` says what it finds. Only claims use them. Throughout, `fixed` has
// the girders that are pinned or erected, and a `layout` is some other way in which the line could
// lie.
part of pairing

// The girder is in the yard's list, could serve the span, and isn't pinned or erected.
pub spec fn is_free_for(records: Records, fixed: [Placement?], girder: Girder, span: Size) -> Bool {
  require span < records.spans.size

  records.girders.get(girder.mark) == girder
    and girder.kind == records.spans[span].kind
    and girder.ready <= records.spans[span].date
    and every placed in fixed { placed?.girder.mark != girder.mark }
}

// The layout is in tolerance, with its intended girder on each span that isn't fixed.
pub spec fn is_as_intended(records: Records, fixed: [Placement?], layout: [Placement?]) -> Bool {
  is_arrangement(records, fixed, layout) and every span in 0..fixed.size {
    if fixed[span] is none {
      layout[span] is some(Placement { girder, .. })
        and girder.mark == records.spans[span].intended
        and is_free_for(records, fixed, girder, span)
        and every earlier in 0..span { layout[earlier]?.girder.mark != girder.mark }
    }
  }
}

// The layout is in tolerance, and each span that isn't fixed has what was last planned for it.
pub spec fn is_as_last_planned(
  records: Records,
  fixed: [Placement?],
  layout: [Placement?],
) -> Bool {
  is_arrangement(records, fixed, layout) and every span in 0..fixed.size {
    if fixed[span] is none {
      layout[span]?.girder.mark == records.spans[span].last_planned
        and if layout[span] is some(Placement { girder, .. }) {
          is_free_for(records, fixed, girder, span)
            and every earlier in 0..span { layout[earlier]?.girder.mark != girder.mark }
        }
    }
  }
}

// The layout has a girder on each span that stays released, and a gantry comes to those first.
pub spec fn has_releases(
  records: Records,
  fixed: [Placement?],
  ways: [Way],
  layout: [Placement?],
) -> Bool {
  fixed.size == records.spans.size
    and layout.size == fixed.size
    and every at, span in records.spans {
      if span.stays_released {
        layout[at] is not none and every way in ways {
          every earlier in way.spans {
            if way.run.is_before(earlier, at) {
              earlier < fixed.size
                and fixed[earlier] is none
                and records.spans[earlier].stays_released
            }
          }
        }
      }
    }
}

// If the last plan had a girder for each span that stays released, so does this.
pub spec fn Pairing.serves_releases(
  self,
  records: Records,
  fixed: [Placement?],
  ways: [Way],
) -> Bool {
  require @chain.is_on(records, fixed)

  every layout: Layout {
    if is_as_last_planned(records, fixed, layout) and has_releases(records, fixed, ways, layout) {
      every span in 0..fixed.size {
        if fixed[span] is none and records.spans[span].stays_released { @girder(span) is not none }
      }
    }
  }
}

// No span is left empty that has room for a girder that's free and unused.
pub spec fn Pairing.leaves_no_room(self, records: Records, fixed: [Placement?]) -> Bool {
  require @chain.is_on(records, fixed)

  every span in 0..fixed.size {
    every _, girder in records.girders {
      if fixed[span] is none
          and @girder(span) is none
          and is_free_for(records, fixed, girder, span)
          and @chain.rooms[span].holds(girder.length) {
        any other in 0..fixed.size { @girder(other) == girder }
      }
    }
  }
}

// If the gantry comes to an empty span, no girder could go there, even with the spans after it in
// the run giving up theirs.
pub spec fn Pairing.is_stuck_on(self, way: Way, records: Records, fixed: [Placement?]) -> Bool {
  every layout: Layout {
    every gap in 0..fixed.size {
      if @is_first_gap(way, gap) and @could_give_way(way.run, gap, records, fixed, layout) {
        layout[gap] is none or fixed[gap] is not none
      }
    }
  }
}

pub spec fn Pairing.is_first_gap(self, way: Way, gap: Size) -> Bool {
  way.spans.has(gap) and every span in way.spans {
    span < @girder_on.size
      and (span != gap or @girder_on[span] is none)
      and (not way.run.is_before(span, gap) or @girder_on[span] is not none)
  }
}

// The layout is in tolerance, and has these girders on all but the spans after the gap. Any that it
// has on the gap is free, and isn't one of those.
pub spec fn Pairing.could_give_way(
  self,
  run: Run,
  gap: Size,
  records: Records,
  fixed: [Placement?],
  layout: [Placement?],
) -> Bool {
  is_arrangement(records, fixed, layout)
    and @girder_on.size == fixed.size
    and gap < fixed.size
    and (layout[gap] is not some(Placement { girder, .. })
      or is_free_for(records, fixed, girder, gap))
    and every span in 0..fixed.size {
      if @girder(span) is some(kept) and not run.is_before(gap, span) {
        layout[span]?.girder == kept and layout[gap]?.girder != kept
      }
    }
}
