// Searches for a girder for each open span. Spans keep their intended girders if shifts are enough.
// Each of the rest, from the earliest date, gets the repair that disturbs the fewest others. A
// repair never leaves another span empty, but a span gives up a spare to one that's due before it.
// Last, a gantry that would stop at an empty span takes a girder from further along its run.
import ./chain {
  Chain, arrangement_lies_well, free_lengths, free_starts, is_arrangement, lie_well, rooms_allow,
  rooms_follow_from_lengths,
}
import ./fit { Layout, Placement }
import ./gantry { Way }
import ./records { Girder, Records }
import ./run { Run }

part proofs/pairing

// A repair may take girders off this many other spans. A plain swap takes one.
const most_lifts = 3

// Every repair that disturbs one other span is tried. The search for a longer one gives up after
// this many tries, to keep a long line responsive.
const most_tries = 20_000

// `options` are the girders that could serve a span if its neighbours were no obstacle. `intended`
// and `last_planned` are none unless they're among those.
type Need {
  options: List<Size> = [],
  intended: Size? = none,
  last_planned: Size? = none,
  ideal_length: Int = 0,
}
  claim if @intended is some(girder) { @options.has(girder) }
  claim if @last_planned is some(girder) { @options.has(girder) }

// Girders are known here by their places in `stock`.
pub type Pairing {
  pub readonly chain: Chain,
  stock: List<Girder>,
  needs: List<Need>,
  // The spans by date, and on one date by chainage.
  turns: List<Size>,
  // The girders that are an option for at least one span.
  usable: Set<Size>,
  girder_on: List<Size?>,
  span_under: List<Size?>,
  // The spans that the current repair has filled, which it mustn't empty again.
  repaired: List<Size> = [],
  tries_left: Int = 0,
}
  where needs.size == chain.rooms.size
    and girder_on.size == needs.size
    and span_under.size == stock.size
  // Each span has a turn.
  claim every span in @turns { span < @needs.size }
  claim every span in 0..@needs.size { @turns.has(span) }
  // The two lists and the chain agree on where each girder is, which is among its span's options.
  claim every span, on in @girder_on {
    if on is some(girder) {
      girder < @stock.size
        and @span_under[girder] == span
        and @chain.lengths[span] == @stock[girder].length
        and @needs[span].options.has(girder)
    } else {
      @chain.lengths[span] is none
    }
  }
  claim every girder, under in @span_under {
    if under is some(span) { span < @girder_on.size and @girder_on[span] == girder }
  }
  // A span's options are all usable, and of one type.
  claim every need in @needs {
    every girder in need.options {
      girder < @stock.size and @usable.has(girder) and every other in need.options {
        other < @stock.size and @stock[other].kind == @stock[girder].kind
      }
    }
  }
  // The methods only move girders about.
  claim every method { has_same_task(old self, self) }

// The girder is in the yard's list, could serve the span, and isn't pinned or erected.
pub spec fn is_free_for(records: Records, fixed: [Placement?], girder: Girder, span: Size) -> Bool {
  require span < records.spans.size

  records.girders.get(girder.mark) == girder
    and girder.kind == records.spans[span].kind
    and girder.ready <= records.spans[span].date
    and every placed in fixed { placed?.girder.mark != girder.mark }
}

// The layout is in tolerance, with its intended girder on each span that isn't fixed.
pub spec fn is_as_intended(records: Records, fixed: [Placement?], layout: [Placement?]) -> Bool {
  is_arrangement(records, fixed, layout) and every span in 0..fixed.size {
    if fixed[span] is none {
      layout[span] is some(Placement { girder, .. })
        and girder.mark == records.spans[span].intended
        and is_free_for(records, fixed, girder, span)
        and every earlier in 0..span { layout[earlier]?.girder.mark != girder.mark }
    }
  }
}

// The layout is in tolerance, and each span that isn't fixed has what was last planned for it.
pub spec fn is_as_last_planned(
  records: Records,
  fixed: [Placement?],
  layout: [Placement?],
) -> Bool {
  is_arrangement(records, fixed, layout) and every span in 0..fixed.size {
    if fixed[span] is none {
      layout[span]?.girder.mark == records.spans[span].last_planned
        and if layout[span] is some(Placement { girder, .. }) {
          is_free_for(records, fixed, girder, span)
            and every earlier in 0..span { layout[earlier]?.girder.mark != girder.mark }
        }
    }
  }
}

// The layout has a girder on each span that stays released, and a gantry comes to those first.
pub spec fn has_releases(
  records: Records,
  fixed: [Placement?],
  ways: [Way],
  layout: [Placement?],
) -> Bool {
  fixed.size == records.spans.size
    and layout.size == fixed.size
    and every at, span in records.spans {
      if span.stays_released {
        layout[at] is not none and every way in ways {
          every earlier in way.spans {
            if way.run.is_before(earlier, at) {
              earlier < fixed.size
                and fixed[earlier] is none
                and records.spans[earlier].stays_released
            }
          }
        }
      }
    }
}

// If the last plan had a girder for each span that stays released, so does this.
pub spec fn Pairing.serves_releases(
  self,
  records: Records,
  fixed: [Placement?],
  ways: [Way],
) -> Bool {
  require @chain.is_on(records, fixed)

  every layout: Layout {
    if is_as_last_planned(records, fixed, layout) and has_releases(records, fixed, ways, layout) {
      every span in 0..fixed.size {
        if fixed[span] is none and records.spans[span].stays_released { @girder(span) is not none }
      }
    }
  }
}

// No span is left empty that has room for a girder that's free and unused.
pub spec fn Pairing.leaves_no_room(self, records: Records, fixed: [Placement?]) -> Bool {
  require @chain.is_on(records, fixed)

  every span in 0..fixed.size {
    every _, girder in records.girders {
      if fixed[span] is none
          and @girder(span) is none
          and is_free_for(records, fixed, girder, span)
          and @chain.rooms[span].holds(girder.length) {
        any other in 0..fixed.size { @girder(other) == girder }
      }
    }
  }
}

// If the gantry comes to an empty span, no girder could go there, even with the spans after it in
// the run giving up theirs.
pub spec fn Pairing.is_stuck_on(self, way: Way, records: Records, fixed: [Placement?]) -> Bool {
  every layout: Layout {
    every gap in 0..fixed.size {
      if @is_first_gap(way, gap) and @could_give_way(way.run, gap, records, fixed, layout) {
        layout[gap] is none or fixed[gap] is not none
      }
    }
  }
}

pub spec fn Pairing.is_first_gap(self, way: Way, gap: Size) -> Bool {
  way.spans.has(gap) and every span in way.spans {
    span < @girder_on.size
      and (span != gap or @girder_on[span] is none)
      and (not way.run.is_before(span, gap) or @girder_on[span] is not none)
  }
}

// The layout is in tolerance, and has these girders on all but the spans after the gap. Any that it
// has on the gap is free, and isn't one of those.
pub spec fn Pairing.could_give_way(
  self,
  run: Run,
  gap: Size,
  records: Records,
  fixed: [Placement?],
  layout: [Placement?],
) -> Bool {
  is_arrangement(records, fixed, layout)
    and @girder_on.size == fixed.size
    and gap < fixed.size
    and (layout[gap] is not some(Placement { girder, .. })
      or is_free_for(records, fixed, girder, gap))
    and every span in 0..fixed.size {
      if @girder(span) is some(kept) and not run.is_before(gap, span) {
        layout[span]?.girder == kept and layout[gap]?.girder != kept
      }
    }
}

// `fixed` has the girders that are pinned or erected. The search is run from the intended pairings,
// and again from those that were last planned, which are kept unless the first does better. With
// `keeps_last`, no span gives up the girder that was last planned for it, except to keep a gantry
// moving on one of the `ways`. In either case, a span that stays released isn't left empty.
pub fn pair_up(
  records: Records,
  fixed: [Placement?],
  ways: [Way] = [],
  keeps_last: Bool = false,
) -> Pairing {
  require fixed.size == records.spans.size
  proved require every mark, girder in records.girders { girder.mark == mark }
  proved require every way in ways { way.is_in_turn(fixed.size) }
  claim result.chain.is_on(records, fixed)

  // The chain has the girders that were chosen, each of which is free for its span.
  claim every span in 0..fixed.size {
    if result.girder(span) is some(girder) {
      fixed[span] is none
        and is_free_for(records, fixed, girder, span)
        and result.chain.lengths[span] == girder.length
    } else {
      result.chain.lengths[span] is none
    }
  }

  claim every later in 0..fixed.size {
    every earlier in 0..later {
      result.girder(later) is none or result.girder(earlier)?.mark != result.girder(later)?.mark
    }
  }

  claim result.leaves_no_room(records, fixed)
  claim result.serves_releases(records, fixed, ways)
  claim every way in ways { result.is_stuck_on(way, records, fixed) }

  // If the intended girders could all be in tolerance, they're the ones that are chosen.
  claim every layout: Layout {
    if not keeps_last and is_as_intended(records, fixed, layout) {
      every span in 0..fixed.size {
        fixed[span] is not none or result.girder(span) == layout[span]?.girder
      }
    }
  }

  claim every layout: Layout {
    if keeps_last and ways.is_empty() and is_as_last_planned(records, fixed, layout) {
      every span in 0..fixed.size {
        if fixed[span] is none and layout[span] is some(kept) { result.girder(span) == kept.girder }
      }
    }
  }

  var fresh = Pairing(records, fixed)
  prove every layout: Layout {
    if is_as_intended(records, fixed, layout) {
      fresh.can_be_as_intended() and fresh.intends(fixed, layout)
    }
  } by {
    intentions_can_be_met(fresh, records, fixed, layout)
  }

  prove every layout: Layout {
    if is_as_last_planned(records, fixed, layout) {
      fresh.can_reach(fresh.last_planned()) and fresh.remembers(fixed, layout)
    }
  } by {
    last_plan_can_be_kept(fresh, records, fixed, layout)
  }

  var resumed = copy fresh
  resumed.restore(resumed.needs.map(need => need.last_planned))
  released = fresh.released(records)
  prove every layout: Layout {
    if is_as_last_planned(records, fixed, layout) and has_releases(records, fixed, ways, layout) {
      resumed.fills(released) and come_first(released, ways) and every span in 0..fixed.size {
        if fixed[span] is none and records.spans[span].stays_released { released.has(span) }
      }
    }
  }

  if keeps_last {
    resumed.use_spares()
    resumed.keep_moving(ways, only_spares: true, released: released)
    proof search_is_spent(resumed, ways, records, fixed)
    return resumed
  }

  // At first the spares go just by date, as if there were no gantries.
  fresh.fill_gaps(Set())
  fresh.keep_moving(ways)
  proof search_is_spent(fresh, ways, records, fixed)
  if resumed.needs.all(need => need.last_planned is none) { return fresh }

  resumed.go_on(ways, released)
  proof search_is_spent(resumed, ways, records, fixed)
  if fresh.fills(released) and fresh.is_better_than(resumed, records, ways) {
    fresh
  } else {
    resumed
  }
}

// The open spans that stay released.
fn Pairing.released(self, records: Records) -> List<Size> {
  proved require records.spans.size == @needs.size
  claim every span in result { span < @needs.size }
  claim every span, need in @needs {
    result.has(span) == (records.spans[span].stays_released and need.last_planned is not none)
  }

  var spans = List<Size>()
  for span, need in @needs {
    if records.spans[span].stays_released and need.last_planned is not none { spans.push(span) }
  }

  spans
}

fn Pairing.fills(self, spans: [Size]) -> Bool {
  spans.all(span => span < @girder_on.size and @girder_on[span] is not none)
}

// Goes on from the last plan. If that would empty one of the `released` spans, it starts again, and
// gives the unused girders the first turn.
fn Pairing.go_on(edit self, ways: [Way], released: [Size]) {
  proved require every way in ways { way.is_in_turn(@needs.size) }
  claim every span, girder in @girder_on { girder is not none or @has_no_spare_for(span) }
  claim every way in ways { @is_stuck(way) }
  claim if old @fills(released) and come_first(released, ways) { @fills(released) }

  last = copy self
  @fill_gaps(@brought_forward(ways))
  @keep_moving(ways)
  if @fills(released) { return }

  self = last
  @restore(@needs.map(need => need.intended))
  @use_spares()
  @fill_gaps(@brought_forward(ways), released: released)
  @keep_moving(ways, released: released)
}

fn Pairing.is_better_than(self, other: Pairing, records: Records, ways: [Way]) -> Bool {
  proved require other.needs == @needs and records.spans.size == @needs.size
  claim if @is_all_content() { result or other.is_all_content() }

  if other.passes_a_stop_of(self, ways) { return false }
  (ours, theirs) = (@shortcomings(), other.shortcomings())
  given_up = @turns.filter(span => @girder_on[span] is none and other.girder_on[span] is not none)

  // The other's spares may have been handed out before the dates were changed.
  if ours.0 <= theirs.0
      and @serves_earlier_than(other)
      and given_up.all(span => other.girder_on[span] != @needs[span].intended) {
    return true
  }

  // The crew may be counting on a span that was released, so it isn't traded for fewer swaps.
  (ours < theirs or @passes_a_stop_of(other, ways))
    and not given_up.any(span => records.spans[span].was_released)
}

fn Pairing.passes_a_stop_of(self, other: Pairing, ways: [Way]) -> Bool {
  proved require other.needs == @needs
  claim if other.is_all_content() { not result }

  reached = @reached(ways)
  ways.any(way => other.gap_on(way) is some(gap) and reached.has(gap))
}

// Of the spans that just one of the two fills, this one has the earliest.
fn Pairing.serves_earlier_than(self, other: Pairing) -> Bool {
  first = @turns.first_where(span => (@girder_on[span] is none) != (other.girder_on[span] is none))
  first is some(span) and @girder_on[span] is not none
}

pub fn Pairing.girder(self, span: Size) -> Girder? { @stock[try @girder_on[span]] }

fn Pairing.new(records: Records, fixed: [Placement?]) -> Pairing {
  require fixed.size == records.spans.size
  proved require every mark, girder in records.girders { girder.mark == mark }
  claim result.is_on(records, fixed) and result.has_every_option(records, fixed)
  claim result.knows_last_planned(records)
  claim result.knows_intended(records) and every girder in result.girder_on { girder is none }

  chain = Chain(records, fixed)
  taken = Set.of(fixed.filter_map(placed => placed?.girder.mark))
  stock = records.girders.values().filter(girder => not taken.has(girder.mark))
  needs = List.filled_by(fixed.size, span => {
    if fixed[span] is none { need_of(records, chain, stock, span) } else { Need {} }
  })

  Pairing {
    chain,
    stock,
    needs,
    turns: List
      .filled_by(fixed.size, span => Size(span))
      .sorted_by(span => records.spans[span].date),
    usable: Set.of(needs.flat_map(need => need.options)),
    girder_on: fixed.map(_ => none),
    span_under: stock.map(_ => none),
  }
}

fn need_of(records: Records, chain: Chain, stock: [Girder], at: Size) -> Need {
  require at < records.spans.size and at < chain.rooms.size
  claim every girder in result.options {
    girder < stock.size and stock[girder].can_serve(records.spans[at])
  }

  claim every girder in result.options {
    if stock[girder].mark == records.spans[at].intended {
      result.intended is some(found) and stock[found].mark == stock[girder].mark
    }
  }

  claim every girder in result.options {
    if stock[girder].mark == records.spans[at].last_planned { result.last_planned is not none }
  }

  claim if result.last_planned is some(found) {
    stock[found].mark == records.spans[at].last_planned
  }

  claim every index, girder in stock {
    if girder.can_serve(records.spans[at]) and chain.bare_rooms[at].holds(girder.length) {
      result.options.has(index)
    }
  }

  span = records.spans[at]
  lengths = chain.bare_rooms[at].lengths() else return Need {}
  var need = Need { ideal_length: fit.ideal_length(records, at) }
  for index, girder in stock {
    if not lengths.has(girder.length) or not girder.can_serve(span) { continue }
    need.options.push(index)
    if girder.mark == span.intended { need.intended = index }
    if girder.mark == span.last_planned { need.last_planned = index }
  }

  need
}

// Neither the `guarded` spans nor the `released` ones give up their spares.
fn Pairing.fill_gaps(edit self, guarded: Set<Size>, released: [Size] = []) {
  claim every span, girder in @girder_on { girder is not none or @has_no_spare_for(span) }
  claim if old @can_be_as_intended() { @girder_on == @intended() }
  claim if old @fills(released) { @fills(released) }

  turns = copy @turns
  keepers = guarded.union(Set.of(released))

  // A repair can free a girder or make room, so the spans that are left get another look.
  loop {
    invariant if old @can_be_as_intended() { @can_be_as_intended() }
    invariant if old @fills(released) { @fills(released) }

    @restore(@needs.map(need => need.intended))
    var has_changed = false
    for turn, span in turns {
      invariant if old @can_be_as_intended() { @can_be_as_intended() and @girder_on == @intended() }
      invariant has_changed
        or every at in turns[..turn] { @girder_on[at] is not none or @has_no_spare_for(at) }

      if @girder_on[span] is none
          and (@repair(span) or @take_spare(span, turns[turn + 1..], keepers)) {
        has_changed = true
      }
    }

    if not has_changed { return }
  }
}

// Each round takes a gantry further and sets none back, so this ends. With `only_spares`, the gaps
// that it leaves are filled only if no other girder has to move.
fn Pairing.keep_moving(edit self, ways: [Way], only_spares: Bool = false, released: [Size] = []) {
  proved require every way in ways { way.is_in_turn(@needs.size) }
  proved require every span, girder in @girder_on { girder is not none or @has_no_spare_for(span) }
  claim every span, girder in @girder_on { girder is not none or @has_no_spare_for(span) }
  claim every way in ways { @is_stuck(way) }
  claim if ways.is_empty() or old @is_all_content() { @girder_on == old @girder_on }
  claim if old @fills(released) and come_first(released, ways) { @fills(released) }

  while @advance_gantries(ways) {
    if only_spares { @use_spares() } else { @fill_gaps(@reached(ways), released: released) }
  }
}

fn Pairing.advance_gantries(edit self, ways: [Way]) -> Bool {
  proved require every way in ways { way.is_in_turn(@needs.size) }
  claim result or (identical(self, old self) and every way in ways { @is_stuck(way) })
  claim if ways.is_empty() or old @is_all_content() { not result }
  claim every released: List<Size> {
    if old @fills(released) and come_first(released, ways) { @fills(released) }
  }

  var has_moved = false
  for way in ways {
    invariant every released: List<Size> {
      if old @fills(released) and come_first(released, ways) { @fills(released) }
    }

    if @gap_on(way) is some(gap) and @could_fill(gap, way.run) {
      @advance(way, gap)
      has_moved = true
    }
  }

  has_moved
}

// The first empty span that the gantry comes to.
fn Pairing.gap_on(self, way: Way) -> Size? {
  way.spans.first_where(span => @girder_on[span] is none)
}

// The spans whose suggested girders the gantries can put up.
fn Pairing.reached(self, ways: [Way]) -> Set<Size> {
  claim every span in result { span < @girder_on.size and @girder_on[span] is not none }

  var spans = Set<Size>()
  for way in ways {
    for span in way.spans {
      if @girder_on[span] is none { break }
      spans.add(span)
    }
  }

  spans
}

// Of those, the spans whose girders were intended for their own run, and so aren't spares to
// others.
fn Pairing.brought_forward(self, ways: [Way]) -> Set<Size> {
  reached = @reached(ways)
  Set.of(ways.flat_map(way => {
    own = Set.of(way.run.spans().map(span => @needs[span].intended))
    way.spans.filter(span => reached.has(span) and own.has(@girder_on[span]))
  }))
}

// Whether any girder could go on the gap, if the spans after it in the run gave theirs up.
fn Pairing.could_fill(self, gap: Size, run: Run) -> Bool {
  require gap < @needs.size
  claim result or @has_nothing_for(gap, run)
  claim if @needs[gap].options.is_empty() { not result }

  var cleared = copy @chain
  for span in 0..@needs.size {
    invariant every at in 0..@needs.size {
      cleared.lengths[at]
        == if at < span and run.is_before(gap, at) { none } else { @chain.lengths[at] }
    }

    if run.is_before(gap, span) { cleared.set(span, none) }
  }

  prove every lengths: List<Int?> {
    every starts: List<Int?> {
      if lie_well(@chain.bare_rooms, @chain.widths, lengths, starts)
          and @is_kept_by(lengths, gap, run) {
        cleared.rooms[gap].holds(lengths[gap])
      }
    }
  } by {
    rooms_allow(cleared, lengths, starts)
  }

  @needs[gap].options.any(girder => {
    cleared.rooms[gap].takes(@stock[girder].length)
      and (@span_under[girder] is not some(donor) or run.is_before(gap, donor))
  })
}

// Clears the run beyond the gap, and fills it again in turn for as far as that goes. Each span has
// its own girder back if it can, or else its intended one, an unused one, the nearest spare on a
// later span, or the nearest girder of all.
fn Pairing.advance(edit self, way: Way, gap: Size) {
  claim every span, girder in old @girder_on {
    girder is none or way.run.is_before(gap, span) or @girder_on[span] is not none
  }

  (had, was_under) = (copy @girder_on, copy @span_under)
  for span in 0..@needs.size {
    if way.run.is_before(gap, span) { @lift(span) }
  }

  for span in way.spans {
    if @girder_on[span] is not none { continue }
    need = @needs[span]
    best = need.options.filter(it => @span_under[it] is none and @has_room(span, it)).min_by(it => {
      loss = if was_under[it] is some(donor) and way.run.is_before(span, donor) {
        (it == @needs[donor].intended, (donor - span).abs())
      } else {
        (false, 0)
      }

      (it != had[span], it != need.intended, loss, (@stock[it].length - need.ideal_length).abs())
    })

    @put(span, best else break)
  }

  @restore(had)
}

// Fills what it can without moving any girder.
fn Pairing.use_spares(edit self) {
  claim every span, girder in @girder_on { girder is not none or @has_no_spare_for(span) }
  claim every span, girder in old @girder_on { girder is none or @girder_on[span] == girder }

  loop {
    var has_changed = false
    for span in 0..@needs.size {
      invariant has_changed
        or every at in 0..span { @girder_on[at] is not none or @has_no_spare_for(at) }

      if @girder_on[span] is not none { continue }
      @put(span, @spares_for(span).first_where(it => @has_room(span, it)) else continue)
      has_changed = true
    }

    if not has_changed { return }
  }
}

// How many spans are empty, and then how many have a girder that wasn't intended for them.
fn Pairing.shortcomings(self) -> (Int, Int) {
  spec hopeless = @needs.count(need => need.options.is_empty())
  claim result.0 >= hopeless and result.1 >= 0
  claim (result == (hopeless, 0)) == @is_all_content()

  var empty = 0, changed = 0
  for span, girder in @girder_on {
    spec least = @needs[..span].count(need => need.options.is_empty())

    invariant empty >= least and changed >= 0
    invariant (empty == least and changed == 0) == every at in 0..span { @is_content(at) }

    if girder is none { empty += 1 } else if girder != @needs[span].intended { changed += 1 }
  }

  (empty, changed)
}

// Gives each span the girder that's `wanted` for it, wherever that's spare and there's room.
fn Pairing.restore(edit self, wanted: [Size?]) {
  proved require wanted.size == @needs.size
  proved require every span, it in wanted {
    if it is some(girder) { @needs[span].options.has(girder) }
  }

  claim if old @can_reach(wanted) { @girder_on == wanted }
  claim empties_none(old self, self)

  for span in 0..@needs.size {
    invariant if old @can_reach(wanted) {
      @can_reach(wanted) and every at in 0..span { @girder_on[at] == wanted[at] }
    }

    proof {
      if @can_reach(wanted) { wanted_have_room(self, wanted) }
    }

    girder = wanted[span] else continue
    if @span_under[girder] is none and @has_room(span, girder) {
      @lift(span)
      @put(span, girder)
    }
  }
}

fn Pairing.repair(edit self, span: Size) -> Bool {
  proved require @are_empty([span])
  claim result or (has_same_girders(old self, self) and @has_no_spare_for(span))
  claim empties_none(old self, self)
  claim if @needs[span].options.is_empty() { not result }

  // However the girders are moved about, filling one more span takes one more of its type.
  kind = copy @stock[@needs[span].options.first() else return false].kind
  if not @usable.any(it => @span_under[it] is none and @stock[it].kind == kind) { return false }

  @tries_left = Int.max_value()
  for lifts in 0..=most_lifts {
    if lifts == 2 { @tries_left = most_tries }
    if @fill([span], lifts) { return true }
  }

  false
}

// Moves a girder here from one of the `later` spans, the last first, if it wasn't intended for
// that and it isn't `guarded`.
fn Pairing.take_spare(edit self, span: Size, later: [Size], guarded: Set<Size>) -> Bool {
  proved require @are_empty([span]) and every donor in later { donor < @needs.size }
  claim result or has_same_girders(old self, self)
  claim if @needs[span].options.is_empty() { not result }
  claim every at, girder in old @girder_on {
    girder is none or not guarded.has(at) or @girder_on[at] is not none
  }

  for donor in reverse later {
    girder = @girder_on[donor] else continue
    if girder == @needs[donor].intended or not @needs[span].options.has(girder) { continue }
    if guarded.has(donor) { continue }
    @lift(donor)
    if @has_room(span, girder) {
      @put(span, girder)
      return true
    }

    @put(donor, girder)
    proof rooms_follow_from_lengths(old @chain, @chain)
  }

  false
}

// Fills all of `holes`, taking girders off at most `lifts` other spans and filling those too. If it
// can't, it leaves the girders as they were.
fn Pairing.fill(edit self, holes: [Size], lifts: Int) -> Bool {
  proved require @are_empty(holes)
  claim result or has_same_girders(old self, self)
  claim result or holes.size > 1 or (holes.size == 1 and @has_no_spare_for(holes[0]))
  claim if result { empties_none(old self, self) and @fills(holes) }

  span = holes.first() else return true
  for girder in @spares_for(span) {
    if @fill_with(girder, holes, lifts) { return true }
  }

  @tries_left -= @needs[span].options.size
  lifts > 0 and (@fill_by_swapping(holes, lifts) or @fill_by_making_room(holes, lifts))
}

// The intended girder comes first, and then the others by how near they are to the ideal length.
fn Pairing.spares_for(self, span: Size) -> List<Size> {
  require span < @needs.size
  claim every girder in result { @is_spare_for(girder, span) }
  claim every girder in @needs[span].options {
    if @is_spare_for(girder, span) { result.has(girder) }
  }

  need = @needs[span]
  need.options
    .filter(it => @span_under[it] is none)
    .sorted_by(it => (it != need.intended, (@stock[it].length - need.ideal_length).abs()))
}

// Puts a spare girder on the first hole, and goes on to the others.
fn Pairing.fill_with(edit self, girder: Size, holes: [Size], lifts: Int) -> Bool {
  proved require holes.size > 0 and @are_empty(holes) and @is_spare_for(girder, holes[0])
  claim result or has_same_girders(old self, self)
  claim result or holes.size > 1 or not @chain.rooms[holes[0]].holds(@stock[girder].length)
  claim if result { empties_none(old self, self) and @fills(holes) }

  span = holes[0]
  if not @has_room(span, girder) { return false }
  @put(span, girder)
  @repaired.push(span)
  is_filled = @fill(holes[1..], lifts)
  @repaired.pop()
  if not is_filled {
    @lift(span)
    proof rooms_follow_from_lengths(old @chain, @chain)
  }

  is_filled
}

// Nearby spans are tried first, since their girders are likely to be stacked together in the yard.
fn Pairing.fill_by_swapping(edit self, holes: [Size], lifts: Int) -> Bool {
  proved require holes.size > 0 and @are_empty(holes)
  claim result or has_same_girders(old self, self)
  claim if result { empties_none(old self, self) and @fills(holes) }

  span = holes[0]
  donors = @needs[span].options.filter_map(it => @span_under[it]).sorted_by(it => (it - span).abs())
  for donor in donors {
    if @tries_left <= 0 { return false }
    if @repaired.has(donor) { continue }
    girder = @lift(donor) else panic("a donor has a girder")
    if @fill_with(girder, holes + [donor], lifts - 1) { return true }
    @put(donor, girder)
    proof rooms_follow_from_lengths(old @chain, @chain)
  }

  false
}

// A neighbour that's in tolerance itself may still be what leaves the first hole too little room.
fn Pairing.fill_by_making_room(edit self, holes: [Size], lifts: Int) -> Bool {
  proved require holes.size > 0 and @are_empty(holes)
  claim result or has_same_girders(old self, self)
  claim if result { empties_none(old self, self) and @fills(holes) }

  for beside in [holes[0] - 1, holes[0] + 1] {
    if @tries_left <= 0 { return false }
    if not (0 <= beside < @girder_on.size) or @repaired.has(beside) { continue }
    girder = @lift(beside) else continue
    if @fill(holes + [beside], lifts - 1) { return true }
    @put(beside, girder)
    proof rooms_follow_from_lengths(old @chain, @chain)
  }

  false
}

fn Pairing.has_room(self, span: Size, girder: Size) -> Bool {
  @chain.rooms[span].takes(@stock[girder].length)
}

fn Pairing.put(edit self, span: Size, girder: Size) {
  proved require @is_spare_for(girder, span) and @girder_on[span] is none
  claim @girder_on == (old @girder_on).with_item_at(span, some(girder))
  claim @span_under == (old @span_under).with_item_at(girder, some(span))

  @girder_on[span] = girder
  @span_under[girder] = span
  @chain.set(span, @stock[girder].length)
}

fn Pairing.lift(edit self, span: Size) -> ignorable Size? {
  require span < @girder_on.size
  claim result == old @girder_on[span]
  claim @girder_on == (old @girder_on).with_item_at(span, none)
  claim @span_under
    == if result is some(girder) {
      (old @span_under).with_item_at(girder, none)
    } else {
      old @span_under
    }

  girder = try @girder_on[span].take()
  @span_under[girder] = none
  @chain.set(span, none)
  girder
}
