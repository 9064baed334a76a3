// Searches for a girder for each open span. Spans keep their intended girders if shifts are enough.
// Each of the rest, from the start of the line, gets the repair that disturbs the fewest others. A
// repair never leaves another span empty.
import ./chain { Chain }
import ./fit { Placement }
import ./records { Girder, Records }

// A repair may take girders off this many other spans. A plain swap takes one.
const most_lifts = 3

// The search for one span's repair gives up after this many tries, to keep a long line responsive.
const most_tries = 20_000

// `options` are the girders that could serve a span if its neighbours were no obstacle. `intended`
// and `last_planned` are none unless they're among those.
data Need {
  options: List<Size> = [],
  intended: Size? = none,
  last_planned: Size? = none,
  ideal_length: Int = 0,
}

// Girders are known here by their places in `stock`.
pub type Pairing {
  pub readonly chain: Chain,
  stock: List<Girder>,
  needs: List<Need>,
  // The girders that are an option for at least one span.
  usable: Set<Size>,
  girder_on: List<Size?>,
  span_under: List<Size?>,
  // The spans that the current repair has filled, which it mustn't empty again.
  repaired: List<Size> = [],
  tries_left: Int = 0,
}

// `fixed` has the girders that are pinned or erected. The search is run from the intended pairings,
// and again from those that were last planned, which are kept unless the first does better.
pub fn pair_up(records: Records, fixed: [Placement?]) -> Pairing {
  var fresh = Pairing(records, fixed)
  var resumed = copy fresh
  fresh.complete()
  if resumed.needs.all(need => need.last_planned is none) { return fresh }

  resumed.restore(need => need.last_planned)
  resumed.complete()
  if fresh.shortcomings() < resumed.shortcomings() { fresh } else { resumed }
}

pub fn Pairing.girder(self, span: Size) -> Girder? { @stock[try @girder_on[span]] }

fn Pairing.new(records: Records, fixed: [Placement?]) -> Pairing {
  chain = Chain(records, fixed)
  taken = Set.of(fixed.filter_map(placed => placed?.girder.mark))
  stock = records.girders.values().filter(girder => not taken.has(girder.mark))
  needs = List.filled_by(fixed.size, span => {
    if fixed[span] is none { need_of(records, chain, stock, span) } else { Need {} }
  })

  Pairing {
    chain,
    stock,
    needs,
    usable: Set.of(needs.flat_map(need => need.options)),
    girder_on: fixed.map(_ => none),
    span_under: stock.map(_ => none),
  }
}

fn need_of(records: Records, chain: Chain, stock: [Girder], at: Size) -> Need {
  span = records.spans[at]
  lengths = chain.bare_rooms[at].lengths() else return Need {}
  var need = Need { ideal_length: fit.ideal_length(records, at) }
  for index, girder in stock {
    if not lengths.has(girder.length) or not girder.can_serve(span) { continue }
    need.options.push(index)
    if girder.mark == span.intended { need.intended = index }
    if girder.mark == span.last_planned { need.last_planned = index }
  }

  need
}

fn Pairing.complete(edit self) {
  // A repair can free a girder or make room, so the spans that are left get another look.
  loop {
    @restore(need => need.intended)
    var has_changed = false
    for span in 0..@needs.size {
      if @girder_on[span] is none and @repair(span) { has_changed = true }
    }

    if not has_changed { return }
  }
}

// How many spans are empty, and then how many have a girder that wasn't intended for them.
fn Pairing.shortcomings(self) -> (Int, Int) {
  var changed = 0
  for span, girder in @girder_on {
    if girder is not none and girder != @needs[span].intended { changed += 1 }
  }

  (@girder_on.count(girder => girder is none), changed)
}

// Gives each span the girder that's `wanted` for it, wherever that's spare and there's room.
fn Pairing.restore(edit self, wanted: fn(Need) -> Size?) {
  for span in 0..@needs.size {
    girder = wanted(@needs[span]) else continue
    if @span_under[girder] is none and @has_room(span, girder) {
      @lift(span)
      @put(span, girder)
    }
  }
}

fn Pairing.repair(edit self, span: Size) -> Bool {
  // However the girders are moved about, filling one more span takes one more of its type.
  kind = copy @stock[@needs[span].options.first() else return false].kind
  if not @usable.any(it => @span_under[it] is none and @stock[it].kind == kind) { return false }

  @tries_left = most_tries
  for lifts in 0..=most_lifts {
    if @fill([span], lifts) { return true }
  }

  false
}

// Fills all of `holes`, taking girders off at most `lifts` other spans and filling those too. If it
// can't, it leaves the girders as they were.
fn Pairing.fill(edit self, holes: [Size], lifts: Int) -> Bool {
  span = holes.first() else return true
  for girder in @spares_for(span) {
    if @fill_with(girder, holes, lifts) { return true }
  }

  @tries_left -= @needs[span].options.size
  lifts > 0 and (@fill_by_swapping(holes, lifts) or @fill_by_making_room(holes, lifts))
}

// The intended girder comes first, and then the others by how near they are to the ideal length.
fn Pairing.spares_for(self, span: Size) -> List<Size> {
  need = @needs[span]
  need.options
    .filter(it => @span_under[it] is none)
    .sorted_by(it => (it != need.intended, (@stock[it].length - need.ideal_length).abs()))
}

// Puts a spare girder on the first hole, and goes on to the others.
fn Pairing.fill_with(edit self, girder: Size, holes: [Size], lifts: Int) -> Bool {
  span = holes[0]
  if not @has_room(span, girder) { return false }
  @put(span, girder)
  @repaired.push(span)
  is_filled = @fill(holes[1..], lifts)
  @repaired.pop()
  if not is_filled { @lift(span) }
  is_filled
}

// Nearby spans are tried first, since their girders are likely to be stacked together in the yard.
fn Pairing.fill_by_swapping(edit self, holes: [Size], lifts: Int) -> Bool {
  span = holes[0]
  donors = @needs[span].options.filter_map(it => @span_under[it]).sorted_by(it => (it - span).abs())
  for donor in donors {
    if @tries_left <= 0 { return false }
    if @repaired.has(donor) { continue }
    girder = @lift(donor) else panic("a donor has a girder")
    if @fill_with(girder, holes + [donor], lifts - 1) { return true }
    @put(donor, girder)
  }

  false
}

// A neighbour that's in tolerance itself may still be what leaves the first hole too little room.
fn Pairing.fill_by_making_room(edit self, holes: [Size], lifts: Int) -> Bool {
  for beside in [holes[0] - 1, holes[0] + 1] {
    if @tries_left <= 0 { return false }
    if not (0 <= beside < @girder_on.size) or @repaired.has(beside) { continue }
    girder = @lift(beside) else continue
    if @fill(holes + [beside], lifts - 1) { return true }
    @put(beside, girder)
  }

  false
}

fn Pairing.has_room(self, span: Size, girder: Size) -> Bool {
  @chain.rooms[span].takes(@stock[girder].length)
}

fn Pairing.put(edit self, span: Size, girder: Size) {
  @girder_on[span] = girder
  @span_under[girder] = span
  @chain.set(span, @stock[girder].length)
}

fn Pairing.lift(edit self, span: Size) -> ignorable Size? {
  girder = try @girder_on[span].take()
  @span_under[girder] = none
  @chain.set(span, none)
  girder
}
