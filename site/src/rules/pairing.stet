// Searches for a girder for each open span. Spans keep their intended girders if shifts are enough.
// Each of the rest, from the start of the line, gets the repair that disturbs the fewest others. A
// repair never leaves another span empty.
import ./chain { Chain }
import ./fit { Placement }
import ./records { Girder, Records }

// A repair may take girders off this many other spans. A plain swap takes one.
const most_lifts = 3

// The search for one span's repair gives up after this many tries, to keep a long line responsive.
const most_tries = 20_000

// Girders are known here by their places in `stock`.
pub type Pairing {
  pub readonly chain: Chain,
  stock: List<Girder>,
  // For each span, the girders that could serve it if its neighbours were no obstacle, best first.
  options: List<List<Size>>,
  girder_on: List<Size?>,
  span_under: List<Size?>,
  // The spans that the current repair has filled, which it mustn't empty again.
  repaired: List<Size> = [],
  tries_left: Int = 0,
}

// `fixed` has the girders that are pinned or erected. The search is run from the intended pairings,
// and again from those that were last planned, which are kept unless the first does better.
pub fn pair_up(records: Records, fixed: [Placement?]) -> Pairing {
  var fresh = Pairing(records, fixed)
  var resumed = copy fresh
  fresh.complete(records)
  if records.spans.all(span => span.last_planned is none) { return fresh }

  resumed.restore_last_planned(records)
  resumed.complete(records)
  if fresh.shortcomings(records) < resumed.shortcomings(records) { fresh } else { resumed }
}

fn Pairing.complete(edit self, records: Records) {
  // A repair can free a girder or make room, so the spans that are left get another look.
  loop {
    @restore_intended(records)
    var has_changed = false
    for span in 0..@girder_on.size {
      if @girder_on[span] is none and @repair(span) { has_changed = true }
    }

    if not has_changed { return }
  }
}

// How many spans are empty, and then how many have a girder that wasn't intended for them.
fn Pairing.shortcomings(self, records: Records) -> (Int, Int) {
  var changed = 0
  for at, span in records.spans {
    if @girder_on[at] is some(girder) and @stock[girder].mark != span.intended { changed += 1 }
  }

  (@girder_on.count(girder => girder is none), changed)
}

pub fn Pairing.girder(self, span: Size) -> Girder? { @stock[try @girder_on[span]] }

fn Pairing.new(records: Records, fixed: [Placement?]) -> Pairing {
  chain = Chain(records, fixed)
  taken = Set.of(fixed.filter_map(placed => placed?.girder.mark))
  stock = records.girders.values().filter(girder => not taken.has(girder.mark))
  options = List.filled_by(fixed.size, span => {
    if fixed[span] is none { options_for(records, chain, stock, span) } else { [] }
  })

  Pairing {
    chain,
    stock,
    options,
    girder_on: fixed.map(_ => none),
    span_under: stock.map(_ => none),
  }
}

// The intended girder comes first, and then the others by how near they are to the ideal length.
fn options_for(records: Records, chain: Chain, stock: [Girder], at: Size) -> List<Size> {
  (span, room, ideal) = (records.spans[at], chain.bare_rooms[at], fit.ideal_length(records, at))
  var options = List<Size>()
  for index, girder in stock {
    if room.takes(girder.length) and girder.can_serve(span) { options.push(index) }
  }

  options.sort_by(it => (stock[it].mark != span.intended, (stock[it].length - ideal).abs()))
  options
}

// Gives each span its intended girder, wherever that's spare and there's room for it.
fn Pairing.restore_intended(edit self, records: Records) {
  for span in 0..@options.size {
    girder = @options[span].first() else continue
    if @stock[girder].mark == records.spans[span].intended
        and @span_under[girder] is none
        and @has_room(span, girder) {
      @lift(span)
      @put(span, girder)
    }
  }
}

fn Pairing.restore_last_planned(edit self, records: Records) {
  for at, span in records.spans {
    girder = @options[at].first_where(it => @stock[it].mark == span.last_planned) else continue
    if @span_under[girder] is none and @has_room(at, girder) { @put(at, girder) }
  }
}

fn Pairing.repair(edit self, span: Size) -> Bool {
  @tries_left = most_tries
  for lifts in 0..=most_lifts {
    if @fill([span], lifts) { return true }
  }

  false
}

// Fills all of `holes`, taking girders off at most `lifts` other spans and filling those too. If it
// can't, it leaves the girders as they were.
fn Pairing.fill(edit self, holes: [Size], lifts: Int) -> Bool {
  span = holes.first() else return true
  if @options[span].is_empty() { return false }
  for girder in copy @options[span] {
    if @span_under[girder] is none and @fill_with(girder, holes, lifts) { return true }
  }

  @tries_left -= @options[span].size
  lifts > 0 and (@fill_by_swapping(holes, lifts) or @fill_by_making_room(holes, lifts))
}

// Puts a spare girder on the first hole, and goes on to the others.
fn Pairing.fill_with(edit self, girder: Size, holes: [Size], lifts: Int) -> Bool {
  span = holes[0]
  if not @has_room(span, girder) { return false }
  @put(span, girder)
  @repaired.push(span)
  is_filled = @fill(holes[1..], lifts)
  @repaired.pop()
  if not is_filled { @lift(span) }
  is_filled
}

// Nearby spans are tried first, since their girders are likely to be stacked together in the yard.
fn Pairing.fill_by_swapping(edit self, holes: [Size], lifts: Int) -> Bool {
  span = holes[0]
  donors = @options[span].filter_map(it => @span_under[it]).sorted_by(it => (it - span).abs())
  for donor in donors {
    if @tries_left <= 0 { return false }
    if @repaired.has(donor) { continue }
    girder = @lift(donor) else panic("a donor has a girder")
    if @fill_with(girder, holes + [donor], lifts - 1) { return true }
    @put(donor, girder)
  }

  false
}

// A neighbour that's in tolerance itself may still be what leaves the first hole too little room.
fn Pairing.fill_by_making_room(edit self, holes: [Size], lifts: Int) -> Bool {
  for beside in [holes[0] - 1, holes[0] + 1] {
    if @tries_left <= 0 { return false }
    if not (0 <= beside < @girder_on.size) or @repaired.has(beside) { continue }
    girder = @lift(beside) else continue
    if @fill(holes + [beside], lifts - 1) { return true }
    @put(beside, girder)
  }

  false
}

fn Pairing.has_room(self, span: Size, girder: Size) -> Bool {
  @chain.rooms[span].takes(@stock[girder].length)
}

fn Pairing.put(edit self, span: Size, girder: Size) {
  @girder_on[span] = girder
  @span_under[girder] = span
  @chain.set(span, @stock[girder].length)
}

fn Pairing.lift(edit self, span: Size) -> ignorable Size? {
  girder = try @girder_on[span].take()
  @span_under[girder] = none
  @chain.set(span, none)
  girder
}
