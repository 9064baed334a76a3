// What's saved of a project. That's what the engineer has entered, apart from four fields that
// remember the last plan. Every distance is a whole number of millimetres. "Back" is toward the
// start of the line, and "ahead" is toward its end.
import json { Json }
import time { Date }
import ./run { Run }

// A distance from the railway's origin, up to DK9999+999.999.
pub type Chainage = Int where 0 <= it <= 9_999_999_999

// Where the end of a girder lies, which can be a little way outside the surveyed piers.
pub type Position = Int where -1_000_000 <= it <= 10_001_000_000

pub type Length = Int where 1000 <= it <= 200_000
pub type Setback = Int where 0 <= it <= 5000
pub type Limit = Int where 0 <= it <= 500

// How far a girder lies ahead of the place where it would be centred between its seats.
pub type Shift = Int where -500 <= it <= 500

// `bearing` is how far a bearing may be from the centre of its seat, in either direction.
pub data Tolerances { bearing: Limit, min_joint: Limit, max_joint: Limit }
  where min_joint <= max_joint

// A type of girder, as it's drawn. `inset` is the distance from each end to the bearing there.
pub data Kind { name: Text, length: Length, inset: Setback }

pub data Girder { mark: Text, kind: Kind, length: Length, ready: Date }

// The two seats are measured from `chainage`, which is the pier's centre line. For an abutment it's
// the face of the wall that the line ends at, and only one of the seats is used.
pub data Pier {
  name: Text,
  chainage: Chainage,
  back_seat: Setback,
  ahead_seat: Setback,
  is_abutment: Bool = false,
}

// A pin follows its seats when the survey is corrected. An erected girder has a position of its
// own, so that no correction can move it.
pub type Decision = open | pinned(mark: Text, shift: Shift) | erected(mark: Text, start: Position)

// `date` is the day of erection, whether planned or past. The `intended` girder may not be cast
// yet.
pub data Span {
  kind: Kind,
  date: Date,
  intended: Text? = none,
  decision: Decision = :open,
  // These three aren't entered. They're remembered from the last plan, as memory.stet describes.
  last_planned: Text? = none,
  was_released: Bool = false,
  stays_released: Bool = false,
}

// Span 0 lies between piers 0 and 1, and so on. Girders are kept under their marks.
pub data Records {
  title: Text,
  tolerances: Tolerances,
  kinds: List<Kind>,
  piers: List<Pier> = [],
  spans: List<Span> = [],
  girders: Map<Text, Girder> = Map(),
  // This isn't entered, but is remembered from the last plan (memory.stet).
  is_on_plan: Bool = false,
  runs: List<Run> = [],
} where spans.size == max(piers.size - 1, 0)

pub Records is Json

pub fn Decision.mark(self) -> Text? {
  claim (result is none) == (self is :open)
  claim if self is :pinned(mark, _) | :erected(mark, _) { result == mark }

  match self {
    :open => none
    :pinned(mark, _) | :erected(mark, _) => mark
  }
}

pub fn Span.is_erected(self) -> Bool {
  claim result == (@decision is not :open | :pinned(_, _))

  @decision is :erected(_, _)
}

pub fn Girder.can_serve(self, span: Span) -> Bool {
  claim result == (@kind == span.kind and not (span.date < @ready))

  @kind == span.kind and @ready <= span.date
}

pub fn Records.span_name(self, span: Size) -> Text { "{@piers[span].name}–{@piers[span + 1].name}" }

// The span that has this girder pinned or erected.
pub fn Records.holder_of(self, mark: Str) -> Size? {
  @spans.find_where(span => span.decision.mark() == mark)
}

pub fn Records.span_intending(self, mark: Str) -> Size? {
  @spans.find_where(span => span.intended == mark)
}

// The span stays released, so it can't count on the pin that's `beside` it, which may be on hold.
pub fn Records.does_without_pin(self, span: Size, beside: Int) -> Bool {
  @spans[span].stays_released and @spans.get(beside)?.decision is some(:pinned(_, _))
}

pub fn Records.erected_count(self) -> Int { @spans.count(span => span.is_erected()) }

pub fn Records.pier_names(self) -> List<Text> { @piers.map(pier => pier.name) }

pub fn Records.pier_named(self, name: Str) -> Size? { @piers.find_where(pier => pier.name == name) }

// Which span this one is after a change, if it's still there. A change that renames a pier neither
// adds nor removes one.
pub fn Records.span_after(self, span: Size, after: Records) -> Size? {
  require span < @spans.size
  claim if result is some(found) { found < after.spans.size }

  if after.piers.size == @piers.size { return span }
  back = try after.pier_named(@piers[span].name)
  if after.piers.get(back + 1)?.name == @piers[span + 1].name { back } else { none }
}

pub fn Records.run_of(self, span: Size) -> Run? { @runs.first_where(run => run.has(span)) }

pub fn Records.kind_named(self, name: Str) -> Kind? {
  @kinds.first_where(kind => kind.name.equals_no_case_ascii(name))
}
