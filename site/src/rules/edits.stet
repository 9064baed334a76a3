// Changes to the survey, the yard's list, the girder types and the runs. These only propose
// records, which Project.revise may refuse. Each `former` is the name of what's being changed, or
// none to add one.
import time { Date }
import ./names
import ./project { Refusal }
import ./records { Girder, Kind, Pier, Records, Span }
import ./run { Run }

pub fn put_girder(edit records: Records, former: Str?, girder: Girder) {
  // If a span already intends the mark, in any spelling, each span intends the girder that it did.
  claim if (any span in old records.spans { intends(span, names.plain_form(girder.mark)) }) {
    intends_the_same(old records.spans, records.spans)
  }

  if girder.mark != former {
    if names.find_alike(girder.mark, records.girders.keys().filter(it => it != former))
        is some(other) {
      fail Refusal { reason: "There's already a girder {other}." }
    }

    if former is some(mark) { rename_girder(edit records, mark, girder.mark) }
    respell_intended(edit records, girder.mark)
  }

  records.girders[girder.mark] = girder
}

spec fn intends_the_same(before: [Span], after: [Span]) -> Bool {
  after.size == before.size and every at, span in before {
    if span.intended is some(was) {
      after[at].intended is some(now) and names.plain_form(now) == names.plain_form(was)
    } else {
      after[at].intended is none
    }
  }
}

// A span can name its girder before that's cast, and may have spelled it another way.
fn respell_intended(edit records: Records, mark: Str) {
  claim intends_the_same(old records.spans, records.spans)

  form = names.plain_form(mark)
  for edit span in records.spans {
    if intends(span, form) { span.intended = mark }
  }
}

fn intends(span: Span, form: Str) -> Bool {
  span.intended is some(mark) and names.plain_form(mark) == form
}

fn rename_girder(edit records: Records, former: Str, mark: Str) {
  claim if (any span in old records.spans { intends(span, names.plain_form(mark)) }) {
    intends_the_same(old records.spans, records.spans)
  }

  // It keeps its place in the list, which is how the search chooses between equal girders.
  records.girders = Map.of(records.girders.values(), it => {
    if it.mark == former { ("{mark}", Girder { ..it, mark }) } else { (it.mark, it) }
  })

  // If a span already intends the new mark, this is that span's girder, entered under another's.
  form = names.plain_form(mark)
  is_awaited = records.spans.any(span => intends(span, form))
  for edit span in records.spans {
    if span.intended == former and not is_awaited { span.intended = mark }
    if span.last_planned == former { span.last_planned = mark }
    if span.decision is :pinned(pinned, shift) and pinned == former {
      span.decision = :pinned(mark, shift)
    }
  }
}

pub fn remove_girder(edit records: Records, mark: Str) {
  records.girders.retain((other, _) => other != mark)
}

pub fn put_kind(edit records: Records, former: Str?, kind: Kind) {
  if records.kind_named(kind.name) is some(other) and other.name != former {
    fail Refusal { reason: "There's already a type {other.name}." }
  }

  at = records.kinds.find_where(it => it.name == former) else return records.kinds.push(kind)
  records.kinds[at] = kind
  for edit span in records.spans {
    if span.kind.name == former { span.kind = kind }
  }

  for _, edit girder in records.girders {
    if girder.kind.name == former { girder.kind = kind }
  }
}

pub fn remove_kind(edit records: Records, name: Str) {
  if records.spans.any(it => it.kind.name == name)
      or records.girders.any((_, it) => it.kind.name == name) {
    fail Refusal { reason: "{name} is still the type of some spans or girders." }
  }

  records.kinds.retain(it => it.name != name)
}

pub fn put_run(edit records: Records, former: Str?, run: Run) {
  others = records.runs.map(it => it.name).filter(it => it != former)
  if run.name != former and names.find_alike(run.name, others) is some(other) {
    fail Refusal { reason: "There's already a run {other}." }
  }

  at = records.runs.find_where(it => it.name == former) else return records.runs.push(run)
  records.runs[at] = run
}

pub fn remove_run(edit records: Records, name: Str) { records.runs.retain(it => it.name != name) }

pub fn put_pier(edit records: Records, former: Str?, pier: Pier, today: Date) {
  if pier.name != former
      and names.find_alike(pier.name, records.pier_names().filter(it => it != former))
        is some(other) {
    fail Refusal { reason: "There's already a pier {other}." }
  }

  if former is some(name) and records.pier_named(name) is some(at) {
    records.piers[at] = pier
    return
  }

  // A new pier takes its place by chainage, and the span that it stands in gives way to two.
  at = records.piers.count(it => it.chainage <= pier.chainage)
  piers = records.piers[..at] + [pier] + records.piers[at..]
  respan(
    edit records,
    piers,
    kept_behind: max(at - 1, 0),
    kept_ahead: max(records.spans.size - at, 0),
    today: today,
  )
  renumber_runs(edit records, at, 1)
}

// The spans on each side of it become one.
pub fn remove_pier(edit records: Records, name: Str, today: Date) {
  at = records.pier_named(name) else return
  if records.runs.first_where(it => it.first == at or it.last == at) is some(run) {
    verb = if run.first == at { "starts" } else { "ends" }
    fail Refusal { reason: "{run.name} {verb} at {name}. Change or remove that run first." }
  }

  piers = records.piers[..at] + records.piers[at + 1..]
  respan(
    edit records,
    piers,
    kept_behind: max(at - 1, 0),
    kept_ahead: max(records.spans.size - at - 1, 0),
    today: today,
  )
  renumber_runs(edit records, at, -1)
}

// Keeps each run between its own piers, when those from `from` on have moved by so many `places`.
fn renumber_runs(edit records: Records, from: Size, places: Int) {
  for edit run in records.runs {
    if run.first >= from { run.first += places }
    if run.last >= from { run.last += places }
  }
}

// Takes new piers, keeps some spans at each end of the line, and makes new ones in between.
fn respan(
  edit records: Records,
  take piers: List<Pier>,
  kept_behind: Size,
  kept_ahead: Size,
  today: Date,
) {
  var spans: List<Span> = records.spans[..kept_behind]
  for at in kept_behind..piers.size - 1 - kept_ahead {
    gap = piers[at + 1].chainage - piers[at].chainage
    kind = records.kinds.min_by(it => (it.length - gap).abs())
      else fail Refusal { reason: "Add a girder type first, so that the span can have one." }
    spans.push(Span { kind, date: spans.last()?.date.plus_days(1) else today })
  }

  spans.extend(records.spans[records.spans.size - kept_ahead..])
  records = Records { ..records, piers, spans }
}

// The spans that went when piers were added or removed. A pier that's renamed keeps its spans.
pub fn lost_spans(before: Records, after: Records) -> List<Text> {
  if after.piers.size == before.piers.size { return [] }
  kept = Set.of(List.filled_by(after.spans.size, span => after.span_name(span)))
  List.filled_by(before.spans.size, span => before.span_name(span)).filter(it => not kept.has(it))
}

// A late or missing girder is a fact, so its pin gives way. Returns the spans that were unpinned.
pub fn remove_broken_pins(edit records: Records) -> List<Text> {
  var unpinned = List<Text>()
  for at in 0..records.spans.size {
    :pinned(mark, _) = records.spans[at].decision else continue
    if records.girders.get(mark) is some(girder) and girder.can_serve(records.spans[at]) {
      continue
    }

    records.spans[at].decision = :open
    unpinned.push(records.span_name(at))
  }

  unpinned
}
