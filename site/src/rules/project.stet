// The one gate through which the records change. An edit proposes new records, and they're taken
// only if they keep the rules.
import time { Date }
import unicode
import ./records { Girder, Kind, Position, Records, Span }

// Why a change was refused, as a sentence for the engineer.
pub data Refusal { reason: Text }

pub type Project { pub readonly records: Records }
  claim is_sound(@records)
  // No method of a project moves or reassigns an erected girder, including one that's added later.
  claim every method { keeps_erected(old @records, @records) }

pub spec fn is_sound(records: Records) -> Bool {
  has_fair_decisions(records)
    and has_no_girder_twice(records.spans)
    and has_piers_in_order(records)
    and has_clear_names(records)
    and has_listed_kinds(records)
    and has_runs_apart(records)
    and has_clear_run_names(records)
}

// A pinned or erected girder is in the yard's list, is of its span's type, and is ready in time.
spec fn has_fair_decisions(records: Records) -> Bool {
  every span in records.spans {
    if span.decision.mark() is some(mark) {
      records.girders.get(mark) is some(girder)
        and girder.kind == span.kind
        and girder.ready <= span.date
    }
  }
}

spec fn has_no_girder_twice(spans: [Span]) -> Bool {
  every later in 0..spans.size {
    every earlier in 0..later {
      spans[later].decision is :open
        or spans[earlier].decision.mark() != spans[later].decision.mark()
    }
  }
}

spec fn has_piers_in_order(records: Records) -> Bool {
  every span in 0..records.spans.size {
    records.piers[span].chainage < records.piers[span + 1].chainage
      and (span == 0 or not records.piers[span].is_abutment)
  }
}

// Spans are known by their piers' names, and girders by their marks, so no two may be alike.
spec fn has_clear_names(records: Records) -> Bool {
  (every mark, girder in records.girders { girder.mark == mark and is_tidy(mark) })
    and (every pier in records.piers { is_tidy(pier.name) })
    and every later in 0..records.piers.size {
      every earlier in 0..later { records.piers[earlier].name != records.piers[later].name }
    }
}

// Otherwise "G104", "g104" and "G104 " could pass for three girders.
fn is_tidy(name: Str) -> Bool {
  not name.is_empty() and unicode.trim(name) == name and not name.bytes.any(it => it is 'a'..='z')
}

// Each span and girder has one of the project's types, and no two of those share a name.
spec fn has_listed_kinds(records: Records) -> Bool {
  (every span in records.spans { records.kinds.has(span.kind) })
    and (every _, girder in records.girders { records.kinds.has(girder.kind) })
    and every later in 0..records.kinds.size {
      every earlier in 0..later {
        not records.kinds[earlier].name.equals_no_case_ascii(records.kinds[later].name)
      }
    }
}

// Each run goes from one of the piers to another, and no span is in two runs.
pub spec fn has_runs_apart(records: Records) -> Bool {
  every later, run in records.runs {
    run.first != run.last
      and run.first < records.piers.size
      and run.last < records.piers.size
      and every earlier in 0..later {
        every span in 0..records.spans.size {
          not (run.has(span) and records.runs[earlier].has(span))
        }
      }
  }
}

spec fn has_clear_run_names(records: Records) -> Bool {
  every later, run in records.runs {
    not run.name.is_empty() and every earlier in 0..later {
      not records.runs[earlier].name.equals_no_case_ascii(run.name)
    }
  }
}

// Each erected girder is still between the same piers, with the same position, length, date and
// type. Spans can be added behind it, so its span's number may change.
spec fn keeps_erected(before: Records, after: Records) -> Bool {
  every was in 0..before.spans.size {
    if before.spans[was].decision is :erected(mark, _) {
      any now in 0..after.spans.size {
        after.spans[now].decision == before.spans[was].decision
          and after.spans[now].date == before.spans[was].date
          and after.piers[now].name == before.piers[was].name
          and after.piers[now + 1].name == before.piers[was + 1].name
          and after.girders.get(mark)?.length == before.girders.get(mark)?.length
          and is_same_kind(before, before.spans[was].kind, after, after.spans[now].kind)
      }
    }
  }
}

// A type may be renamed, in which case its old name has gone and its new one wasn't in use. Its
// inset says where an erected girder's bearings are, so to change that would move them.
spec fn is_same_kind(before: Records, was: Kind, after: Records, now: Kind) -> Bool {
  now.inset == was.inset
    and (now.name == was.name
      or ((every kind in after.kinds { kind.name != was.name })
        and (every kind in before.kinds { kind.name != now.name })))
}

pub fn Project.new(take records: Records) -> Project {
  claim succeeds == is_sound(records)
  claim if succeeds { result.records == records }

  check_piers(records)
  check_names(records)
  check_kinds(records)
  check_decisions(records)
  check_runs(records)
  check_run_names(records)
  Project { records }
}

pub fn Project.revise(edit self, take next: Records) {
  claim succeeds == (is_sound(next) and keeps_erected(old @records, next))
  claim if succeeds { @records == next } else { identical(self, old self) }

  check_erected(@records, next)
  self = Project(next)
}

fn check_piers(records: Records) {
  claim succeeds == has_piers_in_order(records)

  for span in 0..records.spans.size {
    (back, ahead) = (records.piers[span], records.piers[span + 1])
    if back.chainage >= ahead.chainage {
      fail Refusal { reason: "{ahead.name} has to be further along the line than {back.name}." }
    }

    if span > 0 and back.is_abutment {
      fail Refusal { reason: "{back.name} is an abutment, so it has to be at an end of the line." }
    }
  }
}

fn check_names(records: Records) {
  claim succeeds == has_clear_names(records)

  if records.girders.any((mark, girder) => girder.mark != mark) {
    fail Refusal { reason: "A girder is filed under another's mark." }
  }

  if records.girders.any((mark, _) => not is_tidy(mark))
      or records.piers.any(pier => not is_tidy(pier.name)) {
    fail Refusal {
      reason: "Marks and piers' names have to be in capitals, with no space round them.",
    }
  }

  var seen = Set<Text>()
  for at, pier in records.piers {
    invariant every name in seen {
      any earlier in 0..at { records.piers[earlier].name == name }
    }

    if seen.has(pier.name) { fail Refusal { reason: "Two piers are called {pier.name}." } }
    seen.add(pier.name)
  }
}

fn check_kinds(records: Records) {
  claim succeeds == has_listed_kinds(records)

  for at, kind in records.kinds {
    if records.kinds[..at].any(other => other.name.equals_no_case_ascii(kind.name)) {
      fail Refusal { reason: "Two types are called {kind.name}." }
    }
  }

  if records.spans.any(span => not records.kinds.has(span.kind))
      or records.girders.any((_, girder) => not records.kinds.has(girder.kind)) {
    fail Refusal { reason: "Each span and girder has to have one of the project's types." }
  }
}

fn check_decisions(records: Records) {
  claim succeeds == (has_fair_decisions(records) and has_no_girder_twice(records.spans))

  for at, span in records.spans {
    mark = span.decision.mark() else continue
    girder = records.girders.get(mark) else fail Refusal { reason: "There's no girder {mark}." }
    if not girder.can_serve(span) {
      fail Refusal { reason: why_not(girder, span, records.span_name(at)) }
    }

    if records.holder_of(mark) is some(first) and first != at {
      both = "{records.span_name(first)} and {records.span_name(at)}"
      fail Refusal { reason: "{mark} can't serve both {both}." }
    }
  }
}

fn check_runs(records: Records) {
  claim succeeds == has_runs_apart(records)

  for at, run in records.runs {
    if run.first == run.last or max(run.first, run.last) >= records.piers.size {
      fail Refusal { reason: "{run.name} has to go from one pier to another." }
    }

    for span in 0..records.spans.size {
      if run.has(span) and records.runs[..at].first_where(it => it.has(span)) is some(other) {
        fail Refusal {
          reason: "{other.name} and {run.name} can't both have {records.span_name(span)}.",
        }
      }
    }
  }
}

fn check_run_names(records: Records) {
  claim succeeds == has_clear_run_names(records)

  for at, run in records.runs {
    if run.name.is_empty()
        or records.runs[..at].any(other => other.name.equals_no_case_ascii(run.name)) {
      fail Refusal { reason: "Each run has to have a name of its own." }
    }
  }
}

fn why_not(girder: Girder, span: Span, span_name: Str) -> Text {
  if girder.kind != span.kind {
    "{girder.mark} is of type {girder.kind.name}, and {span_name} needs {span.kind.name}."
  } else {
    "{girder.mark} isn't ready until {girder.ready}, so it can't go on {span_name} on {span.date}."
  }
}

// All that says which girder went up, where and when.
data AsBuilt { mark: Text, length: Int?, start: Position, back: Text, ahead: Text, date: Date }

fn as_built(records: Records, span: Size) -> AsBuilt? {
  :erected(mark, start) = records.spans[span].decision else return none
  AsBuilt {
    mark,
    length: records.girders.get(mark)?.length,
    start,
    back: records.piers[span].name,
    ahead: records.piers[span + 1].name,
    date: records.spans[span].date,
  }
}

fn check_erected(before: Records, after: Records) {
  claim succeeds == keeps_erected(before, after)

  standing =
    List.filled_by(after.spans.size, span => (as_built(after, span), after.spans[span].kind))
  for span in 0..before.spans.size {
    built = as_built(before, span) else continue
    was = before.spans[span].kind
    if not standing.any(((it, now)) => it == built and keeps_kind(before, was, after, now)) {
      fail Refusal {
        reason: "{built.mark} is erected on {before.span_name(span)}, and that can't be changed.",
      }
    }
  }
}

fn keeps_kind(before: Records, was: Kind, after: Records, now: Kind) -> Bool {
  claim result == is_same_kind(before, was, after, now)

  if now.inset != was.inset { return false }
  if now.name == was.name { return true }
  not after.kinds.any(it => it.name == was.name) and not before.kinds.any(it => it.name == now.name)
}

// A project is saved as its records, and those that break a rule aren't loaded.
pub Project is StandIn {
  fn stand_in(self) -> Records { @records }

  fn from_stand_in(take records: Records) -> Project? {
    claim (result is not none) == is_sound(records)
    claim if result is some(project) { project.records == records }

    Project(records) catch _ { return none }
  }
}
