// The five lists that the engineer fills in, as rows of text. A row's first field is its key.
import time { Date }
import ../notation
import ../rules/decisions
import ../rules/edits
import ../rules/fit
import ../rules/project { Refusal }
import ../rules/records { Girder, Kind, Pier, Records, Setback, Span }
import ../rules/run { Run }
import ../rules/survey
import ./row { Field, Row, row_of }

pub table EntryList | singular: Str | plural: Str {
  piers             | "pier"        | "piers"
  spans             | "span"        | "spans"
  girders           | "girder"      | "girders"
  kinds             | "type"        | "types"
  runs              | "run"         | "runs"
}

pub fn EntryList.fields(self) -> List<Field> {
  match self {
    :piers => [:pier, :support, :chainage, :back_seat, :ahead_seat]
    :spans => [:from_pier, :kind, :date, :intended, :erected, :erected_shift]
    :girders => [:mark, :kind, :length, :ready]
    :kinds => [:kind_name, :drawn_length, :inset]
    :runs => [:run_name, :per_day, :first_pier, :last_pier]
  }
}

pub fn EntryList.key(self) -> Field { @fields()[0] }

// The list's rows in order, under their keys.
pub fn EntryList.rows(self, records: Records) -> Map<Text, Row> {
  rows = match self {
    :piers => records.piers.map(pier_row)
    :spans => List.filled_by(records.spans.size, span => span_row(records, span))
    :girders => records.girders.values().map(girder_row)
    :kinds => records.kinds.map(kind_row)
    :runs => records.runs.map(run => run_row(records, run))
  }

  Map.of(rows, row => (row.raw(@key()), row))
}

// `former` is the key of the row that this one replaces, or none if it's new.
pub fn EntryList.put(self, edit records: Records, former: Str?, row: Row, today: Date)
    fails Refusal {
  match self {
    :piers => edits.put_pier(edit records, former, read_pier(row), today)
    :spans => {
      known = row.respelled([:from_pier, :intended, :erected], records)
      put_span(edit records, known, today)
    }
    :girders => edits.put_girder(edit records, former, read_girder(row, records))
    :kinds => edits.put_kind(edit records, former, read_kind(row))
    :runs => edits.put_run(edit records, former, read_run(row, records))
  }
}

pub fn EntryList.remove(self, edit records: Records, key: Str, today: Date) fails Refusal {
  match self {
    :piers => edits.remove_pier(edit records, key, today)
    :spans => fail Refusal { reason: "A span goes only when one of its piers does." }
    :girders => edits.remove_girder(edit records, key)
    :kinds => edits.remove_kind(edit records, key)
    :runs => edits.remove_run(edit records, key)
  }
}

fn pier_row(pier: Pier) -> Row {
  row_of([
    (:pier, pier.name),
    (:support, if pier.is_abutment { "abutment" } else { "pier" }),
    (:chainage, notation.chainage(pier.chainage)),
    (:back_seat, "{pier.back_seat}"),
    (:ahead_seat, "{pier.ahead_seat}"),
  ])
}

fn read_pier(row: Row) -> Pier {
  is_abutment = row.is_abutment(:support)
  usual: Setback = if is_abutment { 650 } else { 600 }
  Pier {
    name: row.name(:pier),
    chainage: row.chainage(:chainage),
    back_seat: row.setback(:back_seat, if_blank: usual),
    ahead_seat: row.setback(:ahead_seat, if_blank: usual),
    is_abutment,
  }
}

fn girder_row(girder: Girder) -> Row {
  row_of([
    (:mark, girder.mark),
    (:kind, girder.kind.name),
    (:length, "{girder.length}"),
    (:ready, "{girder.ready}"),
  ])
}

fn read_girder(row: Row, records: Records) -> Girder {
  Girder {
    mark: row.name(:mark),
    kind: row.kind(:kind, records),
    length: row.length(:length),
    ready: row.date(:ready),
  }
}

fn kind_row(kind: Kind) -> Row {
  row_of([(:kind_name, kind.name), (:drawn_length, "{kind.length}"), (:inset, "{kind.inset}")])
}

fn read_kind(row: Row) -> Kind {
  Kind {
    name: row.required(:kind_name),
    length: row.length(:drawn_length),
    inset: row.setback(:inset),
  }
}

fn run_row(records: Records, run: Run) -> Row {
  row_of([
    (:run_name, run.name),
    (:per_day, "{run.per_day}"),
    (:first_pier, records.piers[run.first].name),
    (:last_pier, records.piers[run.last].name),
  ])
}

fn read_run(row: Row, records: Records) -> Run {
  Run {
    name: row.required(:run_name),
    per_day: row.daily_number(:per_day),
    first: row.pier(:first_pier, records),
    last: row.pier(:last_pier, records),
  }
}

fn span_row(records: Records, at: Size) -> Row {
  span = records.spans[at]
  erected = if span.is_erected() { fit.decided_placement(records, at) } else { none }
  row_of([
    (:from_pier, records.piers[at].name),
    (:kind, span.kind.name),
    (:date, "{span.date}"),
    (:intended, span.intended else ""),
    (:erected, erected?.girder.mark else ""),
    (:erected_shift, erected.map(it => "{fit.shift_of(records, at, it)}") else ""),
  ])
}

fn put_span(edit records: Records, row: Row, today: Date) {
  // A row that records an erection does so on its own span, at the shift that it gives.
  claim if succeeds {
    records.spans.size == old records.spans.size and every at, span in records.spans {
      if span.decision != old records.spans[at].decision {
        records.piers[at].name == row.name(:from_pier)
          and row.optional_name(:erected) is some(mark)
          and survey.is_erected_at(records, at, mark, row.shift(:erected_shift))
          and span.date == row.date(:date)
      }
    }
  }

  // A row that says anything of an erection is refused, or leaves its girder erected on its span.
  claim if succeeds
      and not (row.text(:erected).is_empty() and row.text(:erected_shift).is_empty()) {
    any at, span in records.spans {
      records.piers[at].name == row.name(:from_pier)
        and span.decision is :erected(mark, _)
        and mark == row.optional_name(:erected)
    }
  }

  from = row.name(:from_pier)
  at = records.pier_named(from) else records.spans.size
  if at >= records.spans.size {
    fail Refusal { reason: "No span starts at {from}. Enter its piers first." }
  }

  saved = span_row(records, at)
  (kind, date) = (row.kind(:kind, records), row.date(:date))
  records.spans[at] = Span {
    ..records.spans[at],
    kind,
    date,
    intended: row.optional_name(:intended),
  }

  if row.text(:erected).is_empty() and row.text(:erected_shift).is_empty() { return }
  mark = row.name(:erected)
  is_standing = records.spans[at].decision is :erected(standing, _) and standing == mark
  if not is_standing or row.text(:erected_shift) != saved.text(:erected_shift) {
    decisions.erect(edit records, at, mark, row.shift(:erected_shift), date, today)
  }
}
