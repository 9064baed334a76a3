// The crew's sheet: the erection order in words and figures, as it's printed and downloaded.
import csv
import fields
import time { Date }
import ./notation
import ./rules/advice
import ./rules/days { Days }
import ./rules/faults { Intended }
import ./rules/fit { Layout, Placement }
import ./rules/gantry
import ./rules/order { Clearance, Step }
import ./rules/plan { Plan }
import ./rules/records { Tolerances }
import ./rules/run { Run }
import ./rules/survey
import ./words

// What the crew is told of a girder that's released. `basis` is why it was chosen.
pub data Figures {
  mark: Text,
  basis: Text,
  length: Int,
  shift: Int,
  start: Int,
  back_bearing: Int,
  ahead_bearing: Int,
  back_joint: Int?,
  ahead_joint: Int?,
}

pub data Line { number: Int, date: Date, span: Text, run: Text?, clearance: Clearance<Figures> }

pub Line is fields.Fields

pub table Column | label: Str {
  number         | "No."
  date           | "Date"
  span           | "Span"
  girder         | "Girder"
  length         | "Length"
  shift          | "Shift"
  start          | "Back end at"
  bearings       | "Bearings"
  joints         | "Joints"
  basis          | "Basis"
  run            | "Run"
}

pub table Topic | title: Str {
  backlog       | "Earlier spans that aren't up yet"
  hold          | "Unresolved spans: do not erect"
  stop          | "Where a gantry stops: the spans from there on wait"
  erected       | "Erected out of tolerance"
}

pub data Note { topic: Topic, span: Text, run: Text?, text: Text }

// The order for the chosen run and days. `erected` is how many girders are already up in that run,
// or on the whole line.
pub data Sheet { lines: List<Line>, notes: List<Note>, erected: Int, has_runs: Bool }

// What every sheet of a plan is picked from. The `notes` are those that don't depend on the days.
// They're slow to word on a long line, so they're kept while she tries other runs and days.
pub type WholeOrder { plan: Plan, notes: List<Note> }

pub fn WholeOrder.new(plan: Plan, intended: Intended) -> WholeOrder {
  claim identical(result.plan, plan)

  WholeOrder { plan, notes: span_notes(plan, intended) }
}

// With no run, it's for the whole line.
pub fn WholeOrder.sheet(self, run: Run?, days: Days) -> Sheet {
  claim result.lines == lines_for(@plan, run?.name, days)

  (records, rows) = (@plan.records, lines_for(@plan, run?.name, days))
  Sheet {
    lines: rows,
    notes: notes_for(backlog_notes(@plan, days) + @notes, rows, run?.name, days),
    erected: run.map(it => it.spans().count(span => records.spans[span].is_erected()))
      else records.erected_count(),
    has_runs: not records.runs.is_empty(),
  }
}

pub fn Sheet.tally(self) -> Text {
  released = @lines.count(it => it.clearance is :released(_))
  held = @lines.count(it => it.clearance is :held)
  waiting = @lines.count(it => it.clearance is :waiting)
  waits = if waiting == 0 { "" } else { " {waiting} waiting," }
  "{released} to erect, {held} on hold,{waits} {@erected} already erected"
}

fn lines(plan: Plan) -> List<Line> {
  // There's a line for each step of the order, with that step's girder and its true figures.
  claim result.size == order.erection_order(plan).size
  claim every at, step in order.erection_order(plan) {
    result[at].number == at + 1 and describes(result[at], plan, step)
  }

  // Nobody is handed a figure that's outside the limits at the foot of the sheet.
  claim every it in result {
    if it.clearance is :released(figures) { is_within(figures, plan.records.tolerances) }
  }

  (steps, ordered) = (order.erection_order(plan), order.as_ordered(plan))
  List.filled_by(steps.size, at => line(plan, ordered, at + 1, steps[at]))
}

// The rows for these days, on the whole line or in the run that's named. They're picked from the
// whole order, so that no number or joint depends on what else is on the sheet.
fn lines_for(plan: Plan, run: Text?, days: Days) -> List<Line> {
  // Each row is the whole order's row of that number, and they come in the same sequence.
  claim every it in result {
    lines(plan).get(it.number - 1) == it and days.has(it.date) and (run is none or it.run == run)
  }

  claim every at in 1..result.size { result[at - 1].number < result[at].number }

  // The crew never misses a span that's due, unless it's outside the run that was chosen.
  claim every at, span in plan.records.spans {
    if not span.is_erected()
        and days.has(span.date)
        and (run is none or any it in plan.records.runs { it.name == run and it.has(at) }) {
      any it in result {
        it.span == plan.records.span_name(at) and it.date == span.date
      }
    }
  }

  whole = lines(plan)
  prove every at, span in plan.records.spans {
    span.is_erected() or any it in whole {
      it.span == plan.records.span_name(at)
        and it.date == span.date
        and it.run == plan.records.run_of(at)?.name
    }
  } by {
    prove span.is_erected() or any step in order.erection_order(plan) { step.span == at }
  }

  whole.filter(it => (run is none or it.run == run) and days.has(it.date))
}

spec fn describes(line: Line, plan: Plan, step: Step) -> Bool {
  (records, span) = (plan.records, step.span)
  if span >= records.spans.size or line.date != step.date { return false }
  if line.span != "{records.piers[span].name}–{records.piers[span + 1].name}" { return false }
  if line.run != records.run_of(span)?.name { return false }
  match (step.clearance, line.clearance) {
    (:released(placement), :released(figures)) => are_true(figures, plan, span, placement)
    (:waiting, :waiting) | (:held, :held) => true
    else => false
  }
}

spec fn are_true(figures: Figures, plan: Plan, span: Size, placement: Placement) -> Bool {
  records = plan.records
  figures.mark == placement.girder.mark
    and figures.length == placement.girder.length
    and figures.start == placement.start
    and survey.has_shift(records, span, placement, figures.shift)
    and figures.back_bearing == survey.back_bearing(records, span, placement)
    and figures.ahead_bearing == survey.ahead_bearing(records, span, placement)
    and figures.back_joint == survey.joint(records, order.as_ordered(plan), span)
    and figures.ahead_joint == survey.joint(records, order.as_ordered(plan), span + 1)
}

spec fn is_within(figures: Figures, limits: Tolerances) -> Bool {
  (every offset in [figures.shift, figures.back_bearing, figures.ahead_bearing] {
    -limits.bearing <= offset <= limits.bearing
  })
    and every gap in [figures.back_joint, figures.ahead_joint] {
      if gap is some(width) { limits.min_joint <= width <= limits.max_joint }
    }
}

fn line(plan: Plan, ordered: Layout, number: Int, step: Step) -> Line {
  Line {
    number,
    date: step.date,
    span: plan.records.span_name(step.span),
    run: plan.records.run_of(step.span)?.name,
    clearance: match step.clearance {
      :released(placement) => :released(figures_of(plan, ordered, step.span, placement))
      :waiting => :waiting
      :held => :held
    },
  }
}

fn figures_of(plan: Plan, ordered: Layout, span: Size, placement: Placement) -> Figures {
  (records, status) = (plan.records, advice.status_of(plan, span))
  (back_bearing, ahead_bearing) = fit.bearing_offsets(records, span, placement)
  Figures {
    mark: placement.girder.mark,
    basis: match status {
      :fits => "As intended"
      :pinned => "Pinned"
      else => "Suggested {status.name}"
    },
    length: placement.girder.length,
    shift: fit.shift_of(records, span, placement),
    start: placement.start,
    back_bearing,
    ahead_bearing,
    back_joint: fit.joint_at(records, ordered, span).width,
    ahead_joint: fit.joint_at(records, ordered, span + 1).width,
  }
}

// Why each span is on hold, which erected girders are out of tolerance, and where each gantry
// stops.
fn span_notes(plan: Plan, intended: Intended) -> List<Note> {
  (records, ordered) = (plan.records, order.as_ordered(plan))
  var found = List<(Topic, Size, Text)>()
  for at in 0..ordered.size {
    if plan.is_unresolved(at) {
      found.push((:hold, at, words.hold(plan, intended, at)))
    } else {
      text = words.out_of_tolerance(records, ordered, at)
      if not text.is_empty() { found.push((:erected, at, text)) }
    }
  }

  for run in records.runs {
    if gantry.stop_of(plan, run) is some(stop) {
      found.push((:stop, stop.span, words.stop(plan, run)))
    }
  }

  found.map(((topic, at, text)) => {
    Note { topic, span: records.span_name(at), run: records.run_of(at)?.name, text }
  })
}

// What has to go up before each gantry can start on these days. It's noted on its first row.
fn backlog_notes(plan: Plan, days: Days) -> List<Note> {
  plan.records.runs.filter_map(run => {
    backlog = try order.backlog_of(plan, run, days)
    Note {
      topic: :backlog,
      span: plan.records.span_name(backlog.next),
      run: run.name,
      text: try words.backlog(plan.records, run, backlog.spans),
    }
  })
}

// The notes that go with `rows`, which are those for this run and these days. If a gantry stops at
// a span that has no row, the note moves to its first waiting row, so that a download has it too.
fn notes_for(all_notes: [Note], rows: [Line], run: Text?, days: Days) -> List<Note> {
  all_notes.filter_map(note => {
    has_row = rows.any(row => row.span == note.span)
    match note.topic {
      :erected => if days.is_blank() and (run is none or note.run == run) { note } else { none }
      :backlog | :hold | :stop if has_row => note
      :backlog | :hold => none
      :stop => rows
        .first_where(row => row.clearance is :waiting and row.run == note.run)
        .map(row => Note { ..note, span: row.span })
    }
  })
}

pub fn Line.cell(self, column: Column) -> Text {
  // Nobody is sent for a girder on a span that waits or is on hold.
  claim if column is :girder {
    result == match @clearance {
      :released(figures) => figures.mark
      :waiting => "WAIT"
      :held => "HOLD"
    }
  }

  match (column, @clearance) {
    (:number, _) => "{@number}"
    (:date, _) => "{@date}"
    (:span, _) => @span
    (:run, _) => @run else ""
    (:girder, :waiting) => "WAIT"
    (:basis, :waiting) => "Waiting"
    (:girder, :held) => "HOLD"
    (:basis, :held) => "Unresolved"
    (_, :waiting | :held) => ""
    (:girder, :released(it)) => it.mark
    (:basis, :released(it)) => it.basis
    (:length, :released(it)) => notation.plain(it.length)
    (:shift, :released(it)) => notation.shift(it.shift)
    (:start, :released(it)) => notation.chainage(it.start)
    (:bearings, :released(it)) =>
      "{notation.signed(it.back_bearing)} / {notation.signed(it.ahead_bearing)}"
    (:joints, :released(it)) => "{joint(it.back_joint)} / {joint(it.ahead_joint)}"
  }
}

fn joint(width: Int?) -> Text { width.map(it => "{it}") else "open" }

const csv_headings: List<Text> = [
  "No.", "Date", "Span", "Girder", "Basis", "Length", "Shift ahead", "Back end at", "Back bearing",
  "Ahead bearing", "Back joint", "Ahead joint", "Run", "Notes",
]

// Each figure has a cell of its own, so that a spreadsheet takes it as a number. A project with
// runs has two more columns, and a note on an erected span then gets a row to itself, at the end.
pub fn Sheet.to_csv(self) -> Text {
  width = csv_headings.size - if @has_runs { 0 } else { 2 }
  var out = csv.Writer.for_people(',', columns: csv_headings.map(heading => {
    if heading is "Span" | "Girder" | "Run" { csv.ColumnFormat.words } else { :general }
  }))

  out.write_row(csv_headings[..width])
  for it in @lines {
    said = @notes.filter(note => note.span == it.span).map(note => note.text).join(" ")
    cells: List<Text> = ["{it.number}", "{it.date}", it.span, it.cell(:girder), it.cell(:basis)]
      + figure_cells(it.clearance)
      + [it.run else "", said]
    out.write_row(cells[..width])
  }

  for it in @notes.filter(note => @has_runs and note.topic is :erected) {
    out.write_row(["", "", it.span, "", "Erected"] + no_figures() + [it.run else "", it.text])
  }

  // Excel needs this mark to read the file as UTF-8.
  "\u{feff}{out.take_text()}"
}

fn no_figures() -> List<Text> { List.filled(7, "") }

fn figure_cells(clearance: Clearance<Figures>) -> List<Text> {
  claim result.size == 7
  claim if clearance is :released(given) {
    result[0].to_int() == given.length
      and result[1].to_int() == given.shift
      and result[3].to_int() == given.back_bearing
      and result[4].to_int() == given.ahead_bearing
      and result[5].to_int() == given.back_joint
      and result[6].to_int() == given.ahead_joint
  } else {
    every cell in result { cell.is_empty() }
  }

  :released(it) = clearance else return no_figures()
  [
    "{it.length}",
    "{it.shift}",
    notation.chainage(it.start),
    "{it.back_bearing}",
    "{it.ahead_bearing}",
    joint(it.back_joint),
    joint(it.ahead_joint),
  ]
}
