// Delaying a span of a run. The new dates are shown before anything is changed.
import time { Date }
import ../dialogs
import ../rules/delays
import ../rules/project { Refusal }
import ../rules/records { Records }
import ../store
import ./entry_dialog { EntryDialog }

pub view DelayDialog(span: Size) {
  var late = delays.late_girder(store.plan, store.intended, span)
  var date: Date? = if @late is some(girder) {
    girder.ready
  } else {
    store.records.spans[span].date.plus_days(1)
  }

  var problem: Text? = none

  live preview = preview_of(store.records, span, @date)

  fn accept() {
    dialogs.enter(it => it = proposal(store.records, span, @date)) catch refusal {
      @problem = refusal.reason
      return
    }

    dialogs.close()
  }

  <EntryDialog
    title="Delay {store.records.span_name(span)}"
    accept="Delay"
    problem={@preview.problem else @problem}
    on.accept={accept()}
    on.close={dialogs.close()}
  >
    if store.records.run_of(span) is some(run) {
      <p>"The spans after it in {run.name} follow, at up to {run.per_day} a day."</p>
    }
    <label>
      "New date"
      <input type="date" aria-label="New date" value={edit @date}/>
      if @late is some(girder) { <small>"{girder.mark} is ready on {girder.ready}."</small> }
    </label>
    <ul class="new-dates" aria-label="New dates" tabindex="0" hidden={@preview.moves.is_empty()}>
      for move in @preview.moves {
        <li><strong>{move.span}</strong>" moves from {move.from} to {move.to}."</li>
      }
    </ul>
  </EntryDialog>
}

fn proposal(records: Records, span: Size, date: Date?) -> Records fails Refusal {
  delays.delayed(records, span, date else fail Refusal { reason: "Give the new date." })
}

data Move { key span: Text, from: Date, to: Date }
data Preview { moves: List<Move> = [], problem: Text? = none }

fn preview_of(before: Records, span: Size, date: Date?) -> Preview {
  after = proposal(before, span, date) catch refusal { return Preview { problem: refusal.reason } }
  run = before.run_of(span) else panic("only a run's span can be delayed")
  moves = run.spans().map(at => {
    Move { span: before.span_name(at), from: before.spans[at].date, to: after.spans[at].date }
  })

  Preview { moves: moves.filter(move => move.to != move.from) }
}
