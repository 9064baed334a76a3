// The erection order, laid out as it will be printed. It's always of the saved plan, never a trial.
import browser
import icons { Icon }
import extra/data_table
import ../order_sheet { Column, Line }
import ../rules/faults { Intended }
import ../rules/order
import ../rules/plan { Plan }
import ../store
import ../words

pub view OrderScreen() {
  live lines = order_sheet.lines(store.plan)
  live columns = Column.all.map(it => data_table.column(it.name, it.label, has_data: false))

  // One page holds every row, so that each is printed and no cell is cut short.
  live table = data_table.table(@lines, line => "{line.number}", @columns, data_table.Query {
    page_size: max(@lines.size, 1),
  })

  limits = store.records.tolerances

  <section class="panel sheet" aria-labelledby="sheet-title">
    <header>
      <hgroup>
        <h2 id="sheet-title">"Erection order: {store.records.title}"</h2>
        <p class="tally">{tally(@lines, store.records.erected_count())}</p>
      </hgroup>
      <div class="row buttons">
        <button on.click={Files.download(File([order_sheet.to_csv(@lines)], "erection-order.csv"))}>
          <Icon name={icons.download}/>
          "Download CSV"
        </button>
        <button class="primary" on.click={Window.print()}>
          <Icon name={icons.printer}/>"Print"
        </button>
      </div>
    </header>
    <div class="contents">
      <Exceptions/>
      <data_table.Table
        table={@table}
        label="Erection order"
        empty="No span is left to erect."
        cards={false}
        class="order"
      >
        view cell(line, field) {
          column = Column.from_name(field) else return
          <span class.held={line.is_held()} class.waiting={line.is_waiting} class.girder={column is :girder}>
            {line.cell(column)}
          </span>
        }
      </data_table.Table>
      <p class="key">
        "Figures are in millimetres, for the back pier and then the pier ahead. A bearing may be "
        "{limits.bearing} either side of its seat's centre, and + is toward rising chainage. "
        "A joint has to be {limits.min_joint} to {limits.max_joint}, and is given as it will be once both its girders are up."
      </p>
      <div class="signatures">
        <span>"Prepared by"</span><span>"Checked by"</span><span>"Date"</span>
      </div>
    </div>
  </section>
}

fn tally(lines: [Line], erected: Int) -> Text {
  (held, waiting) = (lines.count(line => line.is_held()), lines.count(line => line.is_waiting))
  waits = if waiting == 0 { "" } else { " {waiting} waiting," }
  "{lines.size - held - waiting} to erect, {held} on hold,{waits} {erected} already erected"
}

// These come first, so that nobody starts on a long order without seeing them.
view Exceptions() {
  live notes = notes_on(store.plan, store.intended)

  <Notes title="Unresolved spans: do not erect" notes={@notes.filter(note => note.is_held)}/>
  <Notes title="Erected out of tolerance" notes={@notes.filter(note => not note.is_held)}/>
}

data Note { key span: Text, text: Text, is_held: Bool }

fn notes_on(plan: Plan, intended: Intended) -> List<Note> {
  ordered = order.as_ordered(plan)
  var notes = List<Note>()
  for at in 0..ordered.size {
    is_held = plan.is_unresolved(at)
    text = if is_held {
      words.hold(plan, intended, at)
    } else {
      words.out_of_tolerance(plan.records, ordered, at)
    }

    if not text.is_empty() {
      notes.push(Note { span: plan.records.span_name(at), text, is_held })
    }
  }

  notes
}

view Notes(title: Str, notes: [Note]) {
  if notes.is_empty() { return }

  <div class="notes">
    <h3>{title}</h3>
    <ul>
      for note in notes { <li><strong>"{note.span}: "</strong>{note.text}</li> }
    </ul>
  </div>
}
