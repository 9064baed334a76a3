// The erection order, laid out as it will be printed. It's always of the saved plan, never a trial.
import browser
import icons { Icon }
import extra/data_table
import ../notation
import ../order_sheet { Column, Note, Topic, WholeOrder }
import ../rules/days { Days }
import ../store

pub view OrderScreen() {
  var chosen = ""
  var days = Days {}

  // With none, the whole line is shown.
  live run = store.records.runs.first_where(it => it.name == @chosen)
  live whole = WholeOrder(store.plan, store.intended)
  live sheet = @whole.sheet(@run, @days)
  live columns = Column.all
    .filter(it => @sheet.has_runs or it is not :run)
    .map(it => data_table.column(it.name, it.label, has_data: false))

  // One page holds every row, so that each is printed and no cell is cut short.
  live table = data_table.table(@sheet.lines, line => "{line.number}", @columns, data_table.Query {
    page_size: max(@sheet.lines.size, 1),
  })

  fn download() {
    var name = "erection-order"
    if @run is some(run) { name.add("-{run.name}") }
    if notation.period(@days) is some(period) { name.add("-{period.replace(" ", "-")}") }
    Files.download(File([@sheet.to_csv()], "{name}.csv"))
  }

  limits = store.records.tolerances

  <section class="panel sheet" aria-labelledby="sheet-title">
    <header>
      <hgroup>
        <h2 id="sheet-title">
          "Erection order: {store.records.title}"
          if @run is some(run) { ", run {run.name}" }
          if notation.period(@days) is some(period) { ", {period}" }
        </h2>
        <p class="tally">{@sheet.tally()}</p>
      </hgroup>
      <div class="row buttons">
        if @sheet.has_runs {
          <select aria-label="Spans to show" value={@run?.name else ""} on.change={@chosen = value}>
            <option value="">"The whole line"</option>
            for run in store.records.runs key run.name {
              <option value={run.name}>"{run.name} alone"</option>
            }
          </select>
        }
        <button disabled={@days.is_backward()} on.click={download()}>
          <Icon name={icons.download}/>
          "Download CSV"
        </button>
        <button class="primary" disabled={@days.is_backward()} on.click={Window.print()}>
          <Icon name={icons.printer}/>"Print"
        </button>
      </div>
      <div class="row days">
        <label>"First day" <input type="date" value={edit @days.first}/></label>
        <label>"Last day" <input type="date" value={edit @days.last}/></label>
      </div>
    </header>
    if @days.is_backward() {
      <p class="alert danger backward" role="alert">"The last day is before the first."</p>
    } else {
      <div class="contents">
        for topic in Topic.all { <Notes topic={topic} notes={@sheet.notes}/> }
        <data_table.Table
          table={@table}
          label="Erection order"
          empty={
            if @days.is_blank() {
              "No span is left to erect."
            } else {
              "Nothing is due on those days."
            }
          }
          cards={false}
          class="order"
        >
          view cell(line, field) {
            column = Column.from_name(field) else return
            <span
              class.held={line.clearance is :held}
              class.waiting={line.clearance is :waiting}
              class.girder={column is :girder}
            >
              {line.cell(column)}
            </span>
          }
        </data_table.Table>
        <p class="key">
          "Figures are in millimetres, for the back pier and then the pier ahead. A bearing may be "
          "{limits.bearing} either side of its seat's centre, and + is toward rising chainage. "
          "A joint has to be {limits.min_joint} to {limits.max_joint}, and is given as it will be once both its girders are up."
        </p>
        <div class="signatures">
          <span>"Prepared by"</span><span>"Checked by"</span><span>"Date"</span>
        </div>
      </div>
    }
  </section>
}

// These come first, so that nobody starts on a long order without seeing them.
view Notes(topic: Topic, notes: [Note]) {
  live listed = notes.filter(note => note.topic == topic)

  if @listed.is_empty() { return }

  <div class="notes topic-{topic.name}">
    <h3>{topic.title}</h3>
    <ul>
      for note in @listed key note.span {
        <li>
          if topic is :hold | :erected { <strong>"{note.span}: "</strong> }
          {note.text}
        </li>
      }
    </ul>
  </div>
}
