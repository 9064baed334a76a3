// The check of each intended pairing, beside what the plan does about it.
import fields
import extra/data_table { DataTable, column }
import ../desk
import ../notation
import ../rules/advice
import ../rules/faults { Intended }
import ../rules/fit
import ../rules/plan { Plan }
import ../store
import ./elevation
import ./findings { StatusTag }
import ./list_panel { EditButton, ListPanel }

data Line {
  at: Size,
  name: Text,
  kind: Text,
  date: Text,
  ideal: Int,
  intended: Text,
  check: Text,
  is_misfit: Bool,
  planned: Text,
  shift: Int?,
  status: Text,
}

Line is fields.Fields

fn lines(plan: Plan, intended: Intended) -> List<Line> {
  records = plan.records
  checks = elevation.of_intended(records, intended).bays
  statuses = advice.statuses(plan)
  List.filled_by(records.spans.size, at => {
    Line {
      at,
      name: records.span_name(at),
      kind: records.spans[at].kind.name,
      date: "{records.spans[at].date}",
      ideal: fit.ideal_length(records, at),
      intended: records.spans[at].intended else "",
      check: checks[at].caption,
      is_misfit: checks[at].status is :unresolved,
      planned: plan.layout[at]?.girder.mark else "",
      shift: plan.layout[at].map(it => fit.shift_of(records, at, it)),
      status: statuses[at].label,
    }
  })
}

pub view SpansScreen() {
  live statuses = advice.statuses(store.plan)
  live columns = [
    column("name", "Span", sortable: false),
    column("kind", "Type", filter: true),
    column("date", "Erection date"),
    column("ideal", "Seats call for, mm"),
    column("intended", "Intended"),
    column("check", "As intended", filter: true),
    column("planned", "Planned"),
    column("shift", "Shift, mm"),
    column("status", "As planned", filter: true),
    data_table.actions_column("Edit"),
  ]
  live table = data_table.table(lines(store.plan, store.intended), line => "{line.at}", @columns)

  <ListPanel
    list={:spans}
    title="Spans"
    about="A new span is given the nearest type, and the day after the span behind it. Edit it to set those and its intended girder."
  >
    <DataTable
      table={@table}
      label="Spans"
      empty="There are no spans until two piers have been entered."
    >
      view cell(line, field) {
        match field {
          "name" => <button class="link" on.click={show_in_plan(line.at)}>{line.name}</button>
          "ideal" => "{notation.plain(line.ideal)}"
          "check" => <span class.danger={line.is_misfit}>{line.check}</span>
          "shift" => "{line.shift.map(it => notation.signed(it)) else ""}"
          "status" => <StatusTag status={@statuses[line.at]}/>
          "actions" => <EditButton
            list={:spans}
            row_key={store.records.piers[line.at].name}
            name={line.name}
          />
          else => "{@table.cell_text(line, field)}"
        }
      }
    </DataTable>
  </ListPanel>
}

fn show_in_plan(span: Size) {
  desk.select(span)
  desk.show(:plan)
}
