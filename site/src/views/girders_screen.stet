import fields
import extra/data_table { DataTable, column }
import ../notation
import ../rules/plan { Plan }
import ../store
import ./list_panel { EditButton, ListPanel }

data Line { mark: Text, kind: Text, length: Int, excess: Int, ready: Text, usage: Text, span: Text }
Line is fields.Fields

fn lines(plan: Plan) -> List<Line> {
  plan.records.girders.values().map(girder => {
    span = plan.span_of(girder.mark)
    Line {
      mark: girder.mark,
      kind: girder.kind.name,
      length: girder.length,
      excess: girder.length - girder.kind.length,
      ready: "{girder.ready}",
      usage: match span.map(it => plan.records.spans[it].decision) {
        none => "Unused"
        some(:open) => "Planned"
        some(:pinned(_, _)) => "Pinned"
        some(:erected(_, _)) => "Erected"
      },
      span: span.map(it => plan.records.span_name(it)) else "",
    }
  })
}

pub view GirdersScreen() {
  live columns = [
    column("mark", "Mark"),
    column("kind", "Type", filter: true),
    column("length", "Length, mm"),
    column("excess", "Against drawing"),
    column("ready", "Ready"),
    column("usage", "Use", filter: true),
    column("span", "Span"),
    data_table.actions_column("Edit"),
  ]
  live table =
    data_table.table(lines(store.plan), line => line.mark, @columns, default_sort: "mark")

  <ListPanel
    list={:girders}
    title="Girders"
    about="Each girder in the yard, as it was measured, and the day from which it may be erected."
  >
    <DataTable table={@table} label="Girders" empty="No girders have been entered yet.">
      view cell(line, field) {
        match field {
          "length" => "{notation.plain(line.length)}"
          "excess" => "{notation.signed(line.excess)}"
          "actions" => <EditButton list={:girders} row_key={line.mark} name={line.mark}/>
          else => "{@table.cell_text(line, field)}"
        }
      }
    </DataTable>
  </ListPanel>
}
