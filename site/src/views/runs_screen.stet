import fields
import extra/data_table { column }
import ../rules/records { Records }
import ../store
import ./list_panel { EditButton, ListPanel }

data Line { name: Text, first: Text, last: Text, spans: Int, per_day: Int }
Line is fields.Fields

fn lines(records: Records) -> List<Line> {
  records.runs.map(run => {
    Line {
      name: run.name,
      first: records.piers[run.first].name,
      last: records.piers[run.last].name,
      spans: run.spans().size,
      per_day: run.per_day,
    }
  })
}

pub view RunsScreen() {
  live columns = [
    column("name", "Run"),
    column("first", "From"),
    column("last", "To"),
    column("spans", "Spans"),
    column("per_day", "A day"),
    data_table.actions_column("Edit"),
  ]
  live table = data_table.table(
    lines(store.records),
    line => line.name,
    @columns,
    data_table.Query { page_size: max(store.records.runs.size, 1) },
  )

  <ListPanel
    list={:runs}
    title="Gantry runs"
    about="A launching gantry erects its spans in turn, from its first pier to its last, and can't pass a gap. Runs may share a pier, but not a span."
  >
    <data_table.Table
      table={@table}
      label="Gantry runs"
      empty="There are no runs, so no span has to wait for another."
    >
      view cell(line, field) {
        match field {
          "actions" => <EditButton list={:runs} row_key={line.name} name={line.name}/>
          else => "{@table.cell_text(line, field)}"
        }
      }
    </data_table.Table>
  </ListPanel>
}
