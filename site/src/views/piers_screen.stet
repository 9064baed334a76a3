import fields
import extra/data_table { DataTable, column }
import ../notation
import ../rules/records { Records }
import ../store
import ./list_panel { EditButton, ListPanel }

// An abutment has no seat on its outer side.
data Line { name: Text, support: Text, chainage: Int, back_seat: Int?, ahead_seat: Int?, gap: Int? }
Line is fields.Fields

fn lines(records: Records) -> List<Line> {
  List.filled_by(records.piers.size, at => {
    pier = records.piers[at]
    Line {
      name: pier.name,
      support: if pier.is_abutment { "Abutment" } else { "Pier" },
      chainage: pier.chainage,
      back_seat: if pier.is_abutment and at == 0 { none } else { pier.back_seat },
      ahead_seat: if pier.is_abutment and at > 0 { none } else { pier.ahead_seat },
      gap: records.piers.get(at + 1).map(next => next.chainage - pier.chainage),
    }
  })
}

pub view PiersScreen() {
  live columns = [
    column("name", "Pier"),
    column("support", "Support"),
    column("chainage", "Chainage", searchable: false),
    column("back_seat", "Back seat, mm"),
    column("ahead_seat", "Ahead seat, mm"),
    column("gap", "To the next, mm"),
    data_table.actions_column("Edit"),
  ]
  live table =
    data_table.table(lines(store.records), line => line.name, @columns, default_sort: "chainage")

  <ListPanel
    list={:piers}
    title="Piers"
    about="Where each support was surveyed, and how far its bearing seats are from there. Each two in a row make a span."
  >
    <DataTable table={@table} label="Piers" empty="No piers have been entered yet.">
      view cell(line, field) {
        match field {
          "chainage" => "{notation.chainage(line.chainage)}"
          "gap" => "{line.gap.map(it => notation.plain(it)) else ""}"
          "actions" => <EditButton list={:piers} row_key={line.name} name={line.name}/>
          else => "{@table.cell_text(line, field)}"
        }
      }
    </DataTable>
  </ListPanel>
}
