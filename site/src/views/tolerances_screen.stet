// What comes from the drawings and the project's specification.
import fields
import extra/data_table { column }
import ../dialogs
import ../entry/settings
import ../notation
import ../store
import ./row_dialog { Input }
import ./list_panel { EditButton, ListPanel }

data Line { name: Text, length: Int, inset: Int }
Line is fields.Fields

live saved = settings.as_row(store.records)

// What's typed is kept outside the form, so that it outlasts a look at another screen.
var draft = copy @saved
var problem: Text? = none
pub live is_unapplied = @draft != @saved

// An undo, another tab or another project can change what's saved.
task follow_saved {
  restart on @saved

  (@draft, @problem) = (@saved, none)
}

pub view TolerancesScreen() {
  live lines =
    store.records.kinds.map(it => Line { name: it.name, length: it.length, inset: it.inset })
  live columns = [
    column("name", "Type"),
    column("length", "Drawn length, mm"),
    column("inset", "Bearing inset, mm"),
    data_table.actions_column("Edit"),
  ]
  live table = data_table.table(@lines, line => line.name, @columns, data_table.Query {
    page_size: max(@lines.size, 1),
  })

  <div class="tolerances">
    <SettingsForm/>
    <ListPanel
      list={:kinds}
      title="Girder types"
      about="A girder can serve only a span of its own type."
    >
      <data_table.Table
        table={@table}
        label="Girder types"
        empty="Add a type before any piers or girders."
      >
        view cell(line, field) {
          match field {
            "length" => "{notation.plain(line.length)}"
            "actions" => <EditButton list={:kinds} row_key={line.name} name={line.name}/>
            else => "{@table.cell_text(line, field)}"
          }
        }
      </data_table.Table>
    </ListPanel>
  </div>
}

view SettingsForm() {
  fn save() {
    dialogs.enter(records => settings.put(edit records, @draft)) catch refusal {
      @problem = refusal.reason
      return
    }

    (@draft, @problem) = (settings.as_row(store.records), none)
  }

  <section class="panel" aria-label="Tolerances">
    <header>
      <hgroup>
        <h2>"Tolerances"</h2>
        <p>"A project starts with example figures. Use those in your own specification."</p>
      </hgroup>
    </header>
    <form on.submit={save()}>
      <div class="pair">
        for field in settings.setting_fields { <Input field={field} row={edit @draft}/> }
      </div>
      if @problem is some(reason) { <p class="alert danger" role="alert">{reason}</p> }
      <footer>
        <span class="muted" role="status">
          if @is_unapplied { "Not applied yet." } else { "These are in force." }
        </span>
        <button class="primary" disabled={not @is_unapplied}>"Apply"</button>
      </footer>
    </form>
  </section>
}
