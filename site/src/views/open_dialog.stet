import ../dialogs
import ./delay_dialog { DelayDialog }
import ./erection_dialog { ErectionDialog }
import ./import_dialog { ImportDialog }
import ./row_dialog { RowDialog }

pub view OpenDialog() {
  match dialogs.current {
    some(:adding(list)) => <RowDialog list={list} former={none}/>
    some(:editing(list, key)) => <RowDialog list={list} former={key}/>
    some(:importing(list)) => <ImportDialog list={list}/>
    some(:recording(span)) => <ErectionDialog span={span} on.close={dialogs.close()}/>
    some(:delaying(span)) => <DelayDialog span={span}/>
    none => {}
  }
}
