import ../dialogs
import ./delay_dialog { DelayDialog }
import ./erection_dialog { ErectionDialog }
import ./import_dialog { ImportDialog }
import ./row_dialog { RowDialog }

pub view OpenDialog() {
  match dialogs.current {
    some(:adding(sheet)) => <RowDialog sheet={sheet} former={none}/>
    some(:editing(sheet, key)) => <RowDialog sheet={sheet} former={key}/>
    some(:importing(sheet)) => <ImportDialog sheet={sheet}/>
    some(:recording(span)) => <ErectionDialog span={span} on.close={dialogs.close()}/>
    some(:delaying(span)) => <DelayDialog span={span}/>
    none => {}
  }
}
