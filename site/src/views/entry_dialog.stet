// A form in a dialog, with a place to say why it was refused.
import widgets/dialog

// `extra` is drawn at the start of the row of buttons.
pub view EntryDialog(
  title: Str,
  accept: Str,
  decline: Str = "Cancel",
  problem: Text?,
  children: view(),
  extra: view(),
  on.accept,
  on.close,
) {
  // A stray click outside shouldn't throw away what has been typed.
  <dialog.AlertDialog class="entry" aria-label={title} on.close={on.close()}>
    <form on.submit={on.accept()}>
      <h2>{title}</h2>
      children()
      if problem is some(reason) { <p class="alert danger" role="alert">{reason}</p> }
      <footer>
        <span class="extra">extra()</span>
        <button type="button" on.click={on.close()}>{decline}</button>
        <button class="primary">{accept}</button>
      </footer>
    </form>
  </dialog.AlertDialog>
}
