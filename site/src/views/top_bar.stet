import icons { Icon }
import ../desk
import ../store

pub view TopBar() {
  <header class="top-bar">
    <svg class="logo" viewBox="0 0 32 32" aria-hidden="true">
      <rect width="32" height="32" rx="7"/>
      <path d="M4 9h11v4H4zM17 9h11v4H17zM12 14.5h8L18 18v8h-4v-8z"/>
    </svg>
    <hgroup>
      <p>"Cast Girders Against Spans"</p>
      <h1>{store.records.title}</h1>
    </hgroup>
    <button
      class="ghost icon"
      aria-label="Undo"
      data-tip="Undo"
      disabled={not store.can_undo}
      on.click={desk.report(() => store.undo())}
    >
      <Icon name={icons.undo_2}/>
    </button>
    <button
      class="ghost icon"
      aria-label="Redo"
      data-tip="Redo"
      disabled={not store.can_redo}
      on.click={desk.report(() => store.redo())}
    >
      <Icon name={icons.redo_2}/>
    </button>
  </header>
}
