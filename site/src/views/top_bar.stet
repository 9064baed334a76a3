import icons { Icon }
import uploads
import ../desk
import ../project_files
import ../store

pub view TopBar() {
  <header class="top-bar">
    <svg class="logo" viewBox="0 0 32 32" aria-hidden="true">
      <rect width="32" height="32" rx="7"/>
      <path d="M4 9h11v4H4zM17 9h11v4H17zM12 14.5h8L18 18v8h-4v-8z"/>
    </svg>
    <hgroup>
      <p>"Cast Girders Against Spans"</p>
      <h1>{store.records.title}</h1>
    </hgroup>
    <button
      class="ghost icon"
      aria-label="Undo"
      data-tip="Undo"
      disabled={not store.can_undo}
      on.click={desk.report(() => store.undo())}
    >
      <Icon name={icons.undo_2}/>
    </button>
    <button
      class="ghost icon"
      aria-label="Redo"
      data-tip="Redo"
      disabled={not store.can_redo}
      on.click={desk.report(() => store.redo())}
    >
      <Icon name={icons.redo_2}/>
    </button>
    <div class="files" role="group" aria-label="Project">
      <button
        class="ghost"
        data-tip="Start an empty project"
        on.click={project_files.start_empty()}
      >
        <Icon name={icons.file_plus}/>
        "New"
      </button>
      <uploads.FileButton
        class="ghost"
        data-tip="Open a project file"
        accept=".json"
        multiple={false}
        on.files={project_files.open(value)}
      >
        <Icon name={icons.folder_open}/>
        "Open"
      </uploads.FileButton>
      <button
        class="ghost"
        data-tip="Download the project as a file"
        on.click={project_files.download()}
      >
        <Icon name={icons.save}/>
        "Save file"
      </button>
      <button
        class="ghost"
        data-tip="Load the sample viaduct"
        on.click={project_files.start_sample()}
      >
        <Icon name={icons.train_front}/>
        "Sample"
      </button>
    </div>
  </header>
}
