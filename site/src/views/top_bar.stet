import icons { Icon }
import uploads
import widgets/menus
import widgets/tabs
import ../state/commands
import ../state/document
import ../state/library
import ../state/screens { Screen }
import ./help { Help }

pub view TopBar() {
  <header class="top-bar">
    <div class="masthead">
      <Icon name={icons.drama}/>
      <b>"Sightlines"</b>
      <h1>{document.saved.title}</h1>
    </div>
    <tabs.Tabs
      id="screens"
      class="screens"
      aria-label="Screens"
      items={Screen.all}
      selected={screens.showing}
      on.select={screens.show(value)}
    >
      view label(screen) { {screen.label} }
    </tabs.Tabs>
    <div class="tools">
      <button
        class="ghost icon"
        aria-label="Undo"
        data-tip="Undo"
        disabled={not document.can_undo}
        on.click={commands.run(:undo)}
      >
        <Icon name={icons.undo_2}/>
      </button>
      <button
        class="ghost icon"
        aria-label="Redo"
        data-tip="Redo"
        disabled={not document.can_redo}
        on.click={commands.run(:redo)}
      >
        <Icon name={icons.redo_2}/>
      </button>
      <Help/>
      <SceneButtons/>
    </div>
  </header>
}

view SceneButtons() {
  <uploads.FileButton
    class="ghost icon"
    aria-label="Open a saved scene"
    data-tip="Open a saved scene"
    accept=".json"
    multiple={false}
    on.files={for file in value { library.open_file(file) }}
  >
    <Icon name={icons.folder_open}/>
  </uploads.FileButton>
  <menus.Menu class="ghost">
    view label() { "Scene" <Icon name={icons.chevron_down}/> }
    <menus.MenuItem on.click={library.start_writing(:rewrite)}>"Edit the text"</menus.MenuItem>
    <menus.MenuItem on.click={library.download(document.saved)}>"Save to a file"</menus.MenuItem>
    <menus.MenuItem on.click={library.open_sample()}>"Open the sample"</menus.MenuItem>
  </menus.Menu>
  <button on.click={library.start_writing(:new_scene)}>
    <Icon name={icons.clipboard_paste}/>"Paste a scene"
  </button>
}
