import icons { Icon }
import widgets/tabs
import ../state/commands
import ../state/document
import ../state/screens { Screen }

pub view TopBar() {
  <header class="top-bar">
    <div class="masthead">
      <Icon name={icons.drama}/>
      <b>"Sightlines"</b>
      <h1>{document.saved.title}</h1>
    </div>
    <tabs.Tabs
      id="screens"
      class="screens"
      aria-label="Screens"
      items={Screen.all}
      selected={screens.showing}
      on.select={screens.show(value)}
    >
      view label(screen) { {screen.label} }
    </tabs.Tabs>
    <div class="tools">
      <button
        class="ghost icon"
        aria-label="Undo"
        data-tip="Undo"
        disabled={not document.can_undo}
        on.click={commands.run(:undo)}
      >
        <Icon name={icons.undo_2}/>
      </button>
      <button
        class="ghost icon"
        aria-label="Redo"
        data-tip="Redo"
        disabled={not document.can_redo}
        on.click={commands.run(:redo)}
      >
        <Icon name={icons.redo_2}/>
      </button>
    </div>
  </header>
}
