// The buttons at the top of the page.
import icons { Icon }
import widgets/menus
import ../state
import ./dialogs

pub view Toolbar() {
  <div class="row end tools">
    <button
      class="ghost icon"
      aria-label="Undo"
      data-tip="Undo"
      disabled={not state.history.can_undo()}
      on.click={state.undo()}
    >
      <Icon name={icons.undo_2}/>
    </button>
    <button
      class="ghost icon"
      aria-label="Redo"
      data-tip="Redo"
      disabled={not state.history.can_redo()}
      on.click={state.redo()}
    >
      <Icon name={icons.redo_2}/>
    </button>
    <button
      class="ghost icon"
      aria-label="Settings"
      data-tip="Settings"
      on.click={dialogs.open(:settings)}
    >
      <Icon name={icons.settings}/>
    </button>
    <menus.Menu class="ghost icon" aria-label="More">
      view label() { <Icon name={icons.ellipsis}/> }
      <menus.MenuItem on.click={dialogs.open(:help)}>"How it works"</menus.MenuItem>
      <menus.MenuItem on.click={dialogs.open(:backup)}>"Backup…"</menus.MenuItem>
      <menus.MenuItem on.click={dialogs.open(:new_budget)}>"Start a new budget…"</menus.MenuItem>
    </menus.Menu>
  </div>
}

pub view SampleNotice() {
  if state.is_unreadable {
    <p class="sample unreadable" role="alert">
      "Your saved budget couldn't be read, so this is the sample. You can restore a backup from the menu."
    </p>
  } else if state.saved.is_sample {
    <p class="sample">
      <span>"This is a sample illustrator's year. Change anything to see what happens."</span>
      <button class="link" on.click={dialogs.open(:help)}>"How it works"</button>
      <button class="link" on.click={dialogs.open(:new_budget)}>"Start your own"</button>
    </p>
  }
}
