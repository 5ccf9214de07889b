// The buttons at the top of the page.
import icons { Icon }
import ../state
import ./dialogs

pub view Toolbar() {
  <div class="row end tools">
    <button
      class="ghost icon"
      aria-label="Undo"
      data-tip="Undo"
      disabled={not state.history.can_undo()}
      on.click={state.undo()}
    >
      <Icon name={icons.undo_2}/>
    </button>
    <button
      class="ghost icon"
      aria-label="Redo"
      data-tip="Redo"
      disabled={not state.history.can_redo()}
      on.click={state.redo()}
    >
      <Icon name={icons.redo_2}/>
    </button>
    <button class="ghost" on.click={dialogs.open(:settings)}>
      <Icon name={icons.settings_2}/>"Settings"
    </button>
  </div>
}

pub view SampleNotice() {
  if state.saved.is_sample {
    <p class="sample">
      <span>"This is a sample illustrator's year. Change anything to see what happens."</span>
      <button class="link" on.click={dialogs.open(:new_budget)}>"Start your own"</button>
    </p>
  }
}
