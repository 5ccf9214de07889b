// Raising one Received cell asks which payment it was, and pasting several cells asks nothing. A
// grid only learns that it was a paste after it has saved, so the question waits for the end of
// the event.
import ../rules/payments { Rise }
import ./dialogs

var waiting: Rise? = none

pub fn ask_about(rise: Rise) { @waiting = rise }

pub fn ask_nothing() { @waiting = none }

task open_dialog {
  run while @waiting is some(rise)

  dialogs.open(:payment(rise))
  @waiting = none
}
