// Draws what's in a grid's cells, and the key to their marks.
import ../rules/lines { Cell, Line, Mark, Subject }
import ../show
import ../state
import ./dialogs

pub view LineName(line: Line) {
  if line.subject is :total(_) | :pay {
    <strong class="heading">{line.name}</strong>
  } else if editor_for(line.subject) is some(editor) {
    <button class="plain name" tabindex="-1" on.click={dialogs.open(editor)}>{line.name}</button>
  } else {
    {line.name}
  }
}

// The dialog that a line's name opens.
pub fn editor_for(subject: Subject) -> dialogs.Task? {
  match subject {
    :received(id) | :expected(id) => :client(try state.saved.clients.first_where(it => it.id == id))
    :wanted(id) | :spent(id) | :left(id) =>
      :envelope(try state.rules.envelopes.first_where(it => it.id == id))
    :total(_) | :pay | :reserve => none
  }
}

// A zero is left out, unless there's something to say about it.
pub view CellAmount(cell: Cell, is_forecast: Bool, ...span) {
  <span
    ...
    role="presentation"
    class="amount"
    class.forecast={is_forecast and not cell.can_edit}
    class.unused={cell.amount is none}
    data-mark={cell.mark?.name}
  >
    if cell.mark is some(mark) { <i role="img" aria-label={mark.meaning}>"{mark.sign} "</i> }
    if cell.amount is some(amount) and (amount != 0 or cell.mark is not none) {
      {show.figure(amount)}
    }
  </span>
}

// Explains the marks that are in view.
pub view MarkKey(shown: List<Line>) {
  <p class="key">
    for mark in Mark.all.filter(it => shown.any(line => line.cells.any(cell => cell.mark == it))) {
      <span data-mark={mark.name}><i>"{mark.sign} "</i>{mark.meaning}</span>
    }
  </p>
}
