// This month's moves, with the latest first.
import icons { Icon }
import ../rules/ledger { Move, Place }
import ../rules/moving
import ../show
import ../state

fn name_of(place: Place) -> Text {
  state.seen.this_month().closing.envelope_at(place)?.name else "the reserve"
}

fn describe(move: Move) -> Text {
  "{show.money(move.amount)} from {name_of(move.from)} to {name_of(move.to)}"
}

pub view MoveList() {
  live moves = state.seen.this_month().sheet.moves.reversed()

  fn delete(id: Int) {
    state.change((budget, now) => moving.delete(edit budget.books, now, id))
  }

  // This takes the focus when a move is deleted, even the last.
  <div class="moves" tabindex="-1">
    if not @moves.is_empty() {
      <h3>"Moved in {show.month(state.now)}"</h3>
      <ul class="list" aria-label="This month's moves">
        for move in @moves {
          <li>
            <div>{describe(move)}</div>
            <button
              class="small ghost icon"
              aria-label="Delete the move of {describe(move)}"
              on.click={delete(move.id)}
            >
              <Icon name={icons.trash_2}/>
            </button>
          </li>
        }
      </ul>
    }
  </div>
}
