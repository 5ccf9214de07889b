// Her envelopes in order of importance, which she sets by dragging them.
import icons { Icon }
import extra/sortable { Sortable }
import ../rules/planning
import ../show
import ../state
import ./dialogs
import ./envelope_card { EnvelopeCard }
import ./move_list { MoveList }

pub view EnvelopeRack() {
  live pots = state.seen.this_month().closing.pots
  live own = @pots.filter(pot => pot.envelope.is_her_own())

  fn rank(drag: sortable.Move<Int>) {
    state.change((budget, now) => planning.reorder_envelope(edit budget.books, now, drag))
  }

  <section class="sheet">
    <header>
      <hgroup>
        <h2>"Envelopes in {show.month(state.now)}"</h2>
        <p>
          "Drag them into order of importance. Pay fills the first ones first, and overspending is taken from the last."
        </p>
      </hgroup>
      <button class="small" on.click={dialogs.open(:move)}>
        <Icon name={icons.arrow_right_left}/>"Move money"
      </button>
      <button class="small" on.click={dialogs.open(:envelope(none))}>
        <Icon name={icons.plus}/>"Add an envelope"
      </button>
    </header>
    <div class="rack">
      <div class="fixed-rank">
        <EnvelopeCard pot={@pots[0]}/>
        <p>"Tax comes off every payment as it arrives, and is never raided."</p>
      </div>
      <Sortable
        items={@own}
        id={pot => pot.envelope.id}
        name={pot => pot.envelope.name}
        label="Envelopes, from most to least important"
        flow={:across}
        class="ranked"
        on.move={rank(value)}
      >
        view row(pot) {
          <EnvelopeCard pot={pot} rank={@pots.find_where(it => it.envelope.id == pot.envelope.id)}/>
        }
      </Sortable>
      <div class="fixed-rank">
        <EnvelopeCard pot={@pots[@pots.size - 1]}/>
        <p>"This is the first to cover overspending. The reserve is the last."</p>
      </div>
    </div>
    <Raids/>
    <MoveList/>
  </section>
}

view Raids() {
  statement = state.seen.this_month()
  names = statement.closing.pots.map(pot => pot.envelope.name)

  if not statement.raids.is_empty() {
    <ul class="raids" aria-label="How overspending was covered">
      for at, raid in statement.raids key at {
        lender = if raid.from is some(from) { names[from] } else { "the reserve" }
        <li>
          <Icon name={icons.arrow_left_right}/>
          <span>
            "{names[raid.to]} took " <strong>{show.money(raid.amount)}</strong> " from {lender}"
          </span>
        </li>
      }
    </ul>
  }
}
