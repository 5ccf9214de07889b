// Records spending, and first shows what it would take from each envelope and the reserve.
import widgets/dialog
import ../rules/envelopes { Envelope }
import ../rules/money { Cents }
import ../rules/planning
import ../show
import ../state
import ./alerts { describe_shortfall }
import ./amount_field { AmountField }

pub view SpendDialog(envelope: Envelope, on.close) {
  var typed = ""

  live amount: Cents? = if money.read(@typed) is some(cents) and cents > 0 { cents } else { none }

  fn save() {
    (id, cents) = (envelope.id, @amount else return)
    if state.change((budget, now) => planning.spend(edit budget.books, now, id, cents)) {
      on.close()
    }
  }

  <dialog.Dialog aria-label="Spend" on.close={on.close()}>
    <form on.submit={save()}>
      <h2>"Spend from {envelope.name}"</h2>
      <AmountField label="Amount" typed={edit @typed} autofocus/>
      <ul class="list effects" aria-live="polite">
        for effect in planning.effects_of_spending(
          state.saved.books,
          state.now,
          envelope.id,
          @amount else 0,
        )
            key effect.id {
          <li>
            <div>{effect.name}</div>
            <span class="number">
              "{show.money(effect.before)} → " <strong>{show.money(effect.after)}</strong>
            </span>
          </li>
        }
      </ul>
      if @amount is some(cents)
          and planning.shortfall_after_spending(state.saved.books, state.now, envelope.id, cents)
            is some(short) {
        <p class="alert danger" role="alert">{describe_shortfall(short)}</p>
      }
      <footer>
        <button type="button" on.click={on.close()}>"Cancel"</button>
        <button class="primary" disabled={@amount is none}>"Record it"</button>
      </footer>
    </form>
  </dialog.Dialog>
}
