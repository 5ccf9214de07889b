// Asks which payment it was that she has just typed under Received.
import widgets/dialog
import ../rules/months { Month }
import ../rules/payments { Rise }
import ../show
import ../state

pub view PaymentDialog(rise: Rise, on.close) {
  fn choose(due: Month) {
    state.match_payment(rise, due)
    on.close()
  }

  name = state.saved.clients.first_where(it => it.id == rise.client)?.name else "this client"

  <dialog.Dialog aria-label="Which payment was that?" on.close={on.close()}>
    <form on.submit={on.close()}>
      <h2>"Which payment was that?"</h2>
      <p>
        "You've recorded {show.money(rise.after - rise.before)} more from {name} in {show.month_and_year(rise.month)}. If you expected it in another month, choose that month, so that it isn't counted twice."
      </p>
      <div class="payments">
        for due in payments.months_to_offer(state.saved, state.now, rise) {
          <button type="button" on.click={choose(due)}>
            "{show.month_and_year(due)}, {show.money(state.saved.still_expected(due, rise.client))} outstanding"
          </button>
        }
      </div>
      // She may still be typing down the grid, so a stray Enter mustn't choose a payment.
      <footer><button autofocus>"None of these"</button></footer>
    </form>
  </dialog.Dialog>
}
