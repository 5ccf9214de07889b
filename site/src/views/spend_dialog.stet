// Records a purchase or a refund, and first shows what it would do to today's balances.
import time { Date }
import unicode
import widgets/dialog
import ../rules/budget { Refusal }
import ../rules/envelopes { Envelope }
import ../rules/money
import ../rules/months
import ../rules/preview { Preview }
import ../rules/spending { Receipt }
import ../show
import ../state
import ./alerts { describe_shortfall }
import ./amount_field { AmountField }

type Outcome = incomplete | previewed(Preview) | refused(Refusal)

fn outcome_of(typed: Receipt?) -> Outcome {
  :previewed(preview.of(state.saved, state.today, typed else return :incomplete)) catch refusal {
    :refused(refusal)
  }
}

pub view SpendDialog(envelope: Envelope, on.close) {
  var amount = ""
  var is_refund = false
  var date: Date? = state.today
  var note = ""

  live cents = money.read(@amount) else 0

  // The note is left out, so that typing it doesn't work the preview out again.
  live draft: Receipt? = @date.map(day => Receipt {
    envelope: envelope.id,
    month: months.of_date(day),
    day: day.day,
    amount: if @is_refund { -@cents } else { @cents },
  })

  live outcome = outcome_of(@draft)
  live date_problem: Text? = match @outcome {
    :incomplete => "Choose a date."
    :refused(why) if why is :after_today | :before_start(_) | :month_lacks_envelope(_) =>
      state.explain(why)
    else => none
  }

  live can_save = @cents > 0 and @date_problem is none

  fn save() {
    typed = Receipt { ..(@draft else return), note: unicode.trim(@note) }
    if @can_save and state.save_entry(typed) { on.close() }
  }

  <dialog.Dialog aria-label="Spend" on.close={on.close()}>
    <form on.submit={save()}>
      <h2>
        if @is_refund { "Refund to {envelope.name}" } else { "Spend from {envelope.name}" }
      </h2>
      <div class="segmented" role="group" aria-label="Kind of entry">
        <button type="button" aria-pressed={not @is_refund} on.click={@is_refund = false}>
          "Purchase"
        </button>
        <button type="button" aria-pressed={@is_refund} on.click={@is_refund = true}>
          "Refund"
        </button>
      </div>
      <div class="pair">
        <AmountField label="Amount" typed={edit @amount} autofocus/>
        <DateField date={edit @date} problem={@date_problem}/>
      </div>
      <label>"Note" <input autocomplete="off" placeholder="Optional" value={edit @note}/></label>
      <Effects
        found={if @outcome is :previewed(found) { found } else { none }}
        is_warned={@cents > 0}
      />
      <footer>
        <button type="button" on.click={on.close()}>"Cancel"</button>
        <button class="primary" disabled={not @can_save}>"Record it"</button>
      </footer>
    </form>
  </dialog.Dialog>
}

view DateField(edit date: Date?, problem: Text?) {
  <label>
    "Date"
    <input type="date" aria-label="Date" aria-invalid={problem is not none} value={edit @date}/>
    if problem is some(text) { <small class="field-error" role="alert">{text}</small> }
  </label>
}

view Effects(found: Preview?, is_warned: Bool) {
  <ul class="list effects" aria-label="Today's balances" aria-live="polite">
    for effect in found?.effects else [] key effect.id {
      <li>
        <div>{effect.name}</div>
        <span class="number">
          "{show.money(effect.before)} → " <strong>{show.money(effect.after)}</strong>
        </span>
      </li>
    }
  </ul>
  if is_warned and found?.shortfall is some(short) {
    <p class="alert danger" role="alert">{describe_shortfall(short)}</p>
  }
}
