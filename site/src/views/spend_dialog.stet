// Records or changes a purchase or a refund, and first shows what it would do to today's balances.
import time { Date }
import unicode
import widgets/dialog
import ../rules/envelopes { Envelope }
import ../rules/money { Signed }
import ../rules/months { Month }
import ../rules/preview
import ../rules/spending { Entry }
import ../show
import ../state
import ./amount_field { AmountField }
import ./effects { Effects }

// Only "Not itemized" may go without a date.
fn draft_of(shown: Entry?, envelope: Int, date: Date?, amount: Signed) -> Entry? {
  (id, note) = (shown?.id, shown?.note else "")
  if date is some(it) {
    return Entry { id, envelope, month: months.of_date(it), day: it.day, amount, note }
  }

  if shown is some(was) and was.day is none { Entry { ..was, envelope, amount } } else { none }
}

fn is_checked_since(month: Month) -> Bool {
  state.seen.actual.any(it => it.sheet.month >= month and it.sheet.bank is not none)
}

// `shown` is the entry that she's changing, or none for a new one.
pub view SpendDialog(envelope: Envelope, shown: Entry?, on.close) {
  var chosen = envelope
  var amount = if shown is some(it) { money.write(it.amount.abs()) } else { "" }
  var is_refund = (shown?.amount else 0) < 0
  var date: Date? = if shown is some(it) { it.date() } else { state.today }
  var note = shown?.note else ""

  live cents = money.read(@amount) else 0

  // This leaves the note as it was, so that typing one doesn't work the preview out again.
  live draft = draft_of(shown, @chosen.id, @date, if @is_refund { -@cents } else { @cents })
  live typed = @draft.map(it => Entry { ..it, note: unicode.trim(@note) })
  live outcome = @draft.map(it => {
    preview.outcome_of(() => preview.of_entry(state.saved, state.today, shown, it))
  })

  live date_problem: Text? = match @outcome {
    none => "Choose a date."
    _ if @typed?.needs_date() == true => state.explain(:needs_date)
    some(:refused(why)) if why is :after_today | :before_start(_) | :month_lacks_envelope(_) =>
      state.explain(why)
    else => none
  }

  live can_save = @cents > 0 and @date_problem is none

  fn save() {
    if @can_save and state.save_entry(shown, @typed else return) { on.close() }
  }

  title = if shown is not none {
    "Edit entry"
  } else if @is_refund {
    "Refund to {envelope.name}"
  } else {
    "Spend from {envelope.name}"
  }

  <dialog.Dialog aria-label={if shown is none { "Spend" } else { title }} on.close={on.close()}>
    <form on.submit={save()}>
      <h2>{title}</h2>
      <div class="segmented" role="group" aria-label="Kind of entry">
        <button type="button" aria-pressed={not @is_refund} on.click={@is_refund = false}>
          "Purchase"
        </button>
        <button type="button" aria-pressed={@is_refund} on.click={@is_refund = true}>
          "Refund"
        </button>
      </div>
      <div class="pair">
        <AmountField label="Amount" typed={edit @amount} autofocus/>
        <DateField date={edit @date} problem={@date_problem}/>
      </div>
      <label>"Note" <input autocomplete="off" placeholder="Optional" value={edit @note}/></label>
      if shown is some(was) {
        <EnvelopeField chosen={edit @chosen} month={@draft?.month else was.month}/>
      }
      <Effects found={@outcome?.preview()} is_warned={@cents > 0}/>
      if @date_problem is none
          and @draft is some(it)
          and is_checked_since(max(it.month, shown?.month else 0)) {
        <p class="muted">
          "You've checked the bank since that date, so this changes what's unexplained, and not your total."
        </p>
      }
      <footer>
        <button type="button" on.click={on.close()}>"Cancel"</button>
        <button class="primary" disabled={not @can_save}>
          if shown is none { "Record it" } else { "Save" }
        </button>
      </footer>
    </form>
  </dialog.Dialog>
}

view DateField(edit date: Date?, problem: Text?) {
  <label>
    "Date"
    <input type="date" aria-label="Date" aria-invalid={problem is not none} value={edit @date}/>
    if problem is some(text) { <small class="field-error" role="alert">{text}</small> }
  </label>
}

// Offers the envelopes of the entry's month. One that's chosen stays, even if that month lacks it.
view EnvelopeField(edit chosen: Envelope, month: Month) {
  live offered = state.saved.books.rules_in(month).ranked()

  fn choose(id: Int) {
    @chosen = @offered.first_where(it => it.id == id) else return
  }

  <label>
    "Envelope"
    <select aria-label="Envelope" value={@chosen.id} on.change={choose(value)}>
      for envelope in @offered { <option value={envelope.id}>{envelope.name}</option> }
      if @offered.all(it => it.id != @chosen.id) {
        <option value={@chosen.id}>{@chosen.name}</option>
      }
    </select>
  </label>
}
