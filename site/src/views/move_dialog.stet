// Moves money between envelopes and the reserve, and first shows what that would do to today's
// balances.
import widgets/dialog
import ../rules/envelopes
import ../rules/ledger { Place }
import ../rules/money
import ../rules/moving { Request }
import ../rules/preview
import ../show
import ../state
import ./amount_field { AmountField }
import ./effects { Effects }

pub view MoveDialog(on.close) {
  var amount = ""
  var from: Place = none
  var to: Place = envelopes.spare.id

  live cents = money.read(@amount)
  live request = Request { from: @from, to: @to, amount: @cents else 0 }
  live outcome = preview.outcome_of(() => preview.of_move(state.saved, state.now, @request))
  live promised = @outcome.preview()
  live problem: Text? = match @outcome {
    :refused(:nothing_to_move) if @cents is none => none
    :refused(why) => state.explain(why)
    :previewed(_) => none
  }

  fn save() {
    if state.move_money(@request, @promised else return) { on.close() }
  }

  <dialog.Dialog aria-label="Move money" on.close={on.close()}>
    <form on.submit={save()}>
      <h2>"Move money"</h2>
      <AmountField label="Amount" typed={edit @amount} autofocus/>
      <div class="pair">
        <PlaceField label="From" chosen={edit @from}/>
        <PlaceField label="To" chosen={edit @to}/>
      </div>
      if @problem is some(text) { <p class="alert danger" role="alert">{text}</p> }
      <Effects found={@promised} is_warned={true}/>
      if @to == envelopes.tax.id and @problem is none {
        <p class="muted">
          "Money can't be moved back out of Tax, but you can delete this move until the month ends."
        </p>
      }
      <footer>
        <button type="button" on.click={on.close()}>"Cancel"</button>
        <button class="primary" disabled={@promised is none}>"Move it"</button>
      </footer>
    </form>
  </dialog.Dialog>
}

// An envelope that's chosen stays so, even if another tab removes it.
view PlaceField(label: Str, edit chosen: Place) {
  held = state.seen.this_month().closing.held_in(@chosen)

  <label>
    {label}
    <select aria-label={label} value={edit @chosen}>
      <option value="">"Reserve"</option>
      for envelope in state.rules.ranked() { <option value={envelope.id}>{envelope.name}</option> }
      if held is none and @chosen is some(id) { <option value={id}>"(Removed)"</option> }
    </select>
    if held is some(amount) { <small>"Holds {show.money(amount)}"</small> }
  </label>
}
