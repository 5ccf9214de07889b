// Changes the budget's settings, or with `is_new`, starts another budget from them.
import widgets/dialog
import ../rules/budget { Currency, Horizon, max_horizon }
import ../rules/money { Cents, Percent }
import ../rules/settings { Settings }
import ../show
import ../state
import ./amount_field { AmountField }

fn starting_text(is_new: Bool, amount: Cents) -> Text {
  if is_new { "" } else { money.write(amount) }
}

fn read_or_zero(typed: Str) -> Cents? {
  if typed.is_blank() { 0 } else { money.read(typed) }
}

pub view SettingsDialog(is_new: Bool, current: Settings, on.close) {
  var opened_with = current
  var reserve = starting_text(is_new, current.opening_reserve)
  var tax = starting_text(is_new, current.opening_tax)
  var pay = starting_text(is_new, current.pay)
  var cushion = starting_text(is_new, current.cushion)
  var tax_rate: Percent? = current.tax_rate
  var horizon: Horizon = current.horizon
  var currency = current.currency

  fn filled_in() -> Settings? {
    Settings {
      opening_reserve: try read_or_zero(@reserve),
      opening_tax: try read_or_zero(@tax),
      pay: try read_or_zero(@pay),
      tax_rate: try @tax_rate,
      cushion: try read_or_zero(@cushion),
      horizon: @horizon,
      currency: @currency,
    }
  }

  fn save() {
    chosen = filled_in() else return
    if is_new {
      state.read_clock()
      state.replace_with(settings.new_budget(state.clock_month, chosen))
    } else {
      shown = @opened_with
      state.change((budget, now) => settings.save_form(edit budget, now, shown, chosen))
    }

    on.close()
  }

  title = if is_new { "Start your budget" } else { "Settings" }
  start = if is_new { state.clock_month } else { state.saved.books.start }

  <dialog.Dialog aria-label={title} on.close={on.close()}>
    <form on.submit={save()}>
      <h2>{title}</h2>
      <div class="pair">
        <AmountField
          label="Starting reserve"
          hint="What you had as {show.month_and_year(start)} began, apart from tax."
          typed={edit @reserve}
          placeholder="0"
          autofocus
        />
        <AmountField
          label="Starting tax money"
          hint="What you had already put by for tax."
          typed={edit @tax}
          placeholder="0"
        />
      </div>
      <div class="pair">
        <AmountField
          label="Monthly pay"
          hint="What you draw from the reserve to fill your envelopes."
          typed={edit @pay}
          placeholder="0"
        />
        <TaxRateField rate={edit @tax_rate}/>
      </div>
      <div class="pair">
        <AmountField
          label="Cushion"
          hint="The least that the reserve should hold."
          typed={edit @cushion}
          placeholder="0"
        />
        <HorizonField horizon={edit @horizon}/>
      </div>
      <CurrencyField currency={edit @currency}/>
      if not is_new {
        <p class="muted">
          "A new pay or tax rate begins with {show.month(state.now)}. Earlier months keep theirs."
        </p>
      } else if state.saved.is_sample {
        <p class="muted">"This replaces the sample, and any changes that you've made to it."</p>
      } else {
        <p class="alert warning">"This replaces the budget that you have now."</p>
      }
      <footer>
        <button type="button" on.click={on.close()}>"Cancel"</button>
        <button class="primary" disabled={filled_in() is none}>
          if is_new { "Start" } else { "Save" }
        </button>
      </footer>
    </form>
  </dialog.Dialog>
}

view TaxRateField(edit rate: Percent?) {
  <label>
    "Tax rate, %"
    <input
      inputmode="numeric"
      aria-label="Tax rate"
      aria-invalid={@rate is none}
      value={edit @rate}
    />
    if @rate is none {
      <small class="field-error">"Type a whole number from 0 to 100."</small>
    } else {
      <small>"How much of each payment to put by."</small>
    }
  </label>
}

view HorizonField(edit horizon: Horizon) {
  <label>
    "Look ahead"
    <select aria-label="Look ahead" value={edit @horizon}>
      for count in 1..=max_horizon {
        <option value={count}>{count.with_noun("month", "months")}</option>
      }
    </select>
    <small>"How long the steady pay has to last."</small>
  </label>
}

view CurrencyField(edit currency: Currency) {
  <label>
    "Currency"
    <select value={edit @currency}>
      for choice in Currency.all { <option value={choice.name}>{choice.label}</option> }
    </select>
  </label>
}
