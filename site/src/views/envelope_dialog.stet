// Adds an envelope, or changes or removes one.
import locale
import unicode
import widgets/dialog
import ../rules/envelopes { Envelope, Goal }
import ../rules/money
import ../rules/months { MonthOfYear }
import ../rules/planning
import ../state
import ./amount_field { AmountField }

fn amount_of(envelope: Envelope?) -> Text {
  if envelope?.goal is some(:monthly(amount) | :yearly(amount, _)) {
    money.write(amount)
  } else {
    ""
  }
}

pub view EnvelopeDialog(envelope: Envelope?, on.close) {
  var name = envelope?.name else ""
  var amount = amount_of(envelope)
  var is_yearly = envelope?.goal is some(:yearly(_, _))
  var due: MonthOfYear = envelope?.goal.due() else 12
  var is_protected = envelope?.is_protected else false

  live filled_in: Envelope? = if money.read(@amount) is some(cents)
      and not unicode.trim(@name).is_empty() {
    goal: Goal = if @is_yearly { :yearly(cents, @due) } else { :monthly(cents) }
    Envelope {
      id: envelope?.id else 0,
      name: unicode.trim(@name),
      goal,
      is_protected: @is_protected,
    }
  } else {
    none
  }

  fn save() {
    changed = @filled_in else return
    if envelope is some(shown) {
      state.change(
        (budget, now) => planning.update_envelope(edit budget.books, now, shown, changed)
      )
    } else {
      state.change((budget, now) => planning.add_envelope(edit budget, now, changed))
    }

    on.close()
  }

  fn remove(id: Int) {
    if state.change((budget, now) => planning.remove_envelope(edit budget.books, now, id)) {
      on.close()
    }
  }

  title = if envelope is none { "New envelope" } else { "Edit envelope" }

  <dialog.Dialog aria-label={title} on.close={on.close()}>
    <form on.submit={save()}>
      <h2>{title}</h2>
      <label>"Name" <input autofocus maxlength="40" value={edit @name}/></label>
      <div class="segmented" role="group" aria-label="What it's for">
        <button type="button" aria-pressed={not @is_yearly} on.click={@is_yearly = false}>
          "Every month"
        </button>
        <button type="button" aria-pressed={@is_yearly} on.click={@is_yearly = true}>
          "A yearly bill"
        </button>
      </div>
      <div class="pair">
        <AmountField
          label={if @is_yearly { "The whole bill" } else { "Each month" }}
          typed={edit @amount}
        />
        if @is_yearly {
          <label>
            "Due in"
            <select value={edit @due}>
              for month in 1..=12 {
                <option value={month}>{locale.month_name(month)}</option>
              }
            </select>
          </label>
        }
      </div>
      <label>
        <input type="checkbox" role="switch" checked={edit @is_protected}/>
        "Protect it from other envelopes' overspending"
      </label>
      if envelope is not none {
        <p class="muted">
          "Changes begin this month. If you remove it, what it began the month with goes back to the reserve, and its share of this month's pay goes to the envelopes below it."
        </p>
      }
      <footer>
        if envelope is some(known) {
          <button type="button" class="ghost danger away" on.click={remove(known.id)}>
            "Remove"
          </button>
        }
        <button type="button" on.click={on.close()}>"Cancel"</button>
        <button class="primary" disabled={@filled_in is none}>"Save"</button>
      </footer>
    </form>
  </dialog.Dialog>
}
