// Sets, changes or clears what the bank had at the end of a month.
import widgets/dialog
import ../rules/bank
import ../rules/money { Signed }
import ../rules/months { Month }
import ../show
import ../state
import ./amount_field { AmountField }

fn saved_text(month: Month) -> Text {
  money.write(state.saved.books.in_month(month).bank else return "")
}

pub view BankDialog(month: Month, on.close) {
  var opened_with = saved_text(month)
  var typed = saved_text(month)

  live can_save =
    money.read_signed(@typed) is not none or (@typed.is_blank() and @opened_with != "")

  fn set_to(balance: Signed?) {
    checked = month
    if state.change((budget, now) => bank.set_balance(edit budget.books, now, checked, balance)) {
      on.close()
    }
  }

  fn save() {
    if not @can_save { return }

    // Another tab may have changed it meanwhile.
    if @typed == @opened_with { on.close() } else { set_to(money.read_signed(@typed)) }
  }

  <dialog.Dialog aria-label="Check against the bank" on.close={on.close()}>
    <form on.submit={save()}>
      <h2>"Check {show.month_and_year(month)}"</h2>
      <AmountField
        label="Bank balance"
        hint="What you had as {show.month(month)} ended, in all your accounts, less card debts. It may be below zero."
        typed={edit @typed}
        is_signed={true}
        autofocus
      />
      if state.seen.statement(month) is some(statement) {
        <p class="muted">"By your entries, you had {show.money(statement.explained())}."</p>
      }
      <footer>
        if @opened_with != "" {
          <button type="button" class="ghost danger away" on.click={set_to(none)}>"Clear"</button>
        }
        <button type="button" on.click={on.close()}>"Cancel"</button>
        <button class="primary" disabled={not @can_save}>"Save"</button>
      </footer>
    </form>
  </dialog.Dialog>
}
