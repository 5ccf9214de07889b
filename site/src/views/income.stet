// Where she types what each client has paid, and is expected to.
import ../rules/income_lines
import ../state
import ./month_grid { MonthGrid, Pager }

pub view Income() {
  live shown = income_lines.of(state.saved, state.now, state.first_shown)

  <section class="sheet">
    <header>
      <hgroup>
        <h2>"Income"</h2>
        <p>"Pick a cell and type the amount before tax, or paste from a spreadsheet."</p>
      </hgroup>
      <Pager/>
    </header>
    <MonthGrid label="Income" shown={@shown} first={state.first_shown} on.open={}/>
  </section>
}
