// Each finished month, and how it compares with what the bank had.
import fields
import extra/data_table
import ../rules/ledger { Statement }
import ../rules/months { Month }
import ../show
import ../state
import ./dialogs
import ./page_buttons { PageButtons }

data Row { month: Month, bank: Int?, unexplained: Int }
Row is fields.Fields

fn row_of(statement: Statement) -> Row {
  sheet = statement.sheet
  Row {
    month: sheet.month,
    bank: sheet.bank.map(it => Int(it)),
    unexplained: statement.unexplained,
  }
}

fn columns() -> List<data_table.Column> {
  [
    data_table.column("month", "Month", has_data: false),
    data_table.column("unexplained", "Check", cell_class: "wrap", has_data: false),
    data_table.column("bank", "Bank balance", sortable: false, cell_class: "card-top"),
    data_table.actions_column("Actions", width: 120),
  ]
}

pub view BankChecks() {
  live rows = state.seen.actual[..state.seen.actual.size - 1].map(row_of).reversed()
  live table = data_table.table(@rows, row => "{row.month}", columns())

  <section class="sheet checks">
    <header>
      <hgroup>
        <h2>"Check against the bank"</h2>
        <p>
          "Once a month is over, give it what you really had at its end. Your budget goes by that, and shows any difference until you enter what you forgot."
        </p>
      </hgroup>
    </header>
    <data_table.Table
      table={@table}
      label="Bank checks"
      empty="You can check {show.month(state.now)} once it's over."
      class="check-table"
    >
      view cell(row, field) { <CheckCell row={row} field={field}/> }
    </data_table.Table>
    <PageButtons table={@table} label="Pages of months"/>
  </section>
}

view CheckCell(row: Row, field: Str) {
  name = show.month_and_year(row.month)
  verb = if row.bank is none { "Check" } else { "Change" }

  match field {
    "month" => "{name}"
    "bank" => if row.bank is some(balance) { {show.money(balance)} }
    "unexplained" => <Difference row={row}/>
    else => <button
      class="small"
      aria-label="{verb} {name}"
      on.click={dialogs.open(:bank(row.month))}
    >
      {verb}
    </button>
  }
}

view Difference(row: Row) {
  if row.bank is none {
    <span class="muted">"Not checked"</span>
  } else if row.unexplained == 0 {
    <span class="status success">"Agrees"</span>
  } else if row.unexplained < 0 {
    <span>
      <strong class="warning">"Unexplained: {show.money(-row.unexplained)} missing"</strong>
      <small>"Look for a purchase that you haven't entered."</small>
    </span>
  } else {
    <span>
      <strong class="warning">"Unexplained: {show.money(row.unexplained)} extra"</strong>
      <small>
        "Look for income that you haven't recorded, since that is taxed. Type it under Received for {show.month(row.month)}."
      </small>
    </span>
  }
}
