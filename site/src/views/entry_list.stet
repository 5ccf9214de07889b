// One month's purchases and refunds, for all her envelopes or just one.
import fields
import icons { Icon }
import locale
import extra/data_table
import ../rules/books { Rules }
import ../rules/envelopes { Envelope }
import ../rules/months { Month }
import ../rules/spending { Entry }
import ../show
import ../state
import ./dialogs
import ./page_buttons { PageButtons }

data Row { date: Text, note: Text, envelope: Text, amount: Text, entry: Entry }
Row is fields.Fields

fn envelope_of(entry: Entry, rules: Rules) -> Envelope {
  id = spending.charged_to(rules, entry.envelope)
  rules.ranked().first_where(it => it.id == id) else panic("the month has it")
}

fn row_of(entry: Entry, rules: Rules) -> Row {
  Row {
    date: if entry.date() is some(day) { locale.date(day, style: :month_and_day) } else { "" },
    note: if entry.day is none { "Not itemized" } else { entry.note },
    envelope: envelope_of(entry, rules).name,
    amount: show.money(entry.amount),
    entry,
  }
}

fn Row.key(self) -> Text {
  if @entry.id is some(id) { "{id}" } else { "{@entry.month} {@entry.envelope}" }
}

// Tells its buttons from those of other rows.
fn Row.name(self) -> Text {
  [@note, @envelope, @amount, @date].filter(it => not it.is_empty()).join(", ")
}

fn columns() -> List<data_table.Column> {
  [
    data_table.column("note", "Note", sortable: false, cell_class: "wrap"),
    data_table.column("date", "Date", sortable: false),
    data_table.column("envelope", "Envelope", sortable: false),
    data_table.column("amount", "Amount", sortable: false, numeric: true, cell_class: "card-top"),
    data_table.actions_column("Actions", width: 120),
  ]
}

pub view EntryList() {
  // With none, it follows the month as that turns.
  var chosen_month: Month? = none
  var chosen_envelope: Int? = none

  live month: Month = (@chosen_month else state.now).clamp(state.saved.books.start, state.now)
  live rules = state.saved.books.rules_in(@month)
  live only: Int? = if @chosen_envelope is some(id) and @rules.has_envelope(id) { id } else { none }
  live entries = spending.listed(state.saved.books, @month, only: @only)

  <section class="sheet entries" tabindex="-1">
    <header>
      <hgroup>
        <h2>"Purchases and refunds"</h2>
        <p>"Record one with Spend, on its envelope."</p>
      </hgroup>
      <select aria-label="Month to list" value={@month} on.change={@chosen_month = value}>
        for it in reverse state.saved.books.start..=state.now {
          <option value={it}>{show.month_and_year(it)}</option>
        }
      </select>
      <select aria-label="Envelope to list" value={@only} on.change={@chosen_envelope = value}>
        <option value="">"All envelopes"</option>
        for envelope in @rules.ranked() { <option value={envelope.id}>{envelope.name}</option> }
      </select>
    </header>
    <p class="total">"Total " <strong>{show.money(spending.total(@entries))}</strong></p>
    // Another month or envelope begins at its first page.
    <EntryTable key={(@month, @only)} rows={@entries.map(it => row_of(it, @rules))}/>
  </section>
}

view EntryTable(rows: List<Row>) {
  live table = data_table.table(rows, row => row.key(), columns())

  <data_table.Table
    table={@table}
    label="Entries"
    empty="There are no entries here."
    class="entry-table"
  >
    view cell(row, field) { <EntryCell row={row} field={field}/> }
  </data_table.Table>
  <PageButtons table={@table} label="Pages of entries"/>
}

view EntryCell(row: Row, field: Str) {
  fn open() {
    rules = state.saved.books.rules_in(row.entry.month)
    dialogs.open(:entry(envelope_of(row.entry, rules), row.entry))
  }

  fn delete() {
    shown = row.entry
    state.change((budget, _) => spending.delete(edit budget.books, shown))
  }

  match field {
    "note" => {
      if row.entry.amount < 0 { <span class="badge success">"Refund"</span> " " }
      if not row.note.is_empty() {
        <span class.muted={row.entry.day is none}>{row.note}</span>
      } else if row.entry.amount >= 0 {
        <span class="muted">"Purchase"</span>
      }
    }
    "date" => "{row.date}"
    "envelope" => "{row.envelope}"
    "amount" => "{row.amount}"
    else => <span class="buttons">
      <button class="small ghost icon" aria-label="Edit {row.name()}" on.click={open()}>
        <Icon name={icons.pencil}/>
      </button>
      <button class="small ghost icon" aria-label="Delete {row.name()}" on.click={delete()}>
        <Icon name={icons.trash_2}/>
      </button>
    </span>
  }
}
