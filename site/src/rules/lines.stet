// The lines of the grids, each of which has a cell for every month that's in view.
import ./budget { Budget }
import ./envelopes
import ./money { Cents, Signed }
import ./months { Month }
import ./spending

pub const width = 12

// What a line is about. Clients and envelopes are given by id.
pub type Subject =
  | total(Text)
  | received(Int)
  | expected(Int)
  | pay
  | wanted(Int)
  | spent(Int)
  | left(Int)
  | reserve

// Tells a line from the others in its grid.
pub fn Subject.key(self) -> Text {
  match self {
    :total(name) => name
    :pay => "pay"
    :reserve => "reserve"
    :expected(id) => "expected {id}"
    :received(id) | :wanted(id) | :spent(id) | :left(id) => "{id}"
  }
}

// Why a figure stands out.
pub table Mark | sign: Str | meaning: Str {
  arrived      | "✓"       | "Has arrived"
  late         | "!"       | "Late, in full or in part"
  typed        | "•"       | "Set for that month alone"
  short        | "!"       | "Less than was needed"
  over         | "▲"       | "Overspent"
  raided       | "▼"       | "Lower because it covered overspending"
}

pub data Cell {
  // It's none for a month that the line has nothing to do with.
  amount: Int? = none,
  // What an edit starts from, where that may be more than the amount that's shown, or is a zero
  // that can be cleared.
  opens_with: Int? = none,
  can_edit: Bool = false,
  mark: Mark? = none,
}

pub data Line { subject: Subject, name: Text, cells: List<Cell> }

pub fn line(subject: Subject, name: Str, first: Month, cell_in: fn(Month) -> Cell) -> Line {
  Line { subject, name, cells: List.filled_by(width, column => cell_in(first + column)) }
}

// Puts a line above these that adds them up.
pub fn under_total(name: Str, lines: [Line]) -> List<Line> {
  cells = List.filled_by(width, column => Cell {
    amount: lines.sum(it => it.cells[column].amount else 0),
  })

  [Line { subject: :total(name), name, cells }] + lines
}

// What she has typed in a cell. It's none if she cleared it, and only spending can be below zero.
pub data TypedCell { subject: Subject, month: Month, amount: Signed? }
  where subject is :spent(_) or (amount else 0) >= 0

spec fn typed_in(budget: Budget, subject: Subject, month: Month) -> Cents? {
  record = budget.books.in_month(month)
  match subject {
    :received(client) => record.received.get(client)
    :expected(client) => budget.expected.get((month, client))
    :pay => record.pay
    :wanted(id) => record.wanted.get(id)
    :spent(id) => record.unitemized.get(id)
    :total(_) | :left(_) | :reserve => none
  }
}

pub fn save_cell(edit budget: Budget, typed: TypedCell) {
  // A pay or an envelope's amount that's cleared goes back to the usual, and any other is zero.
  claim if typed.subject is :pay | :wanted(_) {
    typed_in(budget, typed.subject, typed.month) == typed.amount.map(it => Cents(it))
  }

  claim if typed.subject is :received(_) | :expected(_) {
    typed_in(budget, typed.subject, typed.month) == Cents(typed.amount else 0)
  }

  // A Spent cell gets what she typed by way of "Not itemized", and clearing it removes just that.
  claim if succeeds and typed.subject is :spent(id) {
    match typed.amount {
      some(total) =>
        id == envelopes.spare.id or budget.books.in_month(typed.month).spent_from(id) == total
      none => typed_in(budget, typed.subject, typed.month) is none
    }
  }

  claim every month: Month {
    budget.books.in_month(month).itemized == (old budget).books.in_month(month).itemized
  }

  claim if fails {
    typed.subject is :spent(_) and typed.amount is not none and identical(budget, old budget)
  }

  // No other cell changes, and expected income never reaches the books.
  claim every subject: Subject {
    every other: Month {
      (subject == typed.subject and other == typed.month)
        or typed_in(budget, subject, other) == typed_in(old budget, subject, other)
    }
  }

  claim if typed.subject is :expected(_) { identical(budget.books, old budget.books) }

  (month, amount) = (typed.month, typed.amount else 0)
  match typed.subject {
    :received(client) => budget.set_received(month, client, amount)
    :expected(client) => budget.set_expected(month, client, amount)
    :pay => budget.books.edit_month(month).pay = typed.amount.map(it => Cents(it))
    :wanted(id) if typed.amount is none => budget.books.edit_month(month).wanted.swap_remove(id)
    :wanted(id) => budget.books.edit_month(month).wanted[id] = amount
    :spent(id) if typed.amount is none => budget.books.edit_month(month).unitemized.swap_remove(id)
    :spent(id) => {
      rest = spending.unitemized_for(budget.books, month, id, amount)
      budget.books.edit_month(month).unitemized[id] = rest
    }
    :total(_) | :left(_) | :reserve => {}
  }
}
