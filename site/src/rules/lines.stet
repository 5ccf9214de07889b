// The lines of the grids, each of which has a cell for every month that's in view.
import ./budget { Budget }
import ./money { Cents }
import ./months { Month }

pub const width = 12

// What a line is about. Clients are given by id.
pub type Subject = total(Text) | received(Int) | expected(Int)

pub fn Subject.key(self) -> Text {
  match self {
    :total(name) => "total-{name}"
    :received(id) => "received-{id}"
    :expected(id) => "expected-{id}"
  }
}

// Why a figure stands out.
pub type Mark = arrived | late

// A cell with no amount is for a month that the line has nothing to do with.
pub data Cell { amount: Int? = none, can_edit: Bool = false, mark: Mark? = none }

pub data Line { subject: Subject, name: Text, cells: List<Cell> }

pub fn line(subject: Subject, name: Str, first: Month, cell_in: fn(Month) -> Cell) -> Line {
  Line { subject, name, cells: List.filled_by(width, column => cell_in(first + column)) }
}

// Puts a line above these that adds them up.
pub fn under_total(name: Str, lines: [Line]) -> List<Line> {
  cells = List.filled_by(width, column => Cell {
    amount: lines.sum(it => it.cells[column].amount else 0),
  })

  [Line { subject: :total(name), name, cells }] + lines
}

// What she has typed in a cell. It's none if she cleared it.
pub data Entry { subject: Subject, month: Month, amount: Cents? }

pub fn enter(edit budget: Budget, entry: Entry) {
  (month, amount) = (entry.month, entry.amount else 0)
  match entry.subject {
    :received(client) => budget.set_received(month, client, amount)
    :expected(client) => budget.set_expected(month, client, amount)
    :total(_) => {}
  }
}
