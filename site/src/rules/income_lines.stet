// The income grid, which has each client once under Received and once under Expected.
import ./budget { Budget }
import ./lines { Cell, Line, line, under_total }
import ./months { Month }

pub fn of(budget: Budget, now: Month, first: Month) -> List<Line> {
  var received = List<Line>(), expected = List<Line>()
  for client in budget.clients {
    (id, name) = (client.id, client.name)
    paid = line(:received(id), name, first, month => received_cell(budget, id, month, now))
    if not client.is_former or paid.cells.any(cell => (cell.amount else 0) > 0) {
      received.push(paid)
    }

    if not client.is_former {
      expected.push(
        line(:expected(id), name, first, month => expected_cell(budget, id, month, now))
      )
    }
  }

  under_total("Received", received) + under_total("Expected", expected)
}

// Nothing can have been received in a month that hasn't begun.
fn received_cell(budget: Budget, client: Int, month: Month, now: Month) -> Cell {
  if month > now { return Cell {} }
  Cell { amount: budget.received(month, client), can_edit: true }
}

fn expected_cell(budget: Budget, client: Int, month: Month, now: Month) -> Cell {
  amount = budget.expected_from(month, client)
  var cell = Cell { amount, can_edit: true }
  if budget.still_expected(month, client) == 0 {
    if amount > 0 { cell.mark = :arrived }
  } else if month < now {
    cell.mark = :late
  }

  cell
}
