import ../rules/lines

type Amount = Decimal(2)

test "a row has each cell's figure to copy, whatever its size or sign" (amount: Int, column: u8) {
  at = Int(column) % lines.width
  shown = lines.line(:reserve, "Reserve", 0, month => Cell {
    amount: if month == at { amount } else { none },
  })

  texts = fields.values(row_of<NoMinus>(shown))
    .filter(it => not it.text.is_empty() and column_of(it.name) is not none)
  expect texts.map(it => (column_of(it.name) else 0, Amount.read(it.text)?.units else 0))
    == if amount == 0 { [] } else { [(at, amount)] }
}
