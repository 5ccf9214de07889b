// A labeled field for money, which takes whatever a cell of the grids does.
import ../rules/money

pub view AmountField(label: Str, edit typed: Text, hint: Str = "", ...input) {
  is_wrong = not @typed.is_blank() and money.read(@typed) is none

  <label>
    {label}
    <input
      inputmode="decimal"
      autocomplete="off"
      aria-label={label}
      aria-invalid={is_wrong}
      value={edit @typed}
      ...
    />
    if is_wrong {
      <small class="field-error">"Type an amount, such as 1200 or 80 + 15.50."</small>
    } else if not hint.is_empty() {
      <small>{hint}</small>
    }
  </label>
}
