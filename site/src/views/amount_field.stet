// A labeled field for money, which takes whatever a cell of the grids does.
import ../rules/money

pub view AmountField(
  label: Str,
  edit typed: Text,
  hint: Str = "",
  is_signed: Bool = false,
  ...input,
) {
  is_read = if is_signed {
    money.read_signed(@typed) is not none
  } else {
    money.read(@typed) is not none
  }
  is_wrong = not @typed.is_blank() and not is_read

  <label>
    {label}
    // A phone's keys for a decimal may have no minus sign.
    <input
      inputmode={if is_signed { "text" } else { "decimal" }}
      autocomplete="off"
      aria-label={label}
      aria-invalid={is_wrong}
      value={edit @typed}
      ...
    />
    if is_wrong {
      <small class="field-error">"Type an amount, such as 1200 or 80 + 15.50."</small>
    } else if not hint.is_empty() {
      <small>{hint}</small>
    }
  </label>
}
