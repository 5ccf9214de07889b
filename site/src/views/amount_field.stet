// A labeled field for money, which takes whatever a cell of the grids does.
import ../rules/money

pub view AmountField(
  label: Str,
  edit typed: Text,
  hint: Str = "",
  is_signed: Bool = false,
  ...input,
) {
  var has_refused_paste = false

  fn refuse_several(given: TextEvent) {
    @has_refused_paste = money.is_several_cells(given.text)
    if @has_refused_paste { given.prevent_default() }
  }

  is_read = if is_signed {
    money.read_signed(@typed) is not none
  } else {
    money.read(@typed) is not none
  }
  is_wrong = not @typed.is_blank() and not is_read

  <label>
    {label}
    // A phone's keys for a decimal may have no minus sign.
    <input
      inputmode={if is_signed { "text" } else { "decimal" }}
      autocomplete="off"
      aria-label={label}
      aria-invalid={is_wrong}
      value={edit @typed}
      on.paste={refuse_several(event)}
      // Text can also be dropped here, or come from a phone keyboard's own clipboard.
      on.beforeinput={refuse_several(event)}
      ...
    />
    if @has_refused_paste {
      <small class="field-error" role="alert">
        "That's a row or a column, so it wasn't pasted. This takes one amount."
      </small>
    } else if is_wrong {
      <small class="field-error">"Type an amount, such as 1200 or 80 + 15.50."</small>
    } else if not hint.is_empty() {
      <small>{hint}</small>
    }
  </label>
}
