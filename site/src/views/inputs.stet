// Fields that always come back to the value that the case holds, so that what's on the screen is
// what's being used.
import unicode
import widgets/toasts
import ../rules/money { Amount, figure, read_amount }

pub view NameField(label: Str, name: Text, on.change: Text) {
  <label>
    {label} <input autocomplete="off" value={name} on.change={on.change(unicode.trim(value))}/>
  </label>
}

// A blank field is none.
pub view AmountField(label: Str, amount: Amount?, on.change: Amount?) {
  live shown = amount.map(pence => figure(pence)) else ""

  fn accept(typed: Str) {
    if typed.is_blank() {
      on.change(none)
    } else if read_amount(typed) is some(entered) {
      on.change(entered)
    } else {
      toasts.show(
        "{label} was not changed to “{typed}”. {money.amount_advice}",
        kind: :error,
        duration: 12s,
      )
    }
  }

  <label>
    {label}
    <span class="input">
      <span aria-hidden="true">"£"</span>
      <input
        inputmode="decimal"
        autocomplete="off"
        aria-label={label}
        value={@shown}
        on.change={accept(value)}
      />
    </span>
  </label>
}
