// Fields that always come back to the value that the case holds, so that what's on the screen is
// what's being used.
import unicode
import widgets/toasts
import ../rules/money { Amount, figure, read_amount }
import ../state/filing
import ../state/pointer

pub view NameField(label: Str, name: Text, on.change: Text) {
  <label>{label} <Entry shown={name} on.enter={on.change(unicode.trim(value))}/></label>
}

// A blank field is none.
pub view AmountField(label: Str, amount: Amount?, on.change: Amount?) {
  live shown = amount.map(pence => figure(pence)) else ""

  fn accept(typed: Str) {
    if typed.is_blank() {
      on.change(none)
    } else if read_amount(typed) is some(entered) {
      on.change(entered)
    } else {
      toasts.show(
        "{label} was not changed to “{typed}”. {money.amount_advice}",
        kind: :error,
        duration: 12s,
      )
    }
  }

  <label>
    {label}
    <span class="input">
      <span aria-hidden="true">"£"</span>
      <Entry inputmode="decimal" aria-label={label} shown={@shown} on.enter={accept(value)}/>
    </span>
  </label>
}

// What's typed isn't in the case until the field is left.
view Entry(shown: Text, on.enter: Text, ...input) {
  var typed: Text? = none

  task ask_about_typing {
    run while @typed is not none

    await filing.ask_before_leaving()
  }

  // Any change to the case can move the form, so one that a press sets off waits for the release.
  // That's still before the click is handled.
  action enter(text: Text) {
    queue if running

    await until not pointer.is_pressed
    @typed = none
    await on.enter(text)
  }

  <input
    autocomplete="off"
    value={@typed else shown}
    on.input={@typed = value}
    on.blur={if not enter.running { @typed = none }}
    on.change={enter(value)}
    ...
  />
}
