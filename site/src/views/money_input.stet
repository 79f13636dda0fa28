// A field for whole dollars, which may be typed with a leading dollar sign.
import editing { Draft }
import ../rules/money { Dollars }

// The form can't read a dollar sign, so this gives it the number alone. A comma that doesn't set
// off thousands is left in, so that "$80,00" is refused and isn't taken for $8,000.
fn without_sign(typed: Str) -> Text? {
  number = (try typed.trim().strip_prefix("$")).trim()
  digits = number.replace(",", "")
  if digits.to_int()?.with_commas() == number { digits } else { number }
}

pub view MoneyInput(edit amount: Draft<Dollars>, ...input) {
  <input
    inputmode="numeric"
    value={edit @amount}
    on.input={
      typed = copy @amount.text()
      if without_sign(typed) is some(number) { editing.enter(edit @amount, number, shown: typed) }
    }
    ...
  />
}
