// Money is counted in whole pence, and percentages in hundredths of one per cent.

pub type Pence = Int where it >= 0

// One figure that a person enters. The limit, a penny short of £100 million, catches a slip of the
// keys and keeps every total far from overflowing.
pub type Amount = Pence where it <= 99_999_999_99

pub const amount_advice = "Enter pounds and pence, such as 1,250.50, under £100 million."

pub const whole_rate = 100_00
pub type Rate = Int where 0 <= it <= whole_rate

// Returns `part / whole` of an amount, to the nearest penny. The result is always a deduction, so
// an exact half penny is rounded down, in the customer's favour.
pub fn fraction_of(amount: Pence, part: Pence, whole: Pence) -> Pence {
  require part <= whole and whole > 0
  claim -whole <= 2 * (result * whole - amount * part) < whole
  claim result <= amount

  Int((i128(amount) * part + (whole - 1) / 2) / whole)
}

// Writes 125050 as "£1,250.50".
pub fn pounds(amount: Pence) -> Text { "£{figure(amount)}" }

// Writes an amount that's taken off, as "−£1,250.50". Zero has no sign.
pub fn deduction(amount: Pence) -> Text {
  if amount == 0 { pounds(0) } else { "−{pounds(amount)}" }
}

// Writes 125050 as "1,250.50".
pub fn figure(amount: Pence) -> Text {
  "{(amount / 100).with_commas()}.{(amount % 100).zero_pad(2)}"
}

// Writes 1250 as "12.5".
pub fn percentage(rate: Rate) -> Text {
  (whole, hundredths) = (rate / 100, rate % 100)
  if hundredths == 0 { return "{whole}" }
  if hundredths % 10 == 0 { return "{whole}.{hundredths / 10}" }
  "{whole}.{hundredths.zero_pad(2)}"
}

// Reads an amount as it might be copied from a letter, such as "£1,250.50" or "300".
pub fn read_amount(typed: Str) -> Amount? {
  text = typed.trim()
  Amount.of(try read_hundredths(text.strip_prefix("£") else text))
}

// Reads a percentage such as "12.5" or "40%".
pub fn read_rate(typed: Str) -> Rate? {
  text = typed.trim()
  Rate.of(try read_hundredths(text.strip_suffix("%") else text))
}

fn read_hundredths(text: Str) -> Int? {
  (before_point, after_point) = text.trim().cut('.')
  decimals = after_point else "00"
  if decimals.size is not 1 | 2 { return none }
  padding = if decimals.size == 1 { "0" } else { "" }
  "{try without_commas(before_point)}{decimals}{padding}".parse_digits(10)
}

// A comma may only mark thousands, so that "12,50" isn't taken for 1,250, nor "0,500" for 500.
fn without_commas(digits: Str) -> Text? {
  groups = digits.split(',').list()
  first = try groups.first()
  if first.is_empty() { return none }
  if groups.size > 1 and (first.size > 3 or first.starts_with("0")) { return none }
  if groups[1..].any(group => group.size != 3) { return none }
  digits.replace(",", "")
}
