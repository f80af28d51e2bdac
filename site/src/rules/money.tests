test "amounts are written with commas and both pence" {
  expect [0, 5, 125050, 123456789].map(n => pounds(n))
    == ["£0.00", "£0.05", "£1,250.50", "£1,234,567.89"]
}

test "percentages have no trailing zeros" {
  expect [0, 5, 1250, 3333, 10000].map(n => percentage(n)) == ["0", "0.05", "12.5", "33.33", "100"]
}

test "an amount is read as people write it" {
  expect read_amount(each("1250.5", "1,250.50", " £1,250.50 ", "£ 1250.50")) == 125050
  expect read_amount("300") == 30000
  expect read_amount("99,999,999.99") == 99_999_999_99
}

test "what might be a slip isn't read as an amount" {
  expect read_amount(each("", "£", "-5", "+5", "1.005", "1.", "1.-5", "1e3", "ten")) is none
  expect read_amount(each("12,50", "1250,000", ",250", "1.250,00", "1 250")) is none
  expect read_amount(each("100,000,000", "99999999999999999999999")) is none
}

test "a comma after a leading zero isn't taken to mark thousands" {
  expect read_amount(each("0,500", "£0,500.00", "00,500", "012,500", "0,000,500")) is none
  expect read_rate(each("0,050", "0,100%")) is none
  expect read_amount("0.50") == 50 and read_amount("10,500") == 10_500_00
}

// Every text of up to `size` characters that can be typed with these keys.
fn every_text(keys: [Text], size: Int) -> List<Text> {
  if size == 0 { return [""] }
  every_text(keys, size - 1).flat_map(rest => keys.map(key => "{key}{rest}")) + [""]
}

// Reads the digits alone, and then asks whether that number would be written with those commas.
fn read_plainly(text: Str) -> Int? {
  (whole, decimals) = text.cut('.')
  number = try whole.replace(",", "").parse_digits(10)
  if whole.has(',') and whole != number.with_commas() { return none }
  pence = match decimals {
    none => 0
    some(digits) if digits.size == 1 => 10 * (try digits.parse_digits(10))
    some(digits) if digits.size == 2 => try digits.parse_digits(10)
    else => return none
  }

  100 * number + pence
}

test "every short run of digits, commas and points is read as a plain reader would" {
  for text in every_text(["0", "5", ",", "."], 8) {
    expect (text, read_amount(text).map(amount => Int(amount))) == (text, read_plainly(text))
  }
}

test "a percentage is from 0 to 100" {
  expect read_rate(each("12.5", "12.50%", " 12.5 % ")) == 1250
  expect read_rate(each("100.01", "-1", "", "12,5")) is none
}

test "what's written reads back" (amount: Amount, rate: Rate) {
  expect read_amount(pounds(amount)) == amount
  expect read_rate(percentage(rate)) == rate
}

test "a fraction goes to the nearest penny, and the customer keeps a half" {
  expect fraction_of(100, 1, 3) == 33
  expect fraction_of(100, 2, 3) == 67
  expect fraction_of(101, 1, 2) == 50
  expect fraction_of(99_999_999_99, 99_999_999_98, 99_999_999_99) == 99_999_999_98
}
