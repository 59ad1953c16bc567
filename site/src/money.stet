// Amounts as people write them. Each is a whole number of its smallest unit, so sums are exact.

// Writes an amount such as $1,234.50.
pub fn dollars(cents: Int) -> Text { "${(cents / 100).with_commas()}.{(cents % 100).zero_pad(2)}" }

// Writes a number such as 8.25, with no zeros at its end.
pub fn thousandths(count: Int) -> Text {
  "{count / 1_000}.{(count % 1_000).zero_pad(3)}".without_trailing_zeros()
}

// Reads a number such as 1,234.5, which at two places is 123450. It never rounds.
pub fn parse(text: Str, places: Size) -> Int? {
  (whole, after_point) = text.cut('.')
  part = after_point else ""
  digits: Text = "{try without_commas(whole)}{part}"
  if digits.is_empty() or part.size > places { return none }
  Int.of(try "{digits}{"0".repeat(places - part.size)}".parse_digits(10))
}

// A comma may only mark thousands, or 18,50 would be a hundred times what was meant.
fn without_commas(whole: Str) -> Text? {
  groups = whole.split(',').list()
  if groups.size > 1 {
    if not (1 <= groups[0].size <= 3) or groups[0].starts_with("0") { return none }
    if groups[1..].any(group => group.size != 3) { return none }
  }

  whole.replace(",", "")
}
