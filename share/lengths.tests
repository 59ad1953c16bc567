test "a length is written as a carpenter would say it" {
  expect show(0) == `0"`
  expect show(16 * foot) == "16'"
  expect show(12 * foot + 6 * inch + 8) == `12' 6½"`
  expect show(foot + 2) == `1' ⅛"`
  expect show(5 * inch + 3) == `5 3/16"`
  expect show_inches(12 * foot + 6 * inch + 12) == `150¾"`
}

test "a length can be typed in any of the usual ways" {
  typed =
    each(`12' 6 1/2"`, `12'-6-1/2"`, "12′ 6½\u{2033}", "12’6.5”", "12 FT 6.5 in", "150 1/2 inches")
  expect parse(typed, each(foot, inch)) == 2408
}

test "a fraction's sign may stand apart from its number, and so may a dash" {
  expect parse(each(`150 ½`, `12' 6 ½"`, `12' - 6 1/2"`, "150  1/2"), inch) == 2408
}

test "a plain number is in the field's own unit" {
  expect parse("12.5", foot) == 2400
  expect parse("12.5", inch) == 200
  expect parse("19.2", inch) == 307
}

test "what isn't a length is refused" {
  typed = each("", "-4", "4-", "four", "1/0", "1.2.3", "12 6", "'", "1' 2' 3", "1e9", "9999999999")
  expect parse(typed, inch) is none
  expect parse(each("-½", "- 4", "12-6", "6--1/2", "6-1-1/2", "12' - -6", "6 1 1/2"), inch) is none
}

test "what's shown reads back as the same length" (length: u16) {
  expect parse(show(length), foot) == Int(length)
  expect parse(show_inches(length), foot) == Int(length)
}

type Spacing = Int where 0 <= it <= 2

test "spaces between a length's parts don't change it" (
  feet: u8,
  inches: u8,
  spacing: [Spacing; 6],
) {
  gaps = spacing.map(count => " ".repeat(count))
  (dash, half) = (each("", "-"), each("½", " 1/2", "-1/2"))
  typed: Text =
    "{gaps[0]}{feet}{gaps[1]}'{gaps[2]}{dash}{gaps[3]}{inches}{gaps[4]}{half}{gaps[5]}\""
  expect parse(typed, inch) == Int(feet) * 192 + Int(inches) * 16 + 8
}

test "no text makes the reader panic" (typed: Text) { _ = parse(typed, foot) }
