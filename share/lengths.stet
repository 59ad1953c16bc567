// Lengths as a tape measure gives them. Each is a whole number of sixteenths of an inch, so sums
// are exact.

pub const inch = 16
pub const foot = 12 * inch

const fractions: List<(Text, Text)> = [
  ("1/2", "½"),
  ("1/4", "¼"),
  ("3/4", "¾"),
  ("1/8", "⅛"),
  ("3/8", "⅜"),
  ("5/8", "⅝"),
  ("7/8", "⅞"),
]

// Writes a length such as 12' 6½".
pub fn show(length: Int) -> Text {
  (feet, rest) = (length / foot, length % foot)
  if feet == 0 { return show_inches(rest) }
  if rest == 0 { "{feet}'" } else { "{feet}' {show_inches(rest)}" }
}

// Writes a length such as 150½".
pub fn show_inches(length: Int) -> Text {
  var top = length % inch, bottom = inch
  whole = length / inch
  if top == 0 { return "{whole}\"" }
  while top % 2 == 0 { (top, bottom) = (top / 2, bottom / 2) }

  written: Text = "{top}/{bottom}"
  match (whole, fractions.first_where(it => it.0 == written)) {
    (0, some((_, sign))) => "{sign}\""
    (0, none) => "{written}\""
    (_, some((_, sign))) => "{whole}{sign}\""
    (_, none) => "{whole} {written}\""
  }
}

// Reads a length such as 12' 6 1/2", 12ft 6.5in or 150½", to the nearest sixteenth. A number with
// no unit counts in `plain_unit`.
pub fn parse(typed: Str, plain_unit: Int) -> Int? {
  text = in_plain_signs(typed)
  inches_text = text.strip_suffix("\"")
  match (inches_text else text).cut('\'') {
    (feet, some(inches)) if inches.is_blank() => amount(feet, foot)
    (feet, some(inches)) => {
      (try amount(feet, foot)) + (try amount(inches.trim().strip_prefix("-") else inches, inch))
    }
    (number, none) => amount(number, if inches_text is none { plain_unit } else { inch })
  }
}

// Phones turn typed quotes into curly ones, so those count too.
fn in_plain_signs(typed: Str) -> Text {
  var text = typed.trim().lower_ascii()
  for name in ["′", "’", "‘", "feet", "foot", "ft"] { text = text.replace(name, "'") }
  for name in ["\u{2033}", "”", "“", "''", "inches", "inch", "in"] {
    text = text.replace(name, "\"")
  }

  for (written, sign) in fractions { text = text.replace(sign, " {written}") }
  text
}

// Reads 6, 6.5, 1/2, 6 1/2 or 6-1/2 of a unit.
fn amount(text: Str, unit: Int) -> Int? {
  if text.cut('-') is (whole, some(part)) { return mixed(whole.trim(), part.trim(), unit) }
  match text.words().list()[..] {
    [number] if number.has('/') => fraction(number, unit)
    [number] => decimal(number, unit)
    [whole, part] => mixed(whole, part, unit)
    else => none
  }
}

fn mixed(whole: Str, part: Str, unit: Int) -> Int? {
  (try digits(whole)) * unit + (try fraction(part, unit))
}

fn fraction(text: Str, unit: Int) -> Int? {
  (top, some(bottom)) = text.cut('/') else return none
  nearest((try digits(top)) * unit, try digits(bottom))
}

fn decimal(text: Str, unit: Int) -> Int? {
  (whole, part) = text.cut('.')
  places = part else ""
  nearest((try digits("{whole}{places}")) * unit, Int(10).pow(places.size))
}

fn nearest(top: Int, bottom: Int) -> Int? {
  if bottom == 0 { none } else { (top + bottom / 2) / bottom }
}

// The limit on size keeps the sums above from overflowing.
fn digits(text: Str) -> Int? {
  if text.size > 9 { none } else { Int(try text.parse_digits(10)) }
}

// A length in a field where a plain number means feet.
pub data Feet { length: Size }

pub Feet is Shown {
  fn text(self) -> Text { show(@length) }
}

pub Feet is FromText {
  misfit = "must be a length, such as 16 or 12' 6\""

  fn read(text: Str) -> Feet? { Feet { length: try Size.of(try parse(text, foot)) } }
}

// A length in a field where a plain number means inches.
pub data Inches { length: Size }

pub Inches is Shown {
  fn text(self) -> Text { show_inches(@length) }
}

pub Inches is FromText {
  misfit = "must be a length, such as 48 or 4' 6 1/2\""

  fn read(text: Str) -> Inches? { Inches { length: try Size.of(try parse(text, inch)) } }
}
