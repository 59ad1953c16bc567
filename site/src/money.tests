test dollars {
  0        => "$0.00"
  1_05     => "$1.05"
  9_999_99 => "$9,999.99"
}

test thousandths {
  0      => "0"
  10_000 => "10"
  8_250  => "8.25"
  5      => "0.005"
}

test parse {
  "18.5", 2   => some(18_50)
  "18", 2     => some(18_00)
  ".05", 2    => some(5)
  "1,234.", 2 => some(1_234_00)
  "10,000", 0 => some(10_000)
}

test "a number that would have to be rounded or guessed at isn't read" {
  text = each(
    "18.505",
    "18,50",
    "0,125",
    ",125",
    "-1",
    "+1",
    "1e2",
    ".",
    "",
    "1.2.3",
    "1 2",
    "99999999999999999999",
  )
  expect parse(text, 2) is none
}

test "what's written reads back" (count: u32) {
  expect parse(dollars(count).replace("$", ""), 2) == Int(count)
  expect parse(thousandths(count), 3) == Int(count)
}
