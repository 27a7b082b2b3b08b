test "spaces and invisible characters leave no mark" {
  expect not has_ink(each("", " \t\n", "\u{a0}", "\u{200b}\u{feff}"))
  expect has_ink(each("0", " é ", "-"))
}

fn number(cell: Str) -> Text? { read_number(cell)?.text() }

test "numbers are read as a treasurer writes them" {
  expect number("3") == "3"
  expect number(" £1,200.50 ") == "1200.5"
  expect number("-$12") == "-12"
  expect number("£-12") == "-12"
  expect number("45 €") == "45"
  expect number("1.00") == "1"
}

test "anything doubtful isn't a number" {
  expect number(each("", "two", "12,50", ",500", "1234,567", "1.2.3", "NaN", "£", "--1")) is none
}
