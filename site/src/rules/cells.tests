test "spaces and invisible characters leave no mark" {
  expect not has_ink(each("", " \t\n", "\u{a0}", "\u{200b}\u{feff}"))
  expect has_ink(each("0", " é ", "-"))
}

test "control characters and empty symbols leave no mark" {
  expect not has_ink(each("\u{0}", "\u{1a}", " \u{7f}\u{9f}", "\u{2800}", "\u{fffc}"))
  expect has_ink(each("\u{1a}A", "\u{2801}", "李"))
}

test "a spreadsheet's errors are told from cells that only look like them" {
  expect is_error(each("#N/A", "#REF!", "#VALUE!", "#DIV/0!", "#NAME?", "#NUM!", "#NULL!"))
  expect is_error(each("#ERROR!", "#SPILL!", "#CALC!", "Err:502", "##", "########"))
  expect not is_error(each("", "#", "#12", "##1", "N/A", "Err:", "Err:ors"))
}

fn number(cell: Str) -> Text? { read_number(cell)?.text() }

test "numbers are read as a treasurer writes them" {
  expect number("3") == "3"
  expect number(" £1,200.50 ") == "1200.5"
  expect number("-$12") == "-12"
  expect number("£-12") == "-12"
  expect number(each("£-100,000", "-£100,000")) == "-100000"
  expect number("+1,000") == "1000"
  expect number("45 €") == "45"
  expect number("1.00") == "1"
}

test "anything doubtful isn't a number" {
  expect number(each("", "two", "12,50", ",500", "1234,567", "1.2.3", "NaN", "£", "--1")) is none
  expect number(each("0,500", "£-,500", "+,500", "1,e10", "-+1,000")) is none
}

test "an error from a spreadsheet in another language is one too" {
  expect is_error(each("#BEZUG!", "#NV", "#NOM?", "#¡VALOR!", "#N/D", "#N/B", "#Н/Д"))
}

const capitals: List<Text> = ["A", "N", "Z", "Ü", "Ç", "Ж"]

type Spelling = List<u8> where 2 <= it.size <= 12

test "an error is known by its shape, whatever its name" (picks: Spelling) {
  name = picks.map(pick => capitals[Int(pick) % capitals.size]).join("")
  for error in ["#{name}!", "#{name}?", "#¡{name}!", "#¿{name}?", "#{name}/0!"] {
    expect is_error(error)
  }

  for words in ["#{name}", "{name}!", "#{name}s!", "#{picks.size}!", "#1 {name}!"] {
    expect not is_error(words)
  }
}

test "a letter anywhere among the digits makes them a code" (before: u16, after: u8) {
  for letter in "abcdefghijklmnopqrstuvwxyzéж".chars {
    for code in [
      "{before}{letter}{after}",
      "£{before}.5{letter}-{after}",
      "{letter}{after}",
      "{before}{letter}",
    ] {
      expect number(code) is none and number(unicode.upper(code)) is none
    }
  }
}

test "three digits after a point are in doubt only beside a money sign" (whole: u16) {
  for places in 1..=5 {
    plain = "{whole}.{"5".repeat(places)}"
    expect number(plain) == plain
    for sign in ["£", "$", "€", "¥"] {
      for sum in ["{sign}{plain}", "-{sign} {plain}", " {plain} {sign} "] {
        expect (number(sum) is none) == (places == 3)
      }
    }
  }
}
