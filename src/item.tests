expect parse_reference(" # dep-007.") == "DEP-007"
expect parse_reference(" #") is none
expect format_dollars(123_405) == "$1,234.05"
expect format_dollars(7) == "$0.07"

test "amounts are read as banks write them" {
  text = each(
    "$1,250.00",
    "1250.00",
    "$ 1,250.",
    "USD 1,250.00",
    "US$1250",
    "1,250.00 USD",
    "125000 cents",
    "$1,250.00 (before our fee)",
    "0001250.00;",
  )
  expect parse_amount(text) == 125_000
}

test "an amount that's in doubt isn't guessed at" {
  text = each(
    "",
    "$",
    "1.250,00",
    "12,50",
    "1.250",
    "12.5",
    "12.-5",
    "1 250.00",
    "-5.00",
    "(5.00)",
    "0.00",
    "5.00 CAD",
    "€5.00",
    "5.50 cents",
    "92233720368547758.08",
    "99999999999999999999",
  )
  expect parse_amount(text) is none
}

test "every amount reads back to the cent" (cents: Cents) {
  expect parse_amount(format_dollars(cents)) == cents
}
