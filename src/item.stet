// What a deposit and its return notice have in common: a reference and an amount.
import unicode

pub type Reference = Text where not it.is_empty()
pub type Cents = Int where it > 0
pub data Item { reference: Reference, cents: Cents }

// Deposits and notices both come through here, so that `#dep-7.` and `DEP-7` are one reference.
pub fn parse_reference(text: Str) -> Reference? {
  bare = unicode.trim(text).trim_prefix("#").trim_chars(ascii_set(" .,;"))
  Reference.of(bare.upper_ascii())
}

// Reads an amount such as `$1,250.00`, `USD 1250` or `125000 cents`. Anything that could be read
// in two ways, such as `1.250,00` or another currency, is none.
pub fn parse_amount(text: Str) -> Cents? {
  lower = text.lower_ascii()
  amount = lower.cut('(').0.trim_chars(ascii_set(" ,;")).trim_suffix(".")
  if amount.strip_suffix("cents") is some(cents) { return Cents.of(try parse_whole(cents.trim())) }

  number = amount.trim_prefix("usd").trim_prefix("us").trim_suffix("usd").trim().trim_prefix("$")
  (units, fraction) = number.trim().cut('.')
  digits = fraction else "00"
  if digits.size != 2 { return none }

  whole = try (try parse_whole(units)).checked_mul(100)
  Cents.of(try whole.checked_add(try parse_whole(digits)))
}

// Commas are allowed only between thousands.
fn parse_whole(text: Str) -> Int? {
  digits = text.replace(",", "")
  if not digits.bytes.all(byte => byte.is_digit()) { return none }

  number = try digits.to_int()
  if text.has(',') and text != number.with_commas() { return none }
  number
}

// How a report shows an amount.
pub spec fn dollars(cents: Int) -> [u8] {
  "$".bytes + decimal_with_commas(cents / 100) + ".{cents % 100 / 10}{cents % 10}".bytes
}

pub fn format_dollars(cents: Cents) -> Text {
  claim result == dollars(cents)

  "${(cents / 100).with_commas()}.{(cents % 100).zero_pad(2)}"
}

// Like `format_dollars`, for a sum, which may be zero or too large for an Int.
pub fn format_total(cents: i128) -> Text {
  require cents >= 0

  claim result == dollars(cents)

  "${(cents / 100).text().with_commas()}.{Int(cents % 100).zero_pad(2)}"
}
