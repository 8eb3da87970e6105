// What a deposit and its return notice have in common: a reference and an amount.
import unicode

pub type Reference = Text where not it.is_empty()
pub type Cents = Int where it > 0
pub data Item { reference: Reference, cents: Cents }

// Deposits and notices both come through here, so that `#dep-7.` and `DEP-7` are one reference.
pub fn parse_reference(text: Str) -> Reference? {
  bare = unicode.trim(text).trim_prefix("#").trim_chars(ascii_set(" .,;"))
  Reference.of(bare.upper_ascii())
}

pub fn format_dollars(cents: Cents) -> Text {
  "${(cents / 100).with_commas()}.{(cents % 100).zero_pad(2)}"
}

expect parse_reference(" # dep-007.") == "DEP-007"
expect parse_reference(" #") is none
expect format_dollars(123_405) == "$1,234.05"
expect format_dollars(7) == "$0.07"
