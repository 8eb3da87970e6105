// Divides a line into cells, and tells what a cell has: a label, a value or an amount.
import unicode
import ./entry { Field, Kind, Label, Value }
import ./item

// Case and punctuation don't count, so `- *Item Ref. #*` is a label.
pub fn parse_label(text: Str) -> Label? {
  if has_digit(text) { return none }  // Most values are ruled out here, which saves time.

  lower = text.lower_ascii()
  words = lower.split_in(ascii_set(" _-*.#()")).filter(word => not word.is_empty())
  Label.from_name(words.join("_"))
}

pub fn parse_value(text: Str) -> Value? { Value.of(unicode.trim(text.trim_chars(ascii_set(" *")))) }

// Splits `A-1, Amount` into the value `A-1` and the label that follows it.
pub fn cut_last_label(text: Str) -> (Str, Label)? {
  words = text.split(' ').list()
  for count in reverse 1..min(words.size, max_label_words + 1) {
    ending = words.last_items(count).join(" ")
    label = parse_label(ending) else continue
    return (text[..text.size - ending.size].trim_chars(ascii_set(" ,;")), label)
  }

  none
}

const max_label_words = 3

// Returns what comes before a comma or a semicolon that's followed by words and a colon, if one is.
pub fn before_next_field(text: Str) -> Str? {
  var comma: Size? = none
  for at, byte in text.bytes {
    if byte is ',' | ';' { comma = at }
    if byte == ':' and comma.take() is some(end) and starts_with_word(text[end + 1..at]) {
      return text[..end]
    }
  }

  none
}

// Straight after a comma, `B2` is more likely the rest of a reference.
fn starts_with_word(text: Str) -> Bool {
  word = text.trim_start_chars(ascii_set(" *#(")).cut(' ').0
  word.char_list().first() is some(first)
    and unicode.is_letter(first)
    and (text.starts_with(" ") or not has_digit(word))
}

pub const tabs_and_bars = ascii_set("\t|")

// Splits a line at its tabs or bars, or if it has none, at its wide gaps.
pub fn split_cells(line: Str) -> List<Str> {
  if line.find_in(tabs_and_bars) is not none {
    return line.split_in(tabs_and_bars).map(cell => cell.trim())
  }

  line.split_text("  ").map(cell => cell.trim()).filter(cell => not cell.is_empty())
}

pub fn has_digit(text: Str) -> Bool { text.bytes.any(byte => byte.is_digit()) }

pub fn count_numbers(line: Str) -> Int { line.words().list().count(word => has_digit(word)) }

// Whether a word looks like a reference such as `DEP-2`.
pub fn is_code(word: Str) -> Bool { has_digit(word) and word[0].is_letter() }

// Tells a value such as `A-1` or `USD 5` from a heading such as `Account (last 4)`.
pub fn looks_like_value(cell: Str) -> Bool {
  is_phrase = cell.has(' ') and cell[0].is_letter() and cell != cell.upper_ascii()
  has_digit(cell) and (not is_phrase or item.parse_amount(cell) is not none)
}

// A bare number such as `1250` reads as an amount, but could be an account or a date. The next
// three functions ask for more than that, of a word, of a whole cell and of any part of one.

// Whether a word is an amount with a dollar sign or decimals. Among other words, `1,250` isn't
// enough.
pub fn is_dollar_figure(word: Str) -> Bool {
  (word.has('$') or word.trim_suffix(".").has('.')) and item.parse_amount(word) is not none
}

// Whether a whole cell is an amount, and more than a bare number, as `1,250` and `USD 5` are.
pub fn is_unmistakable_amount(cell: Str) -> Bool {
  item.parse_amount(cell) is not none and not cell.bytes.all(byte => byte.is_digit())
}

// Whether a cell is such an amount, or has a dollar figure among its words, as `Fee $5.00` does. A
// sentence doesn't count.
pub fn mentions_amount(cell: Str) -> Bool {
  is_unmistakable_amount(cell)
    or (not cell.ends_with(".") and cell.words().any(word => is_dollar_figure(word)))
}

// Whether the cell after a field's value is another of its kind, as in a table that's on its side.
pub fn is_second_value(field: Field, cell: Str) -> Bool {
  is_alike = has_digit(cell)
    and has_digit(field.value)
    and without_digits(cell) == without_digits(field.value)
  match field.label.kind {
    :reference => is_alike
    :amount =>
      item.parse_amount(field.value) is not none and (is_alike or is_unmistakable_amount(cell))
    :reason => false
  }
}

fn without_digits(text: Str) -> List<u8> { text.bytes.filter(byte => not byte.is_digit()) }

// The kind of the label that these cells start with, if they do.
pub fn first_kind(cells: [Str]) -> Kind? {
  first = try cells.first_where(cell => not cell.is_empty())
  parse_label(first.cut(':').0)?.kind
}

// Whether a cell starts with one of our labels, or with other words and a colon.
pub fn is_labeled(cell: Str) -> Bool {
  (name, rest) = cell.cut(':')
  parse_label(name) is not none
    or (rest is some(value)
      and not has_digit(name)
      and (value.is_empty() or value.starts_with(" ")))
}

// Whether any of these cells has the label of a reference or an amount.
pub fn has_item_label(cells: [Str]) -> Bool {
  for at, cell in cells {
    pieces = cell.split(':').list()
    is_last_word = at > 0 and at + 1 == cells.size and pieces.size == 1
    if not is_last_word and parse_label(pieces[0])?.kind is some(:reference | :amount) {
      return true
    }

    for middle in 1..pieces.size - 1 {
      if cut_last_label(pieces[middle])?.1.kind is some(:reference | :amount) { return true }
    }
  }

  false
}

pub fn has_label_and_value(cell: Str) -> Bool {
  is_labeled(cell) and cell.has(':') and not cell.ends_with(":")
}

// Stands for a blank line of an HTML or CSV file. It can divide two notices, but unlike a gap in
// plain text it doesn't suggest that a table has ended.
pub const soft_blank_line = "\u{c}"

// A line that stands for the start of an HTML paragraph, where there's no blank line.
pub const block_start = "\u{1d}"

// One that comes before the headings that an HTML table starts with.
pub const headings_start = "\u{1e}"

// Whether the line stands for something in an HTML or CSV file, and is no part of its text.
pub fn is_sign(line: Str) -> Bool {
  line == soft_blank_line or line == block_start or line == headings_start
}

// Whether a line is blank, or only draws a rule.
pub fn is_filler(line: Str) -> Bool {
  is_sign(line) or line.trim_chars(ascii_set(" \t|-=+_:")).is_empty()
}
