// Finds return notices in plain text, by the labels on their fields or above their columns.
import csv
import unicode
import ./item { Item, Reference }

// The fields of one notice, as they were written. Some may be missing. `quote_depth` is 0 for the
// writer's own words, and more for an earlier message that's quoted or forwarded in the text.
pub data Entry {
  reference: Reference? = none,
  amount: Text? = none,
  reason: Text? = none,
  quote_depth: Int = 0,
}

pub fn Entry.item(self) -> Item? {
  Item { reference: try @reference, cents: try item.parse_amount(try @amount) }
}

type Field = reference | amount | amount_in_cents | reason

table field_named(label: Str) -> Field? {
  "item reference" or "item ref" or "item number" or "item no" or "item id" => :reference
  "reference" or "ref" or "reference number" or "reference no" or "ref no" => :reference
  "deposit reference" or "trace number" or "sequence number" => :reference
  "amount" or "item amount" or "check amount" or "return amount" or "returned amount" => :amount
  "amount returned" or "amount usd"   => :amount
  "amount cents" or "amount in cents" => :amount_in_cents
  "reason" or "return reason" or "reason for return" or "reason code" => :reason
  else                                => none
}

// Case and punctuation don't count, so `- *Item Ref. #*` is a label.
fn parse_label(text: Str) -> Field? {
  lower = text.lower_ascii()
  words = lower.split_in(ascii_set(" _-*.#()")).filter(word => not word.is_empty())
  field_named(words.join(" "))
}

// Splits `A-1, Amount` into the value `A-1,` and the label that follows it.
fn cut_last_label(text: Str) -> (Str, Field)? {
  words = text.split(' ').list()
  for count in reverse 1..min(words.size, max_label_words + 1) {
    label = words.last_items(count).join(" ")
    if parse_label(label) is some(field) { return (text[..text.size - label.size], field) }
  }

  none
}

const max_label_words = 3

// Splits a line at its tabs or bars, or if it has none, at its wide gaps.
fn split_cells(line: Str) -> List<Str> {
  dividers = ascii_set("\t|")
  if line.find_in(dividers) is not none { return line.split_in(dividers).map(cell => cell.trim()) }
  line.split_text("  ").map(cell => cell.trim()).filter(cell => not cell.is_empty())
}

fn has_digit(text: Str) -> Bool { text.bytes.any(byte => byte.is_digit()) }

// Returns the field of each column, if these cells are the headings of a table of notices.
fn parse_headings(cells: [Str]) -> List<Field?>? {
  if cells.any(cell => has_digit(cell)) { return none }

  columns = cells.map(cell => parse_label(cell))
  has_amount = columns.has(:amount) or columns.has(:amount_in_cents)
  if columns.has(:reference) and has_amount { columns } else { none }
}

type Table { columns: List<Field?>, is_after_gap: Bool = false }

type Collector {
  table: Table? = none,
  entries: List<Entry> = [],
  current: Entry = Entry {},
  awaited: Field? = none,  // a label whose value is in the next cell or on the next line
  quote_depth: Int = 0,    // that of the line that's being read
}

fn Collector.end_entry(edit self) {
  entry = replace(edit @current, Entry {})
  if entry.reference is not none or entry.amount is not none { @entries.push(entry) }
}

// A field begins a new notice if the current one has it already, or is from another message.
fn Collector.add_field(edit self, field: Field, written: Str) {
  value = unicode.trim(written.trim_chars(ascii_set(" *")))
  @awaited = if value.is_empty() { field } else { none }
  if value.is_empty() { return }

  is_repeated = match field {
    :reference => @current.reference is not none
    :amount | :amount_in_cents => @current.amount is not none
    :reason => @current.reason is not none and @current.item() is not none
  }

  if is_repeated or @current.quote_depth != @quote_depth { @end_entry() }
  @current.quote_depth = @quote_depth
  match field {
    :reference => @current.reference = item.parse_reference(value)
    :amount => @current.amount = value
    :amount_in_cents => @current.amount = "{value} cents"
    :reason => @current.reason = value
  }
}

fn Collector.add_cell(edit self, cell: Str) {
  pieces = cell.split(':').list()
  var field = parse_label(pieces[0])
  if pieces.size == 1 {
    if field is not none {
      @awaited = field
    } else if @awaited is some(label) {
      @add_field(label, cell)
    }

    return
  }

  // Between two colons are one field's value and the next one's label.
  @awaited = none
  for at in 1..pieces.size {
    next = if at + 1 < pieces.size { cut_last_label(pieces[at]) } else { none }
    if field is some(label) { @add_field(label, next?.0 else pieces[at]) }
    field = next?.1
  }
}

// A row whose cells don't line up still makes an entry, so that the clerk hears of it.
fn Collector.add_row(edit self, columns: [Field?], cells: [Str]) {
  for at, cell in cells {
    if at < columns.size and columns[at] is some(field) { @add_field(field, cell) }
  }

  if @current.reference is none and @current.amount is none and cells.size != columns.size {
    @current.reference = item.parse_reference(cells.join(" "))
  }

  @end_entry()
  @awaited = none
}

fn Collector.add_line(edit self, line: Str) {
  if line.trim_chars(ascii_set(" \t|-=+_:")).is_empty() {
    if line.is_blank() and edit @table is some(table) { table.is_after_gap = true }
    return
  }

  cells = split_cells(line)
  if parse_headings(cells) is some(columns) {
    @end_entry()
    @table = Table { columns }
    return
  }

  first = cells.first_where(cell => not cell.is_empty()) else ""
  if parse_label(first.cut(':').0) is not none { @table = none }
  if @table is some(table) {
    if first.trim_suffix(":").lower_ascii() is "total" | "totals" { return }

    is_rough_row = has_digit(line) and (cells.size > 1 or not table.is_after_gap)
    if cells.size == table.columns.size or is_rough_row { return @add_row(table.columns, cells) }
  }

  for cell in cells { @add_cell(cell) }
}

// Whether a mail program puts this line above a message that it copies in without > marks.
fn begins_earlier_message(line: Str, previous: Str) -> Bool {
  words = line.trim_chars(ascii_set(" -:")).lower_ascii()
  words is "original message" | "forwarded message" | "begin forwarded message"
    or words.starts_with("forwarded message from ")
    or (previous.starts_with("From:") and line.starts_with("Sent:"))
}

// Rewrites a CSV file with tabs between its cells, which is a layout that `read` knows.
pub fn from_csv(text: Str) -> Text {
  var lines = ""
  for row in csv.rows(text, csv.guess_separator(text)) {
    cells = row.map(cell => cell.replace("|", " ").words().list().join(" "))
    lines.add("{cells.join("\t")}\n")
  }

  lines
}

pub fn read(text: Str) -> List<Entry> {
  var collector = Collector {}, earlier_messages = 0, previous = ""
  for written in text.trim_prefix("\u{feff}").replace("\u{a0}", " ").lines() {
    indent = written.skip(0, ascii_set("> "))
    (marks, line) = (written[..indent].count(">"), written[indent..])

    // Inside a marked quote, the marks already show where the earlier message ends.
    if marks == 0 and begins_earlier_message(line, previous) { earlier_messages += 1 }
    previous = line
    collector.quote_depth = earlier_messages + marks
    collector.add_line(line)
  }

  collector.end_entry()
  collector.entries
}
