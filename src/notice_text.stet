// Finds return notices in plain text, by the labels on their fields or above their columns.
import csv
import unicode
import ./entry { Entry, Kind, Label }

// Case and punctuation don't count, so `- *Item Ref. #*` is a label.
fn parse_label(text: Str) -> Label? {
  lower = text.lower_ascii()
  words = lower.split_in(ascii_set(" _-*.#()")).filter(word => not word.is_empty())
  Label.from_name(words.join("_"))
}

// Splits `A-1, Amount` into the value `A-1` and the label that follows it.
fn cut_last_label(text: Str) -> (Str, Label)? {
  words = text.split(' ').list()
  for count in reverse 1..min(words.size, max_label_words + 1) {
    ending = words.last_items(count).join(" ")
    label = parse_label(ending) else continue
    return (text[..text.size - ending.size].trim_chars(ascii_set(" ,;")), label)
  }

  none
}

const max_label_words = 3

// Splits a line at its tabs or bars, or if it has none, at its wide gaps.
fn split_cells(line: Str) -> List<Str> {
  dividers = ascii_set("\t|")
  if line.find_in(dividers) is not none { return line.split_in(dividers).map(cell => cell.trim()) }
  line.split_text("  ").map(cell => cell.trim()).filter(cell => not cell.is_empty())
}

fn has_digit(text: Str) -> Bool { text.bytes.any(byte => byte.is_digit()) }

// Returns the label of each column, if these cells are the headings of a table of notices.
fn parse_headings(cells: [Str]) -> List<Label?>? {
  if cells.any(cell => has_digit(cell)) { return none }

  columns = cells.map(cell => parse_label(cell))
  kinds: List<Kind> = columns.filter_map(column => column?.kind)
  if kinds.has(:reference) and kinds.has(:amount) { columns } else { none }
}

type Table { columns: List<Label?>, is_after_gap: Bool = false }

type Collector {
  table: Table? = none,
  entries: List<Entry> = [],
  current: Entry = Entry {},
  labels: List<Label> = [],  // those of the current notice, even if they were left empty
  awaited: Label? = none,    // a label whose value is yet to come
  quote_depth: Int = 0,      // that of the line that's being read
}

fn Collector.end_entry(edit self) {
  ended = replace(edit @current, Entry {})
  if ended.has(:reference) or ended.has(:amount) { @entries.push(ended) }
  @labels.clear()
}

// Fields that are quoted to different depths are from different messages.
fn Collector.use_label(edit self, label: Label) {
  if @current.quote_depth != @quote_depth { @end_entry() }
  @current.quote_depth = @quote_depth
  @labels.push_unique(label)
}

// A label begins a new notice if the current one has it already. After a blank line, so does any
// label for a second reference or a second amount.
fn Collector.add_label(edit self, label: Label, is_after_blank: Bool) {
  is_second = label.kind is not :reason and @current.has(label.kind)
  if @labels.has(label) or (is_after_blank and is_second) { @end_entry() }
  @use_label(label)
  @awaited = label
}

fn Collector.add_value(edit self, label: Label, written: Str) {
  value = unicode.trim(written.trim_chars(ascii_set(" *")))
  if value.is_empty() { return }

  @use_label(label)
  @current.add(label, value)
  @awaited = none
}

fn Collector.add_cell(edit self, cell: Str, is_after_blank: Bool) {
  pieces = cell.split(':').list()
  if parse_label(pieces[0]) is some(label) {
    @add_label(label, is_after_blank)
  } else if pieces.size > 1 {
    @awaited = none
  } else if @awaited is some(label) {
    @add_value(label, cell)
  }

  // Between two colons are one field's value and the next one's label.
  for at in 1..pieces.size {
    next = if at + 1 < pieces.size { cut_last_label(pieces[at]) } else { none }
    if @awaited is some(label) { @add_value(label, next?.0 else pieces[at]) }
    if next is some((_, label)) {
      @add_label(label, is_after_blank: false)
    } else if at + 1 < pieces.size {
      @awaited = none
    }
  }
}

// A row is one notice. If its cells don't line up it still makes an entry, so that the clerk hears
// of it.
fn Collector.add_row(edit self, columns: [Label?], cells: [Str]) {
  @end_entry()
  for at, cell in cells {
    if at < columns.size and columns[at] is some(label) { @add_value(label, cell) }
  }

  if not @current.has(:reference) and not @current.has(:amount) and cells.size != columns.size {
    @add_value(:reference, cells.join(" "))
  }

  @end_entry()
  @awaited = none
}

fn Collector.add_line(edit self, line: Str, is_after_blank: Bool) {
  if line.trim_chars(ascii_set(" \t|-=+_:")).is_empty() {
    if line.is_blank() and edit @table is some(table) { table.is_after_gap = true }
    return
  }

  cells = split_cells(line)
  if parse_headings(cells) is some(columns) {
    @end_entry()
    @table = Table { columns }
    return
  }

  first = cells.first_where(cell => not cell.is_empty()) else ""
  if parse_label(first.cut(':').0) is not none { @table = none }
  if @table is some(table) {
    if first.trim_suffix(":").lower_ascii() is "total" | "totals" { return }

    is_rough_row = has_digit(line) and (cells.size > 1 or not table.is_after_gap)
    if cells.size == table.columns.size or is_rough_row { return @add_row(table.columns, cells) }
  }

  for at, cell in cells.filter(each_cell => not each_cell.is_empty()) {
    @add_cell(cell, is_after_blank and at == 0)
  }
}

// Whether a mail program puts this line above a message that it copies in without > marks.
fn begins_earlier_message(line: Str, previous: Str) -> Bool {
  words = line.trim_chars(ascii_set(" -:")).lower_ascii()
  words is "original message" | "forwarded message" | "begin forwarded message"
    or words.starts_with("forwarded message from ")
    or (previous.starts_with("From:") and line.starts_with("Sent:"))
}

// Stands for a blank line of an HTML or CSV file. It can divide two notices, but unlike a gap in
// plain text it doesn't suggest that a table has ended.
pub const soft_blank_line = "\u{c}"

// Rewrites a CSV file with tabs between its cells, which is a layout that `read` knows.
pub fn from_csv(text: Str) -> Text {
  var reader = csv.reader_with_blank_lines(text.trim_prefix("\u{feff}"), csv.guess_separator(text))
  var lines = ""
  while reader.next() {
    cells = reader.row.map(cell => cell.replace("|", " ").words().list().join(" "))
    line = cells.join("\t")
    lines.add("{if line.is_empty() { soft_blank_line } else { line }}\n")
  }

  lines
}

pub fn read(text: Str) -> List<Entry> {
  var collector = Collector {}, earlier_messages = 0, previous = "", is_after_blank = false
  for written in text.trim_prefix("\u{feff}").replace("\u{a0}", " ").lines() {
    indent = written.skip(0, ascii_set("> "))
    (marks, line) = (written[..indent].count(">"), written[indent..])
    if line == soft_blank_line {
      is_after_blank = true
      continue
    }

    // Inside a marked quote, the marks already show where the earlier message ends.
    if marks == 0 and begins_earlier_message(line, previous) { earlier_messages += 1 }
    collector.quote_depth = earlier_messages + marks
    collector.add_line(line, is_after_blank)
    (previous, is_after_blank) = (line, line.is_blank())
  }

  collector.end_entry()
  collector.entries
}
