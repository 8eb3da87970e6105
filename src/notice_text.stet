// Finds return notices in plain text, by the labels on their fields or above their columns.
import csv
import unicode
import ./entry { Entry, Field, Kind, Label, Value }
import ./grouping { Grouping, Labeled }
import ./item { Item }
import ./line_endings

// Case and punctuation don't count, so `- *Item Ref. #*` is a label.
fn parse_label(text: Str) -> Label? {
  lower = text.lower_ascii()
  words = lower.split_in(ascii_set(" _-*.#()")).filter(word => not word.is_empty())
  Label.from_name(words.join("_"))
}

fn parse_value(text: Str) -> Value? { Value.of(unicode.trim(text.trim_chars(ascii_set(" *")))) }

// Splits `A-1, Amount` into the value `A-1` and the label that follows it.
fn cut_last_label(text: Str) -> (Str, Label)? {
  words = text.split(' ').list()
  for count in reverse 1..min(words.size, max_label_words + 1) {
    ending = words.last_items(count).join(" ")
    label = parse_label(ending) else continue
    return (text[..text.size - ending.size].trim_chars(ascii_set(" ,;")), label)
  }

  none
}

const max_label_words = 3

const dividers = ascii_set("\t|")

// Splits a line at its tabs or bars, or if it has none, at its wide gaps.
fn split_cells(line: Str) -> List<Str> {
  if line.find_in(dividers) is not none { return line.split_in(dividers).map(cell => cell.trim()) }
  line.split_text("  ").map(cell => cell.trim()).filter(cell => not cell.is_empty())
}

fn has_digit(text: Str) -> Bool { text.bytes.any(byte => byte.is_digit()) }

fn count_numbers(line: Str) -> Int { line.words().list().count(word => has_digit(word)) }

// Tells a value such as `A-1` or `USD 5` from a heading such as `Account (last 4)`.
fn looks_like_value(cell: Str) -> Bool {
  is_phrase = cell.has(' ') and cell[0].is_letter() and cell != cell.upper_ascii()
  has_digit(cell) and (not is_phrase or item.parse_amount(cell) is not none)
}

// Returns the label of each column, if these cells are the headings of a table of notices.
fn parse_headings(cells: [Str]) -> List<Label?>? {
  if cells.size < 2 { return none }

  columns = cells.map(cell => parse_label(cell))
  kinds: List<Kind> = columns.filter_map(column => column?.kind)
  if not (kinds.has(:reference) and kinds.has(:amount)) { return none }

  // Labels that are followed by their values are a notice.
  var previous: Kind? = none
  for at, cell in cells {
    if previous is some(:reference | :amount) and looks_like_value(cell) { return none }
    if not cell.is_empty() { previous = columns[at]?.kind }
  }

  columns
}

pub fn has_headings(line: Str) -> Bool {
  parse_headings(split_cells(line.replace("\u{a0}", " "))) is not none
}

// Where a cell stands on the page, in characters.
data Span { start: Int, end: Int }

// A line that has tabs or bars has no spans, since those show its empty cells.
fn spans_of(cells: [Str], line: Str, indent: Int) -> List<Span> {
  var spans = List<Span>(), rest = line, column = indent
  if line.find_in(dividers) is not none { return spans }

  for cell in cells {
    (gap, some(after)) = rest.cut_text(cell) else panic("the cells are from this line")
    start = column + gap.char_count()
    (column, rest) = (start + cell.char_count(), after)
    spans.push(Span { start, end: column })
  }

  spans
}

// What has come since a table's last row, or its headings.
type Since {
  has_gap: Bool = false,    // a blank line in plain text, or the edge of an HTML table
  has_blank: Bool = false,  // any blank line
  has_text: Bool = false,
  has_fields: Bool = false,  // a labeled reference or amount
  has_pairs: Bool = false,   // in this paragraph, a label with no colon, as in `Ref | A-1`
}

// Whether this may be a notice of its own, or what follows one, and not a note on a row.
fn Since.has_notice(self) -> Bool { @has_fields and @has_blank }

type Table {
  columns: List<Label?>,
  headings: List<Span>,
  has_rows: Bool = false,
  has_ended: Bool = false,  // other headings have come, so no more rows are notices
  since: Since = Since {},
}

// Gaps don't show which of a short row's cells are empty, but its place under the headings may.
// Returns the label of each cell, if each stands under one heading and is flush with it.
fn Table.labels_above(self, spans: [Span]) -> List<Label?>? {
  if not (0 < spans.size < @headings.size) { return none }

  var labels = List<Label?>()
  for span in spans {
    at = @headings.partition_point(heading => heading.end <= span.start)
    heading = try @headings.get(at)
    if span.start != heading.start and span.end != heading.end { return none }
    if @headings.get(at + 1) is some(next) and next.start < span.end { return none }
    labels.push(@columns[at])
  }

  labels
}

// Prose may follow a gap or a field, so there a line that isn't divided into cells has to have its
// amount.
fn Table.is_rough_row(self, line: Str, cells: [Str]) -> Bool {
  has_digit(line)
    and (cells.size > 1 or not (@since.has_gap or @since.has_fields) or @is_tight_row(line))
}

fn Table.column_of(self, kind: Kind) -> Size? {
  @columns.find_where(column => column?.kind == kind)
}

// Whether a line has the words of a row, with only a space between its cells.
fn Table.is_tight_row(self, line: Str) -> Bool {
  if line.cut_text(": ") is (start, some(_))
      and not (@column_of(:reason) is not none
        and cut_last_label(" {start}")?.1.kind == Kind.reason) {
    return false
  }

  words = line.words().list()
  (some(reference), some(amount)) =
    (@column_of(:reference), @column_of(:amount)) else panic("a table has both columns")
  numbers = count_numbers(line)
  for at, word in words {
    if is_money(word) {
      if at < @columns.size and @columns[at]?.kind == Kind.amount { return true }
      if numbers > 1 and not line.trim().ends_with(".") and not line.starts_with("Total") {
        return true
      }
    } else if item.parse_amount(word) is not none
        and words.get(at - amount + reference) is some(other) {
      if has_digit(other) and other[0].is_letter() and not line.trim().ends_with(".") {
        return true
      }
    }
  }

  false
}

fn is_money(word: Str) -> Bool {
  (word.has('$') or word.trim_suffix(".").has('.')) and item.parse_amount(word) is not none
}

// A bare number could be anything, so this needs a unit or decimals.
fn is_plainly_amount(cell: Str) -> Bool {
  item.parse_amount(cell) is not none and not cell.bytes.all(byte => byte.is_digit())
}

fn has_amount(cell: Str) -> Bool {
  is_plainly_amount(cell) or (not cell.ends_with(".") and cell.words().any(word => is_money(word)))
}

// Returns the fields that a line has if it's a row.
fn Table.read_row(self, cells: [Str], spans: [Span], quote_depth: Int) -> Entry {
  labels = @labels_above(spans) else @columns
  var row = Entry { quote_depth }
  for at, cell in cells {
    if at < labels.size and labels[at] is some(label) and parse_value(cell) is some(value) {
      row.add(label, value)
    }
  }

  row
}

// Whether a row could hardly be anything else, such as `Account | 1234`.
fn is_sure_row(row: Entry) -> Bool { has_numbered_reference(row) and row.item() is not none }

fn has_numbered_reference(row: Entry) -> Bool {
  row.reference() is some(reference) and has_digit(reference)
}

fn could_be_heading(cell: Str) -> Bool {
  is_sentence = cell.words().count() > 2 and cell[cell.size - 1] is '.' | '!' | '?'
  is_wording = not has_digit(cell) or (cell[0].is_letter() and cell.has(' '))
  is_wording and not is_sentence and not cell.contains(": ") and not has_amount(cell)
}

// `cells` leaves out the empty ones.
fn Table.is_ended_by(self, cells: [Str], row: Entry, is_full: Bool) -> Bool {
  if cells.size < 2 or not cells.all(cell => could_be_heading(cell)) { return false }
  if cells[0].ends_with(":") and not cells[1].ends_with(":") { return false }
  if @since.has_gap or @since.has_text { return true }

  // Straight below a line of the table, this may be the rest of its cells, or a row's reason.
  if @since.has_blank { return not (is_full and row.is_blank()) }
  @has_rows and not row.is_blank() and not (cells.size == 2 and first_kind(cells) is some(:reason))
}

// The kind of the label that these cells start with, if they do.
fn first_kind(cells: [Str]) -> Kind? {
  first = try cells.first_where(cell => not cell.is_empty())
  parse_label(first.cut(':').0)?.kind
}

// Whether a cell starts with one of our labels, or with other words and a colon.
fn is_labeled(cell: Str) -> Bool {
  (name, rest) = cell.cut(':')
  parse_label(name) is not none
    or (rest is some(value)
      and not has_digit(name)
      and (value.is_empty() or value.starts_with(" ")))
}

// Whether any of these cells has the label of a reference or an amount.
fn has_item_label(cells: [Str]) -> Bool {
  for at, cell in cells {
    pieces = cell.split(':').list()
    is_last_word = at > 0 and at + 1 == cells.size and pieces.size == 1
    if not is_last_word and parse_label(pieces[0])?.kind is some(:reference | :amount) {
      return true
    }

    for middle in 1..pieces.size - 1 {
      if cut_last_label(pieces[middle])?.1.kind is some(:reference | :amount) { return true }
    }
  }

  false
}

fn has_label_and_value(cell: Str) -> Bool {
  is_labeled(cell) and cell.has(':') and not cell.ends_with(":")
}

// Whether a line among a table's rows is labeled fields, and not the `row` that it would make.
// `cells` leaves out the empty ones, and `is_awaited` says that a reference or an amount has no
// value yet.
fn Table.is_field_line(self, cells: [Str], row: Entry, is_full: Bool, is_awaited: Bool) -> Bool {
  kind = first_kind(cells)
  is_apart = @has_ended or @since.has_blank or @since.has_fields
  if kind is none and not is_apart { return false }

  values = row.fields.filter(field => field.label.kind is not :reason)
  has_values =
    values.any(field => has_digit(field.value)) and not values.any(field => is_labeled(field.value))
  is_sure = has_values and is_sure_row(row)
  if kind is some(:reference | :amount) {
    return not (is_sure and is_full and has_label_and_value(cells[0]))
  }

  if is_sure { return false }
  if is_awaited or has_item_label(cells) { return true }
  if is_labeled(cells[0]) { return not (has_values and has_label_and_value(cells[0])) }

  @since.has_pairs and not has_digit(cells[0]) and not has_numbered_reference(row)
}

// Whether a line of fields may be a row all the same.
fn Table.may_hide_row(self, cells: [Str], row: Entry) -> Bool {
  line = cells.join(" ")
  if count_numbers(line) > 1 and not has_item_label(cells) and @is_tight_row(line) { return true }

  has_label_and_value(cells[0])
    and not cells[1..].any(cell => is_labeled(cell))
    and not row.readable_amounts().is_empty()
}

fn Since.add_fields(edit self, cells: [Str]) {
  @has_text = true
  if has_item_label(cells) { @has_fields = true }
  if cells.size > 1 and parse_label(cells[0]) is not none and (@has_fields or @has_blank) {
    @has_pairs = true
  }
}

// Whether the cell after a field's value is another of its kind, as in a table that's on its side.
fn is_second_value(field: Field, cell: Str) -> Bool {
  is_alike = has_digit(cell)
    and has_digit(field.value)
    and without_digits(cell) == without_digits(field.value)
  match field.label.kind {
    :reference => is_alike
    :amount => item.parse_amount(field.value) is not none and (is_alike or is_plainly_amount(cell))
    :reason => false
  }
}

fn without_digits(text: Str) -> List<u8> { text.bytes.filter(byte => not byte.is_digit()) }

// Tells other headings from the start of a notice, such as `Payer | Bob` or `Ref | ABC`, by the
// next of the lines `below`.
fn heads_rows(cells: [Str], below: [Str]) -> Bool {
  line = below.first_where(written => not is_filler(unquoted(written))) else ""
  next = split_cells(unquoted(line)).filter(cell => not cell.is_empty())
  if first_kind(next) is not none { return false }

  first_kind(cells) is none
    or (next.size > 1 and (has_digit(next[0]) or next.any(cell => has_amount(cell))))
}

const quote_marks = ascii_set("> ")

fn unquoted(line: Str) -> Str { line.trim_start_chars(quote_marks) }

fn is_filler(line: Str) -> Bool {
  line.trim_chars(ascii_set(" \t|-=+_:\u{c}\u{1d}")).is_empty()
}

pub data Reading {
  entries: List<Entry> = [],
  has_unread_table: Bool = false,
  older_items: List<Item> = [],  // those of lines that older versions took for rows
}

type Collector {
  reading: Reading = Reading {},
  table: Table? = none,
  grouping: Grouping = Grouping.new(),
  awaited: Labeled? = none,    // a label whose value is yet to come
  is_in_remark: Bool = false,  // that label is in a cell that doesn't start with one of ours
  last_field: Field? = none,   // the one that the last cell ended with, in this line
  quote_depth: Int = 0,        // that of the line that's being read

  // Whether a blank line, or the start of an HTML paragraph, has come since the last label.
  is_new_paragraph: Bool = true,
  is_new_block: Bool = false,
}

// Ends the wait for the last label's value, and starts one for `next` if that's a label.
fn Collector.await_value(edit self, next: Label?, is_after_blank: Bool = false) {
  if @awaited.take() is some(left_empty) {
    // A sentence such as `Note: it's for this reason:` only leads in to the next paragraph.
    is_lead_in = @is_in_remark and @is_new_paragraph and left_empty.starts_paragraph
    if not is_lead_in { @grouping.add(left_empty) }
  }

  @last_field = none
  label = next else return
  @awaited = Labeled {
    label,
    quote_depth: @quote_depth,
    is_after_blank,
    starts_paragraph: replace(edit @is_new_paragraph, false),
    starts_block: replace(edit @is_new_block, false),
  }
}

// A field is quoted only if its value is, since a reply may fill in a quoted form.
fn Collector.add_value(edit self, written: Str) {
  value = parse_value(written) else return
  field = @awaited.take() else return
  @last_field = Field { label: field.label, value }
  @grouping.add(Labeled { ..field, value, quote_depth: @quote_depth })
}

fn Collector.add_cell(edit self, cell: Str, is_after_blank: Bool) {
  pieces = cell.split(':').list()
  label = parse_label(pieces[0])

  // Between two colons may be one field's value and the next one's label.
  cuts = List.filled_by(pieces.size, at => {
    if 0 < at < pieces.size - 1 { cut_last_label(pieces[at]) } else { none }
  })

  has_unknown_label = cell.contains(": ") or cell.ends_with(":")
  if label is none and cuts.all(cut => cut is none) and not has_unknown_label {
    if @last_field.take() is some(field) and is_second_value(field, cell) {
      @reading.has_unread_table = true
    }

    return @add_value(cell)
  }

  // A value runs up to the next label, so any other colon is part of it.
  @await_value(label, is_after_blank)
  @is_in_remark = label is none
  var value = List<Str>()
  for at in 1..pieces.size {
    value.push(cuts[at]?.0 else pieces[at])
    if cuts[at] is none and at + 1 < pieces.size { continue }

    @add_value(value.join(":").trim_chars(ascii_set(" :")))
    value.clear()
    if cuts[at] is some((_, next)) { @await_value(next) }
  }
}

// A row is one notice. If its cells don't line up it still makes an entry, so that the clerk hears
// of it.
fn Collector.add_row(edit self, take row: Entry, cells: [Str], is_full: Bool) {
  if row.is_blank() and not is_full and parse_value(cells.join(" ")) is some(value) {
    row.add(:reference, value)
  }

  if row.is_blank() and cells.any(cell => is_plainly_amount(cell)) {
    @reading.has_unread_table = true
  }

  @grouping.add_entry(row)
  @awaited = none
}

// Returns whether the line is part of a table, and so has no labeled fields.
fn Collector.add_to_table(edit self, line: Str, cells: [Str], indent: Int, below: [Str]) -> Bool {
  edit table = @table else return false
  filled = cells.filter(cell => not cell.is_empty())
  first = filled.first() else return true
  if first.trim_suffix(":").lower_ascii() is "total" | "totals" { return true }

  row = table.read_row(cells, spans_of(cells, line, indent), @quote_depth)
  is_full = cells.size == table.columns.size
  if table.is_ended_by(filled, row, is_full) {
    // These may be a row whose values can't be read.
    is_under_row = is_full and table.since == Since {}
    if first_kind(filled) is none
        and not table.has_ended
        and not table.since.has_notice()
        and (is_under_row or has_digit(line)) {
      @reading.has_unread_table = true
    }

    table.has_ended = true
    if not table.since.has_pairs and heads_rows(filled, below) {
      table.since = Since {}
      return true
    }

    table.since.add_fields(filled)
    return false
  }

  is_awaited = @awaited?.label.kind is some(:reference | :amount)
  is_fields = table.is_field_line(filled, row, is_full, is_awaited)
  is_row = not is_fields and (is_full or table.is_rough_row(line, cells))
  if is_row and not table.has_ended and (is_sure_row(row) or not table.since.has_notice()) {
    (table.has_rows, table.since) = (true, Since {})
    @add_row(row, cells, is_full)
    return true
  }

  if row.item() is some(found) { @reading.older_items.push(found) }
  is_unread = if is_fields {
    table.may_hide_row(filled, row)
  } else if not is_row {
    (not table.since.has_gap and has_amount(line))
      or (not table.since.has_notice() and item.parse_amount(line.trim()) is not none)
  } else if table.has_ended {
    is_sure_row(row) or filled.any(cell => has_amount(cell))
  } else {
    filled.size == 1
      or has_numbered_reference(row)
      or not row.readable_amounts().is_empty()
      or filled.any(cell => has_amount(cell))
  }

  if is_unread { @reading.has_unread_table = true }
  if is_row and table.has_ended {
    table.since = Since {}
    return true
  }

  table.since.add_fields(filled)
  false
}

// `below` are the lines that follow, as they were written.
fn Collector.add_line(edit self, line: Str, indent: Int, is_after_blank: Bool, below: [Str]) {
  if edit @table is some(table) {
    if is_after_blank {
      (table.since.has_blank, table.since.has_pairs) = (true, false)
    }

    if line.is_blank() { table.since.has_gap = true }
  }

  if is_filler(line) { return }

  cells = split_cells(line)
  if parse_headings(cells) is some(columns) {
    @grouping.divide()
    @table = Table { columns, headings: spans_of(cells, line, indent) }
    return
  }

  if @add_to_table(line, cells, indent, below) { return }

  @last_field = none
  for at, cell in cells.filter(each_cell => not each_cell.is_empty()) {
    @add_cell(cell, is_after_blank and at == 0)
  }
}

// Whether a mail program puts this line above a message that it copies in without > marks.
fn begins_earlier_message(line: Str, previous: Str) -> Bool {
  words = line.trim_chars(ascii_set(" -:")).lower_ascii()
  words is "original message" | "forwarded message" | "begin forwarded message"
    or words.starts_with("forwarded message from ")
    or line.starts_with("----- Forwarded by ")
    or (previous.starts_with("From:") and line.starts_with("Sent:"))
}

// The weaker signs of a message that's copied in without > marks: its header, or a line that says
// who wrote it. They count only in a reply, since a notice may be headed like a memo.
type ReplySigns { has_from: Bool = false, is_after_wrote: Bool = false }

// Returns whether an earlier message has begun by this line.
fn ReplySigns.add_line(edit self, line: Str, marks: Int) -> Bool {
  if line.is_blank() and marks == 0 { return false }

  is_after_wrote = replace(edit @is_after_wrote, marks == 0 and line.trim().ends_with("wrote:"))
  if marks > 0 { return false }

  field = line.trim_prefix("*")
  if field.starts_with("From:") { @has_from = true }
  is_after_wrote or (@has_from and (field.starts_with("Sent:") or field.starts_with("Subject:")))
}

// Stands for a blank line of an HTML or CSV file. It can divide two notices, but unlike a gap in
// plain text it doesn't suggest that a table has ended.
pub const soft_blank_line = "\u{c}"

// A line that stands for the start of an HTML paragraph, where there's no blank line.
pub const block_start = "\u{1d}"

// Rewrites a CSV file with tabs between its cells, which is a layout that `read` knows.
pub fn from_csv(text: Str) -> Text {
  var reader = csv.reader_with_blank_lines(text.trim_prefix("\u{feff}"), csv.guess_separator(text))
  var lines = ""
  while reader.next() {
    cells = reader.row.map(cell => cell.replace("|", " ").words().list().join(" "))
    line = cells.join("\t")
    lines.add("{if line.is_empty() { soft_blank_line } else { line }}\n")
  }

  lines
}

pub fn read(text: Str, is_reply: Bool = false) -> Reading {
  var collector = Collector {}, earlier_messages = 0, previous = "", is_after_blank = false
  var signs = ReplySigns {}
  cleaned = text.trim_prefix("\u{feff}").replace("\u{a0}", " ")
  lines = line_endings.split(cleaned)
  for at, written in lines {
    indent = written.skip(0, quote_marks)
    (marks, line) = (written[..indent].count(">"), written[indent..])
    if line == block_start {
      collector.is_new_block = true
      continue
    }

    if line == soft_blank_line {
      is_after_blank = true
      continue
    }

    // Inside a marked quote, the marks already show where the earlier message ends.
    if marks == 0 and begins_earlier_message(line, previous) { earlier_messages += 1 }
    if is_reply and signs.add_line(line, marks) { earlier_messages += 1 }
    collector.quote_depth = earlier_messages + marks
    if is_after_blank { collector.is_new_paragraph = true }
    collector.add_line(line, indent, is_after_blank, lines[at + 1..])
    (previous, is_after_blank) = (line, line.is_blank())
  }

  collector.await_value(none)
  Reading { ..collector.reading, entries: collector.grouping.finish() }
}
