// Follows a table of notices down the page, and decides what each line below its headings is.
import ./cells {
  count_numbers, is_code, tabs_and_bars, first_kind, mentions_amount, has_digit, has_item_label,
  has_label_and_value, is_filler, is_labeled, is_unmistakable_amount, parse_label, parse_value,
  quote_marks, split_cells,
}
import ./entry { Entry }
import ./item { Item }
import ./table_columns { Columns }

// What has come since a table's last row, or the last headings.
type Since {
  has_gap: Bool = false,    // a blank line in plain text, or the edge of an HTML table
  has_blank: Bool = false,  // any blank line
  has_text: Bool = false,
  has_fields: Bool = false,  // a labeled reference or amount
  has_pairs: Bool = false,   // in this paragraph, a label with no colon, as in `Ref | A-1`
}

// Whether the fields may be a notice of their own, and not a note on a row.
fn Since.has_notice(self) -> Bool { @has_fields and @has_blank }

fn Since.add_text(edit self, cells: [Str]) {
  @has_text = true
  if has_item_label(cells) { @has_fields = true }
  if cells.size > 1 and parse_label(cells[0]) is not none and (@has_fields or @has_blank) {
    @has_pairs = true
  }
}

pub type Table {
  columns: Columns,
  has_rows: Bool = false,
  has_ended: Bool = false,  // other headings have come, so no more rows are notices
  since: Since = Since {},
}

// Returns none unless the line has the headings of a table of notices.
pub fn Table.start(line: Str, cells: [Str], indent: Int) -> Table? {
  Table { columns: try Columns.of(line, cells, indent) }
}

// A line below a table's headings. `cells` leaves out the empty ones, and `row` has the fields that
// the line gives if it's a row.
pub type Line { text: Str, cells: List<Str>, row: Entry, is_full: Bool } where not cells.is_empty()

pub fn Table.line(self, text: Str, cells: [Str], indent: Int) -> Line {
  require cells.any(cell => not cell.is_empty())

  Line {
    text,
    cells: cells.filter(cell => not cell.is_empty()),
    row: @columns.read_row(text, cells, indent),
    is_full: cells.size == @columns.size(),
  }
}

fn Line.has_numbered_reference(self) -> Bool {
  @row.reference() is some(reference) and has_digit(reference)
}

// Whether it could hardly be anything but a row, as `Account | 1234` could.
fn Line.is_sure_row(self) -> Bool { @has_numbered_reference() and @row.item() is not none }

fn Line.mentions_amount(self) -> Bool { @cells.any(cell => mentions_amount(cell)) }

// A bare number may be an amount if it's beside something like `DEP-2`.
fn Line.has_code_and_number(self) -> Bool {
  @cells.any(cell => is_code(cell) and not cell.has(' '))
    and @cells.any(cell => item.parse_amount(cell) is not none)
}

pub fn Table.add_blank_line(edit self, is_gap: Bool) {
  (@since.has_blank, @since.has_pairs) = (true, false)
  if is_gap { @since.has_gap = true }
}

pub fn Table.end(edit self) { @has_ended = true }

// `text` may have labeled fields, and what's `skipped` has none.
pub type Role = row(Entry) | skipped | text

// `is_doubtful` means that the line may have a return that won't be reported. `misread_item` is
// only for misreadings.stet.
pub data Verdict { role: Role, is_doubtful: Bool = false, misread_item: Item? = none }

// `is_awaited` says that a labeled reference or amount has no value yet. `below` are the lines that
// follow, as they were written.
pub fn Table.add_line(edit self, line: Line, is_awaited: Bool, below: [Str]) -> Verdict {
  if line.cells[0].trim_suffix(":").lower_ascii() is "total" | "totals" {
    return Verdict { role: :skipped }
  }

  if @is_ended_by(line) { return @add_other_headings(line, below) }
  if @is_field_line(line, is_awaited) { return @add_text(line, @may_hide_row(line)) }
  if not @has_shape_of_row(line) {
    // An HTML row is broken into lines if its cells hold tables.
    is_lone_amount = item.parse_amount(line.text.trim()) is not none and not @since.has_notice()
    return @add_text(line, is_lone_amount or (line.mentions_amount() and not @since.has_gap))
  }

  if @has_ended {
    @since = Since {}
    is_doubtful = line.is_sure_row() or line.mentions_amount() or line.has_code_and_number()
    return Verdict { role: :skipped, is_doubtful, misread_item: line.row.item() }
  }

  // Taking this for a row could split the notice that it's in.
  may_be_pair =
    line.cells.size == 2 and not line.has_numbered_reference() and not line.mentions_amount()
  if @since.has_fields and (@since.has_blank or may_be_pair) and not line.is_sure_row() {
    has_values = line.has_numbered_reference() or not line.row.readable_amounts().is_empty()
    return @add_text(line, has_values or line.mentions_amount() or line.cells.size == 1)
  }

  @add_row(line)
}

fn Table.add_text(edit self, line: Line, is_doubtful: Bool) -> Verdict {
  @since.add_text(line.cells)
  Verdict { role: :text, is_doubtful, misread_item: line.row.item() }
}

// A row is one notice. If its cells don't line up it still makes an entry, so that the clerk hears
// of it.
fn Table.add_row(edit self, line: Line) -> Verdict {
  (@has_rows, @since) = (true, Since {})
  var row = copy line.row
  if row.is_blank() and not line.is_full and parse_value(line.cells.join(" ")) is some(value) {
    row.add(:reference, value)
  }

  is_doubtful = row.is_blank() and line.cells.any(cell => is_unmistakable_amount(cell))
  Verdict { role: :row(row), is_doubtful }
}

fn Table.add_other_headings(edit self, line: Line, below: [Str]) -> Verdict {
  // These may be a row whose values can't be read.
  is_doubtful = (has_digit(line.text) or (line.is_full and @since == Since {}))
    and first_kind(line.cells) is none
    and not (@has_ended or @since.has_notice())

  @has_ended = true
  if @since.has_pairs or not heads_rows(line.cells, below) { return @add_text(line, is_doubtful) }

  @since = Since {}
  Verdict { role: :skipped, is_doubtful }
}

fn could_be_heading(cell: Str) -> Bool {
  is_sentence = cell.words().count() > 2 and cell[cell.size - 1] is '.' | '!' | '?'
  is_wording = not has_digit(cell) or (cell[0].is_letter() and cell.has(' '))
  is_wording and not is_sentence and not cell.contains(": ") and not mentions_amount(cell)
}

fn Table.is_ended_by(self, line: Line) -> Bool {
  cells = line.cells
  if cells.size < 2 or not cells.all(cell => could_be_heading(cell)) { return false }
  if cells[0].ends_with(":") and not cells[1].ends_with(":") { return false }
  if @since.has_gap or @since.has_text { return true }

  // Straight below a line of the table, this may be the rest of its cells, or a row's reason.
  if @since.has_blank { return not (line.is_full and line.row.is_blank()) }
  is_reason = cells.size == 2 and first_kind(cells) is some(:reason)
  @has_rows and not line.row.is_blank() and not is_reason
}

// Tells other headings from the start of a notice, such as `Payer | Bob` or `Ref | ABC`, by the
// next of the lines `below`.
fn heads_rows(cells: [Str], below: [Str]) -> Bool {
  line = below.first_where(written => not is_filler(unquoted(written))) else ""
  next = split_cells(unquoted(line)).filter(cell => not cell.is_empty())
  if first_kind(next) is not none { return false }

  first_kind(cells) is none
    or (next.size > 1 and (has_digit(next[0]) or next.any(cell => mentions_amount(cell))))
}

fn unquoted(line: Str) -> Str { line.trim_start_chars(quote_marks) }

// Whether a line among a table's rows is labeled fields.
fn Table.is_field_line(self, line: Line, is_awaited: Bool) -> Bool {
  (first, kind) = (line.cells[0], first_kind(line.cells))
  if kind is none and not (@has_ended or @since.has_blank or @since.has_fields) { return false }

  values = line.row.fields.filter(field => field.label.kind is not :reason)
  has_values = values.any(field => has_digit(field.value))
    and not values.any(field => is_labeled(field.with_unit()))
  is_sure_row = has_values and line.is_sure_row()
  if kind is some(:reference | :amount) {
    return not (is_sure_row and line.is_full and has_label_and_value(first))
  }

  if is_sure_row { return false }
  if is_awaited or has_item_label(line.cells) { return true }
  if is_labeled(first) { return not (has_values and has_label_and_value(first)) }

  @since.has_pairs and not has_digit(first) and not line.has_numbered_reference()
}

// Whether a line of fields may be a row all the same.
fn Table.may_hide_row(self, line: Line) -> Bool {
  Line { cells, row, .. } = line
  tight = cells.join(" ")
  if count_numbers(tight) > 1 and not has_item_label(cells) and @columns.is_tight_row(tight) {
    return true
  }

  has_label_and_value(cells[0])
    and not cells[1..].any(cell => is_labeled(cell))
    and not row.readable_amounts().is_empty()
}

// Prose may follow a gap or a field, so there a line that isn't divided into cells has to have its
// amount.
fn Table.has_shape_of_row(self, line: Line) -> Bool {
  if line.is_full { return true }

  is_divided = line.cells.size > 1 or line.text.find_in(tabs_and_bars) is not none
  has_digit(line.text)
    and (is_divided
      or not (@since.has_gap or @since.has_fields)
      or @columns.is_tight_row(line.text))
}
