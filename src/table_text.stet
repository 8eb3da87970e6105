// Follows a table of notices down the page, and decides what kind of line each one below its
// headings is. `Table.kind_of` gives the kind, `Table.may_lose_return` says whether the clerk has
// to look, and `Table.move_past` remembers what the next line needs.
//
// The examples are for a table such as `Ref | Amount`, and table_text.tests runs them.
import ./cells {
  count_numbers, first_kind, has_digit, has_item_label, has_label_and_value, is_code, is_filler,
  is_labeled, is_unmistakable_amount, mentions_amount, parse_label, parse_value, split_cells,
  tabs_and_bars,
}
import ./entry { Entry }
import ./item
import ./table_columns { Columns }
import ./text_lines { unquoted }

// The kinds are tried in this order, and a line is the first that it can be.
pub type LineKind =
  | total               // `Total | $3.00`
  | other_headings      // `Check | Paid`, which ends the table
  | headings_or_fields  // `Reason | NSF`, which ends it too, but may start a notice
  | fields              // `Item ref: A-1`
  | prose               // `Regards,`
  | other_row           // any row once the table has ended
  | field_or_row        // `Account | 1234` below labeled fields, whose notice a row would split
  | row

// `cells` leaves out the empty ones. `row` has the fields that the line gives if it's a row, and
// `is_full` means that it has a cell for each column.
pub type Line { text: Str, cells: List<Str>, pub readonly row: Entry, is_full: Bool }
  where not cells.is_empty()

fn Line.is_total(self) -> Bool {
  @cells[0].trim_suffix(":").lower_ascii() is "total" | "totals"
}

fn Line.has_numbered_reference(self) -> Bool {
  @row.reference() is some(reference) and has_digit(reference)
}

fn Line.has_readable_amount(self) -> Bool { not @row.readable_amounts().is_empty() }

// Whether it could hardly be anything but a row, as `Account | 1234` could.
fn Line.is_sure_row(self) -> Bool { @has_numbered_reference() and @row.item() is not none }

fn Line.mentions_amount(self) -> Bool { @cells.any(cell => mentions_amount(cell)) }

// A bare number may be an amount if it's beside something like `B-2`.
fn Line.has_code_and_number(self) -> Bool {
  @cells.any(cell => is_code(cell) and not cell.has(' '))
    and @cells.any(cell => item.parse_amount(cell) is not none)
}

// Whether the columns for the reference and the amount have a digit, and no labels. An amount in
// cents is taken with its unit, so `Ref` in that column is no label.
fn Line.has_values(self) -> Bool {
  values = @row.fields.filter(field => field.label.kind is not :reason)
  values.any(field => has_digit(field.value))
    and not values.any(field => is_labeled(field.with_unit()))
}

// Whether it could be a label that we don't know and its value, as `Account | 1234` could.
fn Line.could_be_pair(self) -> Bool {
  @cells.size == 2 and not @has_numbered_reference() and not @mentions_amount()
}

// A row is one notice. If its cells don't line up it still makes an entry, so that the clerk hears
// of it.
pub fn Line.into_notice(take self) -> Entry {
  Line { cells, row, is_full, .. } = take self
  var notice = row
  if notice.is_blank() and not is_full and parse_value(cells.join(" ")) is some(value) {
    notice.add(:reference, value)
  }

  notice
}

// A `soft_blank` is an empty line or row in HTML or CSV, which a cell may have. A `gap` is a blank
// line in plain text or the edge of an HTML table, which may well be the table's end.
type Space = nothing | soft_blank | gap

// `item_fields` have a labeled reference or amount.
type Writing = nothing | remarks | item_fields

// The most of each that has come since a table's last row, or the last headings.
type Since {
  space: Space = :nothing,
  writing: Writing = :nothing,
  has_pairs: Bool = false,  // this paragraph has a label and its value in two cells: `Ref | A-1`
}

fn Since.is_nothing(self) -> Bool { @space is :nothing and @writing is :nothing }

// Whether a line here may be the start of a labeled notice, or more of one.
fn Since.allows_fields(self) -> Bool { @space is not :nothing or @writing is :item_fields }

// Whether a line here may be a sentence or a signature, and not a row that has slipped.
fn Since.allows_prose(self) -> Bool { @space is :gap or @writing is :item_fields }

// Whether there are fields that may be a notice of their own, and not a note on a row.
fn Since.has_notice(self) -> Bool { @space is not :nothing and @writing is :item_fields }

fn Since.add_text(edit self, cells: [Str]) {
  if has_item_label(cells) {
    @writing = :item_fields
  } else if @writing is :nothing {
    @writing = :remarks
  }

  // Straight below a row, `Reason | NSF` is a note on that row.
  if cells.size > 1 and parse_label(cells[0]) is not none and @allows_fields() { @has_pairs = true }
}

pub type Table {
  columns: Columns,
  has_rows: Bool = false,
  has_ended: Bool = false,  // other headings have come, so no more rows are notices
  since: Since = Since {},
}

// Returns none unless the line has the headings of a table of notices.
pub fn Table.start(line: Str, cells: [Str], indent: Int) -> Table? {
  Table { columns: try Columns.of(line, cells, indent) }
}

pub fn Table.line(self, text: Str, cells: [Str], indent: Int) -> Line {
  require cells.any(cell => not cell.is_empty())

  Line {
    text,
    cells: cells.filter(cell => not cell.is_empty()),
    row: @columns.read_row(text, cells, indent),
    is_full: cells.size == @columns.size(),
  }
}

pub fn Table.add_blank_line(edit self, is_gap: Bool) {
  @since.space = if is_gap or @since.space is :gap { :gap } else { :soft_blank }
  @since.has_pairs = false
}

pub fn Table.end(edit self) { @has_ended = true }

// `is_doubtful` means that the line may have a return that won't be reported.
pub data Verdict { kind: LineKind, is_doubtful: Bool }

// `is_awaited` says that a labeled reference or amount has no value yet. `below` are the lines that
// follow, as they were written.
pub fn Table.add_line(edit self, line: Line, is_awaited: Bool, below: [Str]) -> Verdict {
  kind = @kind_of(line, is_awaited, below)
  is_doubtful = @may_lose_return(line, kind)
  @move_past(line, kind)
  Verdict { kind, is_doubtful }
}

fn Table.kind_of(self, line: Line, is_awaited: Bool, below: [Str]) -> LineKind {
  if line.is_total() { return :total }
  if looks_like_headings(line.cells) and not @is_continued_by(line) {
    // Below `Ref | B-2`, a line such as `Payer | Bob` is more of that notice.
    is_sure = not @since.has_pairs and heads_rows(line.cells, below)
    return if is_sure { :other_headings } else { :headings_or_fields }
  }

  if @is_field_line(line, is_awaited) { return :fields }
  if not @has_shape_of_row(line) { return :prose }
  if @has_ended { return :other_row }
  if @may_split_notice(line) { return :field_or_row }
  :row
}

fn Table.move_past(edit self, line: Line, kind: LineKind) {
  if kind is :other_headings | :headings_or_fields { @has_ended = true }
  if kind is :row { @has_rows = true }
  match kind {
    :total => {}
    :other_headings | :other_row | :row => @since = Since {}
    :headings_or_fields | :fields | :prose | :field_or_row => @since.add_text(line.cells)
  }
}

fn looks_like_headings(cells: [Str]) -> Bool {
  // One cell is a caption, such as `These were paid`.
  if cells.size < 2 { return false }

  // `Note: | see below` is a remark, though `Check: | Paid:` are headings.
  if cells[0].ends_with(":") and not cells[1].ends_with(":") { return false }
  cells.all(cell => could_be_heading(cell))
}

// `Account (last 4)` could be one, but not `B-2`, `That was all.`, `Payer: Bob` or `Fee $5.00`.
fn could_be_heading(cell: Str) -> Bool {
  is_sentence = cell.words().count() > 2 and cell[cell.size - 1] is '.' | '!' | '?'
  is_wording = not has_digit(cell) or (cell[0].is_letter() and cell.has(' '))
  is_wording and not is_sentence and not cell.contains(": ") and not mentions_amount(cell)
}

// Whether a line of words belongs to the table's line above it, and so isn't other headings.
fn Table.is_continued_by(self, line: Line) -> Bool {
  if @since.space is :gap or @since.writing is not :nothing { return false }

  // ` | | Elm St | funds` has the rest of a row's cells, and nothing for the reference or the
  // amount. A cell may have a blank line in it, but then all of the columns are still there.
  if @since.space is :soft_blank { return line.is_full and line.row.is_blank() }
  if line.row.is_blank() { return true }

  // `(ours) | (in dollars)` has the rest of the headings.
  if not @has_rows { return true }

  // `Reason | NSF` is a note on the row.
  line.cells.size == 2 and first_kind(line.cells) is some(:reason)
}

// Tells other headings from the start of a notice, by the next of the lines `below`.
fn heads_rows(cells: [Str], below: [Str]) -> Bool {
  line = below.first_where(written => not is_filler(unquoted(written))) else ""
  next = split_cells(unquoted(line)).filter(cell => not cell.is_empty())

  // `Payer | Bob` above `Ref | B-2` starts a notice.
  if first_kind(next) is not none { return false }

  // So does `Ref | ABC`, unless it's above something like a row, such as `P-7 | Boston`.
  first_kind(cells) is none
    or (next.size > 1 and (has_digit(next[0]) or next.any(cell => mentions_amount(cell))))
}

fn Table.is_field_line(self, line: Line, is_awaited: Bool) -> Bool {
  (first, kind) = (line.cells[0], first_kind(line.cells))

  // Straight below a row, only our own labels make fields, so `Account: | 1234` is the next row.
  if kind is none and not (@has_ended or @since.allows_fields()) { return false }

  has_values = line.has_values()
  is_sure_row = has_values and line.is_sure_row()

  // `Ref | B-2` is a field, but in `Ref: 77 | B-2 | 2.00` that's just what a row's memo says.
  if kind is some(:reference | :amount) {
    return not (is_sure_row and line.is_full and has_label_and_value(first))
  }

  // `Reason code: R01 | B-2 | 2.00` is a row, whatever it starts with or comes below.
  if is_sure_row { return false }

  // `2.00` below `Amount` is that label's value, and no piece of a row.
  if is_awaited { return true }

  // `On 1/5 | Ref: B-2` has a field further along.
  if has_item_label(line.cells) { return true }

  // Here `Account: | 1234` is an unknown field, but `Payer: Bob | B-2` may be a flawed row.
  if is_labeled(first) { return not (has_values and has_label_and_value(first)) }

  // Below `Ref | B-2`, so is `Account | 1234`, though not `C-3 | unknown`.
  @since.has_pairs and not has_digit(first) and not line.has_numbered_reference()
}

fn Table.has_shape_of_row(self, line: Line) -> Bool {
  if line.is_full { return true }

  // A short row has a digit somewhere, which `Company` on a cell's second line doesn't.
  if not has_digit(line.text) { return false }
  if line.cells.size > 1 or line.text.find_in(tabs_and_bars) is not none { return true }

  // Straight below a row, `B-2 unknown` is one that has slipped. Where `Boston MA 02110` could
  // come, a line that isn't divided into cells has to have its amount.
  not @since.allows_prose() or @columns.is_tight_row(line.text)
}

// Whether the line may be part of a labeled notice that has begun above it.
fn Table.may_split_notice(self, line: Line) -> Bool {
  if @since.writing is not :item_fields or line.is_sure_row() { return false }

  // With no blank line, the fields are most likely a note on a row. So `B-2 | unknown` is the next
  // row there, and only `Account | 1234` is in doubt.
  @since.has_notice() or line.could_be_pair()
}

// Whether a line of this kind may have a return that won't be reported.
fn Table.may_lose_return(self, line: Line, kind: LineKind) -> Bool {
  match kind {
    :total => false
    :other_headings | :headings_or_fields => @may_be_unreadable_row(line)
    :fields => @may_be_labeled_row(line)
    :prose => @may_be_broken_row(line)

    // `ABC | $2.00` has an amount, and `B-2 | 200` or `B-2 | 1/5 | 200` may have.
    :other_row => line.is_sure_row() or line.mentions_amount() or line.has_code_and_number()

    // It has half of a row, as `B-2 | unknown` does, or it's a tight row.
    :field_or_row => line.has_numbered_reference()
      or line.has_readable_amount()
      or line.mentions_amount()
      or line.cells.size == 1

    // ` | | $2.00` gives no entry, since its amount is in the wrong column.
    :row =>
      line.is_full and line.row.is_blank() and line.cells.any(cell => is_unmistakable_amount(cell))
  }
}

// Whether what looks like other headings may be a row whose values can't be read.
fn Table.may_be_unreadable_row(self, line: Line) -> Bool {
  // `Reason | Code 2` is a field, and no row is expected past the table's end or inside a notice.
  if first_kind(line.cells) is not none or @has_ended or @since.has_notice() { return false }

  // `Dep 2 | Unknown` may be one anywhere, and `Pending | Unknown` straight below a row.
  has_digit(line.text) or (line.is_full and @since.is_nothing())
}

// Whether a line of fields may be a row all the same.
fn Table.may_be_labeled_row(self, line: Line) -> Bool {
  cells = line.cells

  // `Reason code: R01 B-2 $2.00` is a tight row whose reason comes first.
  tight = cells.join(" ")
  if count_numbers(tight) > 1 and not has_item_label(cells) and @columns.is_tight_row(tight) {
    return true
  }

  // `Ref: B-2 | 2.00` has an amount in its column, with no label that would get it read.
  has_label_and_value(cells[0])
    and not cells[1..].any(cell => is_labeled(cell))
    and line.has_readable_amount()
}

// Whether a line of prose may be a piece of a row.
fn Table.may_be_broken_row(self, line: Line) -> Bool {
  // An HTML row is broken into lines if its cells hold tables, which leaves `2.00` by itself.
  if item.parse_amount(line.text.trim()) is not none and not @since.has_notice() { return true }

  // `Bob $2.00` may be one, unless a gap has set it apart from the table.
  line.mentions_amount() and @since.space is not :gap
}
