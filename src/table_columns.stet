// The columns of a table of notices, and which of a line's cells are in them.
import ./cells {
  before_next_field, count_numbers, cut_last_label, is_code, is_dollar_figure, looks_like_value,
  parse_label, parse_value, split_cells, tabs_and_bars,
}
import ./entry { Entry, Kind, Label }
import ./item
import ./misreadings
import ./text_lines

pub type Columns {
  labels: List<Label?>,
  headings: List<Span>,
  amount_offset: Int,  // how many columns the amount is to the right of the reference
  has_reasons: Bool,
}

// Returns none unless the line has the headings of a table of notices.
pub fn Columns.of(line: Str, cells: [Str], indent: Int) -> Columns? {
  labels = try parse_headings(cells)
  reference = try labels.find_where(label => label?.kind == Kind.reference)
  amount = try labels.find_where(label => label?.kind == Kind.amount)
  Columns {
    headings: spans_of(cells, line, indent),
    amount_offset: amount - reference,
    has_reasons: labels.any(label => label?.kind == Kind.reason),
    labels,
  }
}

pub fn Columns.size(self) -> Size { @labels.size }

// Returns the label of each column, if these cells are the headings of a table of notices.
fn parse_headings(cells: [Str]) -> List<Label?>? {
  if cells.size < 2 { return none }

  columns = cells.map(cell => parse_label(cell))
  kinds: List<Kind> = columns.filter_map(column => column?.kind)
  if not (kinds.has(:reference) and kinds.has(:amount)) { return none }

  // Labels that are followed by their values are a notice.
  var previous: Kind? = none
  for at, cell in cells {
    if previous is some(:reference | :amount) and looks_like_value(cell) { return none }
    if not cell.is_empty() { previous = columns[at]?.kind }
  }

  columns
}

pub fn has_headings(line: Str) -> Bool {
  parse_headings(split_cells(text_lines.with_plain_spaces(line))) is not none
}

// Where a cell stands on the page, in characters.
data Span { start: Int, end: Int }

// A line that has tabs or bars has no spans, since those show its empty cells.
fn spans_of(cells: [Str], line: Str, indent: Int) -> List<Span> {
  var spans = List<Span>(), rest = line, column = indent
  if line.find_in(tabs_and_bars) is not none { return spans }

  for cell in cells {
    (gap, some(after)) = rest.cut_text(cell) else panic("the cells are from this line")
    start = column + gap.char_count()
    (column, rest) = (start + cell.char_count(), after)
    spans.push(Span { start, end: column })
  }

  spans
}

// Returns the fields that a line gives if it's a row.
pub fn Columns.read_row(self, line: Str, cells: [Str], indent: Int) -> Entry {
  if @labels_above(spans_of(cells, line, indent)) is some(labels) {
    read_cells(labels, cells)
  } else {
    read_cells(@labels, cells)
  }
}

// Gaps don't show which of a short row's cells are empty, but its place under the headings may.
// Returns the label of each cell, if each stands under one heading and is flush with it.
fn Columns.labels_above(self, spans: [Span]) -> List<Label?>? {
  if not (0 < spans.size < @headings.size) { return none }

  var labels = List<Label?>()
  for span in spans {
    at = @headings.partition_point(heading => heading.end <= span.start)
    heading = try @headings.get(at)
    if span.start != heading.start and span.end != heading.end { return none }
    if @headings.get(at + 1) is some(next) and next.start < span.end { return none }
    labels.push(@labels[at])
  }

  labels
}

fn read_cells(labels: [Label?], cells: [Str]) -> Entry {
  var row = Entry {}
  for at, cell in cells {
    if at < labels.size and labels[at] is some(label) and parse_value(cell) is some(value) {
      if label.kind is not :reason and before_next_field(value) is some(start) {
        row.add(label, parse_value(start) else continue)
        row.misread_references.append(misreadings.run_on_references(label, value))
      } else {
        row.add(label, value)
      }
    }
  }

  row
}

// Whether a line has the words of a row, with only a space between its cells. The examples are for
// the headings `Payer  Ref  Amount  Reason`.
pub fn Columns.is_tight_row(self, text: Str) -> Bool {
  // `Note: fee $5.00` is a remark, but a row's own reason may have a label.
  if text.cut_text(": ") is (start, some(_))
      and not (@has_reasons and cut_last_label(" {start}")?.1.kind == Kind.reason) {
    return false
  }

  words = text.words().list()
  is_sentence = text.trim().ends_with(".")

  // A second number may be a reference, but not in `Total of 2 items $5.00`.
  has_reference =
    count_numbers(text) > 1 and (not text.starts_with("Total") or words.any(word => is_code(word)))
  for at, word in words {
    if is_dollar_figure(word) {
      // In `Bob ABC $2.00`, the amount is in its place.
      if at < @labels.size and @labels[at]?.kind == Kind.amount { return true }

      // In `Bob Smith B-2 $2.00`, a cell of two words has moved it.
      if has_reference and not is_sentence { return true }
    } else if item.parse_amount(word) is not none and not is_sentence {
      // In `Bob Smith B-2 200`, a bare number is as far from a code as the headings say.
      if words.get(at - @amount_offset) is some(other) and is_code(other) { return true }
    }
  }

  false
}
