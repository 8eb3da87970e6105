// Finds return notices in plain text, by the labels on their fields or above their columns.
import csv
import ./cells {
  before_next_field, block_start, cut_last_label, headings_start, is_filler, is_second_value,
  is_sign, looks_like_value, parse_label, parse_value, soft_blank_line, split_cells,
}
import ./dividers { Dividers, Place }
import ./entry { Entry, Field, Label }
import ./grouping { Grouping, Labeled }
import ./item { Item }
import ./misreadings
import ./table_text { Table, Verdict }
import ./text_lines

pub data Reading {
  entries: List<Entry> = [],
  has_unread_table: Bool = false,
  misread_items: List<Item> = [],  // only for misreadings.stet
  stamps: List<Moment> = [],       // the times of those that aren't quoted, for added_mail.stet
}

type Collector {
  reading: Reading = Reading {},
  table: Table? = none,
  grouping: Grouping = Grouping.new(),
  awaited: Labeled? = none,    // a label whose value is yet to come
  is_in_remark: Bool = false,  // that label is in a cell that doesn't start with one of ours
  last_field: Field? = none,   // the one that the last cell ended with, in this line
  quote_depth: Int = 0,        // that of the line that's being read

  // Whether a blank line, or the start of an HTML paragraph, has come since the last label.
  is_new_paragraph: Bool = true,
  is_new_block: Bool = false,
}

// Ends the wait for the last label's value, and starts one for `next` if that's a label.
fn Collector.await_value(edit self, next: Label?, is_after_blank: Bool = false) {
  if @awaited.take() is some(left_empty) {
    // A sentence such as `Note: it's for this reason:` only leads in to the next paragraph.
    is_lead_in = @is_in_remark and @is_new_paragraph and left_empty.starts_paragraph
    if not is_lead_in { @grouping.add(left_empty) }
  }

  @last_field = none
  label = next else return
  @awaited = Labeled {
    label,
    quote_depth: @quote_depth,
    is_after_blank,
    starts_paragraph: replace(edit @is_new_paragraph, false),
    starts_block: replace(edit @is_new_block, false),
  }
}

fn Collector.awaits_item(self) -> Bool { @awaited?.label.kind is some(:reference | :amount) }

// `in_full` is `written` with any label that follows it, and that label's colon. A field is quoted
// only if its value is, since a reply may fill in a quoted form.
fn Collector.add_value(edit self, written: Str, in_full: Str) {
  value = parse_value(written) else return
  start = if @awaits_item() { before_next_field(in_full) } else { none }
  awaited = @awaited.take() else return
  field = Labeled { ..awaited, quote_depth: @quote_depth }
  if start is some(own) {
    @grouping.add(Labeled {
      ..field,
      value: parse_value(own.trim_chars(ascii_set(" :,;"))),
      misread_references: misreadings.run_on_references(field.label, value),
    })
  } else {
    @last_field = Field { label: field.label, value }
    @grouping.add(Labeled { ..field, value })
  }
}

fn Collector.add_cell(edit self, cell: Str, is_after_blank: Bool) {
  pieces = cell.split(':').list()
  label = parse_label(pieces[0])

  // Between two colons may be one field's value and the next one's label.
  cuts = List.filled_by(pieces.size, at => {
    if 0 < at < pieces.size - 1 { cut_last_label(pieces[at]) } else { none }
  })

  has_unknown_label = cell.contains(": ") or cell.ends_with(":")
  if label is none and cuts.all(cut => cut is none) and not has_unknown_label {
    if @last_field.take() is some(field) and is_second_value(field, cell) {
      @reading.has_unread_table = true
    }

    return @add_value(cell, cell)
  }

  // A value may have wrapped onto the next line, or be in the next cell, with more fields after it.
  if label is none
      and @awaits_item()
      and not @is_new_paragraph
      and before_next_field(cell) is some(wrapped)
      and looks_like_value(wrapped)
      and not wrapped.has(':') {
    @add_value(wrapped, wrapped)
    return @add_cell(cell[wrapped.size + 1..].trim(), is_after_blank: false)
  }

  // A value runs up to the next label, so any other colon is part of it.
  @await_value(label, is_after_blank)
  @is_in_remark = label is none
  var value = List<Str>(), start = pieces[0].size + 1, end = start
  for at in 1..pieces.size {
    value.push(cuts[at]?.0 else pieces[at])
    end += pieces[at].size + 1
    if cuts[at] is none and at + 1 < pieces.size { continue }

    @add_value(value.join(":").trim_chars(ascii_set(" :")), cell[start..].first_bytes(end - start))
    value.clear()
    start = end
    if cuts[at] is some((_, next)) { @await_value(next) }
  }
}

// `below` are the lines that follow, as they were written.
fn Collector.add_line(edit self, line: Str, indent: Int, is_after_blank: Bool, below: [Str]) {
  if edit @table is some(table) and (is_after_blank or line.is_blank()) {
    table.add_blank_line(is_gap: line.is_blank())
  }

  if is_filler(line) { return }

  cells = split_cells(line)
  if cells.all(cell => cell.is_empty()) { return }
  if Table.start(line, cells, indent) is some(table) {
    @grouping.divide()
    @table = table
    return
  }

  is_awaited = @awaits_item()
  if edit @table is some(table) {
    table_line = table.line(line, cells, indent)
    Verdict { kind, is_doubtful } = table.add_line(table_line, is_awaited, below)
    if is_doubtful { @reading.has_unread_table = true }
    misreadings.add_as_row(edit @reading.misread_items, table_line, kind)
    match kind {
      :row => {
        @grouping.add_entry(Entry { ..table_line.into_notice(), quote_depth: @quote_depth })
        @awaited = none
        return
      }
      :total | :other_headings | :other_row => return
      :headings_or_fields | :fields | :prose | :field_or_row => {}
    }
  }

  @last_field = none
  for at, cell in cells.filter(each_cell => not each_cell.is_empty()) {
    @add_cell(cell, is_after_blank and at == 0)
  }
}

// Rewrites a CSV file with tabs between its cells, which is a layout that `read` knows.
pub fn from_csv(text: Str) -> Text {
  var reader = csv.reader_with_blank_lines(text.trim_prefix("\u{feff}"), csv.guess_separator(text))
  var lines = ""
  while reader.next() {
    cells = reader.row.map(cell => cell.replace("|", " ").words().list().join(" "))
    line = cells.join("\t")
    lines.add("{if line.is_empty() { soft_blank_line } else { line }}\n")
  }

  lines
}

pub fn read(text: Str, place: Place = :file) -> Reading {
  var collector = Collector {}, dividers = Dividers.new(place), is_after_blank = false
  text_lines.for_each(text, line => {
    if line.text == soft_blank_line { is_after_blank = true }
    if line.text == block_start { collector.is_new_block = true }
    if line.text == headings_start and edit collector.table is some(table) { table.end() }
    if is_sign(line.text) { return }

    dividers.add_line(line.text, line.marks)
    collector.quote_depth = dividers.count + line.marks
    if is_after_blank { collector.is_new_paragraph = true }
    collector.add_line(line.text, line.indent, is_after_blank, line.below)
    is_after_blank = line.text.is_blank()
  })

  collector.await_value(none)
  var reading = Reading {
    ..collector.reading,
    entries: collector.grouping.finish(),
    stamps: dividers.stamps,
  }

  misreadings.add_items(edit reading.misread_items, reading.entries)
  reading
}
