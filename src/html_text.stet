// Turns HTML mail into the plain text that notice_text reads. A table's row becomes a line with
// tabs between its cells, and a blockquote's lines get > marks.
import html
import ./cells { block_start, headings_start, soft_blank_line }
import ./table_columns

// A line that's quoted more deeply gets no more marks, so that nesting can't blow up the text.
const max_marks = 20

// For the same reason, a row with more cells isn't laid out side by side.
const max_cells = 50

type Break = new_line | new_paragraph | blank_line  // from the weakest to the strongest

type Writer {
  text: Text = "",
  line: Text = "",
  quote_depth: Size = 0,
  is_first_cell: Bool = true,
  is_new_table: Bool = false,       // it has no cell yet
  is_under_headings: Bool = false,  // here a break in a cell stays in `line` until the row ends
  paragraph_lines: Size = 0,

  // Outlook wraps each cell's text in a paragraph, which mustn't break the row. So a break counts
  // only when there's text on both sides of it in the same cell.
  cell_has_text: Bool = false,
  wanted_break: Break? = none,
  is_preformatted: Bool = false,
  is_hidden: Bool = false,
}

// Lays a row out as a browser does: the first line of each cell, then the second, and so on.
fn side_by_side(row: Str) -> List<Text> {
  cells = row.split('\t').map(cell => cell.split('\n').list())
  if cells.size > max_cells { return row.split('\n').map(line => copy line) }

  height = cells.map(lines => lines.size).max() else panic("a row has a cell")
  List.filled_by(height, at => cells.map(lines => lines.get(at) else "").join("\t"))
}

fn Writer.end_line(edit self) {
  for line in side_by_side(replace(edit @line, "")) {
    if not line.is_blank() {
      @text.add("{"> ".repeat(min(@quote_depth, max_marks))}{line}\n")
      if line.has('\t') and table_columns.has_headings(line) { @is_under_headings = true }
    } else if not line.is_empty() {
      @add_blank_line()
    }
  }

  @cell_has_text = false
  @wanted_break = none
}

fn Writer.add_break(edit self, wanted: Break) {
  if @is_under_headings {
    @line.add(if wanted is :blank_line { "\n \n" } else { "\n" })
    @wanted_break = none
  } else {
    @end_line()
    match wanted {
      :new_line => {}
      :new_paragraph => @text.add("{block_start}\n")
      :blank_line => @add_blank_line()
    }
  }
}

fn Writer.add_blank_line(edit self) { @text.add("{soft_blank_line}\n") }

fn Writer.want_break(edit self, wanted: Break) {
  is_weaker = @wanted_break is some(earlier) and Int(wanted) < Int(earlier)
  if @cell_has_text and not is_weaker { @wanted_break = wanted }
}

// Many programs write each line as a paragraph, so only a longer one has a blank line after it.
fn Writer.end_paragraph(edit self) -> Break {
  if replace(edit @paragraph_lines, 0) > 1 { :blank_line } else { :new_paragraph }
}

fn Writer.add_tag(edit self, name: Str, is_start: Bool) {
  match name {
    "td" | "th" => if is_start {
      if replace(edit @is_new_table, false) and name == "th" { @text.add("{headings_start}\n") }
      if @line.ends_with(" ") { _ = @line.pop() }
      if not @is_first_cell { @line.push('\t') }
      (@is_first_cell, @cell_has_text, @wanted_break) = (false, false, none)
    }
    "tr" | "table" => {
      @end_line()
      @is_first_cell = true
      if name == "table" {
        @text.push('\n')
        (@is_under_headings, @is_new_table) = (false, is_start)
      }
    }
    "blockquote" => {
      @end_line()
      if is_start { @quote_depth += 1 } else if @quote_depth > 0 { @quote_depth -= 1 }
    }
    "pre" => {
      @end_line()
      if @end_paragraph() is :blank_line { @add_blank_line() }
      @is_preformatted = is_start
    }
    "script" | "style" | "title" => @is_hidden = is_start
    "br" => @want_break(if @wanted_break is none { :new_line } else { :blank_line })
    "p" => {
      wanted = @end_paragraph()
      @want_break(wanted)
    }
    "div" | "li" | "dt" | "dd" | "hr" | "h1" | "h2" | "h3" | "h4" | "h5" | "h6" =>
      @want_break(:new_line)
    else => {}
  }
}

fn Writer.add_text(edit self, text: Str) {
  if @is_hidden { return }
  for char in text.chars {
    if @is_preformatted and char == '\n' {
      if @line.is_empty() { @add_blank_line() }
      @end_line()
    } else if char is ' ' | '\t' | '\r' | '\n' and not @is_preformatted {
      if @cell_has_text and not @line.ends_with(" ") { @line.push(' ') }
    } else {
      if @wanted_break is some(wanted) { @add_break(wanted) }
      if @line.is_empty() or @line.ends_with("\n") { @paragraph_lines += 1 }
      @line.push_char(char)
      @cell_has_text = true
    }
  }
}

pub fn to_text(source: Str) -> Text {
  var writer = Writer {}
  for token in html.tokenizer(source) {
    match token {
      :start(tag) => writer.add_tag(tag.name, is_start: true)
      :end(name) => writer.add_tag(name, is_start: false)
      :text(text) => writer.add_text(text)
      :comment(_) => {}
    }
  }

  writer.end_line()
  writer.text
}

expect to_text("<style>p \{}</style><p><b>Ref:</b>\n  A&amp;B<br>Amount: $<i>5</i></p>")
  == "Ref: A&B\nAmount: $5\n"

expect to_text("<table><tr><td><p>A</p></td>\n<td></td><td><p>5</p></td><tr><td>B<br>C</table>")
  == "\nA\t\t5\nB\nC\n\n"

expect to_text("A<blockquote>B<blockquote>C</blockquote></blockquote></blockquote>D")
  == "A\n> B\n> > C\nD\n"

expect to_text("<pre>A  5\nB  6</pre>") == "A  5\nB  6\n{soft_blank_line}\n"

expect to_text("<tr><td>Ref<td>Amount<tr><td>A<br>B<td>1<br>2<br>3</table>C<td>D<br>E")
  == "Ref\tAmount\nA\t1\nB\t2\n\t3\n\nCD\nE\n"
