// Divides a message's text into lines, and takes the quote marks off them.
import ./line_endings

const quote_marks = ascii_set("> ")

pub data Line {
  text: Str,     // without the marks and spaces that it starts with
  indent: Size,  // the size of those
  marks: Int,    // how many of them are a >
  below: [Str],  // the lines that follow, with their marks
}

pub fn for_each(text: Str, visit: fn(Line)) {
  cleaned = with_plain_spaces(text.trim_prefix("\u{feff}"))
  lines = line_endings.split(cleaned)
  for at, written in lines {
    own = unquoted(written)
    indent = written.size - own.size
    visit(Line { text: own, indent, marks: written[..indent].count(">"), below: lines[at + 1..] })
  }
}

pub fn unquoted(line: Str) -> Str { line.trim_start_chars(quote_marks) }

pub fn with_plain_spaces(text: Str) -> Text { text.replace("\u{a0}", " ") }
