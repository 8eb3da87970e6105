// Reads stamps, in a header or in the middle of a body.
//
// A stamp is a Received field with a time, from any mail server. Only the first in a message's own
// header is our server's, and mail_header.stet takes two things from that one:
// - Its time is when the message came. Such an arrival has the source `our_stamp`.
// - Its text is the message's `delivery_id`, which ties a mark to that message.
//
// A stamp in a body shows that another message starts there, as added_mail.stet explains.
import zone

pub fn time_of(value: Str) -> Moment? {
  (try zone.parse_email_date((try value.cut_last(';').1).trim())).moment()
}

// A file that's added to a mailbox may start with a byte order mark.
fn value_of(line: [u8]) -> [u8]? {
  field = line.strip_prefix("\u{feff}") else line
  if field.first_items(name.size).equals_no_case_ascii(name) { field[name.size..] } else { none }
}

const name = "Received:"

// Returns the field's time, if these are the lines of one that a mail server wrote.
pub fn parse(lines: [u8]) -> Moment? { time_of(unfolded(try value_of(lines))) }

fn unfolded(lines: [u8]) -> Text { lines.utf8_lossy().words().list().join(" ") }

pub data Stamp { start: Size, end: Size, time: Moment }

// Finds each such field that starts a line. Its end is that of its last line, before the LF.
pub fn find(text: [u8]) -> List<Stamp> {
  var stamps = List<Stamp>(), start = 0
  while start < text.size {
    line_end = end_of_line(text, start)
    if value_of(text[start..line_end]) is not none {
      var end = line_end
      while text.get(end + 1) is some(' ' | '\t') { end = end_of_line(text, end + 1) }

      // What's indented below it may be a notice, and not the rest of the field.
      if parse(text[start..line_end]) is some(time) {
        stamps.push(Stamp { start, end: line_end, time })
      } else if parse(text[start..end]) is some(time) {
        stamps.push(Stamp { start, end, time })
      }
    }

    start = line_end + 1
  }

  stamps
}

fn end_of_line(text: [u8], start: Size) -> Size { start + text[start..].find_or_end('\n') }

// Puts each such field on one line, with `line_break` on both sides.
pub fn unfold(take text: Text, line_break: Str) -> Text {
  stamps = find(text)
  if stamps.is_empty() { return text }

  var result = "", done = 0
  for stamp in stamps {
    field = unfolded(text[stamp.start..stamp.end])
    result.add("{text[done..stamp.start]}{line_break}{field}{line_break}")
    done = stamp.end
  }

  result + text[done..]
}
