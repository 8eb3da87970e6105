// Reads the messages of an mbox file, and the keywords that mark their notices as handled.
import system
import extra/mbox
import ./finding { Finding }
import ./item { Item }
import ./keyword { Status }
import ./mail { Mail }
import ./matching { Notice }
import ./splice { Insertion }

pub type Message {
  pub readonly number: Int,  // counts from 1, in the order of the file
  pub readonly mail: Mail,
  pub readonly is_dismissed: Bool,  // the clerk has dealt with what's unmatched or unreadable in it
  start: ProofOnly<Size>,           // the offset in the file at which the mbox reader found it
  header_start: Size,
}

pub type Mailbox { pub readonly file: [u8], pub readonly messages: List<Message> }
  claim every at, message in @messages { message.number == at + 1 }
  claim every message in @messages { ends_separator(@file, message.start, message.header_start) }

// What a run records about the message with this number.
pub data Mark { message: Int, status: Status }

// The marks would change how the message that starts on this line of the file is read.
pub data Disturbed { line: Int }

Disturbed is Shown {
  fn text(self) -> LogLine {
    "the message at line {@line} would read differently; check its Content-Length field"
  }
}

// Whether `end` is just after the first line from `start` on that has "From ", as a separator does.
spec fn ends_separator(file: [u8], start: Int, end: Int) -> Bool {
  0 <= start < end <= file.size
    and file[start..].find_bytes("From ") is some(skipped)
    and start + skipped < end
    and file[end - 1] == '\n'
    and every at in start + skipped..end - 1 { file[at] != '\n' }
}

// Divides a file into its messages, as they're stored.
type Splitter { reader: mbox.Reader, unread: [u8] }

fn Splitter.new(file: [u8]) -> Splitter {
  var reader = mbox.Reader.new()
  reader.max_message_bytes = system.no_limit
  Splitter { reader, unread: file }
}

fn Splitter.next(edit self) -> mbox.Message? {
  @reader.next(() => {
    chunk = @unread.first_items(1 << 20)
    @unread = @unread[chunk.size..]
    if chunk.is_empty() { none } else { copy chunk }
  })
}

pub fn read(file: [u8]) -> Mailbox {
  claim if succeeds { result.file == file }

  var splitter = Splitter.new(file), messages = List<Message>()
  loop {
    start = splitter.reader.offset()
    stored = splitter.next() else break
    if (start == 0 and stored.is_folder_data()) or stored.bytes.trim().is_empty() { continue }

    header_start = end_of_separator(file, start)
    (mail, is_dismissed) = read_mail(stored)
    messages.push(Message {
      number: messages.size + 1,
      mail,
      is_dismissed,
      start: proof_only(start),
      header_start,
    })
  }

  Mailbox { file, messages }
}

// The first message's separator may come after blank lines.
fn end_of_separator(file: [u8], start: Size) -> Size {
  claim ends_separator(file, start, result)

  from = start + (file[start..].find_bytes("From ") else panic("a message has a separator"))
  from
    + (file[from..].find('\n') else panic("a message that isn't empty follows a line ending"))
    + 1
}

// Also returns whether the message has been dismissed.
fn read_mail(stored: mbox.Message) -> (Mail, Bool) {
  // Mail programs write the start of 1970 when they don't know the time.
  stored_at = if stored.received_at == Moment.epoch() { none } else { stored.received_at }
  (bytes, own_keywords) = keyword.strip(stored.bytes)
  var original = mbox.Message { bytes: copy bytes }, keywords = own_keywords
  var found = mail.read(original.bytes, stored_at)

  // Another mail program may have moved our keywords further down the header.
  for moved in original.take_flags().keywords { keywords.add(moved.lower_ascii()) }

  if keywords.is_empty() { return (Mail { ..found, other_readings: [] }, false) }

  receipt = copy found.receipt
  for edit finding in found.findings {
    if keywords.has(keyword.make(receipt, :handled(finding.notice.item))) { finding.set_handled() }
  }

  keep_older_marks(edit found, keywords)
  (found, keywords.has(keyword.make(receipt, :dismissed)))
}

// Older versions read some notices differently, and marked the item that they read. That still
// holds its deposit, and stands for the notice that's now read under another of its references.
fn keep_older_marks(edit found: Mail, keywords: Set<Text>) {
  marked = replace(edit found.other_readings, [])
    .filter(notice => keywords.has(keyword.make(found.receipt, :handled(notice.item))))
  items = Set.of(marked.map(notice => notice.item))
  found.findings.retain(finding => {
    Notice { item, is_handled, .. } = finding.notice
    is_handled
      or not finding.other_references.any(reference => items.has(Item { ..item, reference }))
  })

  for notice in marked { found.findings.push(Finding.of_older_mark(notice)) }
}

// `mbox.Message.set_flags` and `mbox.write` won't do, because they drop some fields, and rewrite
// the separator line and the body's quoting.
pub fn Mailbox.insertions(self, marks: [Mark]) -> List<Insertion> {
  require every mark in marks { 1 <= mark.message <= @messages.size }

  // Each mark adds one line, with its keyword, straight after its own message's separator line.
  claim result.size == marks.size
  claim every at, mark in marks {
    message = @messages[mark.message - 1]
    word = keyword.make(message.mail.receipt, mark.status)
    ends_separator(@file, message.start, result[at].at)
      and result[at].text == keyword.line_of(word, @file[..result[at].at].ends_with("\r\n"))
  }

  marks.map(mark => {
    message = @messages[mark.message - 1]
    word = keyword.make(message.mail.receipt, mark.status)
    is_crlf = @file[..message.header_start].ends_with("\r\n")
    Insertion { at: message.header_start, text: keyword.line(word, is_crlf) }
  })
}

// The insertions have to be in the messages' order.
pub fn add_marks(file: [u8], insertions: [Insertion]) -> List<u8> {
  // Apart from the marks' lines, the result is the file byte for byte.
  claim if succeeds { splice.undo(result, insertions) == file }

  // This much is checked on every call: the mbox reader finds the same messages in it.
  claim if succeeds { find_disturbed(file, result, insertions) is none }

  marked = splice.insert(file, insertions)
  if find_disturbed(file, marked, insertions) is some(start) {
    fail Disturbed { line: file[..start].count(byte => byte == '\n') + 1 }
  }

  marked
}

// Returns the offset in `file` of the first message that isn't read from `marked` as it was, with
// just its own marks on top. A wrong Content-Length can come to fit once later messages have grown,
// and the next run would then take them for part of this one, and match their notices again.
fn find_disturbed(file: [u8], marked: [u8], insertions: [Insertion]) -> Size? {
  var original = Splitter.new(file), changed = Splitter.new(marked), remaining = insertions
  loop {
    start = original.reader.offset()
    was = original.next() catch _ { return start }
    now = changed.next() catch _ { return start }
    if was is none and now is none { return none }
    (some(expected), some(found)) = (was, now) else return start

    var rest = found.bytes[..]
    while remaining.first() is some(insertion) and insertion.at <= original.reader.offset() {
      rest = rest.strip_prefix(insertion.text) else return start
      remaining = remaining[1..]
    }

    if rest != expected.bytes or found.received_at != expected.received_at { return start }
  }
}
