// Reads the messages of an mbox file, and the keywords that mark their notices as handled.
import system
import extra/mbox
import ./finding { Finding }
import ./item { Item }
import ./keyword { Status }
import ./mail { Mail }
import ./matching { Notice }
import ./splice { Insertion }

pub type Message {
  pub readonly number: Int,  // counts from 1, in the order of the file
  pub readonly mail: Mail,
  pub readonly is_dismissed: Bool,  // the clerk has dealt with what's unmatched or unreadable in it
  header_start: Size,               // an offset in the file
  is_crlf: Bool,
}

pub fn read(file: [u8]) -> List<Message> {
  var reader = mbox.Reader.new(), chunks = file.chunks(1 << 20), messages = List<Message>()
  reader.max_message_bytes = system.no_limit
  loop {
    start = reader.offset()
    stored = reader.next(() => chunks.next().map(chunk => copy chunk)) else break
    if (start == 0 and stored.is_folder_data()) or stored.bytes.trim().is_empty() { continue }

    header_start = end_of_separator(file, start)
    (mail, is_dismissed) = read_mail(stored)
    messages.push(Message {
      number: messages.size + 1,
      mail,
      is_dismissed,
      header_start,
      is_crlf: file[..header_start].ends_with("\r\n"),
    })
  }

  messages
}

// The first message's separator may come after blank lines.
fn end_of_separator(file: [u8], start: Size) -> Size {
  from = start + (file[start..].find_bytes("From ") else panic("a message has a separator"))
  from
    + (file[from..].find('\n') else panic("a message that isn't empty follows a line ending"))
    + 1
}

// Also returns whether the message has been dismissed.
fn read_mail(stored: mbox.Message) -> (Mail, Bool) {
  // Mail programs write the start of 1970 when they don't know the time.
  stored_at = if stored.received_at == Moment.epoch() { none } else { stored.received_at }
  (bytes, own_keywords) = keyword.strip(stored.bytes)
  var original = mbox.Message { bytes: copy bytes }, keywords = own_keywords
  var found = mail.read(original.bytes, stored_at)

  // Another mail program may have moved our keywords further down the header.
  for moved in original.take_flags().keywords { keywords.add(moved.lower_ascii()) }

  receipt = copy found.receipt
  for edit finding in found.findings {
    if keywords.has(keyword.make(receipt, :handled(finding.notice.item))) { finding.set_handled() }
  }

  keep_older_marks(edit found, keywords)
  (found, keywords.has(keyword.make(receipt, :dismissed)))
}

// Older versions read some notices differently, and marked the item that they read. That still
// holds its deposit, and stands for the notice that's now read under another of its references.
fn keep_older_marks(edit found: Mail, keywords: Set<Text>) {
  marked = replace(edit found.other_readings, [])
    .filter(notice => keywords.has(keyword.make(found.receipt, :handled(notice.item))))
  items = Set.of(marked.map(notice => notice.item))
  found.findings.retain(finding => {
    Notice { item, is_handled, .. } = finding.notice
    is_handled
      or not finding.other_references.any(reference => items.has(Item { ..item, reference }))
  })

  for notice in marked { found.findings.push(Finding.of_older_mark(notice)) }
}

// The keyword gets a new line above the header. `mbox.Message.set_flags` and `mbox.write` won't do,
// because they drop some fields, and rewrite the separator line and the body's quoting.
pub fn Message.mark(self, status: Status) -> Insertion {
  Insertion { at: @header_start, text: keyword.line(keyword.make(@mail.receipt, status), @is_crlf) }
}
