// Reads the messages of an mbox file, and the keywords that mark their notices as handled.
import codec
import sha256
import system
import extra/mbox
import ./finding { Finding }
import ./item { Item }
import ./mail { Mail }
import ./matching { Notice }
import ./splice { Insertion }

const keyword_field = "X-Keywords: "
const keyword_prefix = "return-"

pub type Message {
  pub readonly number: Int,  // counts from 1, in the order of the file
  pub readonly mail: Mail,
  pub readonly is_dismissed: Bool,  // the clerk has dealt with what's unmatched or unreadable in it
  header_start: Size,               // an offset in the file
  line_ending: Text,
}

pub fn read(file: [u8]) -> List<Message> {
  var reader = mbox.Reader.new(), chunks = file.chunks(1 << 20), messages = List<Message>()
  reader.max_message_bytes = system.no_limit
  loop {
    start = reader.offset()
    stored = reader.next(() => chunks.next().map(chunk => copy chunk)) else break
    if (start == 0 and stored.is_folder_data()) or stored.bytes.trim().is_empty() { continue }

    header_start = end_of_separator(file, start)
    (mail, is_dismissed) = read_mail(stored)
    messages.push(Message {
      number: messages.size + 1,
      mail,
      is_dismissed,
      header_start,
      line_ending: if file[..header_start].ends_with("\r\n") { "\r\n" } else { "\n" },
    })
  }

  messages
}

// The first message's separator may come after blank lines.
fn end_of_separator(file: [u8], start: Size) -> Size {
  from = start + (file[start..].find_bytes("From ") else panic("a message has a separator"))
  from
    + (file[from..].find('\n') else panic("a message that isn't empty follows a line ending"))
    + 1
}

// Also returns whether the message has been dismissed.
fn read_mail(stored: mbox.Message) -> (Mail, Bool) {
  // Mail programs write the start of 1970 when they don't know the time.
  stored_at = if stored.received_at == Moment.epoch() { none } else { stored.received_at }
  var keywords = Set<Text>()
  var original = mbox.Message { bytes: strip_marks(stored.bytes, edit keywords) }
  var found = mail.read(original.bytes, stored_at)

  // Another mail program may have moved our keywords further down the header.
  for keyword in original.take_flags().keywords { keywords.add(keyword.lower_ascii()) }

  receipt = copy found.receipt
  for edit finding in found.findings {
    if keywords.has(handled_keyword(receipt, finding.notice.item)) { finding.set_handled() }
  }

  keep_older_marks(edit found, keywords)
  (found, keywords.has(dismissed_keyword(receipt)))
}

// Older versions read some notices differently, and marked the item that they read. That still
// holds its deposit, and stands for the notice that's now read under another of its references.
fn keep_older_marks(edit found: Mail, keywords: Set<Text>) {
  marked = replace(edit found.other_readings, [])
    .filter(notice => keywords.has(handled_keyword(found.receipt, notice.item)))
  items = Set.of(marked.map(notice => notice.item))
  found.findings.retain(finding => {
    Notice { item, is_handled, .. } = finding.notice
    is_handled
      or not finding.other_references.any(reference => items.has(Item { ..item, reference }))
  })

  for notice in marked { found.findings.push(Finding.of_older_mark(notice)) }
}

// Returns the message without the lines that we put above it, and collects their keywords. A
// malformed header could read differently with those lines in place.
fn strip_marks(message: [u8], edit keywords: Set<Text>) -> List<u8> {
  var rest = message
  loop {
    (line, some(after)) = rest.cut('\n') else break
    keyword = line.strip_prefix(keyword_field)?.trim_end().utf8() else break
    if not keyword.starts_with(keyword_prefix) or keyword.has(' ') or keyword.has(',') { break }

    keywords.add(keyword)
    rest = after
  }

  copy rest
}

// A keyword depends on our server's receipt, so that a sender can't hide a notice by marking it in
// advance.
fn make_keyword(kind: Str, receipt: Str, detail: Str) -> Text {
  digest = sha256.sha256("{receipt}\n{detail}")
  "{keyword_prefix}{kind}-{codec.hex(digest[..8])}"
}

// Each notice has its own keyword, since a message may hold others that still match nothing.
fn handled_keyword(receipt: Str, item: Item) -> Text {
  make_keyword("handled", receipt, "{item.reference}\n{item.cents}")
}

fn dismissed_keyword(receipt: Str) -> Text { make_keyword("dismissed", receipt, "") }

// The keyword gets a new line above the header. `mbox.Message.set_flags` and `mbox.write` won't do,
// because they drop some fields, and rewrite the separator line and the body's quoting.
fn Message.mark(self, keyword: Str) -> Insertion {
  Insertion { at: @header_start, text: "{keyword_field}{keyword}{@line_ending}" }
}

pub fn Message.mark_handled(self, item: Item) -> Insertion {
  @mark(handled_keyword(@mail.receipt, item))
}

pub fn Message.mark_dismissed(self) -> Insertion { @mark(dismissed_keyword(@mail.receipt)) }
