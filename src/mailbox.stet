// Reads the messages of an mbox file, and the keywords that mark their notices as handled.
import system
import zone { Zone }
import extra/mbox
import ./finding { Finding }
import ./item { Item }
import ./keyword { Status }
import ./mail { Mail }
import ./matching { Arrival, Notice }
import ./misreadings
import ./stored_time
import ./splice { Insertion }

pub type Message {
  pub readonly number: Int,  // counts from 1, in the order of the file
  pub readonly mail: Mail,
  pub readonly is_dismissed: Bool,  // the clerk has dealt with what's unmatched or unreadable in it
  pub readonly has_wrong_length: Bool,  // its Content-Length takes in a separator line
  pub readonly may_hide_mail: Bool,  // it has that, or a later message's stamp
  held: List<Finding>,  // if so, the notices in it that an earlier run handled
  stored: ProofOnly<mbox.Message>,  // what the mbox reader returned
  stored_by: ProofOnly<Arrival>,  // what the separator line shows
  start: ProofOnly<Size>,  // the offset in the file at which it found that
  header_start: Size,
}
  claim read_mail(@stored, @stored_by) returns _
    and identical((@mail, @is_dismissed), read_mail(@stored, @stored_by))
  claim @stored_by.source is not :our_stamp
  claim @may_hide_mail == (@has_wrong_length or @mail.has_later_stamp)
  claim every finding in @held { finding.notice.is_handled }
  claim every finding in @mail.findings {
    if @may_hide_mail and finding.notice.is_handled {
      any kept in @held { kept.notice == finding.notice }
    }
  }

// Returns the notices to set against the deposits. In a message that may hide others, we can't tell
// when a new one came.
pub fn Message.findings(self) -> [Finding] {
  claim if @may_hide_mail {
    every finding in result { finding.notice.is_handled }
  } else {
    identical(result, @mail.findings[..])
  }

  claim every finding in @mail.findings {
    if finding.notice.is_handled {
      any kept in result { kept.notice == finding.notice }
    }
  }

  if @may_hide_mail { @held } else { @mail.findings }
}

pub type Mailbox { pub readonly file: [u8], pub readonly messages: List<Message> }
  claim every at, message in @messages { message.number == at + 1 }
  claim every message in @messages { ends_separator(@file, message.start, message.header_start) }

// What a run records about the message with this number.
pub data Mark { message: Int, status: Status }

// The marks would change how the message that starts on this line of the file is read.
pub data Disturbed { line: Int }

Disturbed is Shown {
  fn text(self) -> LogLine {
    "the message at line {@line} would read differently; check its Content-Length field"
  }
}

// Whether `end` is just after the first line from `start` on that has "From ", as a separator does.
spec fn ends_separator(file: [u8], start: Int, end: Int) -> Bool {
  0 <= start < end <= file.size
    and file[start..].find_bytes("From ") is some(skipped)
    and start + skipped < end
    and file[end - 1] == '\n'
    and every at in start + skipped..end - 1 { file[at] != '\n' }
}

// Divides a file into its messages, as they're stored.
type Splitter { reader: mbox.Reader, file: [u8], unread: [u8] }

fn Splitter.new(file: [u8], trusts_content_length: Bool = true) -> Splitter {
  var reader = mbox.Reader.new()
  reader.max_message_bytes = system.no_limit
  reader.trusts_content_length = trusts_content_length
  Splitter { reader, file, unread: file }
}

fn Splitter.next(edit self) -> mbox.Message? {
  @reader.next(() => {
    chunk = @unread.first_items(1 << 20)
    @unread = @unread[chunk.size..]
    if chunk.is_empty() { none } else { copy chunk }
  })
}

// A message that isn't empty, and its place in the bytes that were divided.
data Delivery {
  stored: mbox.Message,
  stored_by: Arrival,  // what its separator line shows
  start: Size,
  header_start: Size,
  end: Size,
}

fn Splitter.next_delivery(edit self, bank_zone: Zone) -> Delivery? {
  claim @file == old @file
  claim if succeeds and result is some(found) {
    ends_separator(@file, found.start, found.header_start)
      and found.stored_by.source is not :our_stamp
  }

  loop {
    start = @reader.offset()
    stored = try @next()
    if stored.bytes.trim().is_empty() { continue }

    header_start = end_of_separator(@file, start)
    stored_by = stored_time.arrival(@file[start..header_start], stored.received_at, bank_zone)
    return Delivery { stored, stored_by, start, header_start, end: @reader.offset() }
  }
}

pub fn read(file: [u8], bank_zone: Zone) -> Mailbox {
  claim if succeeds { result.file == file }

  var splitter = Splitter.new(file), messages = List<Message>()
  loop {
    Delivery { stored, stored_by, start, header_start, end } =
      splitter.next_delivery(bank_zone) else break
    (mail, is_dismissed) = read_mail(stored, stored_by)
    extent = file[start..end]
    has_wrong_length = has_two_separators(extent)
    may_hide_mail = has_wrong_length or mail.has_later_stamp
    if start == 0 and is_folder_data(stored, mail) and not may_hide_mail { continue }

    held: List<Finding> = if may_hide_mail { handled_within(extent, mail, bank_zone) } else { [] }
    messages.push(Message {
      number: messages.size + 1,
      mail,
      is_dismissed,
      has_wrong_length,
      may_hide_mail,
      held,
      stored: proof_only(stored),
      stored_by: proof_only(stored_by),
      start: proof_only(start),
      header_start,
    })
  }

  Mailbox { file, messages }
}

// The mbox library goes by one field, which any sender can write.
fn is_folder_data(stored: mbox.Message, mail: Mail) -> Bool {
  stored.is_folder_data()
    and mail.subject.contains("FOLDER INTERNAL DATA")
    and mail.findings.is_empty()
}

// `extent` is one message's part of the file, with its separator.
fn has_two_separators(extent: [u8]) -> Bool {
  if not extent.contains("\nFrom ") { return false }

  var splitter = Splitter.new(extent, trusts_content_length: false)
  _ = splitter.next()
  splitter.next() is not none
}

// `whole` was read from `extent`. A length can come to fit when mail is added, and then takes in
// messages that have marks of their own. So may mail that's added with no separator.
fn handled_within(extent: [u8], whole: Mail, bank_zone: Zone) -> List<Finding> {
  claim if succeeds {
    every finding in result { finding.notice.is_handled }
  }

  claim if succeeds {
    every finding in whole.findings {
      if finding.notice.is_handled {
        any kept in result { kept.notice == finding.notice }
      }
    }
  }

  var handled = whole.findings.filter(finding => finding.notice.is_handled)
  var items = Set.of(handled.map(finding => finding.notice.item))
  var splitter = Splitter.new(extent, trusts_content_length: false)
  loop {
    Delivery { stored, stored_by, .. } = splitter.next_delivery(bank_zone) else break
    var findings = read_mail(stored, stored_by).0.findings
    for bytes in keyword.marked_within(stored.bytes) {
      findings.extend(read_mail(mbox.Message { bytes }, stored_by.of_copy()).0.findings)
    }

    for finding in findings {
      if finding.notice.is_handled and not items.has(finding.notice.item) {
        items.add(finding.notice.item)
        handled.push(finding)
      }
    }
  }

  handled
}

// The first message's separator may come after blank lines.
fn end_of_separator(file: [u8], start: Size) -> Size {
  claim ends_separator(file, start, result)

  from = start + (file[start..].find_bytes("From ") else panic("a message has a separator"))
  from
    + (file[from..].find('\n') else panic("a message that isn't empty follows a line ending"))
    + 1
}

spec fn has_mark_of(stored: mbox.Message, delivery_id: Str, item: Item) -> Bool {
  keyword.has_mark(stored.bytes, keyword.word_for(delivery_id, :handled(item)))
}

// Also returns whether the message has been dismissed.
fn read_mail(stored: mbox.Message, stored_by: Arrival) -> (Mail, Bool) {
  // The lines on top decide nothing but which notices are handled.
  spec as_sent = read_unmarked(keyword.without_marks(stored.bytes), stored.received_at, stored_by)
  spec original = as_sent.0
  claim result.0.delivery_id == original.delivery_id
  claim every finding in result.0.findings {
    if not finding.notice.is_handled {
      (any source in original.findings { source.notice == finding.notice })
        and not has_mark_of(stored, original.delivery_id, finding.notice.item)
    }
  }

  claim every source in original.findings {
    if has_mark_of(stored, original.delivery_id, source.notice.item) {
      any finding in result.0.findings {
        finding.notice == Notice { ..source.notice, is_handled: true }
      }
    }
  }

  // A notice is never skipped unless its own keyword is on top of its message, or in the header.
  claim every finding in result.0.findings {
    word = keyword.word_for(original.delivery_id, :handled(finding.notice.item))
    if finding.notice.is_handled { keyword.has_mark(stored.bytes, word) or as_sent.1.has(word) }
  }

  // A message is dismissed exactly when it holds that keyword, and its problems are all kept.
  spec dismissal = keyword.word_for(original.delivery_id, :dismissed)
  claim result.1 == (keyword.has_mark(stored.bytes, dismissal) or as_sent.1.has(dismissal))
  claim result.0.problems == original.problems

  // No notice is dropped, unless the message has a misreading's mark.
  claim every source in original.findings {
    (any finding in result.0.findings { finding.notice.item == source.notice.item })
      or any misread in original.misread_notices {
        word = keyword.word_for(original.delivery_id, :handled(misread.item))
        keyword.has_mark(stored.bytes, word) or as_sent.1.has(word)
      }
  }

  (bytes, own_keywords) = keyword.strip(stored.bytes)
  (unmarked, moved_keywords) = read_unmarked(bytes, stored.received_at, stored_by)
  var found = unmarked, keywords = own_keywords
  keywords.extend(moved_keywords)
  prove every item: Item {
    if has_mark_of(stored, original.delivery_id, item) {
      keyword.marks_item(keywords, original.delivery_id, item)
    }
  }

  apply_marks(edit found, keywords)

  prove every source in original.findings {
    if keyword.marks_item(keywords, original.delivery_id, source.notice.item) {
      any finding in found.findings {
        finding.notice == Notice { ..source.notice, is_handled: true }
      }
    }
  }

  misreadings.keep_marks(edit found, keywords)
  is_dismissed = keyword.is_among(keywords, found.delivery_id, :dismissed)
  (found, is_dismissed)
}

// Also returns the header's keywords, since another mail program may have moved ours down there.
fn read_unmarked(bytes: [u8], received_at: Moment?, stored_by: Arrival) -> (Mail, List<Text>) {
  claim every finding in result.0.findings { not finding.notice.is_handled }

  found = mail.read(bytes, stored_time.known(received_at), stored_by)
  var message = mbox.Message { bytes: copy bytes }
  (found, message.take_flags().keywords.map(word => word.lower_ascii()))
}

fn apply_marks(edit found: Mail, keywords: Set<Text>) {
  claim identical(found, Mail { ..old found, findings: found.findings })
  claim found.findings.size == old found.findings.size
  claim every at, source in old found.findings {
    is_handled = source.notice.is_handled
      or keyword.marks_item(keywords, found.delivery_id, source.notice.item)
    found.findings[at].notice == Notice { ..source.notice, is_handled }
  }

  for edit finding in found.findings {
    if keyword.is_among(keywords, found.delivery_id, :handled(finding.notice.item)) {
      finding.set_handled()
    }
  }
}

// `mbox.Message.set_flags` and `mbox.write` won't do, because they drop some fields, and rewrite
// the separator line and the body's quoting.
pub fn Mailbox.insertions(self, marks: [Mark]) -> List<Insertion> {
  require every mark in marks { 1 <= mark.message <= @messages.size }

  // Each mark adds one line, with its keyword, straight after its own message's separator line.
  claim result.size == marks.size
  claim every at, mark in marks {
    message = @messages[mark.message - 1]
    word = keyword.word_for(message.mail.delivery_id, mark.status)
    ends_separator(@file, message.start, result[at].at)
      and result[at].text == keyword.line_of(word, @file[..result[at].at].ends_with("\r\n"))
  }

  marks.map(mark => {
    message = @messages[mark.message - 1]
    word = keyword.make(message.mail.delivery_id, mark.status)
    is_crlf = @file[..message.header_start].ends_with("\r\n")
    Insertion { at: message.header_start, text: keyword.line(word, is_crlf) }
  })
}

pub fn add_marks(file: [u8], insertions: [Insertion]) -> List<u8> {
  require splice.are_in_order(insertions, file.size)

  // Apart from the marks' lines, the result is the file byte for byte.
  claim if succeeds { splice.undo(result, insertions) == file }

  // This much is checked on every call: the mbox reader finds the same messages in it.
  claim if succeeds { find_disturbed(file, result, insertions) is none }

  marked = splice.insert(file, insertions)
  if find_disturbed(file, marked, insertions) is some(start) {
    fail Disturbed { line: file[..start].count(byte => byte == '\n') + 1 }
  }

  marked
}

// Returns the offset in `file` of the first message that isn't read from `marked` as it was, with
// just its own marks on top. A wrong Content-Length can come to fit once later messages have grown,
// and the next run would then take them for part of this one, and match their notices again.
fn find_disturbed(file: [u8], marked: [u8], insertions: [Insertion]) -> Size? {
  var original = Splitter.new(file), changed = Splitter.new(marked), remaining = insertions
  loop {
    start = original.reader.offset()
    was = original.next() catch _ { return start }
    now = changed.next() catch _ { return start }
    if was is none and now is none { return none }
    (some(expected), some(found)) = (was, now) else return start

    var rest = found.bytes[..]
    while remaining.first() is some(insertion) and insertion.at <= original.reader.offset() {
      rest = rest.strip_prefix(insertion.text) else return start
      remaining = remaining[1..]
    }

    if rest != expected.bytes or found.received_at != expected.received_at { return start }
  }
}

// A mark that one run writes is found by the next: a message that's stored with a new notice's
// keyword on top, among any others, reads as having that notice, now handled. The runs may have
// different zones, and so read the separator's time differently.
pub proof fn mark_is_found(
  first: Message,
  finding: Finding,
  second: Message,
  keywords: [Text],
  is_crlf: Bool,
) {
  spec word = keyword.word_for(first.mail.delivery_id, :handled(finding.notice.item))

  require first.mail.findings.has(finding), not finding.notice.is_handled
  require keywords.has(word), every other in keywords { keyword.is_plain(other) }
  require second.stored.bytes == keyword.with_marks(first.stored.bytes, keywords, is_crlf)
  require second.stored.received_at == first.stored.received_at

  claim any again in second.mail.findings {
    again.notice.item == finding.notice.item and again.notice.is_handled
  }

  // If they read that time alike, or our server stamped the message, its arrival is the same too.
  claim if second.stored_by == first.stored_by or finding.notice.arrival.source is :our_stamp {
    any again in second.mail.findings {
      again.notice == Notice { ..finding.notice, is_handled: true }
    }
  }

  claim every again in second.mail.findings {
    if again.notice.item == finding.notice.item { again.notice.is_handled }
  }

  keyword.all_read_back(first.stored.bytes, keywords, is_crlf, word)

  // Without its marks it's the same message, so both zones find the same item and id in it.
  spec bytes = keyword.without_marks(first.stored.bytes)
  spec stored_at = stored_time.known(first.stored.received_at)
  spec one = mail.read(bytes, stored_at, first.stored_by)
  spec other = mail.read(bytes, stored_at, second.stored_by)
  prove mail.read(bytes, stored_at, first.stored_by) returns _
  prove mail.read(bytes, stored_at, second.stored_by) returns _
  mail.reads_alike(bytes, stored_at, first.stored_by, second.stored_by)
  prove has_mark_of(second.stored, other.delivery_id, finding.notice.item)
  prove any source in one.findings { source.notice == finding.notice }
  prove any source in other.findings {
    source.notice.item == finding.notice.item
      and if second.stored_by == first.stored_by or finding.notice.arrival.source is :our_stamp {
        source.notice == finding.notice
      }
  }
}
