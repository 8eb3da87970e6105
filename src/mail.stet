// Goes through one message, its files and the messages attached to it, and gathers their notices.
import extra/mime { Headers, Part }
import ./added_mail
import ./dividers { Place }
import ./entry { Entry }
import ./finding { Finding, Origin }
import ./item { Item }
import ./mail_header
import ./mail_layout { Layout }
import ./mail_part { format_of, text_of }
import ./matching { Arrival, Notice }
import ./notice_text
import ./plain_version { PlainVersion }
import ./problems { Problems }

// A message that's attached, at any depth. Its items, with those of the messages attached to it,
// are `attached_items[start..end]`.
pub data Attached { sender: Text, start: Size, end: Size }

// `problems` says, in words for the clerk, where a notice may have been missed. `unread_files`
// names the attachments that gave nothing, such as scans.
pub data Mail {
  sender: Text,
  subject: Text,
  delivery_id: Text,  // what our own side recorded of it, which goes into its marks
  findings: List<Finding>,
  attached: List<Attached>,  // in the order in which they start
  attached_items: List<Item>,
  misread_notices: List<Notice>,  // only for misreadings.stet
  problems: List<Text>,
  unread_files: List<Text>,
  has_later_stamp: Bool,  // its body has a Received field from after it came, as added mail does
}

// `stored_by` is what the message's separator line shows of its arrival. `stored_at` is that line's
// time as the mbox library reads it, which goes into keywords since no zone changes it.
pub fn read(
  bytes: [u8],
  stored_at: Moment?,
  stored_by: Arrival = Arrival { earliest: none, latest: none },
) -> Mail {
  claim never uses Finding.of except [Search.add_text]
  claim every finding in result.findings { not finding.notice.is_handled }

  // The zone that gave `stored_by` changes only when the notices arrived.
  spec searched = search_message(bytes)
  claim result.delivery_id == mail_header.delivery_id(searched.1, stored_at)
  claim result.findings.size == searched.0.findings.size
  claim every at, found in searched.0.findings.values() {
    result.findings[at].notice == Notice {
      ..found.notice,
      arrival: found.arrival_in(mail_header.arrival_of(searched.1, stored_by)),
    }
  }

  (search, headers) = search_message(bytes)
  arrival = mail_header.arrival_of(headers, stored_by)

  Mail {
    sender: mail_header.sender_of(headers),
    subject: headers.get_text("subject") else "",
    delivery_id: mail_header.delivery_id(headers, stored_at),
    findings: arrived(search.findings.values(), arrival),
    attached: search.attached,
    attached_items: search.attached_items,
    misread_notices: search.misread_items
      .filter(misread => not search.findings.has(misread))
      .map(misread => Notice { item: misread, arrival: arrival.of_copy() }),
    problems: search.problems.list(search.findings.keys()),
    unread_files: search.unread_files,
    has_later_stamp: search.stamps.any(stamp => added_mail.is_later(stamp, arrival.latest)),
  }
}

fn arrived(take findings: List<Finding>, delivery: Arrival) -> List<Finding> {
  claim result.size == old findings.size
  claim every at, found in old findings {
    result[at].notice == Notice { ..found.notice, arrival: found.arrival_in(delivery) }
  }

  for edit finding in findings { finding.set_arrival(delivery) }
  findings
}

// However its separator's time is read, a message has the same id and the same items. If our
// server stamped it, they have the same arrivals too.
pub proof fn reads_alike(bytes: [u8], stored_at: Moment?, first: Arrival, second: Arrival) {
  claim if read(bytes, stored_at, first) returns one
      and read(bytes, stored_at, second) returns other {
    one.delivery_id == other.delivery_id
      and one.findings.size == other.findings.size
      and every at, finding in one.findings {
        again = other.findings[at].notice
        again.item == finding.notice.item
          and if finding.notice.arrival.source != first.source { again == finding.notice }
      }
  }
}

// Also returns the message's header.
fn search_message(bytes: [u8]) -> (Search, Headers) {
  var search = Search {}
  message = search.parse(bytes)
  search.received_at = mail_header.received_at(message.headers)
  search.stamps = added_mail.stamps_as_stored(message)
  search.add_message(message, :own) catch TooDeep {} {
    search.problems.add_damage("attached messages are nested too deeply")
  }

  (search, take message.headers)
}

// An item counts once in a message, however many of its parts name it, and has the earliest date
// that any of them gives.
type Search {
  findings: Map<Item, Finding> = Map(),
  attached: List<Attached> = [],
  attached_items: List<Item> = [],
  inside: List<Size> = [],  // the positions in `attached` of those that are being read
  entries_read: Int = 0,    // with repeats
  misread_items: Set<Item> = Set(),
  problems: Problems = Problems.new(),
  unread_files: List<Text> = [],
  received_at: Moment? = none,
  stamps: List<Moment> = [],  // those of any added mail
}
  claim every item, finding in @findings {
    finding.notice.item == item and not finding.notice.is_handled
  }

fn Search.parse(edit self, bytes: [u8]) -> Part {
  (message, errors) = mime.parse(bytes, mime.Limits {})
  for error in errors { @problems.add_damage("{error}") }
  message
}

fn Search.add_message(edit self, message: Part, origin: Origin) {
  max_depth 100  // The MIME parser has this limit too, but starts again in an encoded message.

  // A forward carries the original's text and files, however its sender's program marks them.
  of_text: Origin = if mail_header.is_forward(message.headers) { :copied(none) } else { origin }
  layout = Layout.of(message)
  @add_body(layout, of_text)

  for part in layout.files {
    news_before = @news()
    match format_of(part.headers) {
      :text | :html | :csv => _ = @add_text(part, layout.origin_of_file(part, of_text))
      :message => {
        bytes = @decode(part)
        attached = @parse(bytes)
        @inside.push(@attached.size)
        start = @attached_items.size
        @attached.push(Attached {
          sender: mail_header.sender_of(attached.headers),
          start,
          end: start,
        })

        @add_message(attached, :copied(mail_header.date_of(attached.headers)))
        _ = @inside.pop()
      }
      :decoration => continue
      :other => {}
    }

    if @news() == news_before {
      @unread_files.push(part.headers.file_name() else part.headers.content_type())
    }
  }

  if @inside.is_empty() and added_mail.after_last_part(message, @received_at) is some(bytes) {
    added = @parse(bytes)
    @add_message(added, :copied(none))
  }
}

// Grows whenever a part gives something for the report.
fn Search.news(self) -> Int { @entries_read + @problems.count() + @unread_files.size }

// The plain version shows best what's quoted, but may lack a table, or all of the text.
fn Search.add_body(edit self, layout: Layout, origin: Origin) {
  var plain = PlainVersion.new()
  for part in layout.plain {
    for entry in @add_text(part, layout.origin_of_plain(part, origin), layout.place) {
      plain.add(entry)
    }
  }

  for part in layout.html {
    _ = @add_text(part, layout.origin_of_html(part, origin), layout.place, plain)
  }
}

fn Search.decode(edit self, part: Part) -> List<u8> {
  part.decoded_body_strict() catch error {
    @problems.add_damage("{error}")
    part.decoded_body_lossy()
  }
}

// Returns the part's entries.
fn Search.add_text(
  edit self,
  part: Part,
  origin: Origin,
  place: Place = :file,
  plain: PlainVersion = PlainVersion.new(),
) -> List<Entry> {
  // A notice is checked with all of the fields that were read for it.
  claim before Finding.of(checked, _) {
    any notice_text.read(_, _) returned reading { reading.entries.has(checked) }
  }

  _ = @decode(part)  // This notes any damage, which `text_lossy` would hide.
  text = text_of(part) catch error {
    @problems.add_damage("in a CSV slip, {error}")
    return []
  }

  reading = notice_text.read(text, place)
  notice_text.Reading { entries, has_unread_table, misread_items, .. } = reading
  if @inside.is_empty() { @stamps.extend(added_mail.stamps_as_read(part, reading)) }
  if has_unread_table { @problems.add_unread_table() }
  for entry in entries {
    if not plain.covers(entry) { @add_entry(entry, origin) }
  }

  @entries_read += entries.size
  @misread_items.extend(misread_items)
  entries
}

fn Search.add_entry(edit self, entry: Entry, origin: Origin) {
  found = Finding.of(entry, origin) else return @problems.add_without_item(entry)
  if not @inside.is_empty() { @attached_items.push(found.notice.item) }
  for at in @inside { @attached[at].end = @attached_items.size }

  if edit @findings.get(found.notice.item) is some(earlier) { return earlier.merge(found) }
  item = copy found.notice.item
  @findings[item] = found
}
