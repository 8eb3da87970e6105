// Finds the return notices in one message, and works out when they arrived.
import zone
import extra/mime { Headers, Part }
import ./item { Item }
import ./matching { Arrival, Notice }
import ./notice_text { Entry }

pub data Finding { notice: Notice, reason: Text? }

// `problems` says, in words for the clerk, where a notice may have been missed.
pub data Mail { sender: Text, subject: Text, findings: List<Finding>, problems: List<Text> }

// `stored_at` is the time on the message's separator line.
pub fn read(bytes: [u8], stored_at: Moment?) -> Mail {
  (message, errors) = mime.parse(bytes, mime.Limits {})
  arrived_at = received_at(message.headers) else stored_at
  var search = Search {}
  for error in errors { search.problems.add("the message is damaged: {error}") }
  search.add_message(message, Arrival { earliest: arrived_at, latest: arrived_at })

  senders = mime.parse_mailboxes_lossy(message.headers.get("from") else [])
  Mail {
    sender: senders.first()?.address else "unknown",
    subject: message.headers.get_text("subject") else "",
    findings: search.findings.values(),
    problems: search.all_problems(),
  }
}

// Each server puts its Received field above the others, so only the first is our own server's.
fn received_at(headers: Headers) -> Moment? {
  field = try headers.get_text("received")
  (try zone.parse_email_date((try field.cut_last(';').1).trim())).moment()
}

// An item counts once in a message, however many of its parts name it, and has the earliest date
// that any of them gives.
type Search {
  findings: Map<Item, Finding> = Map(),
  incomplete: List<Entry> = [],
  problems: Set<Text> = Set(),
}

fn Search.add_message(edit self, message: Part, arrival: Arrival) {
  // A forward carries the original's text and files, however its sender's program marks them.
  own = if is_forward(message.headers) { arrival.of_copy() } else { arrival }
  for part in message.body_parts("text/plain") { @add_text(part, own) }
}

fn is_forward(headers: Headers) -> Bool {
  subject = (headers.get_text("subject") else "").lower_ascii()
  subject.split_in(ascii_set(" []"))
    .any(word => word.starts_with("fw:") or word.starts_with("fwd:"))
}

fn Search.add_text(edit self, part: Part, arrival: Arrival) {
  _ = part.decoded_body_strict() catch error {
    _ = @problems.add("the message is damaged: {error}")
  }

  for entry in notice_text.read(part.text_lossy()) { @add_entry(entry, arrival) }
}

fn Search.add_entry(edit self, entry: Entry, arrival: Arrival) {
  item = entry.item() else return @incomplete.push(entry)
  own = if entry.quote_depth > 0 { arrival.of_copy() } else { arrival }
  edit finding =
    @findings.get_or_insert(item, Finding { notice: Notice { item, arrival: own }, reason: none })
  finding.reason = finding.reason else entry.reason
  if own.earliest is some(time) and not finding.notice.arrival.is_dated_by(time) {
    finding.notice.arrival = own
  }
}

fn Search.all_problems(self) -> List<Text> {
  references = Set.of(@findings.keys().map(item => item.reference))
  var problems = copy @problems
  for entry in @incomplete {
    match (entry.reference, entry.amount) {
      // A cover note may give just the reference, and leave the rest to a slip.
      (some(reference), none) => if not references.has(reference) {
        problems.add("item {reference} has no amount")
      }
      (some(reference), some(amount)) =>
        problems.add("item {reference} has an amount that can't be read: {amount}")
      (none, some(amount)) => problems.add("the amount {amount} has no item reference")
      (none, none) => panic("an entry has a reference or an amount")
    }
  }

  if problems.is_empty() and @findings.is_empty() { problems.add("no notice was found") }
  problems.keys()
}
