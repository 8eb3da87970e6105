// Reads a message's header: who sent it, when it came, and whether it's a reply or a forward.
import zone
import extra/mime { Headers }
import ./matching { Arrival }
import ./stamps

pub fn sender_of(headers: Headers) -> Text {
  mime.parse_mailboxes_lossy(headers.get("from") else []).first()?.address else "unknown"
}

pub fn arrival_of(headers: Headers, stored_by: Arrival) -> Arrival {
  // Only the header can show that a message came after some time, and so make a return late.
  claim if result.earliest is some(time) { time == (received_at(headers) else sent_at(headers)) }

  if received_at(headers) is some(stamp) { return Arrival { earliest: stamp, latest: stamp } }
  if stored_by.latest is none { return stored_by.of_copy() }
  stored_by.dated(date_of(headers))
}

// Each server puts its Received field above the others, so only the first is our own server's.
pub fn received_at(headers: Headers) -> Moment? { stamps.time_of(try headers.get_text("received")) }

// Tells this delivery from any other: our server's Received field, or failing that, the separator's
// time. Another export may fold the field differently, so its whitespace doesn't count.
pub fn delivery_id(headers: Headers, stored_at: Moment?) -> Text {
  field = headers.get_text("received") else return stored_at.map(time => "{time}") else ""
  field.words().list().join(" ")
}

// A message that's attached, or that we didn't stamp, can't have reached us before its own last
// stamp or its date. But those may be another bank's, so they don't show that we had it then.
pub fn date_of(headers: Headers) -> Moment? { received_at(headers) else sent_at(headers) }

fn sent_at(headers: Headers) -> Moment? {
  (try zone.parse_email_date(try headers.get_text("date"))).moment()
}

// The tag may come anywhere but at the end of a longer word.
fn subject_has(headers: Headers, tag: Str) -> Bool {
  subject = (headers.get_text("subject") else "").lower_ascii()
  pieces = subject.split_text(tag).list()
  pieces[..pieces.size - 1].any(
    before => not (before.bytes.last() is some(byte) and byte.is_letter())
  )
}

pub fn is_forward(headers: Headers) -> Bool {
  subject_has(headers, "fw:") or subject_has(headers, "fwd:") or subject_has(headers, "fwd)")
}

pub fn is_reply(headers: Headers) -> Bool {
  subject_has(headers, "re:")
    or headers.get("in-reply-to") is not none
    or headers.get("references") is not none
}
