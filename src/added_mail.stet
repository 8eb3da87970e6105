// Finds mail that was added to the mailbox without a good separator, and so is stored as the end of
// the message before it. It's known by its stamp, and there are two questions.
//
// Did any come later than that message? If so, nothing in the message can be judged. The stamps
// come from two searches, since each misses some:
// - `stamps_as_stored` sees those that aren't in the body's encoding, or that follow its last part.
// - `stamps_as_read` sees those that show only once a part is decoded.
//
// If none did, what does the added mail say? Inside a part it's read with that part's text, where
// its stamp is a divider. But no text has what follows the last part, so `after_last_part` returns
// that, to be read as a message.
//
// Only the outermost message is searched, since mail can't be added to one that's attached.
import extra/mime { Part }
import ./mail_part { format_of }
import ./notice_text { Reading }
import ./stamps

// Whether a stamp is known to be from after the message's arrival.
pub fn is_later(stamp: Moment, arrival: Moment?) -> Bool { arrival is some(time) and stamp > time }

// Searches all of the body's bytes, apart from its attachments.
pub fn stamps_as_stored(message: Part) -> List<Moment> {
  found = stamps.find(message.body)
  if found.is_empty() { return [] }

  // A body that's in one piece is the message's own, whatever its type, unless it's a named file.
  files = message.attachments().filter(part => {
    part.start != message.start
      or part.headers.file_name() is not none
      or format_of(part.headers) is :message
  })

  found.filter_map(stamp => {
    at = message.body_start + stamp.start
    next = files.get(files.partition_point(part => part.end <= at))
    if next is some(part) and part.start <= at { none } else { stamp.time }
  })
}

// Returns those that the reader met in a part's text, unless that's a named file.
pub fn stamps_as_read(part: Part, reading: Reading) -> [Moment] {
  if part.headers.file_name() is none { reading.stamps } else { [] }
}

// Returns none if there's no mail there, or if it came later.
pub fn after_last_part(message: Part, arrival: Moment?) -> [u8]? {
  if not message.is_multipart { return none }

  rest = message.body[(try message.parts.last()).end - message.body_start..]
  stamp = try stamps.find(rest).first()
  if is_later(stamp.time, arrival) { return none }
  rest[stamp.start..].strip_prefix("\u{feff}") else rest[stamp.start..]
}
