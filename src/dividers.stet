// Finds where a text goes on to an earlier message that's copied in without > marks.
import ./cells { is_sign }
import ./stamps
import ./text_lines

// What a text is in its message.
pub type Place = file | body | reply_body

pub type Dividers {
  place: Place,
  pub readonly count: Int = 0,
  pub readonly has_forward: Bool = false,  // one is a forward's, which brings the original's files
  pub readonly stamps: List<Moment> = [],  // the times of those that are Received fields
  is_after_from: Bool = false,

  // These are weaker signs, which count only in a reply, since a notice may be headed like a memo.
  has_from: Bool = false,
  is_after_wrote: Bool = false,
}

pub fn Dividers.new(place: Place) -> Dividers { Dividers { place } }

// Takes the next line, without its `marks`.
pub fn Dividers.add_line(edit self, line: Str, marks: Int) {
  words = line.trim_chars(ascii_set(" -:")).lower_ascii()
  is_forward = words is "forwarded message" | "begin forwarded message"
    or words.starts_with("forwarded message from ")
    or line.starts_with("----- Forwarded by ")
  is_original = words == "original message" or (@is_after_from and line.starts_with("Sent:"))
  @is_after_from = line.starts_with("From:")

  // Apple Mail puts marks on its divider too. In a reply, that would be part of what's quoted.
  if is_forward and (marks == 0 or @place is not :reply_body) { @has_forward = true }

  // Inside a marked quote, the marks already show where the earlier message ends.
  if marks == 0 and (is_forward or is_original) { @count += 1 }
  if @place is :reply_body and @add_to_reply(line, marks) { @count += 1 }

  // Below another divider, a stamp is only part of that message's header.
  if marks == 0 and @place is not :file and stamps.parse(line) is some(time) {
    if @count == 0 { @has_forward = true }
    @count += 1
    @stamps.push(time)
  }
}

// Returns whether a copied header, or a line that says who wrote it, has begun an earlier message.
fn Dividers.add_to_reply(edit self, line: Str, marks: Int) -> Bool {
  if line.is_blank() and marks == 0 { return false }

  is_after_wrote = replace(edit @is_after_wrote, marks == 0 and line.trim().ends_with("wrote:"))
  if marks > 0 { return false }

  field = line.trim_prefix("*")
  if field.starts_with("From:") { @has_from = true }
  is_after_wrote or (@has_from and (field.starts_with("Sent:") or field.starts_with("Subject:")))
}

// Whether any more text would be part of an earlier message.
pub fn Dividers.ends_in_copy(self) -> Bool { @count > 0 or @is_after_wrote }

pub fn find(text: Str, place: Place) -> Dividers {
  var dividers = Dividers.new(place)
  text_lines.for_each(text, line => {
    if not is_sign(line.text) { dividers.add_line(line.text, line.marks) }
  })

  dividers
}
