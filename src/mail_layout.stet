// Lists a message's parts, and finds those that are copies because an earlier part has a divider.
import extra/mime { Part }
import ./dividers { Place }
import ./finding { Origin }
import ./mail_header
import ./mail_part { format_of, text_of }

// For each kind of part, the start of the first part whose divider makes the later ones copies.
type DividedAt { plain: Size? = none, html: Size? = none, files: Size? = none }

pub type Layout {
  pub readonly place: Place,  // that of the text
  pub readonly plain: List<Part>,
  pub readonly html: List<Part>,  // without those that the plain version has too
  pub readonly files: List<Part>,
  in_both: Set<Size> = Set(),  // the starts of the parts that both versions have
  divided_at: DividedAt = DividedAt {},
}

pub fn Layout.of(message: Part) -> Layout {
  var layout = Layout {
    place: if mail_header.is_reply(message.headers) { :reply_body } else { :body },
    plain: message.body_parts("text/plain"),
    html: message.body_parts("text/html"),
    files: message.attachments(),
  }

  // This comes first, since a divider in a part that both versions have counts in each.
  layout.divided_at = layout.find_dividers()

  in_plain = Set.of(layout.plain.map(part => part.start))
  layout.in_both = Set.of(layout.html.map(part => part.start).filter(start => in_plain.has(start)))
  layout.html.retain(part => not in_plain.has(part.start))
  layout
}

// Each of these returns `otherwise` unless a divider makes the part a copy.
pub fn Layout.origin_of_plain(self, part: Part, otherwise: Origin) -> Origin {
  in_html = if @in_both.has(part.start) { @divided_at.html } else { none }
  origin_of(part, @divided_at.plain, origin_of(part, in_html, otherwise))
}

pub fn Layout.origin_of_html(self, part: Part, otherwise: Origin) -> Origin {
  origin_of(part, @divided_at.html, otherwise)
}

pub fn Layout.origin_of_file(self, part: Part, otherwise: Origin) -> Origin {
  origin_of(part, @divided_at.files, otherwise)
}

fn origin_of(part: Part, divided_at: Size?, otherwise: Origin) -> Origin {
  if divided_at is some(start) and start < part.start { :copied(none) } else { otherwise }
}

fn Layout.find_dividers(self) -> DividedAt {
  slips = @files.filter(part => format_of(part.headers) is :text | :html | :csv)
  if slips.is_empty() and @plain.size <= 1 and @html.size <= 1 { return DividedAt {} }

  // Nothing follows the last part, so it needn't be searched.
  starts = [@plain.last()?.start, @html.last()?.start, slips.last()?.start]
  last = starts.filter_map(start => start).max() else 0
  in_reply = @place is :reply_body
  in_plain = first_dividers(@plain, last, @place, in_reply)
  in_html = first_dividers(@html, last, @place, in_reply)
  in_slips = first_dividers(slips, last, :file, in_reply)

  // A divider in one version of the text says nothing of the other.
  DividedAt {
    plain: earliest([in_plain.for_text, in_slips.for_text]),
    html: earliest([in_html.for_text, in_slips.for_text]),
    files: earliest([in_plain.for_files, in_html.for_files, in_slips.for_files]),
  }
}

// The start of the first part whose divider makes later text a copy, and the same for later files.
data FirstDividers { for_text: Size? = none, for_files: Size? = none }

// Stops at the part that starts at `last`. A reply's files are its own, unless it's also a forward.
fn first_dividers(parts: [Part], last: Size, place: Place, in_reply: Bool) -> FirstDividers {
  var first = FirstDividers {}
  for part in parts {
    if part.start == last { break }

    found = dividers.find(text_of(part) catch _ { continue }, place)
    if first.for_text is none and found.ends_in_copy() { first.for_text = part.start }
    if found.has_forward or (found.ends_in_copy() and not in_reply) {
      first.for_files = part.start
      break
    }
  }

  first
}

fn earliest(starts: [Size?]) -> Size? { starts.filter_map(start => start).min() }
