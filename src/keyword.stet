// The keywords that record what a run has dealt with, and the lines above a header that hold them.
import codec
import sha256
import ./item { Item }

const field = "X-Keywords: "
const prefix = "return-"
const spaces = ascii_set_where(byte => byte.is_space())

// Each notice has its own keyword, since a message may hold others that still match nothing.
pub type Status = handled(Item) | dismissed

// One word, which can't end its line or start another.
pub spec fn is_plain(keyword: [u8]) -> Bool {
  keyword.starts_with(prefix) and every byte in keyword { byte is 'a'..='z' | '0'..='9' | '-' }
}

pub spec fn word_for(delivery_id: Str, status: Status) -> Text {
  opaque

  claim is_plain(result)

  (kind, digest) = match status {
    :handled(item) => ("handled", sha256.sha256_of("{delivery_id}\n{item.reference}\n{item.cents}"))
    :dismissed => ("dismissed", sha256.sha256_of("{delivery_id}\n"))
  }

  "return-{kind}-{codec.hex_of(digest[..8])}"
}

// A keyword depends on what our server wrote, so that a sender can't hide a notice by marking it in
// advance.
pub fn make(delivery_id: Str, status: Status) -> Text {
  claim result == word_for(delivery_id, status)

  (kind, digest) = match status {
    :handled(item) => ("handled", sha256.sha256("{delivery_id}\n{item.reference}\n{item.cents}"))
    :dismissed => ("dismissed", sha256.sha256("{delivery_id}\n"))
  }

  "{prefix}{kind}-{codec.hex(digest[..8])}"
}

pub spec fn line_of(keyword: [u8], is_crlf: Bool) -> [u8] {
  "X-Keywords: ".bytes + keyword + if is_crlf { "\r\n".bytes } else { "\n".bytes }
}

pub fn line(keyword: Str, is_crlf: Bool) -> Text {
  claim result == line_of(keyword, is_crlf)

  "{field}{keyword}{if is_crlf { "\r\n" } else { "\n" }}"
}

// The keyword on a message's first line, and the rest of the message, if that line is one of ours.
spec fn first_mark(message: [u8]) -> ([u8], [u8])? {
  claim if result is some((_, rest)) { rest.size < message.size }

  (first, some(rest)) = message.cut('\n') else return none
  keyword = (try first.strip_prefix(field)).trim_end_chars(spaces)
  if is_utf8(keyword)
      and keyword.starts_with(prefix)
      and not (keyword.has(' ') or keyword.has(',')) {
    (keyword, rest)
  } else {
    none
  }
}

pub spec fn without_marks(message: [u8]) -> [u8] {
  claim result.size <= message.size
  decreases message.size

  if first_mark(message) is some((_, rest)) { without_marks(rest) } else { message }
}

pub spec fn has_mark(message: [u8], keyword: [u8]) -> Bool {
  decreases message.size

  first_mark(message) is some((first, rest)) and (first == keyword or has_mark(rest, keyword))
}

// A line that's put above a message is read back, and hides neither the message nor another mark.
pub proof fn reads_back(keyword: [u8], is_crlf: Bool, message: [u8], other: [u8]) {
  require is_plain(keyword)

  spec marked = line_of(keyword, is_crlf) + message
  claim without_marks(marked) == without_marks(message)
  claim has_mark(marked, other) == (other == keyword or has_mark(message, other))

  utf8_ascii(keyword)
  prove first_mark(marked) == (keyword, message)
}

pub spec fn with_marks(message: [u8], keywords: [Text], is_crlf: Bool) -> [u8] {
  first = keywords.first() else return message
  line_of(first, is_crlf) + with_marks(message, keywords[1..], is_crlf)
}

// The same goes for any number of lines.
pub proof fn all_read_back(message: [u8], keywords: [Text], is_crlf: Bool, wanted: Str) {
  require every keyword in keywords { is_plain(keyword) }

  spec marked = with_marks(message, keywords, is_crlf)
  claim without_marks(marked) == without_marks(message)
  claim has_mark(marked, wanted)
    == (has_mark(message, wanted) or any keyword in keywords { keyword == wanted })

  if keywords.first() is some(first) {
    all_read_back(message, keywords[1..], is_crlf, wanted)
    reads_back(first, is_crlf, with_marks(message, keywords[1..], is_crlf), wanted)
  }
}

// Returns the message without the lines that we put above it, and their keywords. A malformed
// header could read differently with those lines in place.
pub fn strip(message: [u8]) -> ([u8], Set<Text>) {
  claim result.0 == without_marks(message)
  claim every keyword: Text { result.1.has(keyword) == has_mark(message, keyword) }

  var rest = message, keywords = Set<Text>()
  loop {
    invariant without_marks(rest) == without_marks(message)
    invariant every keyword: Text {
      has_mark(message, keyword) == (keywords.has(keyword) or has_mark(rest, keyword))
    }

    (first, some(after)) = rest.cut('\n') else break
    keyword = first.strip_prefix(field)?.trim_end_chars(spaces).utf8() else break
    if not keyword.starts_with(prefix) or keyword.has(' ') or keyword.has(',') { break }

    keywords.add(keyword)
    rest = after
  }

  (rest, keywords)
}

// Returns each stretch of a message that starts with our lines, other than at its top.
pub fn marked_within(message: [u8]) -> List<List<u8>> {
  var stretches = List<List<u8>>(), was_mark = true
  for text in message.split('\n') {
    is_mark = text.starts_with("{field}{prefix}")
    if is_mark and not was_mark { stretches.push([]) }
    if edit stretches.last() is some(stretch) {
      stretch.extend(text)
      stretch.push('\n')
    }

    was_mark = is_mark
  }

  stretches
}

pub spec fn marks_item(keywords: Set<Text>, delivery_id: Str, item: Item) -> Bool {
  keywords.has(word_for(delivery_id, :handled(item)))
}

pub fn is_among(keywords: Set<Text>, delivery_id: Str, status: Status) -> Bool {
  claim result == keywords.has(word_for(delivery_id, status))

  not keywords.is_empty() and keywords.has(make(delivery_id, status))
}
