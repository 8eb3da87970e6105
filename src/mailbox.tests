import ./samples { moment }

const utc = Zone.new_utc()
const separator = "From returns@first.example Tue Jan  5 10:00:00 2027\n"
const notice = "Subject: Return\n\nItem reference: A\nAmount: $5.00\n\n"

test "messages are numbered, and have the time of their separator line" {
  messages = read("{separator}{notice}From - Thu Jan  1 00:00:00 1970\n{notice}", utc).messages
  expect messages.map(message => (message.number, message.mail.findings[0].notice.arrival.latest))
    == [(1, moment("2027-01-05T10:00:00Z")), (2, none)]
}

test "a folder's own data and empty messages aren't mail" {
  folder_data =
    "Subject: DON'T DELETE THIS MESSAGE -- FOLDER INTERNAL DATA\nX-IMAP: 1 2\n\nData\n\n"
  messages = read("{separator}{folder_data}{separator}{notice}{separator}", utc).messages
  expect messages.map(message => message.mail.subject) == ["Return"]
}

test "a folder's own data is listed if its length takes in other mail" {
  body = "Data\n\n{separator}\nHello\n"
  header = "Subject: FOLDER INTERNAL DATA\nX-IMAP: 1 2\nContent-Length: {body.size}\n"
  expect read("{separator}{header}\n{body}", utc).messages.map(message => message.may_hide_mail)
    == [true]
}

test "only the first message can be a folder's own data" {
  header = "Subject: DON'T DELETE THIS MESSAGE -- FOLDER INTERNAL DATA\nX-IMAP: 1 2\n"
  expect handled("{separator}{notice}{separator}{header}{notice}") == [false, false]
}

test "a mailbox may be empty, but another kind of file is refused" {
  expect read("", utc).messages.is_empty()
  expect read("reference,amount_cents\n", utc) fails mbox.FormatError {}
}

fn mark_all(file: [u8]) -> List<u8> {
  mailbox = read(file, utc)
  marks = mailbox.messages.flat_map(message => {
    message.mail.findings.map(finding => {
      Mark { message: message.number, status: :handled(finding.notice.item) }
    })
  })

  add_marks(file, mailbox.insertions(marks))
}

fn handled(file: [u8]) -> List<Bool> {
  read(file, utc).messages
    .flat_map(message => message.mail.findings.map(finding => finding.notice.is_handled))
}

// Each has one notice, and something that rewriting it could spoil.
table Awkward     | text: Str {
  plain           | "Subject: Return\n\nRef: A\nAmount: 1.00\n\n"
  with_flags      | "X-UID: 7\nStatus: RO\nX-Keywords: $Label1\nX-Mozilla-Status: 0001\n\nRef: B\nAmount: 1.00\n"
  quoted_from     | "Subject: x\n\n>From us\nFrom them\n>>From all\nRef: C\nAmount: 1.00\n\n\n"
  with_length     | "Content-Length: 39\n\nFrom a@b.example\n\nRef: D\nAmount: 10.00\n\n"
  without_header  | "Item reference: E\nAmount: 1.00\n\n"
  starts_indented | " Item reference: F\n Amount: 1.00\n\n"
  starts_blank    | "\nRef: G\nAmount: 1.00\n\n"
}

test "marking adds a line after each separator, and nothing else" (
  kinds: List<Awkward>,
  is_crlf: Bool,
) {
  ending = if is_crlf { "\r\n" } else { "\n" }
  line = separator.replace("\n", ending)
  texts = kinds.map(kind => {
    kind.text
      .replace("\n", ending)
      .replace("Length: 39", if is_crlf { "Length: 43" } else { "Length: 39" })
  })

  file = texts.map(text => line + text).join("")
  marked = mark_all(file).into_text() else panic("the marks are ASCII")
  pieces = marked.split_text(line).list()
  expect pieces.size == texts.size + 1 and pieces[0].is_empty()
  for at, text in texts {
    (mark, rest) = pieces[at + 1].cut_text(ending)
    expect mark.starts_with("X-Keywords: return-handled-") and mark.size == 43
    expect rest == text
  }

  expect handled(file) == kinds.map(_ => false)
  expect handled(marked) == kinds.map(_ => true)
}

test "blank lines before the first message, and a last line with no ending, are kept" {
  marked = mark_all("\n\n{separator}{notice.trim_end()}")
  expect marked.starts_with("\n\n{separator}X-Keywords: ") and marked.ends_with(notice.trim_end())
  expect handled(marked) == [true]
}

test "a keyword survives being moved by a mail program, but doesn't mark another delivery" {
  received = "Received: by mx id 1; Tue, 5 Jan 2027 10:00:00 +0000\n"
  mark = Mark { message: 1, status: :handled(Item { reference: "A", cents: 500 }) }
  line = read(separator + received + notice, utc).insertions([mark])[0].text
  field = line.upper_ascii().replace(": ", ": $Label1 ")
  expect handled("From -\n{received.replace("; ", ";\n\t")}{field}{notice}") == [true]
  folded = "{line.trim_end()} $Label1\n $Label2\n"
  expect handled("From -\n{folded}{received}{notice}") == [true]
  expect handled("{separator}{received.replace("id 1", "id 2")}{field}{notice}") == [false]
}

// Mailboxes in use hold keywords like these, so a change to how they're made would lose every mark.
test "the keywords that have been written so far still count" {
  thursday = "From a@b.example Thu Jan 14 15:00:00 2027\n"
  stamp = "Received: by mx; Thu, 14 Jan 2027 10:00:00 -0500\n"
  (from, received, handled_digest, dismissed_digest) = each(
    (thursday, stamp, "d871922e69c151ba", "8b90d26c9f784688"),
    (thursday, "", "a9aa71ac28d935ba", "a6e44e6b16bea7e4"),
    ("From -\n", "", "0e50e09068a2f2ae", "01ba4719c80b6fe9"),
  )
  added_by_mail_program = each("", "X-Mozilla-Status: 0001\n")
  file = "{from}{added_by_mail_program}X-Keywords: return-handled-{handled_digest}\n"
    + "X-Keywords: return-dismissed-{dismissed_digest}\n{received}\nRef: A1\nAmount: 100\n"
  expect handled(file) == [true]
  expect read(file, utc).messages[0].is_dismissed
}

test "the check finds a line that's in a body, a byte that's changed and a message that's lost" {
  first = separator + notice
  (file, line) = (first + first, "X-Keywords: return-x\n")
  on_top = [Insertion { at: first.size + separator.size, text: line }]
  in_body = [Insertion { at: file.size - 1, text: line }]
  marked = splice.insert(file, on_top)
  expect find_disturbed(file, marked, on_top) is none
  expect find_disturbed(file, splice.insert(file, in_body), in_body) == first.size
  expect find_disturbed(file, file, on_top) == first.size
  expect find_disturbed(file, marked.replace("5.00", "6.00"), on_top) == 0
  expect find_disturbed(file, marked.replace("10:00", "11:00"), on_top) == 0
  expect find_disturbed(file, first, []) == first.size
  expect find_disturbed(first, file, []) == first.size
}

// Lines that bear on where a message, a header or a run of marks ends.
table Line      | text: Str {
  separator     | "From a@b.example Tue Jan  5 10:00:00 2027\n"
  bare_from     | "From -\r\n"
  prose_from    | "From here on\n"
  quoted_from   | ">From a@b.example\n"
  blank         | "\n"
  crlf_blank    | "\r\n"
  indented      | " more\n"
  received      | "Received: by mx; Tue, 5 Jan 2027 10:00:00 +0000\n"
  no_length     | "Content-Length: 0\n"
  length_of_two | "Content-Length: 27\n\n>From a@b.example\nFrom -\r\n\n"
  keywords      | "X-Keywords: $Label1\n"
  stale_mark    | "X-Keywords: return-handled-0\n"
  notice_of_a   | "\nRef: A\nAmount: 1.00\n"
  notice_of_b   | "Ref: B\nAmount: 1.00\n"
  unfinished    | "X"
}

fn notices(mailbox: Mailbox) -> List<List<Notice>> {
  mailbox.messages.map(message => message.mail.findings.map(finding => finding.notice))
}

test "whatever lines a mailbox has, the next run finds just the marks that were made" (
  lines: List<Line>,
  choices: u16,
) {
  file = separator + lines.map(line => "{line.text}").join("")
  before = read(file, utc)
  var expected = notices(before), marks = List<Mark>(), dismissed = List<Bool>()
  var bit = 0
  for at, edit group in expected {
    for edit each_notice in group {
      bit = (bit + 1) % 16
      each_notice.is_handled = ((choices >> bit) & 1) == 0
      if each_notice.is_handled {
        marks.push(Mark { message: at + 1, status: :handled(each_notice.item) })
      }
    }

    dismissed.push(((choices >> (at % 16)) & 1) == 1)
    if dismissed[at] { marks.push(Mark { message: at + 1, status: :dismissed }) }
  }

  marked = add_marks(file, before.insertions(marks))
  after = read(marked, utc)
  expect notices(after) == expected
  expect after.messages.map(message => message.is_dismissed) == dismissed
}
