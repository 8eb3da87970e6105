// Follows a mailbox over many runs, and holds the printed reports alone against the rules.
import ./mailbox
import ./samples { deposits_of, new_york, rows_under, run_once }

type Check = a | b | c

// Every deposit is for $5.00, and is due by the end of Tuesday, January 5.
table Amount  | fields: Str                                | shown: Str? {
  right       | "Amount: $5.00"                            | "$5.00"
  agreeing    | "Amount: $5.00\nAmount (cents): 500 (net)" | "$5.00"
  cent_off    | "Amount: $5.01"                            | "$5.01"
  disagreeing | "Amount: $5.00\nReturn amount: $5.01"      | none
}

data Slip { check: Check, amount: Amount }
type Slips = List<Slip> where it.size <= 3
data Letter { slips: Slips, is_late: Bool }

// Each run has its own file of deposits.
data Run { new_mail: List<Letter>, deposited: List<Check>, dismiss: u8? }
type Runs = List<Run> where it.size <= 6

fn Letter.text(self) -> Text {
  body = @slips.map(slip => "Ref: {slip.check.name}\n{slip.amount.fields}\n\n").join("")
  day = if @is_late { "Wed Jan  6" } else { "Tue Jan  5" }
  "From a@b.example {day} 12:00:00 2027\nDate: {day} 12:00:00 2027 +0000\nSubject: Return\n\n{body}\n"
}

data Row { message: Int, reference: Text, amount: Text }

// Returns the rows that a report has to have for the message at some time.
fn Letter.rows(self, message: Int) -> List<Row> {
  Set.of(@slips.filter_map(slip => {
    Row { message, reference: slip.check.name.upper_ascii(), amount: try slip.amount.shown }
  })).keys()
}

fn lines_under(title: Str, report: Str) -> List<Text> {
  rows_under(title, report).map(words => words.join(" "))
}

fn notices_under(title: Str, report: Str) -> List<Row> {
  rows_under(title, report).map(words => Row {
    message: words[0].to_int() else panic("not a row"),
    reference: words[1],
    amount: words[2],
  })
}

// Marks the file, and returns the report.
fn report_on(edit file: List<u8>, deposited: [Check], to_dismiss: [Int]) -> Text {
  rows = Set.of(deposited).keys().map(check => "{check.name},500,2027-01-04\n").join("")
  format(run_once(edit file, deposits_of(rows), to_dismiss), new_york())
}

test "over many runs, no notice is lost or dealt with twice, and no deposit is matched twice" (
  runs: Runs,
) {
  var file = List<u8>(), letters = List<Letter>(), dismissed = Set<Int>()
  var waiting = Set<Row>(), matched = Set<Text>(), dealt_with = 0
  for run in runs {
    for letter in run.new_mail {
      file.extend(letter.text())
      letters.push(letter)
      waiting.extend(letter.rows(letters.size))
    }

    var to_dismiss = List<Int>()
    if run.dismiss is some(n) and letters.size > 0 { to_dismiss.push(Int(n) % letters.size + 1) }
    report = report_on(edit file, run.deposited, to_dismiss)

    late = notices_under("Late returns", report)
    on_time = notices_under("Returns on time", report)
    expect late.all(row => letters[row.message - 1].is_late)
    expect on_time.all(row => not letters[row.message - 1].is_late)
    for row in late + on_time {
      expect row.amount == "$5.00" and not matched.has(row.reference)
      matched.add(row.reference)
    }

    for row in late + on_time + notices_under("Duplicates", report) {
      expect waiting.has(row) and matched.has(row.reference)
      waiting.retain(other => other != row)
      dealt_with += 1
    }

    // All that's left is listed as unmatched, and none of it has a deposit.
    expect notices_under("Notices that match nothing", report)
      == waiting.keys().filter(row => not dismissed.has(row.message))
    for check in run.deposited {
      expect not waiting.any(
        row => row.reference == check.name.upper_ascii() and row.amount == "$5.00"
      )
    }

    by_hand = lines_under("To read by hand", report)
    for at, letter in letters {
      for slip in letter.slips.filter(each_slip => each_slip.amount is :disagreeing) {
        line =
          "{at + 1} unknown Return item {slip.check.name.upper_ascii()} has amounts that differ"
        expect by_hand.has(line) == not dismissed.has(at + 1)
      }
    }

    dismissed.extend(to_dismiss)
    expect file.utf8_lossy().count("X-Keywords: ") == dealt_with + dismissed.size
  }
}

test "the report says when an arrival is unknown, or came before the deposit" {
  notice = "\nRef: A\nAmount: $5.00\n\n"
  var file = concat(["From -\n{notice}From a@b.example Sun Jan  3 12:00:00 2027\n{notice}"])
  report = report_on(edit file, [:a], [])
  expect lines_under("Returns that may be late", report) == ["1 A $5.00 unknown 2027-01-05"]
  expect lines_under("Notices that match nothing", report) == [
    "2 A $5.00 by 2027-01-03 12:00:00 EST the deposit was presented later, at 2027-01-04 00:00:00 EST",
  ]
}

// Fields that belong to the mailbox file, but that a sender can write too.
table FileField | text: Str {
  folder_data   | "X-IMAP: 1 2\n"
  folder_base   | "X-IMAPbase: 1 2\n"
  deleted       | "X-Status: D\nX-Mozilla-Status: 0008\n"
  keywords      | "X-Keywords: return-handled-0000000000000000\n"
}

// `covers` is how many later messages its Content-Length takes in.
data Sent { fields: List<FileField>, covers: u8? }
type Sents = List<Sent> where it.size <= 5

test "whatever fields senders write, each message gets its own number or there's a warning" (
  sents: Sents,
) {
  var texts = List<Text>(), ends = List<Int>()
  for at, sent in reverse sents {
    covered = texts.first_items(Int(sent.covers else 0) % (texts.size + 1))
    ends.insert(0, at + 1 + covered.size)
    notice = "Ref: R{at + 1}\nAmount: $5.00\n"
    length = notice.size + covered.sum(text => text.size)
    header = sent.fields.map(field => field.text).join("")
      + if sent.covers is none { "" } else { "Content-Length: {length}\n" }
    texts.insert(0, "From a@b.example Tue Jan  5 12:00:00 2027\nSubject: R\n{header}\n{notice}\n")
  }

  var file = concat([texts.join("")])
  report = report_on(edit file, [], [])
  var expected = List<Row>(), warned = List<Text>(), next = 0
  while next < sents.size {
    message = expected.size + warned.size + 1
    if ends[next] == next + 1 {
      expected.push(Row { message, reference: "R{next + 1}", amount: "$5.00" })
    } else {
      warned.push("{message} unknown R its notices weren't judged")
    }

    next = ends[next]
  }

  expect notices_under("Notices that match nothing", report) == expected
  expect lines_under("To read by hand", report).map(line => copy line.cut(':').0) == warned
}

// A notice of $5.00, which an earlier run may have marked.
data Single { check: Check, is_late: Bool, is_marked: Bool }

fn Single.text(self) -> Text {
  letter = Letter { slips: [Slip { check: @check, amount: :right }], is_late: @is_late }
  var file = concat([letter.text()])
  if @is_marked { _ = report_on(edit file, [@check], []) }
  file.utf8_lossy()
}

// The first message has a Content-Length, which takes in the others.
data Span { first: Single, others: Few<Single>, is_dismissed: Bool }
type Few<T> = List<T> where it.size <= 2
type Spans = List<Span> where it.size <= 4

fn Span.text(self) -> Text {
  (header, some(own)) = @first.text().cut_text("\n\n") else panic("there's no body")
  body = own + @others.map(other => other.text()).join("")
  "{header}\nContent-Length: {body.size - 1}\n\n{body}"
}

test "a message that takes in others gets no verdict and sways none, but its marks all count" (
  spans: Spans,
) {
  var held = Set<Check>(), handled = 0, to_dismiss = List<Int>()
  var judged = List<(Row, Single)>(), to_read = List<Text>()
  for at, span in spans {
    marked = ([span.first] + span.others).filter(single => single.is_marked)
    checks = Set.of(marked.map(single => single.check))
    held.add_all(checks)
    handled += checks.size
    if span.is_dismissed { to_dismiss.push(at + 1) }
    if span.others.is_empty() {
      row = Row { message: at + 1, reference: span.first.check.name.upper_ascii(), amount: "$5.00" }
      if not span.first.is_marked { judged.push((row, span.first)) }
    } else if not span.is_dismissed {
      to_read.push("{at + 1} unknown Return its notices weren't judged")
    }
  }

  var late = List<Row>(), on_time = List<Row>(), duplicates = List<Row>()
  for (row, single) in judged {
    rivals = judged.filter(((_, other)) => other.check == single.check)
    if held.has(single.check) or rivals.min_by(((_, other)) => other.is_late)?.0 != row {
      duplicates.push(row)
    } else if single.is_late {
      late.push(row)
    } else {
      on_time.push(row)
    }
  }

  // The dismissals' marks come straight from the mailbox, so that no run judges anything first.
  unmarked = spans.map(span => span.text()).join("")
  bank = new_york()
  dismissals = to_dismiss.map(message => mailbox.Mark { message, status: :dismissed })
  var file = mailbox.add_marks(unmarked, mailbox.read(unmarked, bank.zone).insertions(dismissals))
  marks_before = file.utf8_lossy().count("X-Keywords: ")

  report = report_on(edit file, Check.all, [])
  expect notices_under("Late returns", report) == late
  expect notices_under("Returns on time", report) == on_time
  expect notices_under("Duplicates", report) == duplicates
  expect lines_under("To read by hand", report).map(line => copy line.cut(':').0) == to_read
  expect report.contains(" 0 maybe late,") and report.contains(" 0 unmatched,")
  expect report.ends_with(" {handled} handled before.\n")
  expect file.utf8_lossy().count("X-Keywords: ") == marks_before + judged.size
}
