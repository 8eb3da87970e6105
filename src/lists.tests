// Follows a mailbox over runs whose lists, credits and deposits all change, and compares each
// report with a plain model. Deposits are presented on Wednesday, and due by the end of Thursday.
import ./correspondents { Correspondents }
import ./deposits
import ./mailbox
import ./report
import ./review
import ./samples { new_york }

table Check | cents: Int {
  a         | 101
  b         | 250
}

type Writer = ann | ops | desk
type Bank = harbor | coast

table Day   | date: Int {
  too_early | 12
  in_time   | 14
  friday    | 15
  saturday  | 16
}

data Letter { check: Check, writer: Writer, day: Day, is_quote: Bool }
type Letters = List<Letter> where it.size <= 4

// A writer with no bank isn't listed. `credit` and `dismiss` choose a message.
data Listing { ops: Bank?, desk: Bank?, credit: u8? }
data Run { new_mail: Letters, listing: Listing?, lacks_b: Bool, dismiss: u8? }
type Runs = List<Run> where it.size <= 5

fn Letter.text(self) -> Text {
  mark = if @is_quote { "> " } else { "" }
  "From -\nReceived: by mx; {@day.date} Jan 2027 12:00 -0500\nFrom: {@writer.name}@x.example\n\n"
    + "{mark}Ref: {@check.name}\n{mark}Amount: {@check.cents} cents\n\n"
}

fn pick(choice: u8?, letters: [Letter]) -> Int? {
  if letters.is_empty() { none } else { Int(try choice) % letters.size + 1 }
}

fn Listing.read(self, letters: [Letter]) -> Correspondents {
  var text = "name,address\nharbor,@harbor.example\ncoast,@coast.example\n"
  if @desk is some(bank) { text.add("{bank.name},desk@x.example\n") }
  if @ops is some(bank) { text.add("{bank.name},ops@x.example\n") }

  var list = correspondents.parse(text)
  if pick(@credit, letters) is some(message) { list.credit("{message}=coast") }
  list
}

// Marks the file, and returns the report.
fn Run.perform(self, edit file: List<u8>, letters: [Letter]) -> Text {
  rows = "A,101,2027-01-13\n" + if @lacks_b { "" } else { "B,250,2027-01-13\n" }
  week = deposits.parse("reference,amount_cents,presented_at\n{rows}", new_york())
  inbox = mailbox.read(file, week.calendar.zone)
  to_dismiss: List<Int> = if pick(@dismiss, letters) is some(message) { [message] } else { [] }
  found = review.review(inbox, week, to_dismiss, @listing.map(listing => listing.read(letters)))
  file = mailbox.add_marks(file, inbox.insertions(found.marks()))
  report.format(found, new_york())
}

fn rows_under(title: Str, printed: Str) -> List<List<Text>> {
  rest = printed.cut_text("{title}\n").1 else return []
  rest.cut_text("\n\n").0.lines()[1..].map(line => line.words().map(word => copy word))
}

table Verdict | title: Str {
  late        | "Late returns"
  unclear     | "Returns that may be late"
  on_time     | "Returns on time"
  unmatched   | "Notices that match nothing"
  duplicate   | "Duplicates"
}

fn Run.bank_of(self, at: Int, letters: [Letter]) -> Bank? {
  listing = try @listing
  own = match letters[at].writer {
    :ann => none
    :ops => listing.ops
    :desk => listing.desk
  }

  if own is none and pick(listing.credit, letters) == at + 1 { :coast } else { own }
}

// `matched` has the checks that earlier runs matched.
fn Run.model(self, at: Int, letters: [Letter], matched: Set<Check>) -> Verdict {
  letter = letters[at]
  if letter.check is :b and @lacks_b {
    return if matched.has(:b) { :duplicate } else { :unmatched }
  }

  if letter.day is :too_early { return :unmatched }
  if matched.has(letter.check) { return :duplicate }

  rivals = List
    .filled_by(letters.size, position => position)
    .filter(other => letters[other].check == letter.check and letters[other].day is not :too_early)
  first = rivals
      .filter(other => @listing is none or @bank_of(other, letters) is not none)
      .min_by(other => letters[other].day.date)
    else return :unmatched
  if first != at { return :duplicate }
  if letter.day is :in_time { return :on_time }
  if letter.is_quote or rivals.any(other => letters[other].day is :in_time) { return :unclear }
  :late
}

fn count_and_amount(checks: [Check]) -> Text {
  cents = checks.sum(check => check.cents)
  "{checks.size} ${cents / 100}.{(cents % 100).zero_pad(2)}"
}

test "however the list changes, each report is the model's, and no deposit is matched twice" (
  runs: Runs,
) {
  var file = List<u8>(), letters = List<Letter>()
  var handled = Set<Int>(), dismissed = Set<Int>(), matched = Set<Check>()
  for run in runs {
    for letter in run.new_mail { file.extend(letter.text()) }
    letters.extend(run.new_mail)
    printed = run.perform(edit file, letters)

    verdicts = List
      .filled_by(letters.size, position => position)
      .filter(at => not handled.has(at))
      .map(at => (at, run.model(at, letters, matched)))
      .filter(((at, verdict)) => not (verdict is :unmatched and dismissed.has(at + 1)))

    var matches = List<(Bank?, Check, Verdict)>()
    for verdict in Verdict.all {
      rows = rows_under(verdict.title, printed)
      positions = verdicts.filter(found => found.1 == verdict).map(found => found.0)
      expect rows.map(row => row[0]) == positions.map(at => "{at + 1}")
      for index, at in positions {
        (letter, bank) = (letters[at], run.bank_of(at, letters))
        from = bank.map(known => "{known.name}") else "{letter.writer.name}@x.example"
        expect (rows[index][3] == from) == (run.listing is not none)
        if verdict is not :unmatched { handled.add(at) }
        if verdict is :unmatched | :duplicate { continue }

        expect not matched.has(letter.check) and (run.listing is none or bank is not none)
        matched.add(letter.check)
        matches.push((bank, letter.check, verdict))
      }
    }

    expect rows_under("By correspondent", printed).map(row => row.join(" "))
      == Bank.all.filter_map(bank => {
        own = matches.filter(found => found.0 == bank)
        if own.is_empty() { return none }
        late = own.filter(found => found.2 is :late).map(found => found.1)
        "{bank.name} {count_and_amount(own.map(found => found.1))} {count_and_amount(late)}"
      })

    if pick(run.dismiss, letters) is some(message) { dismissed.add(message) }
    expect file.utf8_lossy().count("X-Keywords: ") == handled.size + dismissed.size
  }
}
