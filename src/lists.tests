// Follows a mailbox over runs whose lists, credits and deposits all change, and compares each
// report with a plain model. Deposits are presented on Wednesday, and due by the end of Thursday.
import ./correspondents { Correspondents, Name }
import ./report
import ./samples { deposits_of, new_york, rows_under, run_once }

table Check | cents: Int {
  a         | 101
  b         | 250
}

type Writer = ann | ops | desk
type Bank = harbor | coast

table Day   | date: Int {
  too_early | 12
  in_time   | 14
  friday    | 15
  saturday  | 16
}

data Letter { check: Check, writer: Writer, day: Day, is_quote: Bool }
type Letters = List<Letter> where it.size <= 4

// A writer with no bank isn't listed. `credit` and `dismiss` choose a message.
data Listing { ops: Bank?, desk: Bank?, credit: u8?, only: Bank? }
data Run { new_mail: Letters, listing: Listing?, lacks_b: Bool, dismiss: u8? }
type Runs = List<Run> where it.size <= 5

fn Letter.text(self) -> Text {
  mark = if @is_quote { "> " } else { "" }
  "From -\nReceived: by mx; {@day.date} Jan 2027 12:00 -0500\nFrom: {@writer.name}@x.example\n\n"
    + "{mark}Ref: {@check.name}\n{mark}Amount: {@check.cents} cents\n\n"
}

fn pick(choice: u8?, letters: [Letter]) -> Int? {
  if letters.is_empty() { none } else { Int(try choice) % letters.size + 1 }
}

fn Listing.read(self, letters: [Letter]) -> Correspondents {
  var text = "name,address\nharbor,@harbor.example\ncoast,@coast.example\n"
  if @desk is some(bank) { text.add("{bank.name},desk@x.example\n") }
  if @ops is some(bank) { text.add("{bank.name},ops@x.example\n") }

  var list = correspondents.parse(text)
  if pick(@credit, letters) is some(message) { list.credit("{message}=coast") }
  list
}

fn Run.only(self) -> Bank? { (try @listing).only }

// Marks the file, and returns the report.
fn Run.perform(self, edit file: List<u8>, letters: [Letter]) -> Text {
  rows = "A,101,2027-01-13\n" + if @lacks_b { "" } else { "B,250,2027-01-13\n" }
  to_dismiss: List<Int> = if pick(@dismiss, letters) is some(message) { [message] } else { [] }
  list = @listing.map(listing => listing.read(letters))
  only = @only().map(bank => Name.of(bank.name) else panic("a bank has a name"))
  report.format(run_once(edit file, deposits_of(rows), to_dismiss, list, only), new_york())
}

table Verdict | title: Str {
  late        | "Late returns"
  unclear     | "Returns that may be late"
  on_time     | "Returns on time"
  unmatched   | "Notices that match nothing"
  duplicate   | "Duplicates"
}

fn Run.bank_of(self, at: Int, letters: [Letter]) -> Bank? {
  listing = try @listing
  own = match letters[at].writer {
    :ann => none
    :ops => listing.ops
    :desk => listing.desk
  }

  if own is none and pick(listing.credit, letters) == at + 1 { :coast } else { own }
}

fn Run.covers(self, at: Int, letters: [Letter]) -> Bool {
  @only() is none or @bank_of(at, letters) == @only()
}

// `matched` has the checks that earlier runs matched.
fn Run.model(self, at: Int, letters: [Letter], matched: Set<Check>) -> Verdict {
  letter = letters[at]
  if letter.check is :b and @lacks_b {
    return if matched.has(:b) { :duplicate } else { :unmatched }
  }

  if letter.day is :too_early { return :unmatched }
  if matched.has(letter.check) { return :duplicate }

  rivals = List
    .filled_by(letters.size, position => position)
    .filter(other => letters[other].check == letter.check and letters[other].day is not :too_early)
  first = rivals
      .filter(other => @listing is none or @bank_of(other, letters) is not none)
      .min_by(other => letters[other].day.date)
    else return :unmatched
  if first != at { return :duplicate }
  if letter.day is :in_time { return :on_time }
  if letter.is_quote or rivals.any(other => letters[other].day is :in_time) { return :unclear }
  :late
}

fn count_and_amount(checks: [Check]) -> Text {
  cents = checks.sum(check => check.cents)
  "{checks.size} ${cents / 100}.{(cents % 100).zero_pad(2)}"
}

test "however the list changes, each report is the model's, and no deposit is matched twice" (
  runs: Runs,
) {
  var file = List<u8>(), letters = List<Letter>()
  var handled = Set<Int>(), dismissed = Set<Int>(), matched = Set<Check>()
  for run in runs {
    for letter in run.new_mail { file.extend(letter.text()) }
    letters.extend(run.new_mail)
    printed = run.perform(edit file, letters)

    verdicts = List
      .filled_by(letters.size, position => position)
      .filter(at => not handled.has(at))
      .map(at => (at, run.model(at, letters, matched)))
      .filter(((at, verdict)) => not (verdict is :unmatched and dismissed.has(at + 1)))

    withheld = verdicts
      .filter(
        ((at, verdict)) => verdict is :late | :unclear | :on_time and not run.covers(at, letters)
      )
      .map(((at, _)) => letters[at].check)
    shown = verdicts.filter(((at, _)) => run.covers(at, letters))
    covered =
      List.filled_by(letters.size, at => run.covers(at, letters)).count(is_covered => is_covered)
    expect printed.ends_with(" {covered - shown.size} handled before.\n")

    var matches = List<(Bank?, Check, Verdict)>()
    for verdict in Verdict.all {
      rows = rows_under(verdict.title, printed)
      positions = shown.filter(found => found.1 == verdict).map(found => found.0)
      expect rows.map(row => row[0]) == positions.map(at => "{at + 1}")
      for index, at in positions {
        (letter, bank) = (letters[at], run.bank_of(at, letters))
        from = bank.map(known => "{known.name}") else "{letter.writer.name}@x.example"
        expect (rows[index][3] == from) == (run.listing is not none)
        if verdict is not :unmatched and not withheld.has(letter.check) { handled.add(at) }
        if verdict is :unmatched | :duplicate { continue }

        expect not matched.has(letter.check) and (run.listing is none or bank is not none)
        matched.add(letter.check)
        matches.push((bank, letter.check, verdict))
      }
    }

    expect rows_under("By correspondent", printed).map(row => row.join(" "))
      == Bank.all.filter_map(bank => {
        own = matches.filter(found => found.0 == bank)
        if own.is_empty() { return none }
        late = own.filter(found => found.2 is :late).map(found => found.1)
        "{bank.name} {count_and_amount(own.map(found => found.1))} {count_and_amount(late)}"
      })

    if pick(run.dismiss, letters) is some(message) and run.covers(message - 1, letters) {
      dismissed.add(message)
    }

    expect file.utf8_lossy().count("X-Keywords: ") == handled.size + dismissed.size
  }
}

fn Run.for_bank(self, only: Bank?) -> Run {
  Run { ..self, listing: @listing.map(listing => Listing { ..listing, only }) }
}

// Marks nothing.
fn Run.full_report(self, file: [u8], letters: [Letter]) -> Text {
  var scratch = copy file
  @for_bank(none).perform(edit scratch, letters)
}

data Week { earlier: Run, new_mail: Letters, listing: Listing }

test "a bank's rows are the full report's, and settling with each in turn loses no match" (
  week: Week,
  is_harbor_first: Bool,
) {
  var file = concat([week.earlier.new_mail.map(letter => letter.text()).join("")])
  _ = week.earlier.perform(edit file, week.earlier.new_mail)
  for letter in week.new_mail { file.extend(letter.text()) }

  letters = week.earlier.new_mail + week.new_mail
  run = Run { new_mail: [], listing: week.listing, lacks_b: false, dismiss: none }
  full = run.full_report(file, letters)
  for bank in if is_harbor_first { [Bank.harbor, Bank.coast] } else { [Bank.coast, Bank.harbor] } {
    full_now = run.full_report(file, letters)
    printed = run.for_bank(bank).perform(edit file, letters)
    for verdict in Verdict.all {
      rows = rows_under(verdict.title, printed)
      expect rows == rows_under(verdict.title, full_now).filter(row => row[3] == bank.name)
      if verdict is :late | :unclear | :on_time {
        expect rows == rows_under(verdict.title, full).filter(row => row[3] == bank.name)
      }
    }
  }
}
