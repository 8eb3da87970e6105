// The examples in misreadings.stet, each of which needs its own misreading.
import zone { Zone }
import ./mailbox

// Lists the items of a message that has a mark for this one, with a star on each that's handled.
fn with_mark(reference: Reference, cents: Cents, lines: Str) -> List<Text> {
  mark = keyword.line(keyword.make("", :handled(Item { reference, cents })), is_crlf: false)
  file = "From -\n{mark}\n{lines.replace(" / ", "\n").replace("\n/ ", "\n\n")}\n"
  mailbox.read(file, Zone.new_utc()).messages[0].findings().map(finding => {
    Notice { item: found, is_handled, .. } = finding.notice
    "{found.reference} {found.cents}{if is_handled { "*" } else { "" }}"
  })
}

test "a mark that no version could have written changes nothing" {
  expect with_mark("B-2", 100, "Ref: A-1 / Amount: 1.00") == ["A-1 100"]
}

test "a mark for another of a notice's references stands for that notice" {
  (reference, lines): (Reference, Str) = each(
    ("A-1, ACCOUNT: 12", "Ref: A-1, Account: 12 / Amount: 1.00"),
    ("A-1, ACCOUNT", "Ref: A-1, Account: 12 / Amount: 1.00"),
    ("A-1, ACCOUNT", "Ref | Amount / A-1, Account: 12 | 1.00"),
    ("X-9", "Item ref: X-9 / / Amount: 1.00 / Ref: A-1"),
    ("77", "Trace number: 77 / Ref: A-1 / Amount: 1.00"),
  )
  expect with_mark(reference, 100, lines) == ["{reference} 100*"]
}

test "a mark for a misread value holds its deposit, and the notice is read as it is today" {
  expect with_mark("A-1", 20_000, "Ref: A-1 / Trace number: 77 / Amount in cents: 200 (net)")
    == ["A-1 200", "A-1 20000*"]
  expect with_mark("A-1", 100, "Ref: A-1:2 / Amount: 1.00") == ["A-1:2 100", "A-1 100*"]
}

test "a mark for the fields of two notices holds its deposit" {
  expect with_mark("B-2", 100, "Ref: A-1 / Amount: 1.00 / Ref: B-2 / Amount: 2.00")
    == ["A-1 100", "B-2 200", "B-2 100*"]
  expect with_mark("A-1", 900, "Amount: 9.00 / / Trace number: 77 / Ref: A-1 / Amount: 1.00")
    == ["A-1 100", "A-1 900*"]
  expect with_mark("X-9", 100, "Ref: X-9 / / Ref: A-1 / Amount: 1.00") == ["A-1 100", "X-9 100*"]
  expect with_mark("X-9", 100, "Ref: X-9 / Amount: 9.00 / / Amount: 1.00 / Ref: A-1")
    == ["X-9 900", "A-1 100", "X-9 100*"]
  expect with_mark("A-1", 100, "Amount: 1.00 / Trace number: 77 / / Ref: A-1")
    == ["77 100", "A-1 100*"]
}

test "a mark for a line that was taken for a row holds its deposit" {
  expect with_mark("B-2", 200, "Ref | Amount / A-1 | 1.00 / / Check | Paid / B-2 | 2.00")
    == ["A-1 100", "B-2 200*"]
}
