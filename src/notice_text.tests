import ./item { Item }

fn found(text: Str) -> List<Text> {
  read(text).entries.map(entry => {
    amounts = if entry.has(:amount) {
      entry.amounts().map(amount => amount.with_unit()).join(" & ")
    } else {
      "?"
    }

    fields = [entry.reference() else "?", amounts, entry.reason()?.value else "?"]
    fields.join(" / ")
  })
}

test "a notice is read in any of the usual layouts" {
  text = each(
    "Dear bank,\n\nItem reference: dep-1\nAmount: $5.00\nReturn reason: NSF\n\nRegards\n",
    "REASON....: NSF\r\nAMOUNT....:    $5.00\r\nREF. NO...:    DEP-1\r\n",
    "- *Item Ref #:* #DEP-1\n- *Check amount:*\u{a0}$5.00\n- *Reason:* NSF",
    "Trace number:\nDEP-1\n\nAmount:\n\n$5.00\nReason\nNSF",
    "| Reference | DEP-1 |\n| Amount | $5.00 |\n| Reason | NSF |",
    "Notice: Item reference: DEP-1, Amount: $5.00 Reason for return: NSF",
  )
  expect found(text) == ["DEP-1 / $5.00 / NSF"]
}

test "a text may have several notices" {
  expect found("Ref: A\nAmount: 1.00\nRef: B\nAmount (cents): 200\nReason: Stale\n")
    == ["A / 1.00 / ?", "B / 200 cents / Stale"]
  expect found("Reason: NSF\nRef: A\nAmount: 1.00\nReason: Stale\nRef: B\nAmount: 2.00\n")
    == ["A / 1.00 / NSF", "B / 2.00 / Stale"]
}

test "after a blank line, only a second reference or a second amount starts the next notice" {
  gap = each("\n\n", "\r\n \t\r\n")
  expect found("Amount: 1.00\nRef: A{gap}| Check amount | 2.00 |\nItem ref: B")
    == ["A / 1.00 / ?", "B / 2.00 / ?"]
  expect found("> Ref: A\n> Amount: 1.00\n>\n> Item ref\n> B") == ["A / 1.00 / ?", "B / ? / ?"]
  expect found("Reason code: A{gap}Ref: A{gap}Amount: 1.00{gap}Reason: NSF") == ["A / 1.00 / NSF"]
}

test "a label isn't straight after a blank line if anything comes between them" {
  rest = each(
    "Trace number:\n\n7",
    "\nDate: 1/5\nTrace number: 7",
    "\nDate: 1/5 Trace number: 7",
    "\nDate: 1/5  Trace number: 7",
  )
  expect found("Ref: A\nAmount: 1.00\n{rest}") == ["A / 1.00 / ?"]
}

test "a label that's left empty still shows where the next notice starts" {
  expect found("Reason:\nRef: A\nAmount: 1.00\nReason: NSF\nRef: B\nAmount: 2.00")
    == ["A / 1.00 / ?", "B / 2.00 / NSF"]
}

test "a paragraph with a reference and an amount takes from above only what changes neither" {
  notice = "\n\nAmount: 1.00\nRef: A"
  expect found("Trace number: 7{notice}") == ["A / 1.00 / ?"]
  expect found("Subject: Returns, reason: NSF{notice}") == ["A / 1.00 / NSF"]
  expect found("Reason: NSF{notice}\nReason code: C") == ["A / 1.00 / C"]
  expect found("Amount: 9.00\nReason: NSF\n\nRef: A\nAmount: 1.00")
    == ["? / 9.00 / ?", "A / 1.00 / NSF"]
  expect found("Amount: 9.00\nReason: NSF{notice}") == ["? / 9.00 / NSF", "A / 1.00 / ?"]
  expect found("Item ref: X\nReason: NSF{notice}") == ["X / ? / NSF", "A / 1.00 / ?"]
  expect found("Ref: X\nAmount: 9.00\n\nReason: NSF\nRef: A\nAmount: 1.00")
    == ["X / 9.00 / ?", "A / 1.00 / NSF"]
}

test "a paragraph takes no amount for one that it left empty, and keeps its own reason" {
  expect found("Amount: 9.00\n\nRef: A\nAmount:") == ["? / 9.00 / ?", "A / ? / ?"]
  expect found("Reason: Any\n\nRef: A\nAmount:\nReason: NSF\n\nRef: B\nAmount: 2.00")
    == ["A / ? / NSF", "B / 2.00 / ?"]
}

test "a sentence that ends in a label isn't a reason that was left empty" {
  notices = "\n\nRef: A\nAmount: 1.00\n\nReason: NSF\n\nRef: B\nAmount: 2.00"
  expect found("Note: it's for this reason:{notices}") == ["A / 1.00 / NSF", "B / 2.00 / ?"]
  expect found("Reason:{notices}") == ["A / 1.00 / ?", "B / 2.00 / NSF"]
}

test "a comma ends a reference or an amount only if words and a colon follow it" {
  expect found("Ref: A,B2:3, 10:15\nAmount: $1,250.00 Payer: Bob")
    == ["A,B2:3, 10:15 / $1,250.00 Payer: Bob / ?"]
  expect found("Ref: , Account: 12\nB\nAmount: 1.00, Fee:  2.00") == ["? / 1.00 / ?"]
  expect found("Trace number: 7, Amount: 1.00, Item reference:\nA-1, Reason: NSF")
    == ["A-1 / 1.00 / NSF"]
  expect found("Trace number: 7, Amount: 1.00, Item reference:\nOn 5 May, Bob wrote:")
    == ["7 / 1.00 / ?"]
}

test "other labels are passed over" {
  expect found("Our reference: 77\nRef: A\nFee amount: $15.00\nAmount: $5.00\n")
    == ["A / $5.00 / ?"]
  expect found("Thanks. The amount looks right.\nReason: none\n").is_empty()
}

test "a notice that lacks a field is kept, and has no item" {
  text = "Ref: A\nAmount:\nAccount: 12\nRef: B\nAmount: $2.00\nAmount: $3.00\n"
  expect found(text) == ["A / ? / ?", "B / $2.00 / ?", "? / $3.00 / ?"]
  expect read(text).entries.map(entry => entry.item())
    == [none, Item { reference: "B", cents: 200 }, none]
}

fn depths(text: Str) -> List<Int> { read(text).entries.map(entry => entry.quote_depth) }

test "notices are read at any depth of quoting, and their fields aren't mixed" {
  text = "Amount: 9.00\n> Ref: A\n> Amount: 1.00\n> > Ref: B\n>>Amount: 2.00\nRef: C\nAmount: 3.00"
  expect found(text) == ["? / 9.00 / ?", "A / 1.00 / ?", "B / 2.00 / ?", "C / 3.00 / ?"]
  expect depths(text) == [0, 1, 2, 0]
}

test "a reply that fills in a quoted form is the writer's own notice" {
  text = "> Ref:\nA\n> Trace number:\n7\n> Amount:\n1.00"
  expect found(text) == ["A / 1.00 / ?"] and depths(text) == [0]
}

test "what follows a mail program's divider is quoted" {
  divider = each(
    "-----Original Message-----",
    "---------- Forwarded message ---------",
    "Begin forwarded message:",
    "----- Forwarded message from Ann <ann@bank.example> -----",
    "From: Ann\nSent: Tuesday",
  )
  expect depths("Ref: A\nAmount: 1.00\n{divider}\nRef: B\nAmount: 2.00") == [0, 1]
  expect depths("> {divider.replace("\n", "\n> ")}\nRef: B\nAmount: 2.00") == [0]
}

test "a table has a notice in each row" {
  text = each(
    "Item ref   Amount      Reason\n--------   ------\nA-1        $1,000.00   No funds\n"
      + "B-2        $2.00\nTotal      $1,002.00\n\nCall 555-0100.\n",
    "| Date | Reason | Amount | Reference |\n|-|-|-|-|\n| 1/5 | No funds | $1,000.00 | A-1 |\n\n"
      + "| 1/5 | | $2.00 | B-2 |\nRegards\n",
    from_csv("reference,amount,reason\r\nA-1,\"$1,000.00\",\"No\nfunds\"\r\nB-2,$2.00,\r\n,,\r\n"),
  )
  expect found(text) == ["A-1 / $1,000.00 / No funds", "B-2 / $2.00 / ?"]
}

test "a row is one notice, even with a heading twice or a note above it" {
  expect found("Ref  Amount  Ref  Amount\nNote: Reason: NSF\nA-1  1.00  B-2  2.00\n")
    == ["A-1 / 1.00 & 2.00 / ?"]
}

test "labeled fields end a table, and aren't taken for its headings" {
  text = "Ref  Amount\nA-1  1.00\nRef:  B-2\nAmount:  2.00\nRef | C-3 | Amount | 3.00\n"
  expect found(text) == ["A-1 / 1.00 / ?", "B-2 / 2.00 / ?", "C-3 / 3.00 / ?"]
}

test "a table goes on past a remark, or the second line of its headings or of a row" {
  (top, first) = ("Ref | Amount | Payer | Reason\n", "A-1 | 1.00 | Ann\n")
  start = each(
    "{top}\t\t(name)\t(if any)\n{first}",
    "{top}{first}\t\tElm St\tfunds\n",
    "{top}{first}Reason | NSF\n",
    "{top}{first}\nNote:  see below\n",
    "{top}{first}\nThat was all.  Now there are more.\n",
  )
  text = "{start}B-2 | 2.00 | Bob | NSF"
  expect found(text) == ["A-1 / 1.00 / ?", "B-2 / 2.00 / NSF"] and not read(text).has_unread_table
}

test "a line that may be headings or a row is listed, and so is a row with a bare number below it" {
  rest = each(
    "Pending  Unknown",
    "\nDep 2  Unknown",
    "\nCheck  Paid\nB-2  200",
    "\nCheck  Date  Paid\nB-2  1/5  200",
  )
  text = "Ref  Amount\nA-1  1.00\n{rest}"
  expect found(text) == ["A-1 / 1.00 / ?"] and read(text).has_unread_table
}

test "labeled fields with no digits aren't lost as other headings" {
  notice = each("Ref | B\nAmount | 2.00\nReason | NSF", "Reason | NSF\nRef | B\nAmount | 2.00")
  text = "Ref  Amount\nA-1  1.00\n\n{notice}"
  expect found(text) == ["A-1 / 1.00 / ?", "B / 2.00 / NSF"] and not read(text).has_unread_table
}

test "a notice's other fields aren't rows of a table above it" {
  top = each("Ref  Amount", "Ref  Amount  Reason")
  notice = each(
    "Reason:  NSF\nAccount:  1234\nRef:  B-2\nAmount:  2.00\nFee:  $15.00",
    "Ref | B-2\nAccount | 1234\nPayer | Bob\nAmount | 2.00\nFee | $15.00\nReason | NSF",
    "Ref\nB-2\nAmount\n2.00\nReason\nNSF",
    "Date: 1/5  Ref: B-2\nAmount: 2.00  Reason: NSF",
  )
  text =
    "{top}\nA-1  1.00\n\n{notice}\n\nA fee of $15.00 is due.\nAnn Lee  555-0100\nBoston MA 02110"
  expect found(text) == ["A-1 / 1.00 / ?", "B-2 / 2.00 / NSF"] and not read(text).has_unread_table
}

test "a line that may be a field or a row is listed, and doesn't split its notice" {
  text = "Ref  Amount\nA-1  1.00{each("\n", "\n\n")}Ref: B-2\nAccount  1234\nAmount: 2.00"
  expect found(text) == ["A-1 / 1.00 / ?", "B-2 / 2.00 / ?"] and read(text).has_unread_table
}

test "a row that's tight, or broken in two, is listed below a blank line or a note" {
  rest = each("\nBob Smith B-2 200", "Item ref: A-1\n$2.00 Bob\n1 Elm St B-2")
  text = "Payer  Ref  Amount\nAnn  A-1  1.00\n{rest}"
  expect read(text).has_unread_table or found(text).any(line => line.contains("B-2"))
}

test "a row that doesn't line up isn't dropped" {
  expect found("Ref  Amount\nA-1 1.00\n") == ["A-1 1.00 / ? / ?"]
  expect found("Date  Ref  Amount\n1/5 A-1 1.00\n") == ["1/5 A-1 1.00 / ? / ?"]
}

test "a short row after a gap, or a payer called Total, is still a row" {
  expect found("Payer  Ref  Amount  Reason\n\nTotal Wine  A-1  1.00\n") == ["A-1 / 1.00 / ?"]
}

table Piece | text: Str {
  reference | "Item ref"
  amount    | "amount"
  reason    | "Reason"
  colon     | ":"
  space     | " "
  tab       | "\t"
  newline   | "\n"
  quote     | ">"
  hash      | "#"
  number    | "1.00"
  accent    | "é"
}

test "any jumble of labels gives entries that have something to show" (pieces: List<Piece>) {
  entries = read(pieces.map(piece => piece.text).join("")).entries
  expect entries.all(entry => entry.has(:reference) or entry.has(:amount))
}

test "a text reads the same however its lines end" (pieces: List<Piece>) {
  text =
    "Notice\nRef: A\nTrace number: 7\nAmount: 1.00\n" + pieces.map(piece => piece.text).join("")
  expect read(text.replace("\n", each("\r\n", "\r", "\r\r\n"))) == read(text)
}
