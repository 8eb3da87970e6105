// Marks that older versions wrote, which still have to count.
import server/scenarios
import ../main {
  a1, command, delivered, expect_report, friday, from_harbor, older_mark, slip_for, stamped,
  summary, thursday, unstamped, with_mail,
}

test "an older mark still settles its notice and holds its deposit" with scenarios {
  (body, unmatched, to_read) = each(
    ("Ref: A1\nAmount: $100.00", 0, 0),
    ("Item reference: X\nTrace number: A1\nAmount: $100.00", 0, 0),
    ("Ref: A1\nCheck amount: $100.00\nReturn amount: $85.00", 0, 1),
    ("Ref: X\nCheck amount: $100.00\nReturn amount: $100.00\nRef: A1\nCheck amount: $7.00", 2, 0),
    ("Ref: X\nAmount: $100.00\n\nRef: X\nTrace number: A1\nAmount: $100.00", 0, 0),
    ("Ref: X\nTrace number: A1\nAmount: $7.00\n\nRef: Y\nTrace number: A1\nAmount: $100.00", 1, 0),
    ("Item reference: A1\nTrace number: X\nAmount in cents: 100 (net)", 1, 0),
    ("Ref: A1:2\nAmount: $100.00", 1, 0),
    ("Ref: A1\nAmount: $100.00: NSF", 0, 1),
    ("Amount: $100.00\nReceived: by mx; 5 Jan 2027 10:00 +0000\nTrace number: X\nRef: A1", 0, 1),
    ("Amount: $100.00\nTrace number: X\nReceived: by mx; 5 Jan 2027 10:00 +0000\nRef: A1", 1, 1),
    ("Ref  Amount\nItem ref: A1\nX-1  $7.00\nAmount: $100.00", 1, 1),
    ("Ref  Amount\n\nMain  Branch\nA1  $100.00", 0, 1),
    ("Ref: A1\n\nPayer: Bob\nTrace number: X\nAmount: $100.00", 0, 1),
  )
  marked = delivered(thursday()).replace("Received:", "{older_mark}Received:")
  with_mail("{marked}\n{body}\n\n{delivered(friday())}\nRef: A1\nAmount: $100.00\n", () => {
    expect summary(command)
      == "0 late, 0 maybe late, 0 on time, {unmatched} unmatched, "
        + "1 duplicate, {to_read} to read, 1 handled before."
  })
}

test "a mark still counts if its reference had an unknown field in it" with scenarios {
  digest = each("730aa0c0fdff04fb", "b76458faadb23256")  // for `A1, ACCOUNT:12` and `A1, ACCOUNT`
  marked =
    delivered(thursday()).replace("Received:", "X-Keywords: return-handled-{digest}\nReceived:")
  with_mail("{marked}\nRef: A1, Account: 12, Amount: $100.00\n", () => {
    expect summary(command)
      .ends_with(" 0 on time, 0 unmatched, 0 duplicate, 0 to read, 1 handled before.")
  })
}

test "marks for a trace number, for cents read as dollars and for a cut reference all hold"
    with scenarios {
  marked = [
    (1, "e9ba3b52e2f44794", "Item reference: X-9\nTrace number: DEP-1\nAmount: $100.00"),
    (2, "7cfc61f858d7b4a0", "Item reference: DEP-2\nAmount in cents: 200 (net)"),
    (3, "877762176558b6f8", "Ref: DEP-3:A\nAmount: $300.00"),
  ].map(((id, digest, body)) => {
    "From -\nX-Keywords: return-handled-{digest}\n{stamped(thursday("16:00"), id: id)}\n{body}\n\n"
  })

  repeats = from_harbor("\n{slip_for(1)}\n{slip_for(2)}\n{slip_for(3)}\n{slip_for(4)}")
  with_mail(marked.join("") + repeats, () => expect_report("""
    Late returns
    Message  Reference   Amount  Arrived                  Due by end of  Reason
          4  DEP-4      $400.00  2027-01-15 09:00:00 EST  2027-01-14     NSF

    Notices that match nothing
    Message  Reference   Amount  Arrived                  Why
          2  DEP-2        $2.00  2027-01-14 16:00:00 EST  the deposit is for $200.00
          3  DEP-3:A    $300.00  2027-01-14 16:00:00 EST  no deposit has this reference

    Duplicates
    Message  Reference   Amount  Arrived                  Repeats
          4  DEP-1      $100.00  2027-01-15 09:00:00 EST  message 1
          4  DEP-2      $200.00  2027-01-15 09:00:00 EST  message 2
          4  DEP-3      $300.00  2027-01-15 09:00:00 EST  message 3

    1 late, 0 maybe late, 0 on time, 2 unmatched, 3 duplicate, 0 to read, 3 handled before.
    """))
}

test "a mark that was made when a separator's time was taken for UTC still counts" with scenarios {
  marked = unstamped("- Thu Jan 14 15:00:00 2027\nX-Keywords: return-handled-a9aa71ac28d935ba")
  with_mail(marked + a1 + delivered(friday()) + a1, () => expect_report("""
    Duplicates
    Message  Reference   Amount  Arrived                  Repeats
          2  A1         $100.00  2027-01-15 10:00:00 EST  message 1

    0 late, 0 maybe late, 0 on time, 0 unmatched, 1 duplicate, 0 to read, 1 handled before.
    """))
}
