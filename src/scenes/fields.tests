// Notices that are written as labeled fields.
import server/scenarios { write_file }
import ../main { delivered, expect_report, friday, from_harbor, slip_for, thursday, with_mail }

test "a trace number beside our reference doesn't hide a return" with scenarios {
  mail =
    "{delivered(thursday())}\nItem reference: A1\nTrace number: 0210000212345\nAmount: $100.00\n"
      + "Reason: NSF\n\n{delivered(friday())}\nTrace number: 0210000212346\nRef: A2\nAmount: $200.00\n"
      + "Item number: 4417\nReason: Closed\n\n"
  with_mail(mail, () => expect_report("""
    Late returns
    Message  Reference   Amount  Arrived                  Due by end of  Reason
          2  A2         $200.00  2027-01-15 10:00:00 EST  2027-01-14     Closed

    Returns on time
    Message  Reference   Amount  Arrived                  Due by end of  Reason
          1  A1         $100.00  2027-01-14 10:00:00 EST  2027-01-14     NSF

    1 late, 0 maybe late, 1 on time, 0 unmatched, 0 duplicate, 0 to read, 0 handled before.
    """))
}

test "an HTML notice with three references is a return of its item reference" with scenarios {
  mail = "{delivered(thursday())}Content-Type: text/html\n\n<table>\n"
    + "<tr><td>Reference</td><td>RTN-77</td></tr>\n<tr><td>Item reference</td><td>A3</td></tr>\n"
    + "<tr><td>Amount</td><td>$300.00</td></tr>\n"
    + "<tr><td>Trace number</td><td>0210000212347</td></tr>\n"
    + "<tr><td>Return reason</td><td>Stop payment</td></tr>\n"
    + "<tr><td>Reason code</td><td>C</td></tr>\n</table>\n\n"
  with_mail(mail, () => expect_report("""
    Returns on time
    Message  Reference   Amount  Arrived                  Due by end of  Reason
          1  A3         $300.00  2027-01-14 10:00:00 EST  2027-01-14     Stop payment

    0 late, 0 maybe late, 1 on time, 0 unmatched, 0 duplicate, 0 to read, 0 handled before.
    """))
}

test "each return shows its own reason, and its code only if it has no other" with scenarios {
  mail = "{delivered(thursday())}\nRef: A1\nAmount: $100.00\nReason code: A\nReturn reason: NSF\n\n"
    + "Ref: A2\nAmount: $200.00\nReason code: D\nReturn reason: Closed\n\n"
    + "Ref: A3\nAmount: $300.00\nReason code: C\n\n"
  with_mail(mail, () => expect_report("""
    Returns on time
    Message  Reference   Amount  Arrived                  Due by end of  Reason
          1  A1         $100.00  2027-01-14 10:00:00 EST  2027-01-14     NSF
          1  A2         $200.00  2027-01-14 10:00:00 EST  2027-01-14     Closed
          1  A3         $300.00  2027-01-14 10:00:00 EST  2027-01-14     C

    0 late, 0 maybe late, 3 on time, 0 unmatched, 0 duplicate, 0 to read, 0 handled before.
    """))
}

test "amounts that agree count as one" with scenarios {
  mail = "{delivered(thursday())}\nRef: A1\nCheck amount: $100.00\nReturn amount: $100.00\n"
    + "Ref: A2\nCheck amount: $200.00\nReturn amount: USD 200\n\n"
  with_mail(mail, () => expect_report("""
    Returns on time
    Message  Reference   Amount  Arrived                  Due by end of  Reason
          1  A1         $100.00  2027-01-14 10:00:00 EST  2027-01-14
          1  A2         $200.00  2027-01-14 10:00:00 EST  2027-01-14

    0 late, 0 maybe late, 2 on time, 0 unmatched, 0 duplicate, 0 to read, 0 handled before.
    """))
}

test "a notice whose amounts differ is neither matched nor marked" with scenarios {
  mail = "{delivered(thursday())}\nRef: A1\nCheck amount: $100.00\nReturn amount: $85.00\nReason: NSF\n\n"
    + "Ref: A2\nCheck amount: $200.00\nReturn amount: $200.00\nReason: Closed\n\n"
  with_mail(mail, () => {
    expect_report("""
      Returns on time
      Message  Reference   Amount  Arrived                  Due by end of  Reason
            1  A2         $200.00  2027-01-14 10:00:00 EST  2027-01-14     Closed

      To read by hand
      Message  From                Subject        Problem
            1  ops@harbor.example  Returned item  item A1 has amounts that differ

      0 late, 0 maybe late, 1 on time, 0 unmatched, 0 duplicate, 1 to read, 0 handled before.
      """)
    expect_report("""
      To read by hand
      Message  From                Subject        Problem
            1  ops@harbor.example  Returned item  item A1 has amounts that differ

      0 late, 0 maybe late, 0 on time, 0 unmatched, 0 duplicate, 1 to read, 1 handled before.
      """)
  })
}

test "an amount is in the unit that it or its label gives, and is listed if it can't be"
    with scenarios {
  mail = [
    "\nRef: DEP-1\nAmount in cents: 10000 (net)\n\nRef: DEP-2\nAmount: 20,000 cents\n\n"
      + "Ref: DEP-3\nAmount: USD 300\n",
    "\nTrace number: 091000019, Amount: $400.00, Item reference:\nDEP-4, Reason: NSF\n",
    "\nRef: DEP-5\nAmount in cents: 500.00\n\nRef: DEP-6\nAmount: 600,00\n",
  ]
  with_mail(
    mail.map(body => from_harbor(body, at: thursday("16:00"))).join(""),
    () => expect_report("""
      Returns on time
      Message  Reference   Amount  Arrived                  Due by end of  Reason
            1  DEP-1      $100.00  2027-01-14 16:00:00 EST  2027-01-14
            1  DEP-2      $200.00  2027-01-14 16:00:00 EST  2027-01-14
            1  DEP-3      $300.00  2027-01-14 16:00:00 EST  2027-01-14
            2  DEP-4      $400.00  2027-01-14 16:00:00 EST  2027-01-14     NSF

      To read by hand
      Message  From                Subject        Problem
            3  ops@harbor.example  Returned item  item DEP-5 has an amount that can't be read: 500.00 cents
            3  ops@harbor.example  Returned item  item DEP-6 has an amount that can't be read: 600,00

      0 late, 0 maybe late, 4 on time, 0 unmatched, 0 duplicate, 1 to read, 0 handled before.
      """),
  )
}

test "a reference with a colon isn't cut short, and nor is a reason" with scenarios {
  mail = "{delivered(friday())}\nRef: A1:2\nAmount: $100.00\nReason: Refer to maker: no signature\n"
  with_mail(mail, () => {
    write_file(
      "deposits",
      "reference,amount_cents,presented_at\nA1,10000,2027-01-13\nA1:2,10000,2027-01-14\n",
    )
    expect_report("""
      Returns on time
      Message  Reference   Amount  Arrived                  Due by end of  Reason
            1  A1:2       $100.00  2027-01-15 10:00:00 EST  2027-01-15     Refer to maker: no signature

      0 late, 0 maybe late, 1 on time, 0 unmatched, 0 duplicate, 0 to read, 0 handled before.
      """)
  })
}

test "a field that we don't know isn't part of the reference or the amount before it"
    with scenarios {
  mail = [
    "\nRef: DEP-1, Account: 1234, Amount: $100.00\n",
    "\nRef: DEP-2; Amount: $200.00; Payer name: Bob Smith; Reason: NSF\n",
    "\nRef: DEP-3, Amount: $300.00, Reason: Refer to maker, see also: our letter\n",
  ]
  with_mail(mail.map(body => from_harbor(body)).join(""), () => expect_report("""
    Late returns
    Message  Reference   Amount  Arrived                  Due by end of  Reason
          1  DEP-1      $100.00  2027-01-15 09:00:00 EST  2027-01-14
          2  DEP-2      $200.00  2027-01-15 09:00:00 EST  2027-01-14     NSF
          3  DEP-3      $300.00  2027-01-15 09:00:00 EST  2027-01-14     Refer to maker, see also: our letter

    3 late, 0 maybe late, 0 on time, 0 unmatched, 0 duplicate, 0 to read, 0 handled before.
    """))
}

test "a blank line divides notices whose labels differ" with scenarios {
  mail = "{delivered(thursday())}\nRef: A1\nAmount: $100.00\n\nTrace number: A2\nCheck amount: $200.00\n\n"
    + "Item reference: A3\nReturn amount: $300.00\n\n"
  with_mail(mail, () => expect_report("""
    Returns on time
    Message  Reference   Amount  Arrived                  Due by end of  Reason
          1  A1         $100.00  2027-01-14 10:00:00 EST  2027-01-14
          1  A2         $200.00  2027-01-14 10:00:00 EST  2027-01-14
          1  A3         $300.00  2027-01-14 10:00:00 EST  2027-01-14

    0 late, 0 maybe late, 3 on time, 0 unmatched, 0 duplicate, 0 to read, 0 handled before.
    """))
}

test "a line above the notices doesn't shift their reasons" with scenarios {
  mail = [
    from_harbor(
      "\nNote: each item is returned for the following reason:\n\n"
        + "{slip_for(1)}\n{slip_for(2, "Forgery")}"
    ),
    from_harbor(
      "\n---------- Forwarded message ---------\nSubject: Returned items, reason: various\n\n"
        + "{slip_for(3, "Stop payment")}\n{slip_for(4, "Account closed")}",
      "Fwd: Returned items",
    ),
    from_harbor(
      "\nReason: Stale date\n\nItem reference: DEP-5\nAmount: $500.00\n\n"
        + "Reason: Altered\n\nItem reference: DEP-6\nAmount: $600.00\n"
    ),
  ]
  with_mail(mail.join(""), () => expect_report("""
    Late returns
    Message  Reference   Amount  Arrived                  Due by end of  Reason
          1  DEP-1      $100.00  2027-01-15 09:00:00 EST  2027-01-14     NSF
          1  DEP-2      $200.00  2027-01-15 09:00:00 EST  2027-01-14     Forgery
          3  DEP-5      $500.00  2027-01-15 09:00:00 EST  2027-01-14     Stale date
          3  DEP-6      $600.00  2027-01-15 09:00:00 EST  2027-01-14     Altered

    Returns that may be late
    Message  Reference   Amount  Arrived                     Due by end of  Reason
          2  DEP-3      $300.00  by 2027-01-15 09:00:00 EST  2027-01-14     Stop payment
          2  DEP-4      $400.00  by 2027-01-15 09:00:00 EST  2027-01-14     Account closed

    4 late, 2 maybe late, 0 on time, 0 unmatched, 0 duplicate, 0 to read, 0 handled before.
    """))
}

test "a total above the notices doesn't shift their amounts" with scenarios {
  mail = [
    from_harbor(
      "\nItems returned: 2, total amount: $220.00\n\n{slip_for(1).replace("$100", "$200")}\n"
        + slip_for(2, "Forgery").replace("$200", "$20")
    ),
    from_harbor(
      "\nItems returned: 2, total amount: $700.00\n\n{slip_for(3)}\n{slip_for(4, "Forgery")}"
    ),
  ]
  with_mail(mail.join(""), () => expect_report("""
    Late returns
    Message  Reference   Amount  Arrived                  Due by end of  Reason
          2  DEP-3      $300.00  2027-01-15 09:00:00 EST  2027-01-14     NSF
          2  DEP-4      $400.00  2027-01-15 09:00:00 EST  2027-01-14     Forgery

    Notices that match nothing
    Message  Reference   Amount  Arrived                  Why
          1  DEP-1      $200.00  2027-01-15 09:00:00 EST  the deposit is for $100.00
          1  DEP-2       $20.00  2027-01-15 09:00:00 EST  the deposit is for $200.00

    To read by hand
    Message  From                Subject        Problem
          1  ops@harbor.example  Returned item  the amount $220.00 has no item reference
          2  ops@harbor.example  Returned item  the amount $700.00 has no item reference

    2 late, 0 maybe late, 0 on time, 2 unmatched, 0 duplicate, 2 to read, 0 handled before.
    """))
}
