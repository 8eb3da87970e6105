// Notices that are written as the rows of a table.
import server/scenarios { run_command, write_file }
import ../main {
  a1, command, delivered, expect_report, friday, from_harbor, harbor, listed_command, only_harbor,
  saved_mailbox, slip_for, summary, with_mail,
}

test "a row with two references and two reasons is one return" with scenarios {
  mail =
    "{delivered(friday())}\nItem reference  Sequence number  Amount   Reason code  Return reason\n"
      + "A1              99887            $100.00  A            NSF\n"
      + "A2              99888            $200.00  D            Closed\n\n"
  with_mail(mail, () => expect_report("""
    Late returns
    Message  Reference   Amount  Arrived                  Due by end of  Reason
          1  A1         $100.00  2027-01-15 10:00:00 EST  2027-01-14     NSF
          1  A2         $200.00  2027-01-15 10:00:00 EST  2027-01-14     Closed

    2 late, 0 maybe late, 0 on time, 0 unmatched, 0 duplicate, 0 to read, 0 handled before.
    """))
}

// Each table follows a notice for A1, so nothing else would send its message to be read by hand.
fn report_on_table(content_type: Str, rows: Str) -> Text {
  write_file(
    "mail",
    "{delivered(friday())}Content-Type: {content_type}\n\nRef: A1 Amount: $100.00\n\n{rows}\n",
  )
  run_command(command).stdout
}

test "a table is read though a heading has a digit" with scenarios {
  with_mail("", () => {
    rows = "Account (last 4) | Ref | Amount | Reason\n1234 | A2 | $200.00 | NSF"
    expect report_on_table("text/plain", rows).contains("\n2 late,")
  })
}

test "a payer isn't shown as the reason that a row left empty" with scenarios {
  with_mail("", () => {
    rows = "Ref  Amount   Reason  Payer\nA2   $200.00          Ann Lee"
    report = report_on_table("text/plain", rows)
    expect report.contains("\n2 late,") and not report.contains("Ann Lee")
  })
}

test "a cell of several lines doesn't break an HTML row" with scenarios {
  with_mail("", () => {
    rows = "<table><tr><th>Ref<th>Payer<th>Amount<tr><td>A2<td>Ann Lee<br>1 Elm St<td>$200.00"
    expect report_on_table("text/html", rows).contains("\n2 late,")
  })
}

test "a reason below a row doesn't hide the rows after it" with scenarios {
  with_mail("", () => {
    rows = "Ref  Amount\nA2   $200.00\nReason: NSF\nA3   $300.00\nReason: Closed"
    expect report_on_table("text/plain", rows).contains("\n3 late,")
  })
}

test "no return vanishes from a table" with scenarios {
  mail = [
    "\nRef    Amount   Reason\nDEP-1  $100.00  NSF\n  Item ref: DEP-1\nDEP-2  $200.00  Closed\n",
    "\nReason           | Ref   | Amount\nNSF              | DEP-3 | 300.00\n"
      + "Reason code: R01 | DEP-4 | 400.00\n",
    "\nItem reference | DEP-5   | DEP-6\nAmount         | $500.00 | $600.00\n",
    "\nItem reference | DEP-7   | Branch  | 12\nAmount         | $700.00 | Account | 4471\n",
  ]
  with_mail(mail.map(body => from_harbor(body)).join(""), () => expect_report("""
    Late returns
    Message  Reference   Amount  Arrived                  Due by end of  Reason
          1  DEP-1      $100.00  2027-01-15 09:00:00 EST  2027-01-14     NSF
          1  DEP-2      $200.00  2027-01-15 09:00:00 EST  2027-01-14     Closed
          2  DEP-3      $300.00  2027-01-15 09:00:00 EST  2027-01-14     NSF
          2  DEP-4      $400.00  2027-01-15 09:00:00 EST  2027-01-14     Reason code: R01
          3  DEP-5      $500.00  2027-01-15 09:00:00 EST  2027-01-14
          4  DEP-7      $700.00  2027-01-15 09:00:00 EST  2027-01-14

    To read by hand
    Message  From                Subject        Problem
          3  ops@harbor.example  Returned item  a table can't be read

    6 late, 0 maybe late, 0 on time, 0 unmatched, 0 duplicate, 1 to read, 0 handled before.
    """))
}

test "a row that's too tight isn't lost because of a blank line above it" with scenarios {
  with_mail("", () => {
    rows = "Ref  Amount\n\nA3   $300.00\nDEP-2 $200.00"
    expect report_on_table("text/plain", rows).contains("item DEP-2 $200.00 has no amount")
  })
}

test "a tight row after a blank line is listed, and so is a row whose cells hold tables"
    with scenarios {
  rest = each(
    "\nPayer      Ref    Amount\nAl         DEP-1  100.00\n\nBob Smiths DEP-2 1200.00\n",
    "Content-Type: text/html\n\n<table><tr><th>Ref<th>Amount\n<tr><td>DEP-1<td>100.00\n"
      + "<tr><td><table><tr><td>DEP-2</table><td><table><tr><td>200.00</table>\n</table>\n",
  )
  with_mail(from_harbor(rest), () => {
    expect summary(command)
      == "1 late, 0 maybe late, 0 on time, 0 unmatched, 0 duplicate, 1 to read, 0 handled before."
  })
}

test "a wrapped cell, a total and a signature aren't rows, and a broken row is listed"
    with scenarios {
  mail = [
    "\nRef    Amount   Payer       Reason\n-----  -------  ----------  ------\n"
      + "DEP-1  $100.00  Acme Steel  NSF\n                Company\n"
      + "DEP-2  $200.00              Closed\nTotal  $300.00\n\n"
      + "Regards,\nJane Doe | Returns Desk\nHarbor Bank | 212-555-0100\n",
    "\nPayer      Ref    Amount\nAl         DEP-3  300.00\n\nBob Smiths DEP-4 400.00\n",
    "Content-Type: text/html\n\n<table><tr><th>Ref<th>Amount<tr><td>DEP-5<td>500.00"
      + "<tr><td><table><tr><td>DEP-6</table><td><table><tr><td>600.00</table></table>\n",
  ]
  with_mail(mail.map(rest => from_harbor(rest)).join(""), () => expect_report("""
    Late returns
    Message  Reference   Amount  Arrived                  Due by end of  Reason
          1  DEP-1      $100.00  2027-01-15 09:00:00 EST  2027-01-14     NSF
          1  DEP-2      $200.00  2027-01-15 09:00:00 EST  2027-01-14     Closed
          2  DEP-3      $300.00  2027-01-15 09:00:00 EST  2027-01-14
          3  DEP-5      $500.00  2027-01-15 09:00:00 EST  2027-01-14

    To read by hand
    Message  From                Subject        Problem
          2  ops@harbor.example  Returned item  item BOB SMITHS DEP-4 400.00 has no amount
          3  ops@harbor.example  Returned item  a table can't be read

    4 late, 0 maybe late, 0 on time, 0 unmatched, 0 duplicate, 2 to read, 0 handled before.
    """))
}

test "rows under other headings aren't returns" with scenarios {
  mail = [
    from_harbor(
      "\nReturned:\nRef    Amount   Reason\nDEP-1  $100.00  NSF\n\n"
        + "These were paid, and are not returned:\nCheck  Paid\nDEP-2  $200.00\n"
    ),
    from_harbor(
      "Content-Type: text/html\n\n<table><tr><th>Ref</th><th>Amount</th><th>Reason</th></tr>\n"
        + "<tr><td>DEP-3</td><td>$300.00</td><td>Forgery</td></tr></table>\n<p>These were paid:</p>\n"
        + "<table><tr><th>Check</th><th>Paid</th></tr>\n<tr><td>DEP-4</td><td>$400.00</td></tr></table>\n"
    ),
    from_harbor("\n{slip_for(2, "Stop payment")}", at: "Tue, 19 Jan 2027 09:00"),
    from_harbor(
      "\nRef    Amount   Reason\nDEP-5  $500.00  NSF\n\nDEP-6  $600.00  Altered\n\n"
        + "Regards,\nHarbor returns desk\n"
    ),
  ]
  to_read = """
    To read by hand
    Message  From                Subject        Problem
          1  ops@harbor.example  Returned item  a table can't be read
          2  ops@harbor.example  Returned item  a table can't be read
    """
  with_mail(mail.join(""), () => {
    expect_report("""
      Late returns
      Message  Reference   Amount  Arrived                  Due by end of  Reason
            1  DEP-1      $100.00  2027-01-15 09:00:00 EST  2027-01-14     NSF
            2  DEP-3      $300.00  2027-01-15 09:00:00 EST  2027-01-14     Forgery
            3  DEP-2      $200.00  2027-01-19 09:00:00 EST  2027-01-14     Stop payment
            4  DEP-5      $500.00  2027-01-15 09:00:00 EST  2027-01-14     NSF
            4  DEP-6      $600.00  2027-01-15 09:00:00 EST  2027-01-14     Altered

      {to_read}

      5 late, 0 maybe late, 0 on time, 0 unmatched, 0 duplicate, 2 to read, 0 handled before.
      """)
    expect_report(
      "{to_read}\n\n0 late, 0 maybe late, 0 on time, 0 unmatched, 0 duplicate, 2 to read, 5 handled before."
    )
    _ = summary("{command} --dismiss 1 --dismiss 2")
    expect summary(command).ends_with(" 0 to read, 5 handled before.")
  })
}

test "a reply that quotes our report has no notice but the report's" with scenarios {
  with_mail(delivered(friday("09:00")) + a1, () => {
    quote = run_command(only_harbor).stdout.replace("\n", "\n> ")
    reply = "{delivered(friday("15:00"), harbor, "Re: Report")}\nNoted.\n\n> {quote}\n"
    write_file("mail", concat([saved_mailbox(), reply]))
    expect_report(
      """
        Duplicates
        Message  Reference   Amount  From         Arrived                     Repeats
              2  A1         $100.00  Harbor Bank  by 2027-01-15 15:00:00 EST  message 1

        To read by hand
        Message  From                Subject     Problem
              2  ops@harbor.example  Re: Report  a table can't be read

        0 late, 0 maybe late, 0 on time, 0 unmatched, 1 duplicate, 1 to read, 1 handled before.
        """,
      listed_command,
    )
  })
}
