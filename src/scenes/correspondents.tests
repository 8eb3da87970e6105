// Runs with --correspondents and --credit.
import server/scenarios { check_concurrent, run_command, write_file }
import ../main {
  a1, a2, ann, command, delivered, expect_report, forwarding, friday, harbor, listed_command,
  mail_from_strangers, mail_from_three_banks, refusal, saved_mailbox, stamped, summary, thursday,
  with_mail,
}

test "each return shows its correspondent, and each correspondent its totals" with scenarios {
  with_mail(
    mail_from_three_banks(),
    () => expect_report(
      """
        Late returns
        Message  Reference     Amount  From         Arrived                  Due by end of  Reason
              3  A4         $1,250.50  Harbor Bank  2027-01-15 09:00:00 EST  2027-01-14     NSF
              4  A5            $89.99  Harbor Bank  2027-01-15 10:00:00 EST  2027-01-14     Stale date

        Returns that may be late
        Message  Reference   Amount  From         Arrived                     Due by end of  Reason
              5  A3         $300.00  Harbor Bank  by 2027-01-15 11:00:00 EST  2027-01-14     Stop payment

        Returns on time
        Message  Reference   Amount  From            Arrived                  Due by end of  Reason
              1  A1         $100.00  First Clearing  2027-01-14 09:00:00 EST  2027-01-14     NSF
              2  A2         $200.00  Coast Trust     2027-01-14 11:00:00 EST  2027-01-14     Closed

        Duplicates
        Message  Reference   Amount  From         Arrived                  Repeats
              3  A1         $100.00  Harbor Bank  2027-01-15 09:00:00 EST  message 1

        To read by hand
        Message  From                Subject           Problem
              6  ops@harbor.example  New phone number  no notice was found

        By correspondent
        From            Returns     Amount  Late  Late amount
        Harbor Bank           3  $1,640.49     2    $1,340.49
        First Clearing        1    $100.00     0        $0.00
        Coast Trust           1    $200.00     0        $0.00

        2 late, 1 maybe late, 2 on time, 0 unmatched, 1 duplicate, 1 to read, 0 handled before.
        """,
      listed_command,
    ),
  )
}

test "totals are exact, even for the largest amounts" with scenarios {
  most = "9223372036854775807"
  with_mail("", () => {
    notices = ["A", "B"].map(reference => "Ref: {reference}\nAmount: {most} cents\n").join("")
    write_file("mail", "{delivered(friday("10:00"))}\n{notices}")
    write_file(
      "deposits",
      "reference,amount_cents,presented_at\nA,{most},2027-01-13\nB,{most},2027-01-13\n",
    )
    total = "$184,467,440,737,095,516.14"
    expect run_command(listed_command).stdout
      .contains("\nHarbor Bank        2  {total}     2  {total}\n")
  })
}

test "a forward is from the first listed sender on the way in to each notice" with scenarios {
  first = "notices@first.example"
  mail = delivered(thursday("15:00"), ann, "Fwd: Return")
    + forwarding(
      "This came to me.\n\nRef: A1\nAmount: $100.00\n",
      stamped(thursday("09:00"), first) + a1,
    )
    + delivered(friday("15:00"), harbor, "Fwd: Return")
    + forwarding("See the attached.", stamped(friday("09:00"), first) + a2)
    + delivered(thursday("16:00"), ann, "Fwd: Return")
    + "\nFYI\n\n---------- Forwarded message ---------\nFrom: {harbor}\n"
    + "\nRef: A3\nAmount: $300.00\nReason: NSF\n\n"
    + delivered(thursday("17:00"), ann, "Fwd: Two things")
    + forwarding(
      "I also wonder about this one.\n\nRef: A5\nAmount: $89.99\n",
      stamped(thursday("10:00"), "coast@harbor.example")
        + "\nRef: A4\nAmount: $1,250.50\nReason: NSF",
    )
  with_mail(
    mail,
    () => expect_report(
      """
        Late returns
        Message  Reference   Amount  From         Arrived                     Due by end of  Reason
              2  A2         $200.00  Harbor Bank  by 2027-01-15 15:00:00 EST  2027-01-14     Closed

        Returns on time
        Message  Reference     Amount  From            Arrived                     Due by end of  Reason
              1  A1           $100.00  First Clearing  by 2027-01-14 15:00:00 EST  2027-01-14     NSF
              4  A4         $1,250.50  Coast Trust     by 2027-01-14 17:00:00 EST  2027-01-14     NSF

        Notices that match nothing
        Message  Reference   Amount  From              Arrived                     Why
              3  A3         $300.00  ann@bank.example  by 2027-01-14 16:00:00 EST  the sender isn't listed
              4  A5          $89.99  ann@bank.example  by 2027-01-14 17:00:00 EST  the sender isn't listed

        By correspondent
        From            Returns     Amount  Late  Late amount
        Harbor Bank           1    $200.00     1      $200.00
        First Clearing        1    $100.00     0        $0.00
        Coast Trust           1  $1,250.50     0        $0.00

        1 late, 0 maybe late, 2 on time, 2 unmatched, 0 duplicate, 0 to read, 0 handled before.
        """,
      listed_command,
    ),
  )
}

test "an address that isn't listed is shown as it is among the messages to read" with scenarios {
  (field, shown): (Text, Text) = each(
    ("", "unknown"),
    ("From: Ann <ANN@Bank.example>\n", "ANN@Bank.example"),
    ("From: {"x".repeat(500)}@bank.example\n", "{"x".repeat(160)}..."),
  )
  with_mail("From -\n{field}Subject: Hi\n{a1}Ref: A2\n", () => {
    report = run_command(listed_command).stdout
    expect report.contains("$100.00  {shown}  unknown  the sender isn't listed\n")
    expect report.contains(" 1  {shown}  Hi ")
  })
}

test "a colleague's question isn't the match, and nor is a look-alike's notice" with scenarios {
  with_mail(
    mail_from_strangers(),
    () => expect_report(
      """
        Late returns
        Message  Reference   Amount  From         Arrived                  Due by end of  Reason
              3  A2         $200.00  Harbor Bank  2027-01-15 10:00:00 EST  2027-01-14     Closed

        Returns that may be late
        Message  Reference   Amount  From         Arrived                  Due by end of  Reason
              3  A1         $100.00  Harbor Bank  2027-01-15 10:00:00 EST  2027-01-14     NSF

        Notices that match nothing
        Message  Reference     Amount  From                     Arrived                  Why
              4  A3           $300.00  ops@east.harbor.example  2027-01-14 12:00:00 EST  the sender isn't listed
              5  A4         $1,250.50  desk@other.example       2027-01-15 13:00:00 EST  the sender isn't listed
              5  A5            $98.99  desk@other.example       2027-01-15 13:00:00 EST  the deposit is for $89.99

        Duplicates
        Message  Reference   Amount  From              Arrived                  Repeats
              1  A1         $100.00  ann@bank.example  2027-01-14 10:00:00 EST  message 3, but arrived before it
              2  A2         $200.00  ann@bank.example  2027-01-15 08:00:00 EST  message 3, but arrived before it

        By correspondent
        From         Returns   Amount  Late  Late amount
        Harbor Bank        2  $300.00     1      $200.00

        1 late, 1 maybe late, 0 on time, 3 unmatched, 2 duplicate, 0 to read, 0 handled before.
        """,
      listed_command,
    ),
  )
}

const quoted_a2 = "\nSeen?\n\n> Ref: A2\n> Amount: $200.00\n> Reason: Closed\n\n"

test "a colleague's quote casts doubt, but mail from before the presentment doesn't"
    with scenarios {
  mail = delivered(thursday("11:00"), ann, "Re: Return")
    + quoted_a2
    + delivered("Wed, 13 Jan 2027 09:00", ann, "Going out today")
    + "\nRef: A3\nAmount: $300.00\n\n"
    + delivered(friday("10:00"), "notices@first.example", "Returns")
    + "{a2}Ref: A3\nAmount: $300.00\nReason: NSF\n\n"
  with_mail(
    mail,
    () => expect_report(
      """
        Late returns
        Message  Reference   Amount  From            Arrived                  Due by end of  Reason
              3  A3         $300.00  First Clearing  2027-01-15 10:00:00 EST  2027-01-14     NSF

        Returns that may be late
        Message  Reference   Amount  From            Arrived                  Due by end of  Reason
              3  A2         $200.00  First Clearing  2027-01-15 10:00:00 EST  2027-01-14     Closed

        Notices that match nothing
        Message  Reference   Amount  From              Arrived                  Why
              2  A3         $300.00  ann@bank.example  2027-01-13 09:00:00 EST  the deposit was presented later, at 2027-01-13 10:00:00 EST

        Duplicates
        Message  Reference   Amount  From              Arrived                     Repeats
              1  A2         $200.00  ann@bank.example  by 2027-01-14 11:00:00 EST  message 3, but arrived before it

        By correspondent
        From            Returns   Amount  Late  Late amount
        First Clearing        2  $500.00     1      $300.00

        1 late, 1 maybe late, 0 on time, 1 unmatched, 1 duplicate, 0 to read, 0 handled before.
        """,
      listed_command,
    ),
  )
}

test "a colleague's notice that was handled holds its deposit, and a new one can be dismissed"
    with scenarios {
  mail = "From -\nX-Keywords: return-handled-cb0be8fef9ce8195\n"
    + stamped(thursday("10:00"), ann, "Has this one come back?", id: 19)
    + "\nRef: A1\nAmount: $100.00\n\n"
    + delivered(friday("10:00"))
    + a1
    + delivered(thursday("11:00"), ann, "Re: Return")
    + quoted_a2
  with_mail(mail, () => {
    expect_report(
      """
        Notices that match nothing
        Message  Reference   Amount  From              Arrived                     Why
              3  A2         $200.00  ann@bank.example  by 2027-01-14 11:00:00 EST  the sender isn't listed

        Duplicates
        Message  Reference   Amount  From         Arrived                  Repeats
              2  A1         $100.00  Harbor Bank  2027-01-15 10:00:00 EST  message 1

        Message 3 is dismissed after this report.
        0 late, 0 maybe late, 0 on time, 1 unmatched, 1 duplicate, 0 to read, 1 handled before.
        """,
      "{listed_command} --dismiss 3",
    )
    expect_report(
      "0 late, 0 maybe late, 0 on time, 0 unmatched, 0 duplicate, 0 to read, 3 handled before.",
      listed_command,
    )

    // The dismissed quote still puts a late return in doubt.
    write_file("mail", concat([saved_mailbox(), delivered(friday("11:00")), a2]))
    expect summary(listed_command)
      == "0 late, 1 maybe late, 0 on time, 0 unmatched, 1 duplicate, 0 to read, 2 handled before."
  })
}

test "the clerk can vouch for messages that an earlier run left unmatched" with scenarios {
  with_mail(mail_from_strangers(), () => {
    _ = summary(listed_command)
    expect_report(
      """
        Late returns
        Message  Reference     Amount  From            Arrived                  Due by end of  Reason
              5  A4         $1,250.50  First Clearing  2027-01-15 13:00:00 EST  2027-01-14     NSF

        Returns on time
        Message  Reference   Amount  From         Arrived                  Due by end of  Reason
              4  A3         $300.00  Harbor Bank  2027-01-14 12:00:00 EST  2027-01-14     NSF

        Notices that match nothing
        Message  Reference  Amount  From            Arrived                  Why
              5  A5         $98.99  First Clearing  2027-01-15 13:00:00 EST  the deposit is for $89.99

        By correspondent
        From            Returns     Amount  Late  Late amount
        Harbor Bank           1    $300.00     0        $0.00
        First Clearing        1  $1,250.50     1    $1,250.50

        1 late, 0 maybe late, 1 on time, 1 unmatched, 0 duplicate, 0 to read, 4 handled before.
        """,
      "{listed_command} --credit '4=Harbor Bank' --credit '5=First Clearing'",
    )

    // A credit is for one run, but its matches stay handled.
    report = run_command(listed_command).stdout
    expect report.contains("$98.99  desk@other.example ")
    expect report.ends_with(" 1 unmatched, 0 duplicate, 0 to read, 6 handled before.\n")
  })
}

test "a list that can't be used is refused, and nothing is marked" with scenarios {
  (list, problem) = each(
    (
      "name,address\nHarbor Bank,ops@harbor.example\nCoast Trust,OPS@harbor.example\n",
      "line 3: an earlier row has the same address",
    ),
    ("name\nHarbor Bank\n", "line 1: expected the columns name and address"),
    ("name,address\n,ops@harbor.example\n", "line 2: the name is empty"),
    (
      "name,address\nHarbor Bank,harbor.example\n",
      "line 2: expected an address such as ops@harbor.example or @harbor.example",
    ),
  )
  mail = delivered(thursday("09:00")) + a1
  with_mail(mail, () => {
    write_file("banks", list)
    expect run_command(listed_command) == refusal("banks: {problem}")
    expect run_command("{command} --correspondents gone") == refusal("gone: no such file or folder")
    expect saved_mailbox() == mail.bytes
  })
}

test "a credit that can't be used is refused, and nothing is marked" with scenarios {
  (options, problem) = each(
    ("--credit '1=Harbor Bank'", "--credit needs a list, so give --correspondents too"),
    ("--correspondents banks --credit '2=Harbor Bank'", "mail has no message 2"),
    ("--correspondents banks --credit '0=Harbor Bank'", "mail has no message 0"),
    (
      "--correspondents banks --credit 1=Nowhere",
      "--credit 1=Nowhere: the list has no correspondent named \"Nowhere\"",
    ),
    (
      "--correspondents banks --credit '1=Idle Bank' --credit '1=Coast Trust'",
      "--credit 1=Coast Trust: message 1 is already credited to Idle Bank",
    ),
    (
      "--correspondents banks --credit 1",
      "--credit 1: expected a message's number and a name, such as 4=Harbor Bank",
    ),
  )
  mail = delivered(thursday("09:00")) + a1
  with_mail(mail, () => {
    expect run_command("{command} {options}") == refusal(problem)
    expect saved_mailbox() == mail.bytes
  })
}

test "two runs at once, with a list and without, act as if one ran after the other" with scenarios {
  with_mail(mail_from_strangers(), () => {
    check_concurrent("{listed_command} --credit '4=Idle Bank'", command, busy: ["marking failed"])
  })
}
