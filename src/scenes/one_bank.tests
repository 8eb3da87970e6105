// Runs with --only.
import server/scenarios { CommandResult, check_concurrent, run_command, write_file }
import ../main {
  a1, ann, command, delivered, expect_report, forwarding, friday, harbor, listed_command,
  mail_from_strangers, mail_from_three_banks, only_harbor, refusal, saved_mailbox, stamped, summary,
  with_mail,
}

test "a report for one correspondent has just its rows, as the full report has them"
    with scenarios {
  with_mail(mail_from_three_banks(), () => {
    expect_report(
      """
        Late returns
        Message  Reference     Amount  From         Arrived                  Due by end of  Reason
              3  A4         $1,250.50  Harbor Bank  2027-01-15 09:00:00 EST  2027-01-14     NSF
              4  A5            $89.99  Harbor Bank  2027-01-15 10:00:00 EST  2027-01-14     Stale date

        Returns that may be late
        Message  Reference   Amount  From         Arrived                     Due by end of  Reason
              5  A3         $300.00  Harbor Bank  by 2027-01-15 11:00:00 EST  2027-01-14     Stop payment

        Duplicates
        Message  Reference   Amount  From         Arrived                  Repeats
              3  A1         $100.00  Harbor Bank  2027-01-15 09:00:00 EST  message 1

        To read by hand
        Message  From                Subject           Problem
              6  ops@harbor.example  New phone number  no notice was found

        By correspondent
        From         Returns     Amount  Late  Late amount
        Harbor Bank        3  $1,640.49     2    $1,340.49

        2 late, 1 maybe late, 0 on time, 0 unmatched, 1 duplicate, 1 to read, 0 handled before.
        """,
      "{only_harbor} --dry-run",
    )
    expect saved_mailbox() == mail_from_three_banks().bytes
  })
}

test "other banks' returns give no warning and no count" with scenarios {
  with_mail(mail_from_three_banks(), () => {
    write_file("holidays", "2026-12-25\n")
    expect_report(
      """
        Returns on time
        Message  Reference   Amount  From         Arrived                  Due by end of  Reason
              2  A2         $200.00  Coast Trust  2027-01-14 11:00:00 EST  2027-01-14     Closed

        By correspondent
        From         Returns   Amount  Late  Late amount
        Coast Trust        1  $200.00     0        $0.00

        0 late, 0 maybe late, 1 on time, 0 unmatched, 0 duplicate, 0 to read, 0 handled before.
        """,
      "{listed_command} --only 'Coast Trust' --dry-run",
    )
    expect run_command(only_harbor).stdout.contains("no holiday in 2027.\n")
    expect_report(
      "0 late, 0 maybe late, 0 on time, 0 unmatched, 0 duplicate, 0 to read, 0 handled before.",
      "{listed_command} --only '{each("Idle Bank", " Idle Bank ")}'",
    )
  })
}

test "a correspondent's report has what's credited to it, and no stranger's notice" with scenarios {
  with_mail(mail_from_strangers(), () => {
    expect_report(
      """
        Late returns
        Message  Reference     Amount  From            Arrived                  Due by end of  Reason
              5  A4         $1,250.50  First Clearing  2027-01-15 13:00:00 EST  2027-01-14     NSF

        Notices that match nothing
        Message  Reference  Amount  From            Arrived                  Why
              5  A5         $98.99  First Clearing  2027-01-15 13:00:00 EST  the deposit is for $89.99

        By correspondent
        From            Returns     Amount  Late  Late amount
        First Clearing        1  $1,250.50     1    $1,250.50

        1 late, 0 maybe late, 0 on time, 1 unmatched, 0 duplicate, 0 to read, 0 handled before.
        """,
      "{listed_command} --only 'First Clearing' --credit '5=First Clearing' --dry-run",
    )
  })
}

test "the clerk hears of a scan that the report can't list, before its notice is handled"
    with scenarios {
  (writer, options) = each((harbor, ""), (ann, " --credit '1=Harbor Bank'"))
  original = stamped(friday("08:00"), writer) + a1
  scan = "--b\nContent-Type: application/pdf; name=scan.pdf\n\n%PDF\n--b--"
  mail = delivered(friday("09:00"), ann) + forwarding("FYI", original).replace("--b--", scan)
  with_mail(mail, () => {
    expect run_command("{listed_command}{options} --only 'Idle Bank'").stderr == ""

    result = run_command("{only_harbor}{options}")
    expect result.stdout.contains("\n1 late,") and not result.stdout.contains("To read by hand")
    expect result.stderr
      == "match-returns: read message 1 by hand: the attachment scan.pdf can't be read\n"
    expect summary(listed_command).ends_with(" 0 to read, 1 handled before.")
  })
}

test "the next run skips the matches that a correspondent's report listed" with scenarios {
  mail = delivered(friday("09:00"), "Harbor Ops <OPS@Harbor.Example>", "Returns")
    + "\nRef: A4\nAmount: $1,250.50\nReason: NSF\n{a1}"
    + delivered(friday("10:00"), "returns@harbor-mail.example")
    + "\nRef: A5\nAmount: $89.99\nReason: Stale date\n\n"
  with_mail(mail, () => {
    expect_report(
      """
        Late returns
        Message  Reference     Amount  From         Arrived                  Due by end of  Reason
              1  A4         $1,250.50  Harbor Bank  2027-01-15 09:00:00 EST  2027-01-14     NSF
              1  A1           $100.00  Harbor Bank  2027-01-15 09:00:00 EST  2027-01-14     NSF
              2  A5            $89.99  Harbor Bank  2027-01-15 10:00:00 EST  2027-01-14     Stale date

        By correspondent
        From         Returns     Amount  Late  Late amount
        Harbor Bank        3  $1,440.49     3    $1,440.49

        3 late, 0 maybe late, 0 on time, 0 unmatched, 0 duplicate, 0 to read, 0 handled before.
        """,
      only_harbor,
    )
    expect_report(
      "0 late, 0 maybe late, 0 on time, 0 unmatched, 0 duplicate, 0 to read, 3 handled before.",
      only_harbor,
    )
  })
}

test "what a correspondent's report leaves out isn't marked" with scenarios {
  with_mail(mail_from_three_banks(), () => {
    _ = summary("{listed_command} --only 'Coast Trust'")
    expect summary(listed_command)
      == "2 late, 1 maybe late, 1 on time, 0 unmatched, 1 duplicate, 1 to read, 1 handled before."
  })
}

test "a duplicate of the correspondent's own match is marked with it" with scenarios {
  mail = delivered(friday("09:00")) + a1 + delivered(friday("10:00")) + a1
  with_mail(mail, () => {
    _ = summary(only_harbor)
    expect summary(listed_command).ends_with(" 0 duplicate, 0 to read, 2 handled before.")
  })
}

test "a duplicate isn't marked until another bank's match has been reported" with scenarios {
  mail = delivered(friday("09:00"), "notices@first.example") + a1 + delivered(friday("10:00")) + a1
  with_mail(mail, () => {
    repeated =
      "0 late, 0 maybe late, 0 on time, 0 unmatched, 1 duplicate, 0 to read, 0 handled before."
    expect summary(only_harbor) == repeated
    expect saved_mailbox() == mail.bytes
    expect summary("{listed_command} --only 'First Clearing'").starts_with("1 late,")
    expect summary(only_harbor) == repeated
    expect summary(only_harbor).ends_with(" 0 duplicate, 0 to read, 1 handled before.")
  })
}

test "a copy of last week's notice isn't marked while its mark would hold this week's deposit"
    with scenarios {
  with_mail(delivered("Tue, 5 Jan 2027 09:00") + a1, () => {
    write_file("last_week", "reference,amount_cents,presented_at\nA1,10000,2027-01-04\n")
    _ = summary("mail last_week holidays --zone America/New_York")
    write_file("mail", concat([
      saved_mailbox(),
      delivered("Wed, 13 Jan 2027 09:00") + a1,
      delivered(friday("09:00"), "notices@first.example") + a1,
    ]))
    expect summary(only_harbor).contains(" 1 duplicate,")
    expect summary(listed_command).starts_with("1 late,")
  })
}

const unknown_item = "\nRef: X\nAmount: $7.00\n\n"

test "a correspondent's own message can be dismissed in its report" with scenarios {
  body = each(unknown_item, "\nHello\n")
  with_mail(delivered(friday("09:00")) + body, () => {
    result = run_command("{only_harbor} --dismiss 1")
    expect result.stdout.contains("Message 1 is dismissed") and result.stderr == ""
    expect summary(listed_command).contains(" 0 unmatched, 0 duplicate, 0 to read,")
  })
}

test "a message that the report doesn't wholly cover isn't dismissed" with scenarios {
  from_harbor = stamped(friday("08:00")) + unknown_item
  (from, rest) = each(
    ("coast@harbor.example", unknown_item),
    ("coast@harbor.example", a1),
    (ann, "\nHello\n"),
    (ann, forwarding("Ref: Y\nAmount: $8.00\n", from_harbor)),
  )
  mail = delivered(friday("09:00"), from) + rest
  with_mail(mail, () => {
    report = run_command(only_harbor).stdout
    expect run_command("{only_harbor} --dismiss 1") == CommandResult {
      stdout: report,
      stderr: "match-returns: message 1 isn't dismissed, since this report doesn't cover all of it\n",
    }

    expect saved_mailbox() == mail.bytes
  })
}

test "a name that isn't in a list is refused, and nothing is marked" with scenarios {
  (options, problem) = each(
    ("--only 'Harbor Bank'", "--only needs a list, so give --correspondents too"),
    (
      "--correspondents banks --only Nowhere",
      "--only: the list has no correspondent named \"Nowhere\"",
    ),
    (
      "--correspondents banks --only 'harbor bank'",
      "--only: the list has no correspondent named \"harbor bank\"",
    ),
    ("--correspondents banks --only ''", "--only: the list has no correspondent named \"\""),
  )
  with_mail(mail_from_three_banks(), () => {
    expect run_command("{command} {options}") == refusal(problem)
    expect saved_mailbox() == mail_from_three_banks().bytes
  })
}

test "runs for two banks at once act as if one ran after the other" with scenarios {
  with_mail(mail_from_three_banks(), () => {
    first = "{listed_command} --only 'First Clearing'"
    check_concurrent(only_harbor, first, busy: ["marking failed"])
  })
}
