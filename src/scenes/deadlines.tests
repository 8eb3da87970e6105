// The zone, the holidays, and the time at which a message came.
import server/scenarios { run_command, write_file }
import ../main {
  a1, a2, a3, command, delivered, expect_report, friday, from_harbor, new_mail, refusal,
  saved_mailbox, slip_for, summary, unstamped, with_example, with_mail,
}

test "the zone decides when midnight is" with scenarios {
  with_example(() => {
    report = run_command("mail deposits holidays --zone America/Chicago").stdout
    expect report.contains("2027-01-14 23:04:37 CST") and not report.contains("Late returns")
  })
}

test "after a long weekend, a return at midnight is on time, and one a second later is late"
    with scenarios {
  at_midnight = from_harbor("\n{slip_for(1)}", at: "Wed, 20 Jan 2027 00:00")
  just_after =
    from_harbor("\n{slip_for(2)}", at: "Wed, 20 Jan 2027 00:00").replace(":00 -", ":01 -")
  with_mail((at_midnight + just_after).replace("\n", "\r\n"), () => {
    write_file(
      "deposits",
      "Presented_At, Branch, Reference, Amount_Cents\r\n2027-01-15T23:59:59,Main,DEP-1,10000\r\n"
        + "2027-01-16T04:30:00Z,Elm,DEP-2,20000\r\n,,,\r\n",
    )
    expect_report("""
      Late returns
      Message  Reference   Amount  Arrived                  Due by end of  Reason
            2  DEP-2      $200.00  2027-01-20 00:00:01 EST  2027-01-19     NSF

      Returns on time
      Message  Reference   Amount  Arrived                  Due by end of  Reason
            1  DEP-1      $100.00  2027-01-20 00:00:00 EST  2027-01-19     NSF

      1 late, 0 maybe late, 1 on time, 0 unmatched, 0 duplicate, 0 to read, 0 handled before.
      """)
  })
}

test "every holiday counts in a calendar whose lines end in CR" with scenarios {
  with_mail("{delivered(friday())}\nRef: A1\nAmount: $100.00\n", () => {
    write_file("holidays", "2027-01-01,New Year's Day\r2027-01-14,Founders' Day\r")
    expect summary(command).starts_with("0 late, 0 maybe late, 1 on time,")
  })
}

test "a calendar with a second date on a holiday's line is refused" with scenarios {
  with_mail(delivered(friday()) + a1, () => {
    write_file("holidays", "2027-01-18\n2027-01-01, 2027-01-14\n")
    expect run_command(command)
      == refusal("holidays: line 2: expected one date, so give each holiday its own line")
    expect saved_mailbox() == (delivered(friday()) + a1).bytes

    write_file(
      "holidays",
      "# 2027-01-01 to 2027-12-31\n2027-01-14,2027-01-14,Snow day (Jan 15 is open)\n",
    )
    expect_report("""
      Returns on time
      Message  Reference   Amount  Arrived                  Due by end of  Reason
            1  A1         $100.00  2027-01-15 10:00:00 EST  2027-01-15     NSF

      0 late, 0 maybe late, 1 on time, 0 unmatched, 0 duplicate, 0 to read, 0 handled before.
      """)
  })
}

test "the report says when a late verdict is in doubt" with scenarios {
  with_example(() => {
    write_file("holidays", "2026-12-25\n")
    expect run_command(command).stdout.contains("the calendar lists no holiday in 2027.\n")
    write_file("mail", concat([saved_mailbox(), new_mail]))
    expect run_command(command).stdout.contains("message 2, but arrived before it\n")
  })
}

test "an old calendar is pointed out for a return that only may be late" with scenarios {
  with_mail("{delivered(friday())}\n> Ref: A1\n> Amount: $100.00\n", () => {
    write_file("holidays", "2026-12-25\n")
    expect run_command(command).stdout.contains("the calendar lists no holiday in 2027.\n")
  })
}

test "without a Received field, only a message's date can make it late" with scenarios {
  mail = unstamped("- Mon Jan 25 09:00:00 2027", "Thu, 14 Jan 2027 10:00:00 -0500")
    + a1
    + unstamped("- Fri Jan 15 01:00:00 2027", "Fri, 15 Jan 2027 00:59:00 -0500")
    + a2
    + unstamped("- Mon Jan 25 09:00:00 2027")
    + a3
  with_mail(mail, () => expect_report("""
    Late returns
    Message  Reference   Amount  Arrived                     Due by end of  Reason
          2  A2         $200.00  by 2027-01-15 01:00:00 EST  2027-01-14     Closed

    Returns that may be late
    Message  Reference   Amount  Arrived                     Due by end of  Reason
          1  A1         $100.00  by 2027-01-25 09:00:00 EST  2027-01-14     NSF
          3  A3         $300.00  by 2027-01-25 09:00:00 EST  2027-01-14     Stop payment

    1 late, 2 maybe late, 0 on time, 0 unmatched, 0 duplicate, 0 to read, 0 handled before.
    """))
}

test "a separator's offset is believed, and a date after its time tells nothing" with scenarios {
  mail = unstamped("- Fri Jan 15 00:00:00 2027")
    + a1
    + unstamped("17@xxx Fri Jan 15 01:00:00 +0000 2027")
    + a2
    + unstamped("- Fri Jan 15 00:00:01 2027", "Wed, 20 Jan 2027 10:00:00 -0500")
    + a3
  with_mail(mail, () => expect_report("""
    Returns that may be late
    Message  Reference   Amount  Arrived                     Due by end of  Reason
          3  A3         $300.00  by 2027-01-15 00:00:01 EST  2027-01-14     Stop payment

    Returns on time
    Message  Reference   Amount  Arrived                     Due by end of  Reason
          1  A1         $100.00  by 2027-01-15 00:00:00 EST  2027-01-14     NSF
          2  A2         $200.00  by 2027-01-14 20:00:00 EST  2027-01-14     Closed

    0 late, 1 maybe late, 2 on time, 0 unmatched, 0 duplicate, 0 to read, 0 handled before.
    """))
}

test "east of Greenwich, a separator's latest reading is UTC" with scenarios {
  mail = unstamped("- Thu Jan 14 15:00:00 2027") + a1 + unstamped("- Thu Jan 14 13:00:00 2027") + a2
  with_mail(mail, () => {
    expect run_command("mail deposits holidays --zone Pacific/Guam").stdout == """
      Returns that may be late
      Message  Reference   Amount  Arrived                      Due by end of  Reason
            1  A1         $100.00  by 2027-01-15 01:00:00 ChST  2027-01-14     NSF

      Returns on time
      Message  Reference   Amount  Arrived                      Due by end of  Reason
            2  A2         $200.00  by 2027-01-14 23:00:00 ChST  2027-01-14     Closed

      0 late, 1 maybe late, 1 on time, 0 unmatched, 0 duplicate, 0 to read, 0 handled before.

      """
  })
}
