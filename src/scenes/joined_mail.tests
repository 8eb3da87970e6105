// Mail that isn't divided as it should be, by a Content-Length or for lack of a separator.
import server/scenarios { run_command, write_file }
import ../main {
  a1, a2, a3, command, delivered, expect_report, friday, from_harbor, older_mark, saved_mailbox,
  slip_for, stamped, summary, text_part, thursday, with_mail,
}
import ../samples { with_parts }

test "a Content-Length that takes in the next message is pointed out" with scenarios {
  body = "Hello\n\n{delivered(friday())}\nRef: A1\nAmount: $100.00\n"
  with_mail("{delivered(thursday())}Content-Length: {body.size}\n\n{body}\n", () => {
    expect run_command(command).stdout.contains("its Content-Length may take in later messages")
    write_file("mail", saved_mailbox().replace("Content-Length: {body.size}\n", ""))
    expect summary(command).starts_with("1 late,")
  })
}

// The field that makes a message for A1 end where a second one, for A2, does.
fn joining_length() -> Text {
  "Content-Length: {a1.size + delivered(friday()).size + a2.size - 2}\n"
}

const unjudged = "its notices weren't judged: its Content-Length may take in later messages; "
  + "if so, delete that field"

test "a message whose length takes in a separator isn't judged, but its neighbor is"
    with scenarios {
  mail = "{delivered(thursday())}{joining_length()}{a1}{delivered(friday())}{a2}"
    + "{delivered(friday())}Content-Length: 93\n\nFrom the desk of Ops\n\nFrom now on, please call.{a3}"
  with_mail(mail, () => {
    expect_report("""
      Late returns
      Message  Reference   Amount  Arrived                  Due by end of  Reason
            2  A3         $300.00  2027-01-15 10:00:00 EST  2027-01-14     Stop payment

      To read by hand
      Message  From                Subject        Problem
            1  ops@harbor.example  Returned item  {unjudged}

      1 late, 0 maybe late, 0 on time, 0 unmatched, 0 duplicate, 1 to read, 0 handled before.
      """)
    expect_report("""
      To read by hand
      Message  From                Subject        Problem
            1  ops@harbor.example  Returned item  {unjudged}

      0 late, 0 maybe late, 0 on time, 0 unmatched, 0 duplicate, 1 to read, 1 handled before.
      """)
  })
}

test "dismissing a message that isn't judged only ends its listing" with scenarios {
  with_mail("{delivered(thursday())}{joining_length()}{a1}{delivered(friday())}{a2}", () => {
    expect run_command("{command} --dismiss 1").stdout.contains(unjudged)
    expect_report(
      "0 late, 0 maybe late, 0 on time, 0 unmatched, 0 duplicate, 0 to read, 0 handled before."
    )
    write_file("mail", saved_mailbox().replace(joining_length(), ""))
    expect summary(command)
      == "1 late, 0 maybe late, 1 on time, 0 unmatched, 0 duplicate, 0 to read, 0 handled before."
  })
}

test "a scan is still named while a notice beside it hasn't been judged" with scenarios {
  body = "--b\n{a1}{delivered(friday())}{a2}--b\nContent-Type: application/pdf; name=scan.pdf\n\n%PDF\n--b--\n"
  header = delivered(thursday()).replace("Received:", "{older_mark}Received:")
    + "Content-Type: multipart/mixed; boundary=b\nContent-Length: {body.size}\n"
  with_mail("{header}\n{body}", () => {
    report = run_command(command).stdout
    expect report.contains(unjudged) and report.contains("the attachment scan.pdf can't be read")
    expect report.ends_with("0 on time, 0 unmatched, 0 duplicate, 1 to read, 1 handled before.\n")
  })
}

test "marks that would make a wrong Content-Length fit aren't saved" with scenarios {
  // The length is right for a body that runs on through the next message, once that has its mark.
  body = "Hello\n\n{delivered(friday())}\nRef: A1\nAmount: $100.00\n"
  mail = "{delivered(thursday())}Content-Length: {body.size + older_mark.size}\n\n{body}\n"
  with_mail(mail, () => {
    result = run_command(command)
    expect result.exit_code == 3 and result.stdout.starts_with("Late returns")
    expect result.stderr
      == "match-returns: marking failed, so the next run may repeat this report: mail: "
        + "the message at line 1 would read differently; check its Content-Length field\n"
    expect saved_mailbox() == mail.bytes
  })
}

// A message as an .eml file has it.
fn saved_message(number: Int, at: Str) -> Text { "{stamped(at, id: number)}\n{slip_for(number)}\n" }

const unseparated = "its notices weren't judged: later mail may have been added without a separator"

test "mail that's added without a good separator doesn't take the time of the message before it"
    with scenarios {
  mail = [
    from_harbor("\n{slip_for(1)}", at: thursday("16:00")) + saved_message(2, friday("09:00")),
    from_harbor(with_parts([text_part(slip_for(3))]), at: thursday("16:00"))
      + "\u{feff}From ops@harbor.example Fri Jan 15 14:00:00 2027\n{saved_message(4, friday("09:00"))}",
    from_harbor("\n{slip_for(5)}") + "From MAILER-DAEMON\n{saved_message(6, thursday("16:00"))}",
    from_harbor("\nReceived: by our branch on 13 January\n{slip_for(7)}", at: thursday("16:00")),
  ]
  with_mail(mail.join(""), () => expect_report("""
    Late returns
    Message  Reference   Amount  Arrived                  Due by end of  Reason
          3  DEP-5      $500.00  2027-01-15 09:00:00 EST  2027-01-14     NSF

    Returns that may be late
    Message  Reference   Amount  Arrived                     Due by end of  Reason
          3  DEP-6      $600.00  by 2027-01-15 09:00:00 EST  2027-01-14     NSF

    Returns on time
    Message  Reference   Amount  Arrived                  Due by end of  Reason
          4  DEP-7      $700.00  2027-01-14 16:00:00 EST  2027-01-14     NSF

    To read by hand
    Message  From                Subject        Problem
          1  ops@harbor.example  Returned item  {unseparated}
          2  ops@harbor.example  Returned item  {unseparated}

    1 late, 1 maybe late, 1 on time, 0 unmatched, 0 duplicate, 2 to read, 0 handled before.
    """))
}

test "marks hold their deposits while mail lacks its separator, and it's judged once it has one"
    with scenarios {
  first = from_harbor("\n{slip_for(1)}", at: thursday("16:00"))
  with_mail("{first}From -\n{saved_message(2, friday("09:00"))}", () => {
    _ = summary(command)
    repeats = from_harbor("\n{slip_for(1)}\n{slip_for(2)}", at: "Sat, 16 Jan 2027 09:00")
    joined = saved_mailbox().replace("\nFrom -\n", "\nFrom MAILER-DAEMON\n")
    write_file("mail", concat([joined, saved_message(3, friday("09:00")), repeats]))
    expect summary(command)
      == "0 late, 0 maybe late, 0 on time, 0 unmatched, 2 duplicate, 1 to read, 2 handled before."
    expect summary("{command} --dismiss 1").ends_with(" 1 to read, 4 handled before.")
    expect summary(command).ends_with(" 0 to read, 4 handled before.")

    third = "Received: by mx.bank.example id 3;"
    write_file(
      "mail",
      saved_mailbox().replace("MAILER-DAEMON", "-").replace(third, "From -\n{third}"),
    )
    expect summary(command)
      == "1 late, 0 maybe late, 0 on time, 0 unmatched, 0 duplicate, 0 to read, 4 handled before."
  })
}

test "a first message with a notice isn't taken for a folder's own data" with scenarios {
  with_mail("{delivered(friday())}X-IMAP: 1 2\n\nRef: A1\nAmount: $100.00\n", () => {
    expect summary(command).starts_with("1 late,")
  })
}
