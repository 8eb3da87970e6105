// These tests run the real main on a simulated machine.
import codec
import server/scenarios {
  CommandResult, check_all_or_nothing, check_concurrent, read_file_bytes, run_command,
  start_command, write_file,
}
import ./samples { with_parts }

const example_mailbox: [u8] = embed "../example/notices.mbox"
const example_deposits: [u8] = embed "../example/deposits.csv"
const example_holidays: [u8] = embed "../example/holidays.txt"
const example_report: Str = embed "../example/report.txt"
const command = "mail deposits holidays --zone America/New_York"
const listed_command = "{command} --correspondents banks"
const only_harbor = "{listed_command} --only 'Harbor Bank'"

// Runs a scene on the files in example/.
fn with_example(scene: fn()) {
  scenarios.run(
    main,
    autostart: false,
    files: [
      ("mail", example_mailbox),
      ("deposits", example_deposits),
      ("holidays", example_holidays),
    ],
    scene,
  )
}

// Runs a scene on this mail, with a list of correspondents called `banks`. Every deposit is due by
// the end of Thursday, January 14, 2027.
fn with_mail(mail: Str, scene: fn()) {
  week = """
    reference,amount_cents,presented_at
    A1,10000,2027-01-13T10:00:00
    A2,20000,2027-01-13T10:00:00
    A3,30000,2027-01-13T10:00:00
    A4,125050,2027-01-13T10:00:00
    A5,8999,2027-01-13T10:00:00
    DEP-1,10000,2027-01-13T10:15:00-05:00
    DEP-2,20000,2027-01-13T10:15:00-05:00
    DEP-3,30000,2027-01-13T10:15:00-05:00
    DEP-4,40000,2027-01-13T10:15:00-05:00
    DEP-5,50000,2027-01-13T10:15:00-05:00
    DEP-6,60000,2027-01-13T10:15:00-05:00
    DEP-7,70000,2027-01-13T10:15:00-05:00
    """
  banks = """
    name,address
    Harbor Bank,@harbor.example
    First Clearing,notices@first.example
    Coast Trust,coast@harbor.example
    Idle Bank,@idle.example
    Harbor Bank,returns@harbor-mail.example
    """
  with_example(() => {
    write_file("mail", mail)
    write_file("deposits", week)
    write_file("banks", banks)
    scene()
  })
}

fn saved_mailbox() -> List<u8> { read_file_bytes("mail") else panic("the mailbox is gone") }

fn summary(arguments: Str) -> Text {
  result = run_command(arguments)
  expect result.exit_code == 0
  result.stdout.lines().last() else panic("there's no report")
}

fn expect_report(report: Str, arguments: Str = command) {
  expect run_command(arguments) == CommandResult { stdout: "{report}\n" }
}

fn refusal(message: Str) -> CommandResult {
  CommandResult { exit_code: 2, stderr: "match-returns: {message}\n" }
}

const harbor = "ops@harbor.example"
const ann = "ann@bank.example"  // a colleague

// These are times in New York, on the day of the deadline and the day after it.
fn thursday(time: Str = "10:00") -> Text { "Thu, 14 Jan 2027 {time}" }

fn friday(time: Str = "10:00") -> Text { "Fri, 15 Jan 2027 {time}" }

// The start of a header that our server stamped at this time.
fn stamped(at: Str, from: Str = harbor, subject: Str = "Returned item", id: Int? = none) -> Text {
  "Received: by mx.bank.example{id.map(number => " id {number}") else ""}; {at}:00 -0500\n"
    + "From: {from}\nSubject: {subject}\n"
}

// The same, under a separator that has the time of a later export.
fn delivered(at: Str, from: Str = harbor, subject: Str = "Returned item") -> Text {
  "From {harbor} Wed Jan 20 15:00:00 2027\n{stamped(at, from, subject)}"
}

// A whole message. `rest` is the end of its header, and its body.
fn from_harbor(rest: Str, subject: Str = "Returned item", at: Str = friday("09:00")) -> Text {
  "{delivered(at, harbor, subject)}{rest}\n"
}

// Each of these ends a header, and is a body with one notice.
const a1 = "\nRef: A1\nAmount: $100.00\nReason: NSF\n\n"
const a2 = "\nRef: A2\nAmount: $200.00\nReason: Closed\n\n"
const a3 = "\nRef: A3\nAmount: $300.00\nReason: Stop payment\n\n"

fn slip_for(number: Int, reason: Str = "NSF") -> Text {
  "Item reference: DEP-{number}\nAmount: ${number}00.00\nReason: {reason}\n"
}

test "the example's report" with scenarios {
  with_example(() => {
    expect run_command(command) == CommandResult { stdout: example_report }
  })
}

test "the zone decides when midnight is" with scenarios {
  with_example(() => {
    report = run_command("mail deposits holidays --zone America/Chicago").stdout
    expect report.contains("2027-01-14 23:04:37 CST") and not report.contains("Late returns")
  })
}

test "a sender can't put control characters in the report" with scenarios {
  with_example(() => {
    write_file("mail", "From a@b.example\nSubject: \u{1b}[2J\n\nHello\n")
    expect run_command(command).stdout.contains("\u{fffd}[2J")
  })
}

test "input that can't be used is refused, and nothing is reported" with scenarios {
  with_example(() => {
    expect run_command("mail deposits holidays --zone Eastern")
      == refusal("Eastern isn't a time zone, as America/New_York is")
    expect run_command("gone deposits holidays --zone UTC")
      == refusal("gone: no such file or folder")
    write_file("mail", "Hello\n")
    expect run_command(command) == refusal(
      "mail: the file isn't an mbox, because it doesn't begin with a From line "
        + "that ends in LF or CR LF"
    )
    write_file("deposits", "reference,amount_cents,presented_at\nA,1.00,2027-01-04\n")
    expect run_command(command)
      == refusal("deposits: line 2: amount_cents has to be a whole number of cents above zero")
    write_file("holidays", "January 18\n")
    expect run_command(command) == refusal("holidays: line 1: expected a date such as 2027-01-18")
  })
}

test "nothing is marked if the report can't be printed" with scenarios {
  with_example(() => {
    process = start_command(command)
    process.close_output()
    expect process.wait_for_exit(1m) == 3
    expect saved_mailbox() == example_mailbox
  })
}

test "a dry run prints the same report, and marks nothing" with scenarios {
  with_example(() => {
    expect run_command("{command} --dry-run") == CommandResult { stdout: example_report }
    expect saved_mailbox() == example_mailbox
  })
}

test "the next run skips what was handled, and tries the rest again" with scenarios {
  with_example(() => {
    _ = summary(command)
    marked = saved_mailbox()
    expect summary(command)
      == "0 late, 0 maybe late, 0 on time, 1 unmatched, 0 duplicate, 1 to read, 5 handled before."
    expect saved_mailbox() == marked

    write_file("deposits", "reference,amount_cents,presented_at\nDEP-1004,62100,2027-01-15\n")
    expect summary(command)
      == "0 late, 0 maybe late, 1 on time, 0 unmatched, 0 duplicate, 1 to read, 5 handled before."
  })
}

const new_mail = "From a@first.example Thu Jan 14 22:00:00 2027\n\n"
  + "Ref: DEP-1002\nAmount: 89.99\nRef: DEP-9\nAmount: 1.00\n"

test "a deposit that one run has matched isn't matched by a later one" with scenarios {
  with_example(() => {
    _ = summary(command)
    write_file("mail", concat([saved_mailbox(), new_mail]))
    expect summary(command)
      == "0 late, 0 maybe late, 0 on time, 2 unmatched, 1 duplicate, 1 to read, 5 handled before."
    expect summary(command)
      == "0 late, 0 maybe late, 0 on time, 2 unmatched, 0 duplicate, 1 to read, 6 handled before."
  })
}

test "whatever fails, the mailbox is marked in full or not at all" with scenarios {
  with_example(() => check_all_or_nothing(command))
}

test "two runs at once act as if one ran after the other" with scenarios {
  second = each(command, "{command} --dry-run")
  with_example(() => check_concurrent(command, second, busy: ["marking failed"]))
}

test "a dismissed message is listed once more, and then only if its deposit turns up"
    with scenarios {
  with_example(() => {
    expect run_command("{command} --dismiss 8") == refusal("mail has no message 8")
    expect run_command("{command} --dismiss 0") == refusal("mail has no message 0")
    expect saved_mailbox() == example_mailbox

    report = run_command("{command} --dismiss 4 --dismiss 5").stdout
    expect report.contains("Message 4 is dismissed") and report.contains("$621.00")
    expect run_command(command).stdout
      == "0 late, 0 maybe late, 0 on time, 0 unmatched, 0 duplicate, 0 to read, 6 handled before.\n"

    write_file("deposits", "reference,amount_cents,presented_at\nDEP-1004,62100,2027-01-14\n")
    expect summary(command)
      == "1 late, 0 maybe late, 0 on time, 0 unmatched, 0 duplicate, 0 to read, 5 handled before."
  })
}

test "a scan is named with its notice, and until it's dismissed if there's no notice"
    with scenarios {
  text = each("Ref: DEP-1001\nAmount: 1250.00", "See the scan.")
  with_example(() => {
    write_file(
      "mail",
      "From a@b.example Thu Jan 14 12:00:00 2027\nContent-Type: multipart/mixed; boundary=b\n\n"
        + "--b\n\n{text}\n--b\nContent-Type: application/pdf; name=scan.pdf\n\n%PDF\n--b--\n",
    )
    expect run_command(command).stdout.contains("the attachment scan.pdf can't be read")
    expect run_command("{command} --dismiss 1").stdout.contains("scan.pdf")
      == text.starts_with("See")
    expect not run_command(command).stdout.contains("scan.pdf")
  })
}

test "a scan is named again while one of its message's notices matches nothing" with scenarios {
  mail = "{delivered(thursday())}Content-Type: multipart/mixed; boundary=b\n\n"
    + "--b\n\nRef: A1\nAmount: $100.00\nRef: X\nAmount: $7.00\n"
    + "--b\nContent-Type: application/pdf; name=scan.pdf\n\n%PDF\n--b--\n"
  with_mail(mail, () => {
    _ = summary(command)
    expect run_command(command).stdout.contains("the attachment scan.pdf can't be read")
  })
}

test "the report says when a late verdict is in doubt" with scenarios {
  with_example(() => {
    write_file("holidays", "2026-12-25\n")
    expect run_command(command).stdout.contains("the calendar lists no holiday in 2027.\n")
    write_file("mail", concat([saved_mailbox(), new_mail]))
    expect run_command(command).stdout.contains("message 2, but arrived before it\n")
  })
}

test "an old calendar is pointed out for a return that only may be late" with scenarios {
  with_mail("{delivered(friday())}\n> Ref: A1\n> Amount: $100.00\n", () => {
    write_file("holidays", "2026-12-25\n")
    expect run_command(command).stdout.contains("the calendar lists no holiday in 2027.\n")
  })
}

test "a very long subject is shortened" with scenarios {
  with_example(() => {
    write_file("mail", "From a@b.example\nSubject: {"x".repeat(5000)}\n\nHello\n")
    expect run_command(command).stdout.contains(" {"x".repeat(160)}...  no notice was found")
  })
}

test "a trace number beside our reference doesn't hide a return" with scenarios {
  mail =
    "{delivered(thursday())}\nItem reference: A1\nTrace number: 0210000212345\nAmount: $100.00\n"
      + "Reason: NSF\n\n{delivered(friday())}\nTrace number: 0210000212346\nRef: A2\nAmount: $200.00\n"
      + "Item number: 4417\nReason: Closed\n\n"
  with_mail(mail, () => expect_report("""
    Late returns
    Message  Reference   Amount  Arrived                  Due by end of  Reason
          2  A2         $200.00  2027-01-15 10:00:00 EST  2027-01-14     Closed

    Returns on time
    Message  Reference   Amount  Arrived                  Due by end of  Reason
          1  A1         $100.00  2027-01-14 10:00:00 EST  2027-01-14     NSF

    1 late, 0 maybe late, 1 on time, 0 unmatched, 0 duplicate, 0 to read, 0 handled before.
    """))
}

test "a row with two references and two reasons is one return" with scenarios {
  mail =
    "{delivered(friday())}\nItem reference  Sequence number  Amount   Reason code  Return reason\n"
      + "A1              99887            $100.00  A            NSF\n"
      + "A2              99888            $200.00  D            Closed\n\n"
  with_mail(mail, () => expect_report("""
    Late returns
    Message  Reference   Amount  Arrived                  Due by end of  Reason
          1  A1         $100.00  2027-01-15 10:00:00 EST  2027-01-14     NSF
          1  A2         $200.00  2027-01-15 10:00:00 EST  2027-01-14     Closed

    2 late, 0 maybe late, 0 on time, 0 unmatched, 0 duplicate, 0 to read, 0 handled before.
    """))
}

test "each return shows its own reason, and its code only if it has no other" with scenarios {
  mail = "{delivered(thursday())}\nRef: A1\nAmount: $100.00\nReason code: A\nReturn reason: NSF\n\n"
    + "Ref: A2\nAmount: $200.00\nReason code: D\nReturn reason: Closed\n\n"
    + "Ref: A3\nAmount: $300.00\nReason code: C\n\n"
  with_mail(mail, () => expect_report("""
    Returns on time
    Message  Reference   Amount  Arrived                  Due by end of  Reason
          1  A1         $100.00  2027-01-14 10:00:00 EST  2027-01-14     NSF
          1  A2         $200.00  2027-01-14 10:00:00 EST  2027-01-14     Closed
          1  A3         $300.00  2027-01-14 10:00:00 EST  2027-01-14     C

    0 late, 0 maybe late, 3 on time, 0 unmatched, 0 duplicate, 0 to read, 0 handled before.
    """))
}

test "amounts that agree count as one" with scenarios {
  mail = "{delivered(thursday())}\nRef: A1\nCheck amount: $100.00\nReturn amount: $100.00\n"
    + "Ref: A2\nCheck amount: $200.00\nReturn amount: USD 200\n\n"
  with_mail(mail, () => expect_report("""
    Returns on time
    Message  Reference   Amount  Arrived                  Due by end of  Reason
          1  A1         $100.00  2027-01-14 10:00:00 EST  2027-01-14
          1  A2         $200.00  2027-01-14 10:00:00 EST  2027-01-14

    0 late, 0 maybe late, 2 on time, 0 unmatched, 0 duplicate, 0 to read, 0 handled before.
    """))
}

test "a notice whose amounts differ is neither matched nor marked" with scenarios {
  mail = "{delivered(thursday())}\nRef: A1\nCheck amount: $100.00\nReturn amount: $85.00\nReason: NSF\n\n"
    + "Ref: A2\nCheck amount: $200.00\nReturn amount: $200.00\nReason: Closed\n\n"
  with_mail(mail, () => {
    expect_report("""
      Returns on time
      Message  Reference   Amount  Arrived                  Due by end of  Reason
            1  A2         $200.00  2027-01-14 10:00:00 EST  2027-01-14     Closed

      To read by hand
      Message  From                Subject        Problem
            1  ops@harbor.example  Returned item  item A1 has amounts that differ

      0 late, 0 maybe late, 1 on time, 0 unmatched, 0 duplicate, 1 to read, 0 handled before.
      """)
    expect_report("""
      To read by hand
      Message  From                Subject        Problem
            1  ops@harbor.example  Returned item  item A1 has amounts that differ

      0 late, 0 maybe late, 0 on time, 0 unmatched, 0 duplicate, 1 to read, 1 handled before.
      """)
  })
}

test "a blank line divides notices whose labels differ" with scenarios {
  mail = "{delivered(thursday())}\nRef: A1\nAmount: $100.00\n\nTrace number: A2\nCheck amount: $200.00\n\n"
    + "Item reference: A3\nReturn amount: $300.00\n\n"
  with_mail(mail, () => expect_report("""
    Returns on time
    Message  Reference   Amount  Arrived                  Due by end of  Reason
          1  A1         $100.00  2027-01-14 10:00:00 EST  2027-01-14
          1  A2         $200.00  2027-01-14 10:00:00 EST  2027-01-14
          1  A3         $300.00  2027-01-14 10:00:00 EST  2027-01-14

    0 late, 0 maybe late, 3 on time, 0 unmatched, 0 duplicate, 0 to read, 0 handled before.
    """))
}

test "an HTML notice with three references is a return of its item reference" with scenarios {
  mail = "{delivered(thursday())}Content-Type: text/html\n\n<table>\n"
    + "<tr><td>Reference</td><td>RTN-77</td></tr>\n<tr><td>Item reference</td><td>A3</td></tr>\n"
    + "<tr><td>Amount</td><td>$300.00</td></tr>\n"
    + "<tr><td>Trace number</td><td>0210000212347</td></tr>\n"
    + "<tr><td>Return reason</td><td>Stop payment</td></tr>\n"
    + "<tr><td>Reason code</td><td>C</td></tr>\n</table>\n\n"
  with_mail(mail, () => expect_report("""
    Returns on time
    Message  Reference   Amount  Arrived                  Due by end of  Reason
          1  A3         $300.00  2027-01-14 10:00:00 EST  2027-01-14     Stop payment

    0 late, 0 maybe late, 1 on time, 0 unmatched, 0 duplicate, 0 to read, 0 handled before.
    """))
}

// An older version, which read one reference and one amount to a notice, wrote this line for A1.
const older_mark = "X-Keywords: return-handled-d801318c062617f8\n"

test "an older mark still settles its notice and holds its deposit" with scenarios {
  (body, unmatched, to_read) = each(
    ("Ref: A1\nAmount: $100.00", 0, 0),
    ("Item reference: X\nTrace number: A1\nAmount: $100.00", 0, 0),
    ("Ref: A1\nCheck amount: $100.00\nReturn amount: $85.00", 0, 1),
    ("Ref: X\nCheck amount: $100.00\nReturn amount: $100.00\nRef: A1\nCheck amount: $7.00", 2, 0),
    ("Ref: X\nAmount: $100.00\n\nRef: X\nTrace number: A1\nAmount: $100.00", 0, 0),
    ("Ref: X\nTrace number: A1\nAmount: $7.00\n\nRef: Y\nTrace number: A1\nAmount: $100.00", 1, 0),
    ("Item reference: A1\nTrace number: X\nAmount in cents: 100 (net)", 1, 0),
    ("Ref: A1:2\nAmount: $100.00", 1, 0),
    ("Ref: A1\nAmount: $100.00: NSF", 0, 1),
    ("Amount: $100.00\nReceived: by mx; 5 Jan 2027 10:00 +0000\nTrace number: X\nRef: A1", 0, 1),
    ("Amount: $100.00\nTrace number: X\nReceived: by mx; 5 Jan 2027 10:00 +0000\nRef: A1", 1, 1),
    ("Ref  Amount\nItem ref: A1\nX-1  $7.00\nAmount: $100.00", 1, 1),
    ("Ref  Amount\n\nMain  Branch\nA1  $100.00", 0, 1),
    ("Ref: A1\n\nPayer: Bob\nTrace number: X\nAmount: $100.00", 0, 1),
  )
  marked = delivered(thursday()).replace("Received:", "{older_mark}Received:")
  with_mail("{marked}\n{body}\n\n{delivered(friday())}\nRef: A1\nAmount: $100.00\n", () => {
    expect summary(command)
      == "0 late, 0 maybe late, 0 on time, {unmatched} unmatched, "
        + "1 duplicate, {to_read} to read, 1 handled before."
  })
}

test "a mark still counts if its reference had an unknown field in it" with scenarios {
  digest = each("730aa0c0fdff04fb", "b76458faadb23256")  // for `A1, ACCOUNT:12` and `A1, ACCOUNT`
  marked =
    delivered(thursday()).replace("Received:", "X-Keywords: return-handled-{digest}\nReceived:")
  with_mail("{marked}\nRef: A1, Account: 12, Amount: $100.00\n", () => {
    expect summary(command)
      .ends_with(" 0 on time, 0 unmatched, 0 duplicate, 0 to read, 1 handled before.")
  })
}

test "a notice's mark doesn't settle another that has its reference as a trace number"
    with scenarios {
  mail = "{delivered(thursday())}\nRef: A1\nAmount: $100.00\n\nRef: X\nTrace number: A1\nAmount: $100.00\n"
  with_mail(mail, () => {
    _ = summary(command)
    expect summary(command)
      == "0 late, 0 maybe late, 0 on time, 1 unmatched, 0 duplicate, 0 to read, 1 handled before."
  })
}

test "marks that would make a wrong Content-Length fit aren't saved" with scenarios {
  // The length is right for a body that runs on through the next message, once that has its mark.
  body = "Hello\n\n{delivered(friday())}\nRef: A1\nAmount: $100.00\n"
  mail = "{delivered(thursday())}Content-Length: {body.size + older_mark.size}\n\n{body}\n"
  with_mail(mail, () => {
    result = run_command(command)
    expect result.exit_code == 3 and result.stdout.starts_with("Late returns")
    expect result.stderr
      == "match-returns: marking failed, so the next run may repeat this report: mail: "
        + "the message at line 1 would read differently; check its Content-Length field\n"
    expect saved_mailbox() == mail.bytes
  })
}

test "there's no run without a zone" with scenarios {
  with_example(() => {
    result = run_command("mail deposits holidays")
    expect result.exit_code == 2 and result.stdout == "" and result.stderr.contains("--zone")
    expect saved_mailbox() == example_mailbox
  })
}

test "a return in an HTML table is found when the plain version only shows a quoted one"
    with scenarios {
  mail = "{delivered(friday())}Content-Type: multipart/alternative; boundary=b\n\n"
    + "--b\n\nOne more:\nItem reference Amount\nA2 $200.00\n\n> Ref: A1\n> Amount: $100.00\n"
    + "--b\nContent-Type: text/html\n\nOne more:<table><tr><td>Item reference<td>Amount"
    + "<tr><td>A2<td>$200.00</table><blockquote>Ref: A1<br>Amount: $100.00</blockquote>\n--b--\n"
  with_mail(mail, () => {
    expect summary(command)
      == "1 late, 1 maybe late, 0 on time, 0 unmatched, 0 duplicate, 0 to read, 0 handled before."
  })
}

test "a slip that gives no notice is named, even beside a notice" with scenarios {
  mail = "{delivered(friday())}Content-Type: multipart/mixed; boundary=b\n\n--b\n\nRef: A1\nAmount: $100.00\n"
    + "--b\nContent-Type: text/csv; name=more.csv\n\nItem,Amt\nA2,200.00\n--b--\n"
  with_mail(mail, () => {
    expect run_command(command).stdout.contains("the attachment more.csv can't be read")
  })
}

test "a notice that a reply quotes without > marks isn't called late" with scenarios {
  reply = "{delivered(friday(), subject: "Re: Return")}\nDid we get this one?\n\n"
    + "From: Ops <ops@x.example>\nDate: Thursday, January 14, 2027 at 10:00 AM\n"
    + "To: Ann <ann@bank.example>\nSubject: Return\n\nRef: A1\nAmount: $100.00\n"
  with_mail(reply, () => {
    expect summary(command).starts_with("0 late, 1 maybe late, 0 on time, 0 unmatched,")
  })
}

test "a reference with a colon isn't cut short, and nor is a reason" with scenarios {
  mail = "{delivered(friday())}\nRef: A1:2\nAmount: $100.00\nReason: Refer to maker: no signature\n"
  with_mail(mail, () => {
    write_file(
      "deposits",
      "reference,amount_cents,presented_at\nA1,10000,2027-01-13\nA1:2,10000,2027-01-14\n",
    )
    expect_report("""
      Returns on time
      Message  Reference   Amount  Arrived                  Due by end of  Reason
            1  A1:2       $100.00  2027-01-15 10:00:00 EST  2027-01-15     Refer to maker: no signature

      0 late, 0 maybe late, 1 on time, 0 unmatched, 0 duplicate, 0 to read, 0 handled before.
      """)
  })
}

// Each table follows a notice for A1, so nothing else would send its message to be read by hand.
fn report_on_table(content_type: Str, rows: Str) -> Text {
  write_file(
    "mail",
    "{delivered(friday())}Content-Type: {content_type}\n\nRef: A1 Amount: $100.00\n\n{rows}\n",
  )
  run_command(command).stdout
}

test "a table is read though a heading has a digit" with scenarios {
  with_mail("", () => {
    rows = "Account (last 4) | Ref | Amount | Reason\n1234 | A2 | $200.00 | NSF"
    expect report_on_table("text/plain", rows).contains("\n2 late,")
  })
}

test "a row that's too tight isn't lost because of a blank line above it" with scenarios {
  with_mail("", () => {
    rows = "Ref  Amount\n\nA3   $300.00\nDEP-2 $200.00"
    expect report_on_table("text/plain", rows).contains("item DEP-2 $200.00 has no amount")
  })
}

test "a payer isn't shown as the reason that a row left empty" with scenarios {
  with_mail("", () => {
    rows = "Ref  Amount   Reason  Payer\nA2   $200.00          Ann Lee"
    report = report_on_table("text/plain", rows)
    expect report.contains("\n2 late,") and not report.contains("Ann Lee")
  })
}

test "a cell of several lines doesn't break an HTML row" with scenarios {
  with_mail("", () => {
    rows = "<table><tr><th>Ref<th>Payer<th>Amount<tr><td>A2<td>Ann Lee<br>1 Elm St<td>$200.00"
    expect report_on_table("text/html", rows).contains("\n2 late,")
  })
}

test "a reason below a row doesn't hide the rows after it" with scenarios {
  with_mail("", () => {
    rows = "Ref  Amount\nA2   $200.00\nReason: NSF\nA3   $300.00\nReason: Closed"
    expect report_on_table("text/plain", rows).contains("\n3 late,")
  })
}

test "every holiday counts in a calendar whose lines end in CR" with scenarios {
  with_mail("{delivered(friday())}\nRef: A1\nAmount: $100.00\n", () => {
    write_file("holidays", "2027-01-01,New Year's Day\r2027-01-14,Founders' Day\r")
    expect summary(command).starts_with("0 late, 0 maybe late, 1 on time,")
  })
}

test "a Content-Length that takes in the next message is pointed out" with scenarios {
  body = "Hello\n\n{delivered(friday())}\nRef: A1\nAmount: $100.00\n"
  with_mail("{delivered(thursday())}Content-Length: {body.size}\n\n{body}\n", () => {
    expect run_command(command).stdout.contains("its Content-Length may take in later messages")
    write_file("mail", saved_mailbox().replace("Content-Length: {body.size}\n", ""))
    expect summary(command).starts_with("1 late,")
  })
}

test "a first message with a notice isn't taken for a folder's own data" with scenarios {
  with_mail("{delivered(friday())}X-IMAP: 1 2\n\nRef: A1\nAmount: $100.00\n", () => {
    expect summary(command).starts_with("1 late,")
  })
}

// The start of a message that has no Received field.
fn unstamped(separator: Str, date: Str? = none) -> Text {
  "From {separator}\nFrom: {harbor}\nSubject: Returned item\n"
    + (date.map(written => "Date: {written}\n") else "")
}

test "without a Received field, only a message's date can make it late" with scenarios {
  mail = unstamped("- Mon Jan 25 09:00:00 2027", "Thu, 14 Jan 2027 10:00:00 -0500")
    + a1
    + unstamped("- Fri Jan 15 01:00:00 2027", "Fri, 15 Jan 2027 00:59:00 -0500")
    + a2
    + unstamped("- Mon Jan 25 09:00:00 2027")
    + a3
  with_mail(mail, () => expect_report("""
    Late returns
    Message  Reference   Amount  Arrived                     Due by end of  Reason
          2  A2         $200.00  by 2027-01-15 01:00:00 EST  2027-01-14     Closed

    Returns that may be late
    Message  Reference   Amount  Arrived                     Due by end of  Reason
          1  A1         $100.00  by 2027-01-25 09:00:00 EST  2027-01-14     NSF
          3  A3         $300.00  by 2027-01-25 09:00:00 EST  2027-01-14     Stop payment

    1 late, 2 maybe late, 0 on time, 0 unmatched, 0 duplicate, 0 to read, 0 handled before.
    """))
}

test "a separator's offset is believed, and a date after its time tells nothing" with scenarios {
  mail = unstamped("- Fri Jan 15 00:00:00 2027")
    + a1
    + unstamped("17@xxx Fri Jan 15 01:00:00 +0000 2027")
    + a2
    + unstamped("- Fri Jan 15 00:00:01 2027", "Wed, 20 Jan 2027 10:00:00 -0500")
    + a3
  with_mail(mail, () => expect_report("""
    Returns that may be late
    Message  Reference   Amount  Arrived                     Due by end of  Reason
          3  A3         $300.00  by 2027-01-15 00:00:01 EST  2027-01-14     Stop payment

    Returns on time
    Message  Reference   Amount  Arrived                     Due by end of  Reason
          1  A1         $100.00  by 2027-01-15 00:00:00 EST  2027-01-14     NSF
          2  A2         $200.00  by 2027-01-14 20:00:00 EST  2027-01-14     Closed

    0 late, 1 maybe late, 2 on time, 0 unmatched, 0 duplicate, 0 to read, 0 handled before.
    """))
}

test "east of Greenwich, a separator's latest reading is UTC" with scenarios {
  mail = unstamped("- Thu Jan 14 15:00:00 2027") + a1 + unstamped("- Thu Jan 14 13:00:00 2027") + a2
  with_mail(mail, () => {
    expect run_command("mail deposits holidays --zone Pacific/Guam").stdout == """
      Returns that may be late
      Message  Reference   Amount  Arrived                      Due by end of  Reason
            1  A1         $100.00  by 2027-01-15 01:00:00 ChST  2027-01-14     NSF

      Returns on time
      Message  Reference   Amount  Arrived                      Due by end of  Reason
            2  A2         $200.00  by 2027-01-14 23:00:00 ChST  2027-01-14     Closed

      0 late, 1 maybe late, 1 on time, 0 unmatched, 0 duplicate, 0 to read, 0 handled before.

      """
  })
}

test "a mark that was made when a separator's time was taken for UTC still counts" with scenarios {
  marked = unstamped("- Thu Jan 14 15:00:00 2027\nX-Keywords: return-handled-a9aa71ac28d935ba")
  with_mail(marked + a1 + delivered(friday()) + a1, () => expect_report("""
    Duplicates
    Message  Reference   Amount  Arrived                  Repeats
          2  A1         $100.00  2027-01-15 10:00:00 EST  message 1

    0 late, 0 maybe late, 0 on time, 0 unmatched, 1 duplicate, 0 to read, 1 handled before.
    """))
}

test "a calendar with a second date on a holiday's line is refused" with scenarios {
  with_mail(delivered(friday()) + a1, () => {
    write_file("holidays", "2027-01-18\n2027-01-01, 2027-01-14\n")
    expect run_command(command)
      == refusal("holidays: line 2: expected one date, so give each holiday its own line")
    expect saved_mailbox() == (delivered(friday()) + a1).bytes

    write_file(
      "holidays",
      "# 2027-01-01 to 2027-12-31\n2027-01-14,2027-01-14,Snow day (Jan 15 is open)\n",
    )
    expect_report("""
      Returns on time
      Message  Reference   Amount  Arrived                  Due by end of  Reason
            1  A1         $100.00  2027-01-15 10:00:00 EST  2027-01-15     NSF

      0 late, 0 maybe late, 1 on time, 0 unmatched, 0 duplicate, 0 to read, 0 handled before.
      """)
  })
}

const unjudged = "its notices weren't judged: its Content-Length may take in later messages; "
  + "if so, delete that field"

// The field that makes a message for A1 end where a second one, for A2, does.
fn joining_length() -> Text {
  "Content-Length: {a1.size + delivered(friday()).size + a2.size - 2}\n"
}

test "a message whose length takes in a separator isn't judged, but its neighbor is"
    with scenarios {
  mail = "{delivered(thursday())}{joining_length()}{a1}{delivered(friday())}{a2}"
    + "{delivered(friday())}Content-Length: 93\n\nFrom the desk of Ops\n\nFrom now on, please call.{a3}"
  with_mail(mail, () => {
    expect_report("""
      Late returns
      Message  Reference   Amount  Arrived                  Due by end of  Reason
            2  A3         $300.00  2027-01-15 10:00:00 EST  2027-01-14     Stop payment

      To read by hand
      Message  From                Subject        Problem
            1  ops@harbor.example  Returned item  {unjudged}

      1 late, 0 maybe late, 0 on time, 0 unmatched, 0 duplicate, 1 to read, 0 handled before.
      """)
    expect_report("""
      To read by hand
      Message  From                Subject        Problem
            1  ops@harbor.example  Returned item  {unjudged}

      0 late, 0 maybe late, 0 on time, 0 unmatched, 0 duplicate, 1 to read, 1 handled before.
      """)
  })
}

test "dismissing a message that isn't judged only ends its listing" with scenarios {
  with_mail("{delivered(thursday())}{joining_length()}{a1}{delivered(friday())}{a2}", () => {
    expect run_command("{command} --dismiss 1").stdout.contains(unjudged)
    expect_report(
      "0 late, 0 maybe late, 0 on time, 0 unmatched, 0 duplicate, 0 to read, 0 handled before."
    )
    write_file("mail", saved_mailbox().replace(joining_length(), ""))
    expect summary(command)
      == "1 late, 0 maybe late, 1 on time, 0 unmatched, 0 duplicate, 0 to read, 0 handled before."
  })
}

test "a scan is still named while a notice beside it hasn't been judged" with scenarios {
  body = "--b\n{a1}{delivered(friday())}{a2}--b\nContent-Type: application/pdf; name=scan.pdf\n\n%PDF\n--b--\n"
  header = delivered(thursday()).replace("Received:", "{older_mark}Received:")
    + "Content-Type: multipart/mixed; boundary=b\nContent-Length: {body.size}\n"
  with_mail("{header}\n{body}", () => {
    report = run_command(command).stdout
    expect report.contains(unjudged) and report.contains("the attachment scan.pdf can't be read")
    expect report.ends_with("0 on time, 0 unmatched, 0 duplicate, 1 to read, 1 handled before.\n")
  })
}

const quoted_a2 = "\nSeen?\n\n> Ref: A2\n> Amount: $200.00\n> Reason: Closed\n\n"

test "a list that can't be used is refused, and nothing is marked" with scenarios {
  (list, problem) = each(
    (
      "name,address\nHarbor Bank,ops@harbor.example\nCoast Trust,OPS@harbor.example\n",
      "line 3: an earlier row has the same address",
    ),
    ("name\nHarbor Bank\n", "line 1: expected the columns name and address"),
    ("name,address\n,ops@harbor.example\n", "line 2: the name is empty"),
    (
      "name,address\nHarbor Bank,harbor.example\n",
      "line 2: expected an address such as ops@harbor.example or @harbor.example",
    ),
  )
  mail = delivered(thursday("09:00")) + a1
  with_mail(mail, () => {
    write_file("banks", list)
    expect run_command(listed_command) == refusal("banks: {problem}")
    expect run_command("{command} --correspondents gone") == refusal("gone: no such file or folder")
    expect saved_mailbox() == mail.bytes
  })
}

test "a colleague's notice that was handled holds its deposit, and a new one can be dismissed"
    with scenarios {
  mail = "From -\nX-Keywords: return-handled-cb0be8fef9ce8195\n"
    + stamped(thursday("10:00"), ann, "Has this one come back?", id: 19)
    + "\nRef: A1\nAmount: $100.00\n\n"
    + delivered(friday("10:00"))
    + a1
    + delivered(thursday("11:00"), ann, "Re: Return")
    + quoted_a2
  with_mail(mail, () => {
    expect_report(
      """
        Notices that match nothing
        Message  Reference   Amount  From              Arrived                     Why
              3  A2         $200.00  ann@bank.example  by 2027-01-14 11:00:00 EST  the sender isn't listed

        Duplicates
        Message  Reference   Amount  From         Arrived                  Repeats
              2  A1         $100.00  Harbor Bank  2027-01-15 10:00:00 EST  message 1

        Message 3 is dismissed after this report.
        0 late, 0 maybe late, 0 on time, 1 unmatched, 1 duplicate, 0 to read, 1 handled before.
        """,
      "{listed_command} --dismiss 3",
    )
    expect_report(
      "0 late, 0 maybe late, 0 on time, 0 unmatched, 0 duplicate, 0 to read, 3 handled before.",
      listed_command,
    )

    // The dismissed quote still puts a late return in doubt.
    write_file("mail", concat([saved_mailbox(), delivered(friday("11:00")), a2]))
    expect summary(listed_command)
      == "0 late, 1 maybe late, 0 on time, 0 unmatched, 1 duplicate, 0 to read, 2 handled before."
  })
}

test "an address that isn't listed is shown as it is among the messages to read" with scenarios {
  (field, shown): (Text, Text) = each(
    ("", "unknown"),
    ("From: Ann <ANN@Bank.example>\n", "ANN@Bank.example"),
    ("From: {"x".repeat(500)}@bank.example\n", "{"x".repeat(160)}..."),
  )
  with_mail("From -\n{field}Subject: Hi\n{a1}Ref: A2\n", () => {
    report = run_command(listed_command).stdout
    expect report.contains("$100.00  {shown}  unknown  the sender isn't listed\n")
    expect report.contains(" 1  {shown}  Hi ")
  })
}

fn mail_from_three_banks() -> Text {
  delivered(thursday("09:00"), "notices@first.example")
    + a1
    + delivered(thursday("11:00"), "coast@harbor.example")
    + a2
    + delivered(friday("09:00"), "Harbor Ops <OPS@Harbor.Example>", "Returns")
    + "\nRef: A4\nAmount: $1,250.50\nReason: NSF\n{a1}"
    + delivered(friday("10:00"), "returns@harbor-mail.example")
    + "\nRef: A5\nAmount: $89.99\nReason: Stale date\n\n"
    + delivered(friday("11:00"), harbor, "Re: Return")
    + "\nAs we told you:\n\n> Ref: A3\n> Amount: $300.00\n> Reason: Stop payment\n\n"
    + delivered(friday("12:00"), harbor, "New phone number")
    + "\nPlease call 555-0100.\n\n"
}

test "each return shows its correspondent, and each correspondent its totals" with scenarios {
  with_mail(
    mail_from_three_banks(),
    () => expect_report(
      """
        Late returns
        Message  Reference     Amount  From         Arrived                  Due by end of  Reason
              3  A4         $1,250.50  Harbor Bank  2027-01-15 09:00:00 EST  2027-01-14     NSF
              4  A5            $89.99  Harbor Bank  2027-01-15 10:00:00 EST  2027-01-14     Stale date

        Returns that may be late
        Message  Reference   Amount  From         Arrived                     Due by end of  Reason
              5  A3         $300.00  Harbor Bank  by 2027-01-15 11:00:00 EST  2027-01-14     Stop payment

        Returns on time
        Message  Reference   Amount  From            Arrived                  Due by end of  Reason
              1  A1         $100.00  First Clearing  2027-01-14 09:00:00 EST  2027-01-14     NSF
              2  A2         $200.00  Coast Trust     2027-01-14 11:00:00 EST  2027-01-14     Closed

        Duplicates
        Message  Reference   Amount  From         Arrived                  Repeats
              3  A1         $100.00  Harbor Bank  2027-01-15 09:00:00 EST  message 1

        To read by hand
        Message  From                Subject           Problem
              6  ops@harbor.example  New phone number  no notice was found

        By correspondent
        From            Returns     Amount  Late  Late amount
        Harbor Bank           3  $1,640.49     2    $1,340.49
        First Clearing        1    $100.00     0        $0.00
        Coast Trust           1    $200.00     0        $0.00

        2 late, 1 maybe late, 2 on time, 0 unmatched, 1 duplicate, 1 to read, 0 handled before.
        """,
      listed_command,
    ),
  )
}

fn mail_from_strangers() -> Text {
  delivered(thursday("10:00"), ann, "Has this one come back?")
    + "\nRef: A1\nAmount: $100.00\n\n"
    + delivered(friday("08:00"), ann, "And this one?")
    + "\nRef: A2\nAmount: $200.00\n\n"
    + delivered(friday("10:00"), harbor, "Returns")
    + "\nRef: A1\nAmount: $100.00\nReason: NSF\n{a2}"
    + delivered(thursday("12:00"), "ops@east.harbor.example")
    + "\nRef: A3\nAmount: $300.00\nReason: NSF\n\n"
    + delivered(friday("13:00"), "\"notices@first.example\" <desk@other.example>", "Returns")
    + "\nRef: A4\nAmount: $1,250.50\nReason: NSF\n\nRef: A5\nAmount: $98.99\nReason: NSF\n\n"
}

test "a colleague's question isn't the match, and nor is a look-alike's notice" with scenarios {
  with_mail(
    mail_from_strangers(),
    () => expect_report(
      """
        Late returns
        Message  Reference   Amount  From         Arrived                  Due by end of  Reason
              3  A2         $200.00  Harbor Bank  2027-01-15 10:00:00 EST  2027-01-14     Closed

        Returns that may be late
        Message  Reference   Amount  From         Arrived                  Due by end of  Reason
              3  A1         $100.00  Harbor Bank  2027-01-15 10:00:00 EST  2027-01-14     NSF

        Notices that match nothing
        Message  Reference     Amount  From                     Arrived                  Why
              4  A3           $300.00  ops@east.harbor.example  2027-01-14 12:00:00 EST  the sender isn't listed
              5  A4         $1,250.50  desk@other.example       2027-01-15 13:00:00 EST  the sender isn't listed
              5  A5            $98.99  desk@other.example       2027-01-15 13:00:00 EST  the deposit is for $89.99

        Duplicates
        Message  Reference   Amount  From              Arrived                  Repeats
              1  A1         $100.00  ann@bank.example  2027-01-14 10:00:00 EST  message 3, but arrived before it
              2  A2         $200.00  ann@bank.example  2027-01-15 08:00:00 EST  message 3, but arrived before it

        By correspondent
        From         Returns   Amount  Late  Late amount
        Harbor Bank        2  $300.00     1      $200.00

        1 late, 1 maybe late, 0 on time, 3 unmatched, 2 duplicate, 0 to read, 0 handled before.
        """,
      listed_command,
    ),
  )
}

// Returns the end of a header, and a body with a cover note and an attached message.
fn forwarding(cover: Str, original: Str) -> Text {
  "Content-Type: multipart/mixed; boundary=b\n\n--b\n\n{cover}\n"
    + "--b\nContent-Type: message/rfc822\n\n{original.trim_end()}\n--b--\n\n"
}

test "a forward is from the first listed sender on the way in to each notice" with scenarios {
  first = "notices@first.example"
  mail = delivered(thursday("15:00"), ann, "Fwd: Return")
    + forwarding(
      "This came to me.\n\nRef: A1\nAmount: $100.00\n",
      stamped(thursday("09:00"), first) + a1,
    )
    + delivered(friday("15:00"), harbor, "Fwd: Return")
    + forwarding("See the attached.", stamped(friday("09:00"), first) + a2)
    + delivered(thursday("16:00"), ann, "Fwd: Return")
    + "\nFYI\n\n---------- Forwarded message ---------\nFrom: {harbor}\n"
    + "\nRef: A3\nAmount: $300.00\nReason: NSF\n\n"
    + delivered(thursday("17:00"), ann, "Fwd: Two things")
    + forwarding(
      "I also wonder about this one.\n\nRef: A5\nAmount: $89.99\n",
      stamped(thursday("10:00"), "coast@harbor.example")
        + "\nRef: A4\nAmount: $1,250.50\nReason: NSF",
    )
  with_mail(
    mail,
    () => expect_report(
      """
        Late returns
        Message  Reference   Amount  From         Arrived                     Due by end of  Reason
              2  A2         $200.00  Harbor Bank  by 2027-01-15 15:00:00 EST  2027-01-14     Closed

        Returns on time
        Message  Reference     Amount  From            Arrived                     Due by end of  Reason
              1  A1           $100.00  First Clearing  by 2027-01-14 15:00:00 EST  2027-01-14     NSF
              4  A4         $1,250.50  Coast Trust     by 2027-01-14 17:00:00 EST  2027-01-14     NSF

        Notices that match nothing
        Message  Reference   Amount  From              Arrived                     Why
              3  A3         $300.00  ann@bank.example  by 2027-01-14 16:00:00 EST  the sender isn't listed
              4  A5          $89.99  ann@bank.example  by 2027-01-14 17:00:00 EST  the sender isn't listed

        By correspondent
        From            Returns     Amount  Late  Late amount
        Harbor Bank           1    $200.00     1      $200.00
        First Clearing        1    $100.00     0        $0.00
        Coast Trust           1  $1,250.50     0        $0.00

        1 late, 0 maybe late, 2 on time, 2 unmatched, 0 duplicate, 0 to read, 0 handled before.
        """,
      listed_command,
    ),
  )
}

test "a colleague's quote casts doubt, but mail from before the presentment doesn't"
    with scenarios {
  mail = delivered(thursday("11:00"), ann, "Re: Return")
    + quoted_a2
    + delivered("Wed, 13 Jan 2027 09:00", ann, "Going out today")
    + "\nRef: A3\nAmount: $300.00\n\n"
    + delivered(friday("10:00"), "notices@first.example", "Returns")
    + "{a2}Ref: A3\nAmount: $300.00\nReason: NSF\n\n"
  with_mail(
    mail,
    () => expect_report(
      """
        Late returns
        Message  Reference   Amount  From            Arrived                  Due by end of  Reason
              3  A3         $300.00  First Clearing  2027-01-15 10:00:00 EST  2027-01-14     NSF

        Returns that may be late
        Message  Reference   Amount  From            Arrived                  Due by end of  Reason
              3  A2         $200.00  First Clearing  2027-01-15 10:00:00 EST  2027-01-14     Closed

        Notices that match nothing
        Message  Reference   Amount  From              Arrived                  Why
              2  A3         $300.00  ann@bank.example  2027-01-13 09:00:00 EST  the deposit was presented later, at 2027-01-13 10:00:00 EST

        Duplicates
        Message  Reference   Amount  From              Arrived                     Repeats
              1  A2         $200.00  ann@bank.example  by 2027-01-14 11:00:00 EST  message 3, but arrived before it

        By correspondent
        From            Returns   Amount  Late  Late amount
        First Clearing        2  $500.00     1      $300.00

        1 late, 1 maybe late, 0 on time, 1 unmatched, 1 duplicate, 0 to read, 0 handled before.
        """,
      listed_command,
    ),
  )
}

test "totals are exact, even for the largest amounts" with scenarios {
  most = "9223372036854775807"
  with_mail("", () => {
    notices = ["A", "B"].map(reference => "Ref: {reference}\nAmount: {most} cents\n").join("")
    write_file("mail", "{delivered(friday("10:00"))}\n{notices}")
    write_file(
      "deposits",
      "reference,amount_cents,presented_at\nA,{most},2027-01-13\nB,{most},2027-01-13\n",
    )
    total = "$184,467,440,737,095,516.14"
    expect run_command(listed_command).stdout
      .contains("\nHarbor Bank        2  {total}     2  {total}\n")
  })
}

test "the clerk can vouch for messages that an earlier run left unmatched" with scenarios {
  with_mail(mail_from_strangers(), () => {
    _ = summary(listed_command)
    expect_report(
      """
        Late returns
        Message  Reference     Amount  From            Arrived                  Due by end of  Reason
              5  A4         $1,250.50  First Clearing  2027-01-15 13:00:00 EST  2027-01-14     NSF

        Returns on time
        Message  Reference   Amount  From         Arrived                  Due by end of  Reason
              4  A3         $300.00  Harbor Bank  2027-01-14 12:00:00 EST  2027-01-14     NSF

        Notices that match nothing
        Message  Reference  Amount  From            Arrived                  Why
              5  A5         $98.99  First Clearing  2027-01-15 13:00:00 EST  the deposit is for $89.99

        By correspondent
        From            Returns     Amount  Late  Late amount
        Harbor Bank           1    $300.00     0        $0.00
        First Clearing        1  $1,250.50     1    $1,250.50

        1 late, 0 maybe late, 1 on time, 1 unmatched, 0 duplicate, 0 to read, 4 handled before.
        """,
      "{listed_command} --credit '4=Harbor Bank' --credit '5=First Clearing'",
    )

    // A credit is for one run, but its matches stay handled.
    report = run_command(listed_command).stdout
    expect report.contains("$98.99  desk@other.example ")
    expect report.ends_with(" 1 unmatched, 0 duplicate, 0 to read, 6 handled before.\n")
  })
}

test "a credit that can't be used is refused, and nothing is marked" with scenarios {
  (options, problem) = each(
    ("--credit '1=Harbor Bank'", "--credit needs a list, so give --correspondents too"),
    ("--correspondents banks --credit '2=Harbor Bank'", "mail has no message 2"),
    ("--correspondents banks --credit '0=Harbor Bank'", "mail has no message 0"),
    (
      "--correspondents banks --credit 1=Nowhere",
      "--credit 1=Nowhere: the list has no correspondent named \"Nowhere\"",
    ),
    (
      "--correspondents banks --credit '1=Idle Bank' --credit '1=Coast Trust'",
      "--credit 1=Coast Trust: message 1 is already credited to Idle Bank",
    ),
    (
      "--correspondents banks --credit 1",
      "--credit 1: expected a message's number and a name, such as 4=Harbor Bank",
    ),
  )
  mail = delivered(thursday("09:00")) + a1
  with_mail(mail, () => {
    expect run_command("{command} {options}") == refusal(problem)
    expect saved_mailbox() == mail.bytes
  })
}

test "two runs at once, with a list and without, act as if one ran after the other" with scenarios {
  with_mail(mail_from_strangers(), () => {
    check_concurrent("{listed_command} --credit '4=Idle Bank'", command, busy: ["marking failed"])
  })
}

test "a report for one correspondent has just its rows, as the full report has them"
    with scenarios {
  with_mail(mail_from_three_banks(), () => {
    expect_report(
      """
        Late returns
        Message  Reference     Amount  From         Arrived                  Due by end of  Reason
              3  A4         $1,250.50  Harbor Bank  2027-01-15 09:00:00 EST  2027-01-14     NSF
              4  A5            $89.99  Harbor Bank  2027-01-15 10:00:00 EST  2027-01-14     Stale date

        Returns that may be late
        Message  Reference   Amount  From         Arrived                     Due by end of  Reason
              5  A3         $300.00  Harbor Bank  by 2027-01-15 11:00:00 EST  2027-01-14     Stop payment

        Duplicates
        Message  Reference   Amount  From         Arrived                  Repeats
              3  A1         $100.00  Harbor Bank  2027-01-15 09:00:00 EST  message 1

        To read by hand
        Message  From                Subject           Problem
              6  ops@harbor.example  New phone number  no notice was found

        By correspondent
        From         Returns     Amount  Late  Late amount
        Harbor Bank        3  $1,640.49     2    $1,340.49

        2 late, 1 maybe late, 0 on time, 0 unmatched, 1 duplicate, 1 to read, 0 handled before.
        """,
      "{only_harbor} --dry-run",
    )
    expect saved_mailbox() == mail_from_three_banks().bytes
  })
}

test "other banks' returns give no warning and no count" with scenarios {
  with_mail(mail_from_three_banks(), () => {
    write_file("holidays", "2026-12-25\n")
    expect_report(
      """
        Returns on time
        Message  Reference   Amount  From         Arrived                  Due by end of  Reason
              2  A2         $200.00  Coast Trust  2027-01-14 11:00:00 EST  2027-01-14     Closed

        By correspondent
        From         Returns   Amount  Late  Late amount
        Coast Trust        1  $200.00     0        $0.00

        0 late, 0 maybe late, 1 on time, 0 unmatched, 0 duplicate, 0 to read, 0 handled before.
        """,
      "{listed_command} --only 'Coast Trust' --dry-run",
    )
    expect run_command(only_harbor).stdout.contains("no holiday in 2027.\n")
    expect_report(
      "0 late, 0 maybe late, 0 on time, 0 unmatched, 0 duplicate, 0 to read, 0 handled before.",
      "{listed_command} --only '{each("Idle Bank", " Idle Bank ")}'",
    )
  })
}

test "a correspondent's report has what's credited to it, and no stranger's notice" with scenarios {
  with_mail(mail_from_strangers(), () => {
    expect_report(
      """
        Late returns
        Message  Reference     Amount  From            Arrived                  Due by end of  Reason
              5  A4         $1,250.50  First Clearing  2027-01-15 13:00:00 EST  2027-01-14     NSF

        Notices that match nothing
        Message  Reference  Amount  From            Arrived                  Why
              5  A5         $98.99  First Clearing  2027-01-15 13:00:00 EST  the deposit is for $89.99

        By correspondent
        From            Returns     Amount  Late  Late amount
        First Clearing        1  $1,250.50     1    $1,250.50

        1 late, 0 maybe late, 0 on time, 1 unmatched, 0 duplicate, 0 to read, 0 handled before.
        """,
      "{listed_command} --only 'First Clearing' --credit '5=First Clearing' --dry-run",
    )
  })
}

test "the next run skips the matches that a correspondent's report listed" with scenarios {
  mail = delivered(friday("09:00"), "Harbor Ops <OPS@Harbor.Example>", "Returns")
    + "\nRef: A4\nAmount: $1,250.50\nReason: NSF\n{a1}"
    + delivered(friday("10:00"), "returns@harbor-mail.example")
    + "\nRef: A5\nAmount: $89.99\nReason: Stale date\n\n"
  with_mail(mail, () => {
    expect_report(
      """
        Late returns
        Message  Reference     Amount  From         Arrived                  Due by end of  Reason
              1  A4         $1,250.50  Harbor Bank  2027-01-15 09:00:00 EST  2027-01-14     NSF
              1  A1           $100.00  Harbor Bank  2027-01-15 09:00:00 EST  2027-01-14     NSF
              2  A5            $89.99  Harbor Bank  2027-01-15 10:00:00 EST  2027-01-14     Stale date

        By correspondent
        From         Returns     Amount  Late  Late amount
        Harbor Bank        3  $1,440.49     3    $1,440.49

        3 late, 0 maybe late, 0 on time, 0 unmatched, 0 duplicate, 0 to read, 0 handled before.
        """,
      only_harbor,
    )
    expect_report(
      "0 late, 0 maybe late, 0 on time, 0 unmatched, 0 duplicate, 0 to read, 3 handled before.",
      only_harbor,
    )
  })
}

test "what a correspondent's report leaves out isn't marked" with scenarios {
  with_mail(mail_from_three_banks(), () => {
    _ = summary("{listed_command} --only 'Coast Trust'")
    expect summary(listed_command)
      == "2 late, 1 maybe late, 1 on time, 0 unmatched, 1 duplicate, 1 to read, 1 handled before."
  })
}

test "a name that isn't in a list is refused, and nothing is marked" with scenarios {
  (options, problem) = each(
    ("--only 'Harbor Bank'", "--only needs a list, so give --correspondents too"),
    (
      "--correspondents banks --only Nowhere",
      "--only: the list has no correspondent named \"Nowhere\"",
    ),
    (
      "--correspondents banks --only 'harbor bank'",
      "--only: the list has no correspondent named \"harbor bank\"",
    ),
    ("--correspondents banks --only ''", "--only: the list has no correspondent named \"\""),
  )
  with_mail(mail_from_three_banks(), () => {
    expect run_command("{command} {options}") == refusal(problem)
    expect saved_mailbox() == mail_from_three_banks().bytes
  })
}

test "a duplicate isn't marked until another bank's match has been reported" with scenarios {
  mail = delivered(friday("09:00"), "notices@first.example") + a1 + delivered(friday("10:00")) + a1
  with_mail(mail, () => {
    repeated =
      "0 late, 0 maybe late, 0 on time, 0 unmatched, 1 duplicate, 0 to read, 0 handled before."
    expect summary(only_harbor) == repeated
    expect saved_mailbox() == mail.bytes
    expect summary("{listed_command} --only 'First Clearing'").starts_with("1 late,")
    expect summary(only_harbor) == repeated
    expect summary(only_harbor).ends_with(" 0 duplicate, 0 to read, 1 handled before.")
  })
}

test "a copy of last week's notice isn't marked while its mark would hold this week's deposit"
    with scenarios {
  with_mail(delivered("Tue, 5 Jan 2027 09:00") + a1, () => {
    write_file("last_week", "reference,amount_cents,presented_at\nA1,10000,2027-01-04\n")
    _ = summary("mail last_week holidays --zone America/New_York")
    write_file("mail", concat([
      saved_mailbox(),
      delivered("Wed, 13 Jan 2027 09:00") + a1,
      delivered(friday("09:00"), "notices@first.example") + a1,
    ]))
    expect summary(only_harbor).contains(" 1 duplicate,")
    expect summary(listed_command).starts_with("1 late,")
  })
}

test "a duplicate of the correspondent's own match is marked with it" with scenarios {
  mail = delivered(friday("09:00")) + a1 + delivered(friday("10:00")) + a1
  with_mail(mail, () => {
    _ = summary(only_harbor)
    expect summary(listed_command).ends_with(" 0 duplicate, 0 to read, 2 handled before.")
  })
}

const unknown_item = "\nRef: X\nAmount: $7.00\n\n"

test "a correspondent's own message can be dismissed in its report" with scenarios {
  body = each(unknown_item, "\nHello\n")
  with_mail(delivered(friday("09:00")) + body, () => {
    result = run_command("{only_harbor} --dismiss 1")
    expect result.stdout.contains("Message 1 is dismissed") and result.stderr == ""
    expect summary(listed_command).contains(" 0 unmatched, 0 duplicate, 0 to read,")
  })
}

test "a message that the report doesn't wholly cover isn't dismissed" with scenarios {
  from_harbor = stamped(friday("08:00")) + unknown_item
  (from, rest) = each(
    ("coast@harbor.example", unknown_item),
    ("coast@harbor.example", a1),
    (ann, "\nHello\n"),
    (ann, forwarding("Ref: Y\nAmount: $8.00\n", from_harbor)),
  )
  mail = delivered(friday("09:00"), from) + rest
  with_mail(mail, () => {
    report = run_command(only_harbor).stdout
    expect run_command("{only_harbor} --dismiss 1") == CommandResult {
      stdout: report,
      stderr: "match-returns: message 1 isn't dismissed, since this report doesn't cover all of it\n",
    }

    expect saved_mailbox() == mail.bytes
  })
}

test "the clerk hears of a scan that the report can't list, before its notice is handled"
    with scenarios {
  (writer, options) = each((harbor, ""), (ann, " --credit '1=Harbor Bank'"))
  original = stamped(friday("08:00"), writer) + a1
  scan = "--b\nContent-Type: application/pdf; name=scan.pdf\n\n%PDF\n--b--"
  mail = delivered(friday("09:00"), ann) + forwarding("FYI", original).replace("--b--", scan)
  with_mail(mail, () => {
    expect run_command("{listed_command}{options} --only 'Idle Bank'").stderr == ""

    result = run_command("{only_harbor}{options}")
    expect result.stdout.contains("\n1 late,") and not result.stdout.contains("To read by hand")
    expect result.stderr
      == "match-returns: read message 1 by hand: the attachment scan.pdf can't be read\n"
    expect summary(listed_command).ends_with(" 0 to read, 1 handled before.")
  })
}

test "runs for two banks at once act as if one ran after the other" with scenarios {
  with_mail(mail_from_three_banks(), () => {
    first = "{listed_command} --only 'First Clearing'"
    check_concurrent(only_harbor, first, busy: ["marking failed"])
  })
}

test "a line above the notices doesn't shift their reasons" with scenarios {
  mail = [
    from_harbor(
      "\nNote: each item is returned for the following reason:\n\n"
        + "{slip_for(1)}\n{slip_for(2, "Forgery")}"
    ),
    from_harbor(
      "\n---------- Forwarded message ---------\nSubject: Returned items, reason: various\n\n"
        + "{slip_for(3, "Stop payment")}\n{slip_for(4, "Account closed")}",
      "Fwd: Returned items",
    ),
    from_harbor(
      "\nReason: Stale date\n\nItem reference: DEP-5\nAmount: $500.00\n\n"
        + "Reason: Altered\n\nItem reference: DEP-6\nAmount: $600.00\n"
    ),
  ]
  with_mail(mail.join(""), () => expect_report("""
    Late returns
    Message  Reference   Amount  Arrived                  Due by end of  Reason
          1  DEP-1      $100.00  2027-01-15 09:00:00 EST  2027-01-14     NSF
          1  DEP-2      $200.00  2027-01-15 09:00:00 EST  2027-01-14     Forgery
          3  DEP-5      $500.00  2027-01-15 09:00:00 EST  2027-01-14     Stale date
          3  DEP-6      $600.00  2027-01-15 09:00:00 EST  2027-01-14     Altered

    Returns that may be late
    Message  Reference   Amount  Arrived                     Due by end of  Reason
          2  DEP-3      $300.00  by 2027-01-15 09:00:00 EST  2027-01-14     Stop payment
          2  DEP-4      $400.00  by 2027-01-15 09:00:00 EST  2027-01-14     Account closed

    4 late, 2 maybe late, 0 on time, 0 unmatched, 0 duplicate, 0 to read, 0 handled before.
    """))
}

test "a total above the notices doesn't shift their amounts" with scenarios {
  mail = [
    from_harbor(
      "\nItems returned: 2, total amount: $220.00\n\n{slip_for(1).replace("$100", "$200")}\n"
        + slip_for(2, "Forgery").replace("$200", "$20")
    ),
    from_harbor(
      "\nItems returned: 2, total amount: $700.00\n\n{slip_for(3)}\n{slip_for(4, "Forgery")}"
    ),
  ]
  with_mail(mail.join(""), () => expect_report("""
    Late returns
    Message  Reference   Amount  Arrived                  Due by end of  Reason
          2  DEP-3      $300.00  2027-01-15 09:00:00 EST  2027-01-14     NSF
          2  DEP-4      $400.00  2027-01-15 09:00:00 EST  2027-01-14     Forgery

    Notices that match nothing
    Message  Reference   Amount  Arrived                  Why
          1  DEP-1      $200.00  2027-01-15 09:00:00 EST  the deposit is for $100.00
          1  DEP-2       $20.00  2027-01-15 09:00:00 EST  the deposit is for $200.00

    To read by hand
    Message  From                Subject        Problem
          1  ops@harbor.example  Returned item  the amount $220.00 has no item reference
          2  ops@harbor.example  Returned item  the amount $700.00 has no item reference

    2 late, 0 maybe late, 0 on time, 2 unmatched, 0 duplicate, 2 to read, 0 handled before.
    """))
}

test "rows under other headings aren't returns" with scenarios {
  mail = [
    from_harbor(
      "\nReturned:\nRef    Amount   Reason\nDEP-1  $100.00  NSF\n\n"
        + "These were paid, and are not returned:\nCheck  Paid\nDEP-2  $200.00\n"
    ),
    from_harbor(
      "Content-Type: text/html\n\n<table><tr><th>Ref</th><th>Amount</th><th>Reason</th></tr>\n"
        + "<tr><td>DEP-3</td><td>$300.00</td><td>Forgery</td></tr></table>\n<p>These were paid:</p>\n"
        + "<table><tr><th>Check</th><th>Paid</th></tr>\n<tr><td>DEP-4</td><td>$400.00</td></tr></table>\n"
    ),
    from_harbor("\n{slip_for(2, "Stop payment")}", at: "Tue, 19 Jan 2027 09:00"),
    from_harbor(
      "\nRef    Amount   Reason\nDEP-5  $500.00  NSF\n\nDEP-6  $600.00  Altered\n\n"
        + "Regards,\nHarbor returns desk\n"
    ),
  ]
  to_read = """
    To read by hand
    Message  From                Subject        Problem
          1  ops@harbor.example  Returned item  a table can't be read
          2  ops@harbor.example  Returned item  a table can't be read
    """
  with_mail(mail.join(""), () => {
    expect_report("""
      Late returns
      Message  Reference   Amount  Arrived                  Due by end of  Reason
            1  DEP-1      $100.00  2027-01-15 09:00:00 EST  2027-01-14     NSF
            2  DEP-3      $300.00  2027-01-15 09:00:00 EST  2027-01-14     Forgery
            3  DEP-2      $200.00  2027-01-19 09:00:00 EST  2027-01-14     Stop payment
            4  DEP-5      $500.00  2027-01-15 09:00:00 EST  2027-01-14     NSF
            4  DEP-6      $600.00  2027-01-15 09:00:00 EST  2027-01-14     Altered

      {to_read}

      5 late, 0 maybe late, 0 on time, 0 unmatched, 0 duplicate, 2 to read, 0 handled before.
      """)
    expect_report(
      "{to_read}\n\n0 late, 0 maybe late, 0 on time, 0 unmatched, 0 duplicate, 2 to read, 5 handled before."
    )
    _ = summary("{command} --dismiss 1 --dismiss 2")
    expect summary(command).ends_with(" 0 to read, 5 handled before.")
  })
}

test "a reply that quotes our report has no notice but the report's" with scenarios {
  with_mail(delivered(friday("09:00")) + a1, () => {
    quote = run_command(only_harbor).stdout.replace("\n", "\n> ")
    reply = "{delivered(friday("15:00"), harbor, "Re: Report")}\nNoted.\n\n> {quote}\n"
    write_file("mail", concat([saved_mailbox(), reply]))
    expect_report(
      """
        Duplicates
        Message  Reference   Amount  From         Arrived                     Repeats
              2  A1         $100.00  Harbor Bank  by 2027-01-15 15:00:00 EST  message 1

        To read by hand
        Message  From                Subject     Problem
              2  ops@harbor.example  Re: Report  a table can't be read

        0 late, 0 maybe late, 0 on time, 0 unmatched, 1 duplicate, 1 to read, 1 handled before.
        """,
      listed_command,
    )
  })
}

test "no return vanishes from a table" with scenarios {
  mail = [
    "\nRef    Amount   Reason\nDEP-1  $100.00  NSF\n  Item ref: DEP-1\nDEP-2  $200.00  Closed\n",
    "\nReason           | Ref   | Amount\nNSF              | DEP-3 | 300.00\n"
      + "Reason code: R01 | DEP-4 | 400.00\n",
    "\nItem reference | DEP-5   | DEP-6\nAmount         | $500.00 | $600.00\n",
    "\nItem reference | DEP-7   | Branch  | 12\nAmount         | $700.00 | Account | 4471\n",
  ]
  with_mail(mail.map(body => from_harbor(body)).join(""), () => expect_report("""
    Late returns
    Message  Reference   Amount  Arrived                  Due by end of  Reason
          1  DEP-1      $100.00  2027-01-15 09:00:00 EST  2027-01-14     NSF
          1  DEP-2      $200.00  2027-01-15 09:00:00 EST  2027-01-14     Closed
          2  DEP-3      $300.00  2027-01-15 09:00:00 EST  2027-01-14     NSF
          2  DEP-4      $400.00  2027-01-15 09:00:00 EST  2027-01-14     Reason code: R01
          3  DEP-5      $500.00  2027-01-15 09:00:00 EST  2027-01-14
          4  DEP-7      $700.00  2027-01-15 09:00:00 EST  2027-01-14

    To read by hand
    Message  From                Subject        Problem
          3  ops@harbor.example  Returned item  a table can't be read

    6 late, 0 maybe late, 0 on time, 0 unmatched, 0 duplicate, 1 to read, 0 handled before.
    """))
}

test "a tight row after a blank line is listed, and so is a row whose cells hold tables"
    with scenarios {
  rest = each(
    "\nPayer      Ref    Amount\nAl         DEP-1  100.00\n\nBob Smiths DEP-2 1200.00\n",
    "Content-Type: text/html\n\n<table><tr><th>Ref<th>Amount\n<tr><td>DEP-1<td>100.00\n"
      + "<tr><td><table><tr><td>DEP-2</table><td><table><tr><td>200.00</table>\n</table>\n",
  )
  with_mail(from_harbor(rest), () => {
    expect summary(command)
      == "1 late, 0 maybe late, 0 on time, 0 unmatched, 0 duplicate, 1 to read, 0 handled before."
  })
}

fn text_part(text: Str) -> Text { "Content-Type: text/plain\n\n{text}" }

fn attached_slip(number: Int) -> Text {
  "Content-Type: text/plain\nContent-Disposition: attachment; filename=slip.txt\n\n{slip_for(number)}"
}

test "a forward's slip only may be late" with scenarios {
  cover = "The slip is attached."
  forward =
    "---------- Forwarded message ---------\nDate: Thu, 14 Jan 2027 16:00:00 -0500\n\n{cover}"
  original = "\n\n-----Original Message-----\nFrom: returns@bank.example\nSubject: Returns\n"
  logo = "Content-Type: image/png\nContent-Disposition: inline\nContent-Id: <logo@harbor.example>\n"
    + "Content-Transfer-Encoding: base64\n\niVBORw0KGgo="
  mail = [
    from_harbor(with_parts([text_part(forward), attached_slip(1)]), "Second copy"),
    from_harbor(with_parts([text_part(cover), attached_slip(2)]), "RE:FW: Return"),
    from_harbor(with_parts([text_part(cover), attached_slip(3)]), "Return (fwd)"),
    from_harbor(
      with_parts([text_part("See below.{original}"), logo, text_part(slip_for(4))]),
      "Re: Returns",
    ),
    from_harbor(
      with_parts([
        text_part("Yes, its slip is attached.{original}\nAre there any more?"),
        attached_slip(5),
      ]),
      "Re: Returns",
    ),
    from_harbor(
      with_parts([text_part("{slip_for(6)}\n{forward}"), attached_slip(7)]),
      "Two returns",
    ),
  ]
  with_mail(mail.join(""), () => expect_report("""
    Late returns
    Message  Reference   Amount  Arrived                  Due by end of  Reason
          5  DEP-5      $500.00  2027-01-15 09:00:00 EST  2027-01-14     NSF
          6  DEP-6      $600.00  2027-01-15 09:00:00 EST  2027-01-14     NSF

    Returns that may be late
    Message  Reference   Amount  Arrived                     Due by end of  Reason
          1  DEP-1      $100.00  by 2027-01-15 09:00:00 EST  2027-01-14     NSF
          2  DEP-2      $200.00  by 2027-01-15 09:00:00 EST  2027-01-14     NSF
          3  DEP-3      $300.00  by 2027-01-15 09:00:00 EST  2027-01-14     NSF
          4  DEP-4      $400.00  by 2027-01-15 09:00:00 EST  2027-01-14     NSF
          6  DEP-7      $700.00  by 2027-01-15 09:00:00 EST  2027-01-14     NSF

    2 late, 5 maybe late, 0 on time, 0 unmatched, 0 duplicate, 0 to read, 0 handled before.
    """))
}

const unseparated = "its notices weren't judged: later mail may have been added without a separator"

// A message as an .eml file has it.
fn saved_message(number: Int, at: Str) -> Text { "{stamped(at, id: number)}\n{slip_for(number)}\n" }

test "mail that's added without a good separator doesn't take the time of the message before it"
    with scenarios {
  mail = [
    from_harbor("\n{slip_for(1)}", at: thursday("16:00")) + saved_message(2, friday("09:00")),
    from_harbor(with_parts([text_part(slip_for(3))]), at: thursday("16:00"))
      + "\u{feff}From ops@harbor.example Fri Jan 15 14:00:00 2027\n{saved_message(4, friday("09:00"))}",
    from_harbor("\n{slip_for(5)}") + "From MAILER-DAEMON\n{saved_message(6, thursday("16:00"))}",
    from_harbor("\nReceived: by our branch on 13 January\n{slip_for(7)}", at: thursday("16:00")),
  ]
  with_mail(mail.join(""), () => expect_report("""
    Late returns
    Message  Reference   Amount  Arrived                  Due by end of  Reason
          3  DEP-5      $500.00  2027-01-15 09:00:00 EST  2027-01-14     NSF

    Returns that may be late
    Message  Reference   Amount  Arrived                     Due by end of  Reason
          3  DEP-6      $600.00  by 2027-01-15 09:00:00 EST  2027-01-14     NSF

    Returns on time
    Message  Reference   Amount  Arrived                  Due by end of  Reason
          4  DEP-7      $700.00  2027-01-14 16:00:00 EST  2027-01-14     NSF

    To read by hand
    Message  From                Subject        Problem
          1  ops@harbor.example  Returned item  {unseparated}
          2  ops@harbor.example  Returned item  {unseparated}

    1 late, 1 maybe late, 1 on time, 0 unmatched, 0 duplicate, 2 to read, 0 handled before.
    """))
}

test "marks hold their deposits while mail lacks its separator, and it's judged once it has one"
    with scenarios {
  first = from_harbor("\n{slip_for(1)}", at: thursday("16:00"))
  with_mail("{first}From -\n{saved_message(2, friday("09:00"))}", () => {
    _ = summary(command)
    repeats = from_harbor("\n{slip_for(1)}\n{slip_for(2)}", at: "Sat, 16 Jan 2027 09:00")
    joined = saved_mailbox().replace("\nFrom -\n", "\nFrom MAILER-DAEMON\n")
    write_file("mail", concat([joined, saved_message(3, friday("09:00")), repeats]))
    expect summary(command)
      == "0 late, 0 maybe late, 0 on time, 0 unmatched, 2 duplicate, 1 to read, 2 handled before."
    expect summary("{command} --dismiss 1").ends_with(" 1 to read, 4 handled before.")
    expect summary(command).ends_with(" 0 to read, 4 handled before.")

    third = "Received: by mx.bank.example id 3;"
    write_file(
      "mail",
      saved_mailbox().replace("MAILER-DAEMON", "-").replace(third, "From -\n{third}"),
    )
    expect summary(command)
      == "1 late, 0 maybe late, 0 on time, 0 unmatched, 0 duplicate, 0 to read, 4 handled before."
  })
}

test "a field that we don't know isn't part of the reference or the amount before it"
    with scenarios {
  mail = [
    "\nRef: DEP-1, Account: 1234, Amount: $100.00\n",
    "\nRef: DEP-2; Amount: $200.00; Payer name: Bob Smith; Reason: NSF\n",
    "\nRef: DEP-3, Amount: $300.00, Reason: Refer to maker, see also: our letter\n",
  ]
  with_mail(mail.map(body => from_harbor(body)).join(""), () => expect_report("""
    Late returns
    Message  Reference   Amount  Arrived                  Due by end of  Reason
          1  DEP-1      $100.00  2027-01-15 09:00:00 EST  2027-01-14
          2  DEP-2      $200.00  2027-01-15 09:00:00 EST  2027-01-14     NSF
          3  DEP-3      $300.00  2027-01-15 09:00:00 EST  2027-01-14     Refer to maker, see also: our letter

    3 late, 0 maybe late, 0 on time, 0 unmatched, 0 duplicate, 0 to read, 0 handled before.
    """))
}

test "a CSV slip is read, and a scan is named until the notices beside it are handled"
    with scenarios {
  rows = "Payer,Item reference,Amount in cents,Reason\r\n\"Smith, Al\",DEP-1,10000,NSF\r\n"
    + "Bob,DEP-2,20000,\"Closed, by the bank\"\r\n"
  slip = encoded_file("text/csv", "returns.csv", rows)
  checks = encoded_file("application/pdf", "checks.pdf", "%PDF-1.4\n")
  scan = encoded_file("application/pdf", "slip.pdf", "%PDF-1.4\n")
  mail = [
    from_harbor(
      with_parts(["\nToday's returns are attached.", slip, checks]),
      at: thursday("16:00"),
    ),
    from_harbor(with_parts(["\nSee the scan.", scan])),
  ]
  with_mail(mail.join(""), () => {
    expect_report("""
      Returns on time
      Message  Reference   Amount  Arrived                  Due by end of  Reason
            1  DEP-1      $100.00  2027-01-14 16:00:00 EST  2027-01-14     NSF
            1  DEP-2      $200.00  2027-01-14 16:00:00 EST  2027-01-14     Closed, by the bank

      To read by hand
      Message  From                Subject        Problem
            1  ops@harbor.example  Returned item  the attachment checks.pdf can't be read
            2  ops@harbor.example  Returned item  no notice was found
            2  ops@harbor.example  Returned item  the attachment slip.pdf can't be read

      0 late, 0 maybe late, 2 on time, 0 unmatched, 0 duplicate, 2 to read, 0 handled before.
      """)
    expect_report("""
      To read by hand
      Message  From                Subject        Problem
            2  ops@harbor.example  Returned item  no notice was found
            2  ops@harbor.example  Returned item  the attachment slip.pdf can't be read

      0 late, 0 maybe late, 0 on time, 0 unmatched, 0 duplicate, 1 to read, 2 handled before.
      """)
  })
}

fn encoded_file(content_type: Str, name: Str, contents: Str) -> Text {
  "Content-Type: {content_type}\nContent-Disposition: attachment; filename={name}\n"
    + "Content-Transfer-Encoding: base64\n\n{codec.base64(contents)}"
}

test "after a long weekend, a return at midnight is on time, and one a second later is late"
    with scenarios {
  at_midnight = from_harbor("\n{slip_for(1)}", at: "Wed, 20 Jan 2027 00:00")
  just_after =
    from_harbor("\n{slip_for(2)}", at: "Wed, 20 Jan 2027 00:00").replace(":00 -", ":01 -")
  with_mail((at_midnight + just_after).replace("\n", "\r\n"), () => {
    write_file(
      "deposits",
      "Presented_At, Branch, Reference, Amount_Cents\r\n2027-01-15T23:59:59,Main,DEP-1,10000\r\n"
        + "2027-01-16T04:30:00Z,Elm,DEP-2,20000\r\n,,,\r\n",
    )
    expect_report("""
      Late returns
      Message  Reference   Amount  Arrived                  Due by end of  Reason
            2  DEP-2      $200.00  2027-01-20 00:00:01 EST  2027-01-19     NSF

      Returns on time
      Message  Reference   Amount  Arrived                  Due by end of  Reason
            1  DEP-1      $100.00  2027-01-20 00:00:00 EST  2027-01-19     NSF

      1 late, 0 maybe late, 1 on time, 0 unmatched, 0 duplicate, 0 to read, 0 handled before.
      """)
  })
}

test "one report shows an unknown arrival, a shortened subject and an old calendar" with scenarios {
  mail = [
    from_harbor("\n{slip_for(1)}"),
    "From -\nFrom: {harbor}\nSubject: Returned item\n\n{slip_for(2)}\n",
    from_harbor("\nPlease call us.\n", "Returned items {"x".repeat(160)}"),
  ]
  shortened = "Returned items {"x".repeat(145)}..."
  with_mail(mail.join(""), () => {
    write_file("holidays", "2026-12-25 Christmas\n")
    expect_report("""
      Late returns
      Message  Reference   Amount  Arrived                  Due by end of  Reason
            1  DEP-1      $100.00  2027-01-15 09:00:00 EST  2027-01-14     NSF

      Returns that may be late
      Message  Reference   Amount  Arrived  Due by end of  Reason
            2  DEP-2      $200.00  unknown  2027-01-14     NSF

      To read by hand
      Message  From                {"Subject".pad_end(shortened.size)}  Problem
            3  ops@harbor.example  {shortened}  no notice was found

      Check the late returns: the calendar lists no holiday in 2027.
      1 late, 1 maybe late, 0 on time, 0 unmatched, 0 duplicate, 1 to read, 0 handled before.
      """)
  })
}

test "marks for a trace number, for cents read as dollars and for a cut reference all hold"
    with scenarios {
  marked = [
    (1, "e9ba3b52e2f44794", "Item reference: X-9\nTrace number: DEP-1\nAmount: $100.00"),
    (2, "7cfc61f858d7b4a0", "Item reference: DEP-2\nAmount in cents: 200 (net)"),
    (3, "877762176558b6f8", "Ref: DEP-3:A\nAmount: $300.00"),
  ].map(((id, digest, body)) => {
    "From -\nX-Keywords: return-handled-{digest}\n{stamped(thursday("16:00"), id: id)}\n{body}\n\n"
  })

  repeats = from_harbor("\n{slip_for(1)}\n{slip_for(2)}\n{slip_for(3)}\n{slip_for(4)}")
  with_mail(marked.join("") + repeats, () => expect_report("""
    Late returns
    Message  Reference   Amount  Arrived                  Due by end of  Reason
          4  DEP-4      $400.00  2027-01-15 09:00:00 EST  2027-01-14     NSF

    Notices that match nothing
    Message  Reference   Amount  Arrived                  Why
          2  DEP-2        $2.00  2027-01-14 16:00:00 EST  the deposit is for $200.00
          3  DEP-3:A    $300.00  2027-01-14 16:00:00 EST  no deposit has this reference

    Duplicates
    Message  Reference   Amount  Arrived                  Repeats
          4  DEP-1      $100.00  2027-01-15 09:00:00 EST  message 1
          4  DEP-2      $200.00  2027-01-15 09:00:00 EST  message 2
          4  DEP-3      $300.00  2027-01-15 09:00:00 EST  message 3

    1 late, 0 maybe late, 0 on time, 2 unmatched, 3 duplicate, 0 to read, 3 handled before.
    """))
}

test "a wrapped cell, a total and a signature aren't rows, and a broken row is listed"
    with scenarios {
  mail = [
    "\nRef    Amount   Payer       Reason\n-----  -------  ----------  ------\n"
      + "DEP-1  $100.00  Acme Steel  NSF\n                Company\n"
      + "DEP-2  $200.00              Closed\nTotal  $300.00\n\n"
      + "Regards,\nJane Doe | Returns Desk\nHarbor Bank | 212-555-0100\n",
    "\nPayer      Ref    Amount\nAl         DEP-3  300.00\n\nBob Smiths DEP-4 400.00\n",
    "Content-Type: text/html\n\n<table><tr><th>Ref<th>Amount<tr><td>DEP-5<td>500.00"
      + "<tr><td><table><tr><td>DEP-6</table><td><table><tr><td>600.00</table></table>\n",
  ]
  with_mail(mail.map(rest => from_harbor(rest)).join(""), () => expect_report("""
    Late returns
    Message  Reference   Amount  Arrived                  Due by end of  Reason
          1  DEP-1      $100.00  2027-01-15 09:00:00 EST  2027-01-14     NSF
          1  DEP-2      $200.00  2027-01-15 09:00:00 EST  2027-01-14     Closed
          2  DEP-3      $300.00  2027-01-15 09:00:00 EST  2027-01-14
          3  DEP-5      $500.00  2027-01-15 09:00:00 EST  2027-01-14

    To read by hand
    Message  From                Subject        Problem
          2  ops@harbor.example  Returned item  item BOB SMITHS DEP-4 400.00 has no amount
          3  ops@harbor.example  Returned item  a table can't be read

    4 late, 0 maybe late, 0 on time, 0 unmatched, 0 duplicate, 2 to read, 0 handled before.
    """))
}

test "what a reply quotes only may be late, but a notice that's headed like a memo is late"
    with scenarios {
  reply = "Re: Returned item"
  mail = [
    from_harbor("\n{slip_for(1)}\nOn Thursday, Ann wrote:\n{slip_for(2, "Closed")}", reply),
    from_harbor(
      "Content-Type: text/html\nContent-Transfer-Encoding: quoted-printable\n\n<p>Any news?</p>"
        + "<blockquote>Ref: DEP-3<br>Amount: $300.00<br>Reason: Stop pay=\nment</blockquote>\n",
      reply,
    ),
    from_harbor("\nFrom: Returns Desk\nSubject: Your deposit\n\n{slip_for(4)}"),
  ]
  with_mail(mail.join(""), () => expect_report("""
    Late returns
    Message  Reference   Amount  Arrived                  Due by end of  Reason
          1  DEP-1      $100.00  2027-01-15 09:00:00 EST  2027-01-14     NSF
          3  DEP-4      $400.00  2027-01-15 09:00:00 EST  2027-01-14     NSF

    Returns that may be late
    Message  Reference   Amount  Arrived                     Due by end of  Reason
          1  DEP-2      $200.00  by 2027-01-15 09:00:00 EST  2027-01-14     Closed
          2  DEP-3      $300.00  by 2027-01-15 09:00:00 EST  2027-01-14     Stop payment

    2 late, 2 maybe late, 0 on time, 0 unmatched, 0 duplicate, 0 to read, 0 handled before.
    """))
}

test "an amount is in the unit that it or its label gives, and is listed if it can't be"
    with scenarios {
  mail = [
    "\nRef: DEP-1\nAmount in cents: 10000 (net)\n\nRef: DEP-2\nAmount: 20,000 cents\n\n"
      + "Ref: DEP-3\nAmount: USD 300\n",
    "\nTrace number: 091000019, Amount: $400.00, Item reference:\nDEP-4, Reason: NSF\n",
    "\nRef: DEP-5\nAmount in cents: 500.00\n\nRef: DEP-6\nAmount: 600,00\n",
  ]
  with_mail(
    mail.map(body => from_harbor(body, at: thursday("16:00"))).join(""),
    () => expect_report("""
      Returns on time
      Message  Reference   Amount  Arrived                  Due by end of  Reason
            1  DEP-1      $100.00  2027-01-14 16:00:00 EST  2027-01-14
            1  DEP-2      $200.00  2027-01-14 16:00:00 EST  2027-01-14
            1  DEP-3      $300.00  2027-01-14 16:00:00 EST  2027-01-14
            2  DEP-4      $400.00  2027-01-14 16:00:00 EST  2027-01-14     NSF

      To read by hand
      Message  From                Subject        Problem
            3  ops@harbor.example  Returned item  item DEP-5 has an amount that can't be read: 500.00 cents
            3  ops@harbor.example  Returned item  item DEP-6 has an amount that can't be read: 600,00

      0 late, 0 maybe late, 4 on time, 0 unmatched, 0 duplicate, 1 to read, 0 handled before.
      """),
  )
}
