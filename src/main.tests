// What the tests need to run the real main on a simulated machine, and then the tests of the
// command as a whole. The others are in scenes/, by subject.
import server/scenarios { CommandResult, read_file_bytes, run_command, write_file }

pub const example_mailbox: [u8] = embed "../example/notices.mbox"
const example_deposits: [u8] = embed "../example/deposits.csv"
const example_holidays: [u8] = embed "../example/holidays.txt"
const example_report: Str = embed "../example/report.txt"
pub const command = "mail deposits holidays --zone America/New_York"
pub const listed_command = "{command} --correspondents banks"
pub const only_harbor = "{listed_command} --only 'Harbor Bank'"

// Runs a scene on the files in example/.
pub fn with_example(scene: fn()) {
  scenarios.run(
    main,
    autostart: false,
    files: [
      ("mail", example_mailbox),
      ("deposits", example_deposits),
      ("holidays", example_holidays),
    ],
    scene,
  )
}

// Runs a scene on this mail, with a list of correspondents called `banks`. Every deposit is due by
// the end of Thursday, January 14, 2027.
pub fn with_mail(mail: Str, scene: fn()) {
  week = """
    reference,amount_cents,presented_at
    A1,10000,2027-01-13T10:00:00
    A2,20000,2027-01-13T10:00:00
    A3,30000,2027-01-13T10:00:00
    A4,125050,2027-01-13T10:00:00
    A5,8999,2027-01-13T10:00:00
    DEP-1,10000,2027-01-13T10:15:00-05:00
    DEP-2,20000,2027-01-13T10:15:00-05:00
    DEP-3,30000,2027-01-13T10:15:00-05:00
    DEP-4,40000,2027-01-13T10:15:00-05:00
    DEP-5,50000,2027-01-13T10:15:00-05:00
    DEP-6,60000,2027-01-13T10:15:00-05:00
    DEP-7,70000,2027-01-13T10:15:00-05:00
    """
  banks = """
    name,address
    Harbor Bank,@harbor.example
    First Clearing,notices@first.example
    Coast Trust,coast@harbor.example
    Idle Bank,@idle.example
    Harbor Bank,returns@harbor-mail.example
    """
  with_example(() => {
    write_file("mail", mail)
    write_file("deposits", week)
    write_file("banks", banks)
    scene()
  })
}

pub fn saved_mailbox() -> List<u8> { read_file_bytes("mail") else panic("the mailbox is gone") }

pub fn summary(arguments: Str) -> Text {
  result = run_command(arguments)
  expect result.exit_code == 0
  result.stdout.lines().last() else panic("there's no report")
}

pub fn expect_report(report: Str, arguments: Str = command) {
  expect run_command(arguments) == CommandResult { stdout: "{report}\n" }
}

pub fn refusal(message: Str) -> CommandResult {
  CommandResult { exit_code: 2, stderr: "match-returns: {message}\n" }
}

pub const harbor = "ops@harbor.example"
pub const ann = "ann@bank.example"  // a colleague

// These are times in New York, on the day of the deadline and the day after it.
pub fn thursday(time: Str = "10:00") -> Text { "Thu, 14 Jan 2027 {time}" }

pub fn friday(time: Str = "10:00") -> Text { "Fri, 15 Jan 2027 {time}" }

// The start of a header that our server stamped at this time.
pub fn stamped(
  at: Str,
  from: Str = harbor,
  subject: Str = "Returned item",
  id: Int? = none,
) -> Text {
  "Received: by mx.bank.example{id.map(number => " id {number}") else ""}; {at}:00 -0500\n"
    + "From: {from}\nSubject: {subject}\n"
}

// The same, under a separator that has the time of a later export.
pub fn delivered(at: Str, from: Str = harbor, subject: Str = "Returned item") -> Text {
  "From {harbor} Wed Jan 20 15:00:00 2027\n{stamped(at, from, subject)}"
}

// A whole message. `rest` is the end of its header, and its body.
pub fn from_harbor(rest: Str, subject: Str = "Returned item", at: Str = friday("09:00")) -> Text {
  "{delivered(at, harbor, subject)}{rest}\n"
}

// Each of these ends a header, and is a body with one notice.
pub const a1 = "\nRef: A1\nAmount: $100.00\nReason: NSF\n\n"
pub const a2 = "\nRef: A2\nAmount: $200.00\nReason: Closed\n\n"
pub const a3 = "\nRef: A3\nAmount: $300.00\nReason: Stop payment\n\n"

pub fn slip_for(number: Int, reason: Str = "NSF") -> Text {
  "Item reference: DEP-{number}\nAmount: ${number}00.00\nReason: {reason}\n"
}

// A message for the end of the example's mailbox, with an earlier notice of its late return.
pub const new_mail = "From a@first.example Thu Jan 14 22:00:00 2027\n\n"
  + "Ref: DEP-1002\nAmount: 89.99\nRef: DEP-9\nAmount: 1.00\n"

// An older version, which read one reference and one amount to a notice, wrote this line for A1.
pub const older_mark = "X-Keywords: return-handled-d801318c062617f8\n"

// The start of a message that has no Received field.
pub fn unstamped(separator: Str, date: Str? = none) -> Text {
  "From {separator}\nFrom: {harbor}\nSubject: Returned item\n"
    + (date.map(written => "Date: {written}\n") else "")
}

pub fn mail_from_three_banks() -> Text {
  delivered(thursday("09:00"), "notices@first.example")
    + a1
    + delivered(thursday("11:00"), "coast@harbor.example")
    + a2
    + delivered(friday("09:00"), "Harbor Ops <OPS@Harbor.Example>", "Returns")
    + "\nRef: A4\nAmount: $1,250.50\nReason: NSF\n{a1}"
    + delivered(friday("10:00"), "returns@harbor-mail.example")
    + "\nRef: A5\nAmount: $89.99\nReason: Stale date\n\n"
    + delivered(friday("11:00"), harbor, "Re: Return")
    + "\nAs we told you:\n\n> Ref: A3\n> Amount: $300.00\n> Reason: Stop payment\n\n"
    + delivered(friday("12:00"), harbor, "New phone number")
    + "\nPlease call 555-0100.\n\n"
}

pub fn mail_from_strangers() -> Text {
  delivered(thursday("10:00"), ann, "Has this one come back?")
    + "\nRef: A1\nAmount: $100.00\n\n"
    + delivered(friday("08:00"), ann, "And this one?")
    + "\nRef: A2\nAmount: $200.00\n\n"
    + delivered(friday("10:00"), harbor, "Returns")
    + "\nRef: A1\nAmount: $100.00\nReason: NSF\n{a2}"
    + delivered(thursday("12:00"), "ops@east.harbor.example")
    + "\nRef: A3\nAmount: $300.00\nReason: NSF\n\n"
    + delivered(friday("13:00"), "\"notices@first.example\" <desk@other.example>", "Returns")
    + "\nRef: A4\nAmount: $1,250.50\nReason: NSF\n\nRef: A5\nAmount: $98.99\nReason: NSF\n\n"
}

// Returns the end of a header, and a body with a cover note and an attached message.
pub fn forwarding(cover: Str, original: Str) -> Text {
  "Content-Type: multipart/mixed; boundary=b\n\n--b\n\n{cover}\n"
    + "--b\nContent-Type: message/rfc822\n\n{original.trim_end()}\n--b--\n\n"
}

pub fn text_part(text: Str) -> Text { "Content-Type: text/plain\n\n{text}" }

test "the example's report" with scenarios {
  with_example(() => {
    expect run_command(command) == CommandResult { stdout: example_report }
  })
}

test "a dry run prints the same report, and marks nothing" with scenarios {
  with_example(() => {
    expect run_command("{command} --dry-run") == CommandResult { stdout: example_report }
    expect saved_mailbox() == example_mailbox
  })
}

test "there's no run without a zone" with scenarios {
  with_example(() => {
    result = run_command("mail deposits holidays")
    expect result.exit_code == 2 and result.stdout == "" and result.stderr.contains("--zone")
    expect saved_mailbox() == example_mailbox
  })
}

test "input that can't be used is refused, and nothing is reported" with scenarios {
  with_example(() => {
    expect run_command("mail deposits holidays --zone Eastern")
      == refusal("Eastern isn't a time zone, as America/New_York is")
    expect run_command("gone deposits holidays --zone UTC")
      == refusal("gone: no such file or folder")
    write_file("mail", "Hello\n")
    expect run_command(command) == refusal(
      "mail: the file isn't an mbox, because it doesn't begin with a From line "
        + "that ends in LF or CR LF"
    )
    write_file("deposits", "reference,amount_cents,presented_at\nA,1.00,2027-01-04\n")
    expect run_command(command)
      == refusal("deposits: line 2: amount_cents has to be a whole number of cents above zero")
    write_file("holidays", "January 18\n")
    expect run_command(command) == refusal("holidays: line 1: expected a date such as 2027-01-18")
  })
}

test "a sender can't put control characters in the report" with scenarios {
  with_example(() => {
    write_file("mail", "From a@b.example\nSubject: \u{1b}[2J\n\nHello\n")
    expect run_command(command).stdout.contains("\u{fffd}[2J")
  })
}

test "a very long subject is shortened" with scenarios {
  with_example(() => {
    write_file("mail", "From a@b.example\nSubject: {"x".repeat(5000)}\n\nHello\n")
    expect run_command(command).stdout.contains(" {"x".repeat(160)}...  no notice was found")
  })
}

test "a subject isn't cut inside a character" with scenarios {
  (size, dots) = each((157, "..."), (158, "....."), (159, "...."))
  start = "x".repeat(size)
  with_mail(from_harbor("\nHello\n", "{start}😀 and more"), () => {
    expect run_command(command).stdout.contains(" {start}{dots}  no notice was found")
  })
}

test "one report shows an unknown arrival, a shortened subject and an old calendar" with scenarios {
  mail = [
    from_harbor("\n{slip_for(1)}"),
    "From -\nFrom: {harbor}\nSubject: Returned item\n\n{slip_for(2)}\n",
    from_harbor("\nPlease call us.\n", "Returned items {"x".repeat(160)}"),
  ]
  shortened = "Returned items {"x".repeat(145)}..."
  with_mail(mail.join(""), () => {
    write_file("holidays", "2026-12-25 Christmas\n")
    expect_report("""
      Late returns
      Message  Reference   Amount  Arrived                  Due by end of  Reason
            1  DEP-1      $100.00  2027-01-15 09:00:00 EST  2027-01-14     NSF

      Returns that may be late
      Message  Reference   Amount  Arrived  Due by end of  Reason
            2  DEP-2      $200.00  unknown  2027-01-14     NSF

      To read by hand
      Message  From                {"Subject".pad_end(shortened.size)}  Problem
            3  ops@harbor.example  {shortened}  no notice was found

      Check the late returns: the calendar lists no holiday in 2027.
      1 late, 1 maybe late, 0 on time, 0 unmatched, 0 duplicate, 1 to read, 0 handled before.
      """)
  })
}
