// These tests run the real main on a simulated machine, with the files in example/.
import server/scenarios {
  CommandResult, check_all_or_nothing, check_concurrent, read_file_bytes, run_command,
  start_command, write_file,
}

const example_mailbox: [u8] = embed "../example/notices.mbox"
const example_deposits: [u8] = embed "../example/deposits.csv"
const example_holidays: [u8] = embed "../example/holidays.txt"
const example_report: Str = embed "../example/report.txt"
const command = "mail deposits holidays --zone America/New_York"

fn with_example(scene: fn()) {
  scenarios.run(
    main,
    autostart: false,
    files: [
      ("mail", example_mailbox),
      ("deposits", example_deposits),
      ("holidays", example_holidays),
    ],
    scene,
  )
}

fn saved_mailbox() -> List<u8> { read_file_bytes("mail") else panic("the mailbox is gone") }

fn summary(arguments: Str) -> Text {
  result = run_command(arguments)
  expect result.exit_code == 0
  result.stdout.lines().last() else panic("there's no report")
}

fn refusal(message: Str) -> CommandResult {
  CommandResult { exit_code: 2, stderr: "match-returns: {message}\n" }
}

test "the example's report" with scenarios {
  with_example(() => {
    expect run_command(command) == CommandResult { stdout: example_report }
  })
}

test "the zone decides when midnight is" with scenarios {
  with_example(() => {
    report = run_command("mail deposits holidays --zone America/Chicago").stdout
    expect report.contains("2027-01-14 23:04:37 CST") and not report.contains("Late returns")
  })
}

test "a sender can't put control characters in the report" with scenarios {
  with_example(() => {
    write_file("mail", "From a@b.example\nSubject: \u{1b}[2J\n\nHello\n")
    expect run_command(command).stdout.contains("\u{fffd}[2J")
  })
}

test "input that can't be used is refused, and nothing is reported" with scenarios {
  with_example(() => {
    expect run_command("mail deposits holidays --zone Eastern")
      == refusal("Eastern isn't a time zone, as America/New_York is")
    expect run_command("gone deposits holidays --zone UTC")
      == refusal("gone: no such file or folder")
    write_file("mail", "Hello\n")
    expect run_command(command) == refusal(
      "mail: the file isn't an mbox, because it doesn't begin with a From line "
        + "that ends in LF or CR LF"
    )
    write_file("deposits", "reference,amount_cents,presented_at\nA,1.00,2027-01-04\n")
    expect run_command(command)
      == refusal("deposits: line 2: amount_cents has to be a whole number of cents above zero")
    write_file("holidays", "January 18\n")
    expect run_command(command) == refusal("holidays: line 1: expected a date such as 2027-01-18")
  })
}

test "nothing is marked if the report can't be printed" with scenarios {
  with_example(() => {
    process = start_command(command)
    process.close_output()
    expect process.wait_for_exit(1m) == 3
    expect saved_mailbox() == example_mailbox
  })
}

test "a dry run prints the same report, and marks nothing" with scenarios {
  with_example(() => {
    expect run_command("{command} --dry-run") == CommandResult { stdout: example_report }
    expect saved_mailbox() == example_mailbox
  })
}

test "the next run skips what was handled, and tries the rest again" with scenarios {
  with_example(() => {
    _ = summary(command)
    marked = saved_mailbox()
    expect summary(command)
      == "0 late, 0 maybe late, 0 on time, 1 unmatched, 0 duplicate, 1 to read, 5 handled before."
    expect saved_mailbox() == marked

    write_file("deposits", "reference,amount_cents,presented_at\nDEP-1004,62100,2027-01-15\n")
    expect summary(command)
      == "0 late, 0 maybe late, 1 on time, 0 unmatched, 0 duplicate, 1 to read, 5 handled before."
  })
}

const new_mail = "From a@first.example Thu Jan 14 22:00:00 2027\n\n"
  + "Ref: DEP-1002\nAmount: 89.99\nRef: DEP-9\nAmount: 1.00\n"

test "a deposit that one run has matched isn't matched by a later one" with scenarios {
  with_example(() => {
    _ = summary(command)
    write_file("mail", concat([saved_mailbox(), new_mail]))
    expect summary(command)
      == "0 late, 0 maybe late, 0 on time, 2 unmatched, 1 duplicate, 1 to read, 5 handled before."
    expect summary(command)
      == "0 late, 0 maybe late, 0 on time, 2 unmatched, 0 duplicate, 1 to read, 6 handled before."
  })
}

test "whatever fails, the mailbox is marked in full or not at all" with scenarios {
  with_example(() => check_all_or_nothing(command))
}

test "two runs at once act as if one ran after the other" with scenarios {
  second = each(command, "{command} --dry-run")
  with_example(() => check_concurrent(command, second, busy: ["marking failed"]))
}

test "a dismissed message is listed once more, and then only if its deposit turns up"
    with scenarios {
  with_example(() => {
    expect run_command("{command} --dismiss 8") == refusal("mail has no message 8")
    expect run_command("{command} --dismiss 0") == refusal("mail has no message 0")
    expect saved_mailbox() == example_mailbox

    report = run_command("{command} --dismiss 4 --dismiss 5").stdout
    expect report.contains("Message 4 is dismissed") and report.contains("$621.00")
    expect run_command(command).stdout
      == "0 late, 0 maybe late, 0 on time, 0 unmatched, 0 duplicate, 0 to read, 6 handled before.\n"

    write_file("deposits", "reference,amount_cents,presented_at\nDEP-1004,62100,2027-01-14\n")
    expect summary(command)
      == "1 late, 0 maybe late, 0 on time, 0 unmatched, 0 duplicate, 0 to read, 5 handled before."
  })
}

test "a scan is named with its notice, and until it's dismissed if there's no notice"
    with scenarios {
  text = each("Ref: DEP-1001\nAmount: 1250.00", "See the scan.")
  with_example(() => {
    write_file(
      "mail",
      "From a@b.example Thu Jan 14 12:00:00 2027\nContent-Type: multipart/mixed; boundary=b\n\n"
        + "--b\n\n{text}\n--b\nContent-Type: application/pdf; name=scan.pdf\n\n%PDF\n--b--\n",
    )
    expect run_command(command).stdout.contains("the attachment scan.pdf can't be read")
    expect run_command("{command} --dismiss 1").stdout.contains("scan.pdf")
      == text.starts_with("See")
    expect not run_command(command).stdout.contains("scan.pdf")
  })
}

test "the report says when a late verdict is in doubt" with scenarios {
  with_example(() => {
    write_file("holidays", "2026-12-25\n")
    expect run_command(command).stdout.contains("the calendar lists no holiday in 2027.\n")
    write_file("mail", concat([saved_mailbox(), new_mail]))
    expect run_command(command).stdout.contains("message 2, but arrived before it\n")
  })
}

test "a very long subject is shortened" with scenarios {
  with_example(() => {
    write_file("mail", "From a@b.example\nSubject: {"x".repeat(5000)}\n\nHello\n")
    expect run_command(command).stdout.contains(" {"x".repeat(160)}...  no notice was found")
  })
}
