// These tests run the real main on a simulated machine, with the files in example/.
import server/scenarios { CommandResult, run_command, start_command, write_file }

const example_mailbox: [u8] = embed "../example/notices.mbox"
const example_deposits: [u8] = embed "../example/deposits.csv"
const example_holidays: [u8] = embed "../example/holidays.txt"
const example_report: Str = embed "../example/report.txt"
const command = "mail deposits holidays --zone America/New_York"

fn with_example(scene: fn()) {
  scenarios.run(
    main,
    autostart: false,
    files: [
      ("mail", example_mailbox),
      ("deposits", example_deposits),
      ("holidays", example_holidays),
    ],
    scene,
  )
}

fn refusal(message: Str) -> CommandResult {
  CommandResult { exit_code: 2, stderr: "match-returns: {message}\n" }
}

test "the example's report" with scenarios {
  with_example(() => {
    expect run_command(command) == CommandResult { stdout: example_report }
  })
}

test "the zone decides when midnight is" with scenarios {
  with_example(() => {
    report = run_command("mail deposits holidays --zone America/Chicago").stdout
    expect report.contains("2027-01-14 23:04:37 CST") and not report.contains("Late returns")
  })
}

test "a sender can't put control characters in the report" with scenarios {
  with_example(() => {
    write_file("mail", "From a@b.example\nSubject: \u{1b}[2J\n\nHello\n")
    expect run_command(command).stdout.contains("\u{fffd}[2J")
  })
}

test "input that can't be used is refused, and nothing is reported" with scenarios {
  with_example(() => {
    expect run_command("mail deposits holidays --zone Eastern")
      == refusal("Eastern isn't a time zone, as America/New_York is")
    expect run_command("gone deposits holidays --zone UTC")
      == refusal("gone: no such file or folder")
    write_file("mail", "Hello\n")
    expect run_command(command) == refusal(
      "mail: the file isn't an mbox, because it doesn't begin with a From line "
        + "that ends in LF or CR LF"
    )
    write_file("deposits", "reference,amount_cents,presented_at\nA,1.00,2027-01-04\n")
    expect run_command(command)
      == refusal("deposits: line 2: amount_cents has to be a whole number of cents above zero")
    write_file("holidays", "January 18\n")
    expect run_command(command) == refusal("holidays: line 1: expected a date such as 2027-01-18")
  })
}

test "a report that can't be printed is a failure" with scenarios {
  with_example(() => {
    process = start_command(command)
    process.close_output()
    expect process.wait_for_exit(1m) == 3
  })
}
