// What a run marks, and what the next one makes of it.
import server/scenarios {
  check_all_or_nothing, check_concurrent, run_command, start_command, write_file,
}
import ../main {
  command, delivered, example_mailbox, new_mail, refusal, saved_mailbox, summary, thursday,
  with_example, with_mail,
}

test "the next run skips what was handled, and tries the rest again" with scenarios {
  with_example(() => {
    _ = summary(command)
    marked = saved_mailbox()
    expect summary(command)
      == "0 late, 0 maybe late, 0 on time, 1 unmatched, 0 duplicate, 1 to read, 5 handled before."
    expect saved_mailbox() == marked

    write_file("deposits", "reference,amount_cents,presented_at\nDEP-1004,62100,2027-01-15\n")
    expect summary(command)
      == "0 late, 0 maybe late, 1 on time, 0 unmatched, 0 duplicate, 1 to read, 5 handled before."
  })
}

test "a deposit that one run has matched isn't matched by a later one" with scenarios {
  with_example(() => {
    _ = summary(command)
    write_file("mail", concat([saved_mailbox(), new_mail]))
    expect summary(command)
      == "0 late, 0 maybe late, 0 on time, 2 unmatched, 1 duplicate, 1 to read, 5 handled before."
    expect summary(command)
      == "0 late, 0 maybe late, 0 on time, 2 unmatched, 0 duplicate, 1 to read, 6 handled before."
  })
}

test "a dismissed message is listed once more, and then only if its deposit turns up"
    with scenarios {
  with_example(() => {
    expect run_command("{command} --dismiss 8") == refusal("mail has no message 8")
    expect run_command("{command} --dismiss 0") == refusal("mail has no message 0")
    expect saved_mailbox() == example_mailbox

    report = run_command("{command} --dismiss 4 --dismiss 5").stdout
    expect report.contains("Message 4 is dismissed") and report.contains("$621.00")
    expect run_command(command).stdout
      == "0 late, 0 maybe late, 0 on time, 0 unmatched, 0 duplicate, 0 to read, 6 handled before.\n"

    write_file("deposits", "reference,amount_cents,presented_at\nDEP-1004,62100,2027-01-14\n")
    expect summary(command)
      == "1 late, 0 maybe late, 0 on time, 0 unmatched, 0 duplicate, 0 to read, 5 handled before."
  })
}

test "a notice's mark doesn't settle another that has its reference as a trace number"
    with scenarios {
  mail = "{delivered(thursday())}\nRef: A1\nAmount: $100.00\n\nRef: X\nTrace number: A1\nAmount: $100.00\n"
  with_mail(mail, () => {
    _ = summary(command)
    expect summary(command)
      == "0 late, 0 maybe late, 0 on time, 1 unmatched, 0 duplicate, 0 to read, 1 handled before."
  })
}

test "nothing is marked if the report can't be printed" with scenarios {
  with_example(() => {
    process = start_command(command)
    process.close_output()
    expect process.wait_for_exit(1m) == 3
    expect saved_mailbox() == example_mailbox
  })
}

test "whatever fails, the mailbox is marked in full or not at all" with scenarios {
  with_example(() => check_all_or_nothing(command))
}

test "two runs at once act as if one ran after the other" with scenarios {
  second = each(command, "{command} --dry-run")
  with_example(() => check_concurrent(command, second, busy: ["marking failed"]))
}
