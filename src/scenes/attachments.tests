// Slips, and files that can't be read.
import codec
import server/scenarios { run_command, write_file }
import ../main {
  command, delivered, expect_report, friday, from_harbor, summary, thursday, with_example,
  with_mail,
}
import ../samples { with_parts }

fn encoded_file(content_type: Str, name: Str, contents: Str) -> Text {
  "Content-Type: {content_type}\nContent-Disposition: attachment; filename={name}\n"
    + "Content-Transfer-Encoding: base64\n\n{codec.base64(contents)}"
}

test "a CSV slip is read, and a scan is named until the notices beside it are handled"
    with scenarios {
  rows = "Payer,Item reference,Amount in cents,Reason\r\n\"Smith, Al\",DEP-1,10000,NSF\r\n"
    + "Bob,DEP-2,20000,\"Closed, by the bank\"\r\n"
  slip = encoded_file("text/csv", "returns.csv", rows)
  checks = encoded_file("application/pdf", "checks.pdf", "%PDF-1.4\n")
  scan = encoded_file("application/pdf", "slip.pdf", "%PDF-1.4\n")
  mail = [
    from_harbor(
      with_parts(["\nToday's returns are attached.", slip, checks]),
      at: thursday("16:00"),
    ),
    from_harbor(with_parts(["\nSee the scan.", scan])),
  ]
  with_mail(mail.join(""), () => {
    expect_report("""
      Returns on time
      Message  Reference   Amount  Arrived                  Due by end of  Reason
            1  DEP-1      $100.00  2027-01-14 16:00:00 EST  2027-01-14     NSF
            1  DEP-2      $200.00  2027-01-14 16:00:00 EST  2027-01-14     Closed, by the bank

      To read by hand
      Message  From                Subject        Problem
            1  ops@harbor.example  Returned item  the attachment checks.pdf can't be read
            2  ops@harbor.example  Returned item  no notice was found
            2  ops@harbor.example  Returned item  the attachment slip.pdf can't be read

      0 late, 0 maybe late, 2 on time, 0 unmatched, 0 duplicate, 2 to read, 0 handled before.
      """)
    expect_report("""
      To read by hand
      Message  From                Subject        Problem
            2  ops@harbor.example  Returned item  no notice was found
            2  ops@harbor.example  Returned item  the attachment slip.pdf can't be read

      0 late, 0 maybe late, 0 on time, 0 unmatched, 0 duplicate, 1 to read, 2 handled before.
      """)
  })
}

test "a slip that gives no notice is named, even beside a notice" with scenarios {
  mail = "{delivered(friday())}Content-Type: multipart/mixed; boundary=b\n\n--b\n\nRef: A1\nAmount: $100.00\n"
    + "--b\nContent-Type: text/csv; name=more.csv\n\nItem,Amt\nA2,200.00\n--b--\n"
  with_mail(mail, () => {
    expect run_command(command).stdout.contains("the attachment more.csv can't be read")
  })
}

test "a scan is named with its notice, and until it's dismissed if there's no notice"
    with scenarios {
  text = each("Ref: DEP-1001\nAmount: 1250.00", "See the scan.")
  with_example(() => {
    write_file(
      "mail",
      "From a@b.example Thu Jan 14 12:00:00 2027\nContent-Type: multipart/mixed; boundary=b\n\n"
        + "--b\n\n{text}\n--b\nContent-Type: application/pdf; name=scan.pdf\n\n%PDF\n--b--\n",
    )
    expect run_command(command).stdout.contains("the attachment scan.pdf can't be read")
    expect run_command("{command} --dismiss 1").stdout.contains("scan.pdf")
      == text.starts_with("See")
    expect not run_command(command).stdout.contains("scan.pdf")
  })
}

test "a scan is named again while one of its message's notices matches nothing" with scenarios {
  mail = "{delivered(thursday())}Content-Type: multipart/mixed; boundary=b\n\n"
    + "--b\n\nRef: A1\nAmount: $100.00\nRef: X\nAmount: $7.00\n"
    + "--b\nContent-Type: application/pdf; name=scan.pdf\n\n%PDF\n--b--\n"
  with_mail(mail, () => {
    _ = summary(command)
    expect run_command(command).stdout.contains("the attachment scan.pdf can't be read")
  })
}
