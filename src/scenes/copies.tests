// Quotes and forwards, which only show that a notice had come by then.
import server/scenarios
import ../main {
  command, delivered, expect_report, friday, from_harbor, slip_for, summary, text_part, with_mail,
}
import ../samples { with_parts }

test "a notice that a reply quotes without > marks isn't called late" with scenarios {
  reply = "{delivered(friday(), subject: "Re: Return")}\nDid we get this one?\n\n"
    + "From: Ops <ops@x.example>\nDate: Thursday, January 14, 2027 at 10:00 AM\n"
    + "To: Ann <ann@bank.example>\nSubject: Return\n\nRef: A1\nAmount: $100.00\n"
  with_mail(reply, () => {
    expect summary(command).starts_with("0 late, 1 maybe late, 0 on time, 0 unmatched,")
  })
}

test "what a reply quotes only may be late, but a notice that's headed like a memo is late"
    with scenarios {
  reply = "Re: Returned item"
  mail = [
    from_harbor("\n{slip_for(1)}\nOn Thursday, Ann wrote:\n{slip_for(2, "Closed")}", reply),
    from_harbor(
      "Content-Type: text/html\nContent-Transfer-Encoding: quoted-printable\n\n<p>Any news?</p>"
        + "<blockquote>Ref: DEP-3<br>Amount: $300.00<br>Reason: Stop pay=\nment</blockquote>\n",
      reply,
    ),
    from_harbor("\nFrom: Returns Desk\nSubject: Your deposit\n\n{slip_for(4)}"),
  ]
  with_mail(mail.join(""), () => expect_report("""
    Late returns
    Message  Reference   Amount  Arrived                  Due by end of  Reason
          1  DEP-1      $100.00  2027-01-15 09:00:00 EST  2027-01-14     NSF
          3  DEP-4      $400.00  2027-01-15 09:00:00 EST  2027-01-14     NSF

    Returns that may be late
    Message  Reference   Amount  Arrived                     Due by end of  Reason
          1  DEP-2      $200.00  by 2027-01-15 09:00:00 EST  2027-01-14     Closed
          2  DEP-3      $300.00  by 2027-01-15 09:00:00 EST  2027-01-14     Stop payment

    2 late, 2 maybe late, 0 on time, 0 unmatched, 0 duplicate, 0 to read, 0 handled before.
    """))
}

test "a return in an HTML table is found when the plain version only shows a quoted one"
    with scenarios {
  mail = "{delivered(friday())}Content-Type: multipart/alternative; boundary=b\n\n"
    + "--b\n\nOne more:\nItem reference Amount\nA2 $200.00\n\n> Ref: A1\n> Amount: $100.00\n"
    + "--b\nContent-Type: text/html\n\nOne more:<table><tr><td>Item reference<td>Amount"
    + "<tr><td>A2<td>$200.00</table><blockquote>Ref: A1<br>Amount: $100.00</blockquote>\n--b--\n"
  with_mail(mail, () => {
    expect summary(command)
      == "1 late, 1 maybe late, 0 on time, 0 unmatched, 0 duplicate, 0 to read, 0 handled before."
  })
}

fn attached_slip(number: Int) -> Text {
  "Content-Type: text/plain\nContent-Disposition: attachment; filename=slip.txt\n\n{slip_for(number)}"
}

test "a forward's slip only may be late" with scenarios {
  cover = "The slip is attached."
  forward =
    "---------- Forwarded message ---------\nDate: Thu, 14 Jan 2027 16:00:00 -0500\n\n{cover}"
  original = "\n\n-----Original Message-----\nFrom: returns@bank.example\nSubject: Returns\n"
  logo = "Content-Type: image/png\nContent-Disposition: inline\nContent-Id: <logo@harbor.example>\n"
    + "Content-Transfer-Encoding: base64\n\niVBORw0KGgo="
  mail = [
    from_harbor(with_parts([text_part(forward), attached_slip(1)]), "Second copy"),
    from_harbor(with_parts([text_part(cover), attached_slip(2)]), "RE:FW: Return"),
    from_harbor(with_parts([text_part(cover), attached_slip(3)]), "Return (fwd)"),
    from_harbor(
      with_parts([text_part("See below.{original}"), logo, text_part(slip_for(4))]),
      "Re: Returns",
    ),
    from_harbor(
      with_parts([
        text_part("Yes, its slip is attached.{original}\nAre there any more?"),
        attached_slip(5),
      ]),
      "Re: Returns",
    ),
    from_harbor(
      with_parts([text_part("{slip_for(6)}\n{forward}"), attached_slip(7)]),
      "Two returns",
    ),
  ]
  with_mail(mail.join(""), () => expect_report("""
    Late returns
    Message  Reference   Amount  Arrived                  Due by end of  Reason
          5  DEP-5      $500.00  2027-01-15 09:00:00 EST  2027-01-14     NSF
          6  DEP-6      $600.00  2027-01-15 09:00:00 EST  2027-01-14     NSF

    Returns that may be late
    Message  Reference   Amount  Arrived                     Due by end of  Reason
          1  DEP-1      $100.00  by 2027-01-15 09:00:00 EST  2027-01-14     NSF
          2  DEP-2      $200.00  by 2027-01-15 09:00:00 EST  2027-01-14     NSF
          3  DEP-3      $300.00  by 2027-01-15 09:00:00 EST  2027-01-14     NSF
          4  DEP-4      $400.00  by 2027-01-15 09:00:00 EST  2027-01-14     NSF
          6  DEP-7      $700.00  by 2027-01-15 09:00:00 EST  2027-01-14     NSF

    2 late, 5 maybe late, 0 on time, 0 unmatched, 0 duplicate, 0 to read, 0 handled before.
    """))
}
