import extra/mbox
import ./samples { moment, new_york }

fn latest(rest: Str) -> Moment? {
  line = "From {rest}\n"
  arrival(line, mbox.parse("{line}\nHello\n")[0].received_at, new_york().zone).latest
}

test "a time with no zone may be the bank's, whoever the sender is" {
  sender = each("-", "a-b+0500@c.example", "Ann Lee", "a at b.example ", "EST")
  expect latest("{sender} Tue Jan  5 10:00:00 2027{each("", " ", "\r")}")
    == moment("2027-01-05T10:00:00-05:00")
}

test "a time with an offset or a zone has one reading" {
  time = each("10:00:00 -0000 2027", "10:00:00 2027 Z", "13:00:00 +03 2027", "05:00:00 2027 EST")
  expect latest("Ann Lee Tue Jan  5 {time}") == moment("2027-01-05T10:00:00Z")
}

test "where the clocks change, the later reading counts" {
  expect latest("- Sun Nov  7 01:30:00 2027") == moment("2027-11-07T01:30:00-05:00")
  expect latest("- Sun Mar 14 02:30:00 2027") == moment("2027-03-14T02:30:00-05:00")
}

test "some separators have no usable time" {
  rest = each(
    "-",
    "a@b.example",
    "- Thu Jan  1 00:00:00 1970",
    "- Thu Jan  1 00:00:00 GMT 1970",
    "- Tue Jan 32 10:00:00 2027",
    "- Tue Jan  5 10:00:00 IST 2027",
  )
  expect latest(rest) is none
}
