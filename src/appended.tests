// Draws a message with mail added to its end, under anything that isn't a separator, and holds the
// verdicts against when each notice really came. Deposits are due by the end of Thursday.
import codec
import ./mailbox
import ./review
import ./samples { deposits_of }

table Day   | date: Int {
  wednesday | 13
  thursday  | 14
  friday    | 15
  saturday  | 16
}

table Start       | text: Str {
  nothing         | ""
  byte_order_mark | "\u{feff}"
  other_field     | "Return-Path: <ops@x.example>\n"
  spoiled         | "\u{feff}From ops@x.example Fri Jan 15 14:00:00 2027\n"
  undated         | "From MAILER-DAEMON\n"
}

table Stamp | text: Str {
  one_line  | "Received: by mx; "
  folded    | "Received: from out (tls; v1.3)\n\tby mx for <ann@bank.example>;\n "
  capitals  | "RECEIVED: by mx; "
}

type Body = plain | html | multipart | base64

fn Day.header(self, stamp: Stamp) -> Text { "{stamp.text}{@date} Jan 2027 12:00 -0500\n" }

fn Body.text(self) -> Text {
  notice = "Ref: A\nAmount: 1.00\n"
  match self {
    :plain => "\n{notice}"
    :html => "Content-Type: text/html\n\n<html>{notice.replace("\n", "<br>")}</html>\n"
    :multipart => "Content-Type: multipart/mixed; boundary=b\n\n--b\n\n{notice}--b--\n"
    :base64 => "Content-Transfer-Encoding: base64\n\n{codec.base64(notice)}\n"
  }
}

// Lists each notice's verdict, and then whether there's anything to read by hand.
fn verdicts(file: Str) -> List<Text> {
  week = deposits_of("A,100,2027-01-13\nB,200,2027-01-13\n")
  found = review.review(mailbox.read(file, week.calendar.zone), week, [])
  found.results.map(result => {
    verdict = if result.outcome is :matched(_, timing) { timing.name } else { "other" }
    "{result.finding.notice.item.reference} {verdict}"
  }) + found.queries.map(_ => "to read")
}

test "added mail is listed if it came later, and is otherwise a copy" (
  first: Day,
  body: Body,
  start: Start,
  stamp: Stamp,
  second: Day,
  is_crlf: Bool,
) {
  file = "From -\n{first.header(:one_line)}{body.text()}"
    + "{start.text}{second.header(stamp)}Subject: Return\n\nRef: B\nAmount: 2.00\n"
  (own, copied) = if first.date <= 14 { ("on_time", "on_time") } else { ("late", "unclear") }

  // What's added to an encoded body damages it, so that's listed too.
  expected: List<Text> = if second.date > first.date {
    ["to read"]
  } else {
    ["A {own}", if body is :base64 { "to read" } else { "B {copied}" }]
  }

  expect verdicts(if is_crlf { file.replace("\n", "\r\n") } else { file }) == expected
}

test "a later stamp that's quoted or attached doesn't stop a message from being judged" (
  stamp: Stamp,
) {
  header = Day.friday.header(stamp)
  part = each(
    "\n> {header.replace("\n", "\n> ")}",
    "Content-Type: text/html\n\n<blockquote>{header.replace("\n", "<br>")}</blockquote>",
    "Content-Type: message/rfc822\n\n{header}\n{header}Ref: A\nAmount: 1.00",
    "Content-Disposition: {each("attachment", "inline")}; filename=a.txt\n\n{header}Ref: A\nAmount: 1.00",
  )
  body = Body.multipart.text().replace("--b--", "--b\n{part}\n--b--")
  expect verdicts("From -\n{Day.thursday.header(:one_line)}{body}") == ["A on_time"]
}

test "with no stamp of its own, a message goes by its separator's time, if it has one" {
  added = "\nRef: A\nAmount: 1.00\n\n{Day.friday.header(:one_line)}\nRef: B\nAmount: 2.00\n"
  expect verdicts("From - Thu Jan 14 12:00:00 2027\n{added}") == ["to read"]
  expect verdicts("From -{each(" Sat Jan 16 12:00:00 2027", "")}\n{added}")
    == ["A unclear", "B unclear"]
}

test "a stamp counts in a body that's encoded" {
  (day, expected): (Day, List<Text>) = each((:saturday, ["to read"]), (:thursday, ["B unclear"]))
  text = codec.base64("{day.header(:folded)}\nRef: B\nAmount: 2.00\n")
  expect verdicts(
    "From -\n{Day.friday.header(:one_line)}Content-Transfer-Encoding: base64\n\n{text}\n"
  ) == expected
}
