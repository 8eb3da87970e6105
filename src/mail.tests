import codec
import zone
import ./samples { moment, with_parts }
import ./stored_time

const slip = "Item reference: A\nAmount: $5.00\n"
const wednesday = "Received: by mx.bank.example; Wed, 6 Jan 2027 09:00:00 +0000\n"

fn hour(time: Moment?) -> Text { time.map(known => zone.format("%a %H", known)) else "?" }

// Lists each notice with the bounds of its arrival, and then the problems.
fn summary(text: Str, stored_at: Moment? = none) -> List<Text> {
  mail = read(text, stored_at, Arrival { earliest: none, latest: stored_at, source: :separator })
  notices = mail.findings.map(finding => {
    Notice { item, arrival, .. } = finding.notice
    "{item.reference} {item.cents} {hour(arrival.earliest)}..{hour(arrival.latest)}"
  })

  notices + mail.problems + mail.unread_files
}

test "a notice arrived when our server stamped it, whatever its sender wrote" {
  text = "Received: from out.first.example (tls; v1.3)\n by mx.bank.example;\n"
    + " Wed, 6 Jan 2027 04:00:00 -0500 (EST)\n"
    + "Received: by out.first.example; Tue, 5 Jan 2027 10:00:00 +0000\n"
    + "Date: Tue, 5 Jan 2027 10:00:00 +0000\n\n{slip}"
  expect summary(text, moment("2027-01-08T12:00:00Z")) == ["A 500 Wed 09..Wed 09"]
}

test "without that stamp, a notice came between its date and its separator's time" {
  (header, earliest) = each(
    ("Date: Tue, 5 Jan 2027 10:00:00 +0000\n", "Tue 10"),
    ("Received: by mx; soon\n{wednesday}", "?"),
    ("Received: by mx; soon\nDate: Fri, 8 Jan 2027 12:00:00 +0000\n", "Fri 12"),
    ("Date: Fri, 8 Jan 2027 12:00:01 +0000\n", "?"),
  )
  expect summary("{header}\n{slip}", moment("2027-01-08T12:00:00Z")) == ["A 500 {earliest}..Fri 12"]
  expect summary("{header}\n{slip}") == ["A 500 ?..?"]
}

test "a message's date says nothing of what it quotes, forwards or has attached" {
  (rest, earliest) = each(
    ("\n> Ref: A\n> Amount: $5.00\n", "?"),
    ("Subject: Fwd: Return\n\n{slip}", "?"),
    (with_cover([attached("\n{slip}")]), "?"),
    (with_cover([attached("Date: 5 Jan 2027 10:00 +0000\n\n{slip}")]), "Tue 10"),
  )
  expect summary("Date: 7 Jan 2027 10:00 +0000\n{rest}", moment("2027-01-08T12:00:00Z"))
    == ["A 500 {earliest}..Fri 12"]
}

test "the header and the body are decoded" {
  mail = read(
    "From: First <returns@first.example>\nSubject: =?utf-8?Q?Retourn=C3=A9?=\n"
      + "Content-Type: text/plain; charset=iso-8859-1\nContent-Transfer-Encoding: quoted-printable\n\n"
      + "Ref: A\nAmount: $5.=\n00\nReason: Ferm=E9\n",
    none,
  )
  expect (mail.sender, mail.subject) == ("returns@first.example", "Retourné")
  expect mail.findings.map(finding => (finding.notice.item.cents, finding.reason?.value))
    == [(500, "Fermé")]
}

test "an item counts once in a message" {
  expect summary("{wednesday}\nRef: A\n{slip}{slip}") == ["A 500 Wed 09..Wed 09"]
}

test "what can't be read is a problem, even beside a good notice" {
  expect summary("{wednesday}\nLunch?\n") == ["no notice was found"]
  expect summary("{wednesday}\n{slip}Amount: $1.00\nAmount: five\nRef: B\nRef: C\n") == [
    "A 500 Wed 09..Wed 09",
    "the amount $1.00 has no item reference",
    "item B has an amount that can't be read: five",
    "item C has no amount",
  ]
  expect summary("Content-Transfer-Encoding: base64\n\nU!!\n")
    == ["the message is damaged: a part's Base64, quoted-printable or uuencode is damaged"]
}

test "a notice has no item unless all its amounts can be read, and agree" {
  unreadable = "item B has an amount that can't be read: five"
  (first, second) = each(("5.00", "five"), ("five", "5.00"))
  notice = "Item reference: B\nAmount: {first}\nCheck amount: {second}\n"
  expect summary("{wednesday}\n{notice}{slip}") == ["A 500 Wed 09..Wed 09", unreadable]
  expect summary("{wednesday}\n{notice}Amount in cents: 5\nReturn amount: six\n")
    == ["item B has amounts that differ", unreadable]
}

test "cents are still cents when a remark follows them" {
  cents = "{each("Amount in cents", "Amount (cents)")}: 500{each("", " ")}(five dollars)\n"
  expect summary("{wednesday}\nRef: A\n{cents}") == ["A 500 Wed 09..Wed 09"]
  expect summary("{wednesday}\n{slip}{cents}") == ["A 500 Wed 09..Wed 09"]
  expect summary("{wednesday}\nRef: A\nAmount: $500.00\n{cents}")
    == ["item A has amounts that differ"]
}

test "amounts that differ aren't settled by the HTML version" {
  body =
    "Content-Type: multipart/alternative; boundary=b\n\n--b\n\n{slip}Return amount: 4.00\n--b\n"
      + "Content-Type: text/html\n\n<pre>{slip}</pre><table><tr><td>Return amount<td>4.00\n--b--\n"
  expect summary(wednesday + body) == ["item A has amounts that differ"]
}

test "a quote or a forward only shows that the notice had come by then" {
  expect summary("{wednesday}\nSee this.\n> Ref: A\n> Amount: $5.00\n") == ["A 500 ?..Wed 09"]
  subject = each("Fwd: Return", "RE: FW: Return", "[EXTERNAL] Fw:Return")
  expect summary("{wednesday}Subject: {subject}\n\n{slip}") == ["A 500 ?..Wed 09"]
}

test "a reply's own notice arrived with the reply" {
  text =
    "{wednesday}Subject: Re: Return\n\n> Ref: A\n> Amount: $5.00\n> Ref: B\n> Amount: $1.00\n{slip}"
  expect summary(text) == ["A 500 Wed 09..Wed 09", "B 100 ?..Wed 09"]
}

// Returns the end of a header, and a body with a cover note and these parts.
fn with_cover(parts: [Text]) -> Text { with_parts(["\nPlease see the attachment."] + parts) }

fn file(name: Str, contents: [u8]) -> Text {
  "Content-Type: application/octet-stream; name={name}\nContent-Transfer-Encoding: base64\n\n"
    + codec.base64(contents)
}

fn attached(message: Str) -> Text { "Content-Type: message/rfc822\n\n{message}" }

test "an attached slip arrived with its message, unless that's a forward" {
  parts = with_cover([file("SLIP.TXT", slip)])
  expect summary(wednesday + parts) == ["A 500 Wed 09..Wed 09"]
  expect summary("{wednesday}Subject: FW: Return\n{parts}") == ["A 500 ?..Wed 09"]
}

test "an attached message arrived between its own stamp and its forward's" {
  header = each("Received: by mx; 5 Jan 2027 10:00 +0000\n", "Date: 5 Jan 2027 10:00 +0000\n")
  original = header + with_cover([file("slip.txt", slip)])
  part = each(
    attached(original),
    file("notice.eml", original),
    attached(with_cover([attached(original)])),
  )
  expect summary("{wednesday}Subject: Fwd: Return\n{with_cover([part])}")
    == ["A 500 Tue 10..Wed 09"]
}

test "an attached message's stamp is ignored if it's after its forward's" {
  original = "Date: 5 Jan 2037 10:00 +0000\n\n{slip}"
  expect summary(wednesday + with_cover([attached(original)])) == ["A 500 ?..Wed 09"]
}

test "an attached message's stamp beats its date, and may be the same as its forward's" {
  original = "Date: 5 Jan 2027 10:00 +0000\n{wednesday}\n{slip}"
  expect summary(wednesday + with_cover([attached(original)])) == ["A 500 Wed 09..Wed 09"]
}

test "a notice in several places has the earliest of their dates that can be true" {
  (date, stored_at, bounds) = each(
    ("5 Jan", moment("2027-01-08T12:00:00Z"), "Tue 10..Fri 12"),
    ("7 Jan", moment("2027-01-08T12:00:00Z"), "Wed 10..Fri 12"),
    ("9 Jan", moment("2027-01-08T12:00:00Z"), "Wed 10..Fri 12"),
    ("5 Jan", moment("2027-01-05T12:00:00Z"), "Tue 10..Tue 12"),
    ("7 Jan", moment("2027-01-05T12:00:00Z"), "?..Tue 12"),
    ("7 Jan", moment("1970-01-01T00:00:00Z"), "Thu 10..?"),
  )
  (own, original) = (file("slip.txt", slip), attached("Date: {date} 2027 10:00 +0000\n\n{slip}"))
  parts: List<Text> = each([own, original], [original, own])
  expect summary("Date: 6 Jan 2027 10:00 +0000\n{with_cover(parts)}", stored_time.known(stored_at))
    == ["A 500 {bounds}"]
}

test "a picture that's attached is named, even if it has an id as a logo does" {
  scan = "Content-Type: image/png\nContent-ID: <1>\n"
    + "Content-Disposition: attachment; filename=scan.png\n\nPNG"
  expect summary(wednesday + with_cover([scan])) == ["no notice was found", "scan.png"]
}

test "a label that's left empty above a table takes no value from below it" {
  mail = read("\nReason:\nRef | Amount | Payer\nB | $1.00 | Ann\n\nThank you\n{slip}", none)
  expect mail.findings.map(finding => (finding.notice.item.reference, finding.reason?.value))
    == [("B", none), ("A", none)]
}

test "files that aren't text are named, apart from logos and signatures" {
  logo = "Content-Type: image/png\nContent-ID: <logo>\n\nPNG"
  signature = "Content-Type: application/pkcs7-signature\n\nSigned"
  expect summary(wednesday + with_cover([logo, file("scan.pdf", "%PDF"), signature]))
    == ["no notice was found", "scan.pdf"]
}

test "a message that's cut off or nested without end is a problem" {
  cut_off = wednesday + with_cover([file("slip.txt", slip)]).trim_suffix("--\n")
  expect summary(cut_off).any(line => line.starts_with("the message is damaged"))

  layer = "Content-Type: message/rfc822\nContent-Transfer-Encoding: quoted-printable\n\n"
  expect summary("{layer.repeat(200)}\n{slip}")
    == ["the message is damaged: attached messages are nested too deeply"]
}

test "a slip may be a CSV file" {
  expect summary(wednesday + with_cover([file("slip.csv", "reference,amount_cents\nA,500\nB,7\n")]))
    == ["A 500 Wed 09..Wed 09", "B 7 Wed 09..Wed 09"]
  problems = summary(wednesday + with_cover([file("slip.csv", "reference,amount\nA,\"5.00\n")]))
  expect problems.size == 1 and problems[0].starts_with("the message is damaged: in a CSV slip")
}

test "a notice is read from HTML, if the plain version has none" {
  page =
    "Content-Type: text/html\n\n<table><tr><th>Reference<th>Amount<tr><td>A<td>&#36;5.00</table>"
      + "<blockquote><p>Ref:&nbsp;B<p>Amount: 1.00</blockquote>\n"
  body = each(
    page,
    "Content-Type: multipart/alternative; boundary=b\n\n--b\n\nSee the HTML.\n--b\n{page}--b--\n",
    with_cover(["Content-Disposition: attachment; filename=slip.html\n{page}"]),
  )
  expect summary(wednesday + body) == ["A 500 Wed 09..Wed 09", "B 100 ?..Wed 09"]
}

test "a reason code is shown only if no part of the message gives another reason" {
  (code, reason) = ("{slip}Reason code: A\n", "{slip}Reason: NSF\n")
  slips: List<Text> =
    each([code, reason], [reason, code], [code, slip, reason, "{slip}Reason: Stale\n"])
  mail = read(with_cover(slips.map(text => file("slip.txt", text))), none)
  expect mail.findings.map(finding => finding.reason?.value) == ["NSF"]
}

test "a blank line divides notices in HTML and CSV too" {
  (a, b) = ("Ref: A\nAmount: 5.00", "Trace number: B\nCheck amount: 5.00")
  (a_html, b_html) = (a.replace("\n", "<br>"), b.replace("\n", "<br>"))
  part = each(
    file("slip.csv", "\u{feff}\"Ref\",A\nAmount,5.00\n\nTrace number,B\nCheck amount,5.00\n"),
    file("slip.html", "{a_html}<br>\n<br>{b_html}"),
    file("slip.html", "<div>{a_html}</div><div><br></div><div>{b_html}</div>"),
    file("slip.html", "<p>{a_html}</p><p>{b_html}</p>"),
    file("slip.html", "{a}\n&nbsp;\n{b}".replace("\n", "<p>")),
    file("slip.html", "{a}\n&nbsp;\n{b}".replace("\n", "<tr><td>")),
    file("slip.html", "<pre>{a}\n\n{b}</pre>"),
    file("slip.html", "<pre>{a}</pre><pre>{b}</pre>"),
  )
  expect summary(wednesday + with_cover([part])) == ["A 500 Wed 09..Wed 09", "B 500 Wed 09..Wed 09"]
}

test "HTML that only starts a new line doesn't divide a notice" {
  page = each(
    "<p>Ref: A</p><p>Trace number: 7</p><p>Amount: 5.00</p>",
    "<p>Ref: A</p><p>Trace number: 7<br>Amount: 5.00</p>",
    "<div>Ref: A<br>Amount: 5.00<br></div><div>Trace number: 7</div>",
    "<pre>Ref: A</pre><pre>Trace number: 7</pre><pre>Amount: 5.00</pre>",
    "<tr><td>Ref<td>A<tr><td>Payer<td><p>Ann<br>Elm St</p><tr><td>Trace number<td>7<tr><td>Amount<td>5",
  )
  expect summary("{wednesday}Content-Type: text/html\n\n{page}") == ["A 500 Wed 09..Wed 09"]
}

test "an HTML paragraph takes no amount or reason from a line above it" {
  notices = each(
    "<p>Ref: A<br>Amount: 5.00<br>Reason: NSF</p><p>Ref: B<br>Amount: 1.00</p>",
    "<p>Ref: A, Amount: 5.00, Reason: NSF<div><p>Ref: B, Amount: 1.00",
    "<p>&nbsp;<p>Ref: A<p>Amount: 5.00<p>Reason: NSF<p>Ref: B<p>Amount: 1.00",
  )
  mail = read(
    "Content-Type: text/html\n\n<p>Items: 2, total amount: 6.00, reason: any</p>{notices}",
    none,
  )
  expect mail.findings.map(finding => (finding.notice.item.cents, finding.reason?.value))
    == [(500, "NSF"), (100, none)]
  expect mail.problems == ["the amount 6.00 has no item reference"]
}

test "a broken row after a blank line in HTML or CSV is still a problem" {
  part = each(
    file("slip.csv", "ref,amount\n\nB-2\n"),
    file("slip.html", "<tr><td>Ref<td>Amount<tr><td>&nbsp;<tr><td>B-2"),
  )
  expect summary(wednesday + with_cover([part])) == ["item B-2 has no amount"]
}

// The ways in which a message can carry a notice. The last two are beyond the reader.
type Carrier =
  | both_versions
  | quote_in_both
  | html_table
  | slip
  | attached_message
  | odd_slip
  | attached_prose

type Carriers = List<Carrier> where it.size <= 6

test "each notice is found, or its file is named, whatever else its message has" (
  carriers: Carriers,
) {
  var plain = "Hello\n", page = "Hello", files = List<Text>()
  var found = List<Text>(), named = List<Text>()
  for at, carrier in carriers {
    (fields, name) = ("Ref: R{at}\nAmount: 5.00", "file{at}")
    match carrier {
      :both_versions => {
        plain.add("\n{fields}\n")
        page.add("<p>{fields.replace("\n", "<br>")}</p>")
      }
      :quote_in_both => {
        plain.add("\n> {fields.replace("\n", "\n> ")}\n")
        page.add("<div class=quote>{fields.replace("\n", "<br>")}</div>")
      }
      :html_table => {
        plain.add("\nRef Amount\nR{at} 5.00\n")
        page.add("<table><tr><td>Ref<td>Amount<tr><td>R{at}<td>5.00</table>")
      }
      :slip => files.push(file("{name}.txt", fields))
      :attached_message => files.push(attached("{wednesday}\n{fields}"))
      :odd_slip => files.push(file("{name}.csv", "Item,Amt\nR{at},5.00\n"))
      :attached_prose => files.push(file("{name}.eml", "\nWe return R{at} for $5.00.\n"))
    }

    match carrier {
      :odd_slip => named.push("{name}.csv")
      :attached_prose => named.push("{name}.eml")
      :quote_in_both => found.push("R{at} 500 ?..Wed 09")
      else => found.push("R{at} 500 Wed 09..Wed 09")
    }
  }

  versions = "Content-Type: multipart/alternative; boundary=v\n\n"
    + "--v\n\n{plain}\n--v\nContent-Type: text/html\n\n{page}\n--v--"
  if found.is_empty() { named.push("no notice was found") }
  expect summary(wednesday + with_cover([versions] + files)).sorted() == (found + named).sorted()
}

// What mail programs write above the message that a reply copies in.
table Intro     | text: Str {
  outlook       | "From: Ops\nSent: Tuesday\nTo: Ann\nSubject: Return"
  outlook_mac   | "From: Ops\nDate: Tuesday\nTo: Ann\nSubject: Return"
  wrapped       | "From: Ops On Behalf Of\nFirst Bank\nSent: Tuesday"
  bold          | "*From:* Ops\n*Sent:* Tuesday\n*Subject:* Return"
  notes         | "From:\tOps\n\nTo:\tAnn\n\nSubject:\tReturn"
  notes_forward | "----- Forwarded by Ann/Bank on 01/06/2027 -----"
  original      | "-----Original Message-----"
  wrote         | "On Tuesday, January 5, 2027, Ops wrote:"
  wrote_wrapped | "On Tuesday, January 5, 2027, First Bank Operations\nwrote:"
}

test "however a reply quotes a notice, only its own arrived with it" {
  (intro, mark, gap) = (each(Intro.all).text, each("", "> "), each("\n", "\n\n"))
  header = each("Subject: [EXTERNAL] RE: Return\n", "In-Reply-To: <1@x>\n", "References: <1@x>\n")
  text = "{slip}\n{intro}{gap}{mark}Item reference: B\n{mark}Amount: 1.00\n"
  body = each("\n{text}", "Content-Type: text/html\n\n{text.replace("\n", "<br>")}")
  expect summary(wednesday + header + body) == ["A 500 Wed 09..Wed 09", "B 100 ?..Wed 09"]
}

test "a memo's heading, or a marked quote above it, doesn't make a notice a copy" {
  (memo, reply) = ("From: First Bank\nTo: Returns\nSubject: Return\n\n{slip}", "Subject: Re: Hi\n")
  message = each(
    "Subject: Return\n\n{memo}",
    reply + with_cover([file("slip.txt", memo)]),
    "{reply}\nOn Tuesday, Ann wrote:\n\n> From: Ops\n> Subject: Any returns?\n\n{slip}",
    "{reply}\nItem reference: A\nFrom: Ann Lee\nAmount: $5.00\n",
  )
  expect summary(wednesday + message) == ["A 500 Wed 09..Wed 09"]
}

table Subject  | text: Str             | is_forward: Bool | is_reply: Bool {
  plain        | "Second copy"         | false            | false
  airport      | "DFW: returns"        | false            | false
  reply        | "Re: Return"          | false            | true
  tagged_reply | "EXTERNAL:RE: Return" | false            | true
  chained      | "RE:FW: Return"       | true             | true
  bracketed    | "(Fwd: Return)"       | true             | false
  suffixed     | "Return (fwd)"        | true             | false
}

table Divider | text: Str                                | is_forward: Bool {
  gmail       | "---------- Forwarded message ---------" | true
  apple       | "Begin forwarded message:"               | true
  notes       | "----- Forwarded by Ann/Bank -----"      | true
  original    | "-----Original Message-----"             | false
  outlook     | "From: Ops\nSent: Tuesday"               | false
}

type Holder = text | html | both_versions | file
data Piece { holder: Holder, divider: Divider? }
type Pieces = List<Piece> where 1 <= it.size <= 4

// Each piece has a notice above its divider, and another below.
test "a notice arrived with its message exactly if no divider or subject makes it a copy" (
  subject: Subject,
  pieces: Pieces,
) {
  var parts = List<Text>(), expected = List<Text>()
  var is_text_copy = subject.is_forward, is_file_copy = subject.is_forward
  for at, piece in pieces {
    (above, below) = ("Ref: A{at}\nAmount: 5.00\n", "Ref: B{at}\nAmount: 5.00\n")
    text = "{above}\n{piece.divider?.text else ""}\n\n{below}"
    page = "Content-Type: text/html\n\n{text.replace("\n", "<br>")}"
    parts.push(match piece.holder {
      :text => "\n{text}"
      :html => page
      :both_versions =>
        "Content-Type: multipart/alternative; boundary=v\n\n--v\n\n{text}\n--v\n{page}\n--v--"
      :file => file("slip.txt", text)
    })

    is_copy = if piece.holder is :file { is_file_copy } else { is_text_copy }
    expected.push("A{at} 500 {if is_copy { "?" } else { "Wed 09" }}..Wed 09")
    expected.push(
      "B{at} 500 {if is_copy or piece.divider is not none { "?" } else { "Wed 09" }}..Wed 09"
    )
    if piece.divider is some(divider) {
      is_text_copy = true
      if divider.is_forward or not subject.is_reply { is_file_copy = true }
    }
  }

  expect summary("{wednesday}Subject: {subject.text}\n{with_cover(parts)}").sorted()
    == expected.sorted()
}

test "a divider in one version of the text makes copies of what follows both, and not of the other" {
  versions = "Content-Type: multipart/alternative; boundary=v\n\n--v\n\n{each("Forwarded message", "Hello")}\n"
    + "--v\nContent-Type: text/html\n\nRef: B<br>Amount: 1.00<br>Forwarded message\n--v--"
  expect summary(wednesday + with_cover([versions, each("\n{slip}", file("slip.txt", slip))]))
      .sorted()
    == ["A 500 ?..Wed 09", "B 100 Wed 09..Wed 09"]
}

test "a reply's weaker signs reach its later text, but not its files" {
  intro = each(Intro.wrote, Intro.outlook_mac).text
  parts = with_cover(["\n{intro}\n", "\nRef: B\nAmount: 1.00\n", file("slip.txt", slip)])
  expect summary("{wednesday}Subject: Re: Return\n{parts}")
    == ["B 100 ?..Wed 09", "A 500 Wed 09..Wed 09"]
}

test "a divider with marks makes a file a copy, unless it's what a reply quotes" {
  (subject, earliest) = each(("Return", "?"), ("Re: Return", "Wed 09"))
  parts = with_cover(["\n> Begin forwarded message:\n", file("slip.txt", slip)])
  expect summary("{wednesday}Subject: {subject}\n{parts}") == ["A 500 {earliest}..Wed 09"]
}

test "an attached message keeps its own date after a divider, and its divider stays inside it" {
  original = "Date: 5 Jan 2027 10:00 +0000\n\nRef: B\nAmount: 1.00\nForwarded message\n"
  expect summary(wednesday + with_cover([attached(original), file("slip.txt", slip)]))
    == ["B 100 Tue 10..Wed 09", "A 500 Wed 09..Wed 09"]
  expect summary(wednesday + with_cover(["\nForwarded message\n", attached(original)]))
    == ["B 100 Tue 10..Wed 09"]
}

test "a stamp is a forward's divider, unless it's in the header of what a reply copies" {
  (above, earliest) = each(("", "?"), ("-----Original Message-----\n", "Wed 09"))
  parts = with_cover(["\n{above}{wednesday}", file("slip.txt", slip)])
  expect summary("{wednesday}Subject: Re: Return\n{parts}") == ["A 500 {earliest}..Wed 09"]
}
