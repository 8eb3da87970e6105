import zone { Zone }
import ./mailbox

const list_text =
  "name,address\nHarbor,@harbor.example\nCoast,coast@harbor.example\nIdle,@idle.example\n"

// Lists each of the message's notices with its sender.
fn senders_in(message: Str, list: Correspondents? = correspondents.parse(list_text)) -> List<Text> {
  file = "From ops@harbor.example Tue Jan  5 10:00:00 2027\n{message}"
  notices_of(mailbox.read(file, Zone.new_utc()).messages[0], list).map(notice => {
    sender: Text = match notice.sender {
      :anyone => "anyone"
      :listed(name) => name
      :unlisted => "unlisted"
    }

    "{notice.item.reference} {sender}"
  })
}

const slip = "\nRef: A\nAmount: 5.00\n"

test "without a list, a notice is anyone's" {
  expect senders_in("From: ops@harbor.example\n{slip}", none) == ["A anyone"]
}

test "only the first address in the From field counts" {
  from = each("Harbor Ops <OPS@Harbor.Example>", "ops@harbor.example, coast@harbor.example")
  expect senders_in("From: {from}\n{slip}") == ["A Harbor"]

  start = each(
    "Subject: Return\n",
    "From: \"ops@harbor.example\" <desk@other.example>\n",
    "From: ops@harbor.example <desk@other.example>\n",
    "From: desk@other.example (ops@harbor.example)\n",
    "From: desk@other.example, ops@harbor.example\n",
    "Sender: ops@harbor.example\nReply-To: ops@harbor.example\n",
    "From: ann@bank.example\n\n---------- Forwarded message ---------\nFrom: ops@harbor.example\n",
    "Content-Type: multipart/mixed; boundary=b\n\n--b\nFrom: ops@harbor.example\n",
  )
  expect senders_in(start + slip) == ["A unlisted"]
}

test "a notice keeps its correspondent when what follows it is nested too deeply" {
  layer = "Content-Type: message/rfc822\nContent-Transfer-Encoding: quoted-printable\n\n"
  inner = "From: ops@harbor.example\nContent-Type: multipart/mixed; boundary=b\n\n"
    + "--b\n{slip}--b\n{layer.repeat(200)}\nHello\n--b--\n"
  expect senders_in("Content-Type: message/rfc822\n\n{inner}") == ["A Harbor"]
}

table Writer | field: Str                      | listed_as: Str? {
  harbor     | "From: ops@harbor.example\n"    | "Harbor"
  coast      | "From: coast@harbor.example\n"  | "Coast"
  colleague  | "From: ann@bank.example\n"      | none
  neighbor   | "From: a@east.harbor.example\n" | none
  nobody     | ""                              | none
}

type Check = a | b | c

// A part of a message, or the start or the end of an attached one.
type Step = slip(Check) | attach(Writer) | finish
type Steps = List<Step> where it.size <= 12

test "a notice is from the first listed sender on the way in to its first place that has one" (
  writer: Writer,
  steps: Steps,
  is_credited: Bool,
) {
  var text = "{writer.field}Content-Type: multipart/mixed; boundary=b1-\n\n"
  var way_in: List<Writer> = [writer], names = Map<Check, Text?>()
  for step in steps {
    depth = way_in.size
    match step {
      :slip(check) => {
        text.add("--b{depth}-\nContent-Disposition: attachment\n\nRef: {check}\nAmount: 5.00\n")
        name = way_in.filter_map(outer => outer.listed_as).first()
        if names.get(check) is not some(some(_)) { names[check] = name }
      }
      :attach(inner) => {
        text.add("--b{depth}-\nContent-Type: message/rfc822\n\n{inner.field}")
        text.add("Content-Type: multipart/mixed; boundary=b{depth + 1}-\n\n")
        way_in.push(inner)
      }
      :finish => if depth > 1 {
        text.add("--b{depth}---\n")
        _ = way_in.pop()
      }
    }
  }

  for depth in reverse 1..=way_in.size { text.add("--b{depth}---\n") }
  var list = correspondents.parse(list_text)
  list.credit(if is_credited { "1=Idle" } else { "2=Idle" })
  other = if is_credited { "Idle" } else { "unlisted" }
  expect senders_in(text, list)
    == names.map((check, name) => "{check.name.upper_ascii()} {name else other}")
}
