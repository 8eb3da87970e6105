import ./samples { moment }

const separator = "From returns@first.example Tue Jan  5 10:00:00 2027\n"
const notice = "Subject: Return\n\nItem reference: A\nAmount: $5.00\n\n"

test "messages are numbered, and have the time of their separator line" {
  messages = read("{separator}{notice}From - Thu Jan  1 00:00:00 1970\n{notice}")
  expect messages.map(message => (message.number, message.mail.findings[0].notice.arrival.latest))
    == [(1, moment("2027-01-05T10:00:00Z")), (2, none)]
}

test "a folder's own data and empty messages aren't mail" {
  folder_data =
    "Subject: DON'T DELETE THIS MESSAGE -- FOLDER INTERNAL DATA\nX-IMAP: 1 2\n\nData\n\n"
  messages = read("{separator}{folder_data}{separator}{notice}{separator}")
  expect messages.map(message => message.mail.subject) == ["Return"]
}

test "a mailbox may be empty, but another kind of file is refused" {
  expect read("").is_empty()
  expect read("reference,amount_cents\n") fails mbox.FormatError {}
}
