# Emailed Return Notice Matcher

When a deposited check bounces, a correspondent bank emails a return notice. The notice is late if it
arrives after the midnight that ends the first business day after the check was presented.

`match-returns` is a command for the clerk who gets those notices. It reads them from a mailbox,
matches each one to its deposit, and reports which returns came on time and which came late. Then it
marks the notices that it has handled, so that the next run skips them.

## Try it
From the top of this project, build the program and run it on a copy of the example's mailbox:

    stet build -o tmp/match-returns
    cp example/notices.mbox tmp/notices.mbox
    tmp/match-returns tmp/notices.mbox example/deposits.csv example/holidays.txt --zone America/New_York

It prints this report:

    Late returns
    Message  Reference  Amount  Arrived                  Due by end of  Reason
          2  DEP-1002   $89.99  2027-01-15 00:04:37 EST  2027-01-14     Account closed

    Returns that may be late
    Message  Reference   Amount  Arrived                     Due by end of  Reason
          6  DEP-1005   $275.00  by 2027-01-19 11:20:00 EST  2027-01-15     Stop payment

    Returns on time
    Message  Reference     Amount  Arrived                     Due by end of  Reason
          1  DEP-1001   $1,250.00  2027-01-14 16:02:11 EST     2027-01-14     Insufficient funds
          7  DEP-1003   $4,300.50  by 2027-01-19 15:41:09 EST  2027-01-19     Refer to maker

    Notices that match nothing
    Message  Reference   Amount  Arrived                  Why
          4  DEP-1004   $621.00  2027-01-19 09:12:45 EST  the deposit is for $612.00

    Duplicates
    Message  Reference     Amount  Arrived                  Repeats
          3  DEP-1001   $1,250.00  2027-01-15 08:30:00 EST  message 1

    To read by hand
    Message  From                Subject               Problem
          5  ops@harbor.example  Our new phone number  no notice was found

    1 late, 1 maybe late, 2 on time, 1 unmatched, 1 duplicate, 1 to read, 0 handled before.

A return **may be late** when the mailbox can't settle it, as when there's only a quote or a forward
that came after the deadline. Look up when the original came. A time that starts with `by` is the
latest that the notice can have arrived.

If you run the last command again, it skips the four returns and the duplicate, which are now marked.
A notice that matches nothing isn't marked, since its deposit may be in another week's file. It's
listed until it matches or you dismiss it. Once you've dealt with messages 4 and 5 by hand, add
`--dismiss 4 --dismiss 5`, and later runs will leave them out.

## Run it on your own mail
The command takes three files, and the bank's time zone.
- **The mailbox** is an mbox file, in which each message is under a separator line that starts with
  `From `. Use an export, and not a file that mail is being delivered to.
- **The deposits** are CSV, with the columns `reference`, `amount_cents` and `presented_at`. A time
  looks like `2027-01-13T10:15:00-05:00`, and is the bank's own if it has no offset.
- **The holidays** are a date such as `2027-01-18` on each line, which a name may follow.

A notice is an item reference and an amount, with a reason if there is one:

    Item reference: DEP-1001
    Amount: $1,250.00
    Return reason: Insufficient funds

Similar labels work too, such as `Ref`, `Trace number` and `Check amount` (all are in
src/entry.stet), and so do tables that have them as headings. A notice may be in plain text or
HTML, quoted in a reply, forwarded, or in an attached text, HTML or CSV slip. PDFs, pictures and
notices written as prose aren't read. A message with no notice, or with part of one, or with an
attachment in which none is found, is listed under "To read by hand".

**Keep each report,** since the next run won't repeat what was handled. The marks are in the mailbox
file, and a fresh export has none. So add new mail to the end of that file, each message under its
separator.

| Option | Meaning |
|-|-|
| `--zone ZONE` | Give the bank's time zone, which decides when midnight is. It's required. |
| `--dry-run` | Print the report, but mark nothing. |
| `--dismiss N` | You've dealt with message N by hand. After this report, stop listing what's unmatched or unreadable in it. It can be repeated. |
| `--correspondents FILE` | Match only these banks' notices, and say which sent each return. |
| `--credit N=NAME` | Vouch for message N: in this run, its notices that have no correspondent are NAME's. It needs a list that has NAME, and can be repeated. |
| `--only NAME` | Report and mark only NAME's notices, so that you can send the report to that bank. It needs a list that has NAME. |

**Before you use `--only`, read a full report with `--dry-run`.** A report for one bank can call a
return late while a timely notice for it is in someone else's message, waiting to be read by hand.
Only the full report lists that message.

The exit code is 0 after a full run, whatever it found, 2 for input that can't be used, and 3 if the
report couldn't be printed or the marks couldn't be saved.

## What's proved
The compiler proves the statements below for every input. They cover the deadlines, the matching, the
verdicts and the marks. Finding the notices in the mail is only tested.

The proofs start from what has been read: each deposit's reference, amount and time, the holidays,
the list and the credits, the messages that the mailbox was divided into, their From addresses, and
each notice's fields, arrival time and the attached messages that hold it. So a notice that's missed
or misread can still make a report wrong.

They end at the cells of the report's tables, before a library lays those out. For "To read by hand"
they end sooner, at the choice of messages: that it's printed, with the right senders, is only tested.

**Deadlines**
- A deadline's day is the first one after presentment that's neither a weekend nor a listed holiday,
  in the bank's time zone, and the deadline is the start of the day after it.
- Each deposit is filed under its own reference, with that deadline for its own time of presentment.

**Matches**
- Every new notice that's found is judged, unless an older version's mark stands for it, or its
  message is [joined to others](#messages-that-are-joined).
- A joined message gets no new verdict, and keeps its handled notices. A full report chooses it for
  "To read by hand" until it's dismissed. Noticing that messages are joined, and finding the marks of
  the later ones, is only tested.
- A notice that fits a deposit is called unmatched exactly when it has no correspondent, and no other
  notice can have that deposit.
- A deposit is matched only to a notice that has its reference, at least one amount, and no amount
  that differs from it by a cent. Turning a field's text into cents is only tested.
- No deposit gets two matches in a run. The match is the first of its notices to arrive, leaving out
  any that have no correspondent.
- A later run that finds the match's mark doesn't match that deposit again, with any list or none.
  That holds even if another `--zone` moves the notice's time against the presentment's, by up to 14
  hours plus any that the bank is behind UTC. That no zone moves it further is only tested.

**Correspondents**
- With a list, every match has a correspondent that the list names.
- A notice's correspondent is its message's sender, if that's listed. Otherwise it's the first listed
  sender of an attached message that holds it, and failing that, the one given by `--credit`. Looking
  up an address is only tested.
- In a full report, "By correspondent" has a row for each bank that has a match, and for no other, in
  the list's order. A row's counts and amounts are those of its matches in that report, to the cent.

**A report for one correspondent, with `--only NAME`**
- Each row in its tables of notices is NAME's, and is in the same table of the full report, cell for
  cell.
- "By correspondent" has only NAME's row, as in the full report. "To read by hand" keeps just those
  of the full report's messages that it shows as from one of NAME's addresses.
- It marks no notice that it leaves out, and none with the reference and amount of a match that it
  leaves out. It dismisses no message of which it leaves out a row.

**Lateness**
- A return is called on time exactly when it's known to have arrived by the deadline.
- It's called late exactly when it's known to have arrived after that, no copy of it is dated by the
  deadline, and none without a correspondent had come by then. A message that came before the
  presentment doesn't count as a copy, but a later forward of it does. A copy that couldn't be read,
  or is new and in a joined message, doesn't count either, and `--only` may not mention it.
- Only a message's `Received` or `Date` field can show that it came after the deadline. Its separator
  line never does. Passing that time on to its notices is only tested.
- If a deposit has notices, and all of them are new and known to be late, one is reported as late.
  With a list, that needs a notice that has a correspondent, and `--only` shows it just in that
  bank's report.

**The report and the marks**
- Each match and duplicate has a row under the right title, with its message, reference, amount and
  any correspondent. So does each unmatched notice, until it's dismissed. With `--only`, this covers
  NAME's notices.
- Each of the report's matches and duplicates is marked, except a duplicate that waits for another
  bank's report. No other notice is marked, and no message is dismissed unless `--dismiss` names it.
- Marks are saved only after the report has been printed, and never in a dry run. Any other run that
  succeeds has saved them.
- The mailbox that's saved is the one that was read, byte for byte, with one `X-Keywords` line for
  each mark. That goes straight after its message's separator, which the proof takes to be the first
  line with `From ` from where the mbox library says that the message starts.
- If nothing else changes a message or its separator, the next run reads a marked notice in it as
  handled, whatever its zone. It reads no unmarked notice as handled, and reads a message as
  dismissed exactly when it has the mark for that. A mark is 64 bits of a hash, so two could be the
  same, though that's most unlikely.

## What's checked at run time
Before it saves, each run divides the marked mailbox into messages again. It has to find the same
ones, each with just its own marks on top. Otherwise it saves nothing, names the message's line, and
exits with 3. The one known cause is a wrong `Content-Length` field, which you can delete.

## What's only tested
These jobs have tests, but no proof.
- The program reads the deposits, the holidays, the list and `--credit`, and divides the mailbox into
  messages. It finds the notices, their amounts, their arrival times and the From addresses around
  them, and tells a quote or a forward from a notice that was mailed to us.
- It decides which fields belong to which notice, which lines are a table's rows, and which reference
  and reason to take.
- Marks from older versions still count.
- The report's other columns, its last line, its warnings and each message's problems are right, and
  so is what `--only` says on standard error.
- `--dismiss` marks its message, with `--only` or without, and the next run finds that mark.
- A sound mailbox passes the check above.
- A crash or a failing disk leaves all of a run's marks or none. Nothing is lost if two runs overlap,
  or if mail is added while the report prints.

The tests compare generated mailboxes with a plain model, over several runs whose lists, credits and
options change. They read generated notices back from many layouts, tables, forwards and styles of
separator, and run the built program on 100,000 messages.

## The finer rules
You won't need these for a first run. [NOTES.md](NOTES.md) has the rules that are finer still.

### Deposits and holidays
**Give each presentment its own reference.** If a check is presented again under the same one, its
second return can be listed as a duplicate of the first, even when it's late.

In the holidays, a line that starts with `#` is skipped. A line with a second, different date such as
`2027-01-19` is refused. A date in any other form, such as `Jan 19`, is part of the name, and isn't a
holiday. The report warns if a return that is or may be late was due in a year that has no listed
holiday.

### Correspondents
The list is CSV with the columns `name` and `address`. An address is whole (`ops@harbor.example`) or
a domain (`@harbor.example`, without its subdomains). Addresses ignore ASCII case, and a whole one
beats a domain. A name may have several rows, but an address has only one.

Without a list, anyone's mail counts. With one, a notice's correspondent is the first listed sender
on the way in to it: its message's From address, and then that of each attached message that holds
it. Display names, and From lines in the text, don't count. If a message has the notice in several
places, the first place with a correspondent names it.

**A From can be forged.** The program takes it as written, and checks no signature. Look at the
message before you claim against a bank.

The match is the first to arrive of the notices that have a correspondent. These rules are for a
notice that has none:
- It's a duplicate if its deposit is matched, in this run or an earlier one.
- Otherwise it matches nothing. If it fits a deposit, that's because `the sender isn't listed`. It
  isn't marked, so you can add its sender to the list, `--credit` its message or `--dismiss` it.
- It turns a correspondent's late return into one that may be late, if it had come by the deadline
  or is dated by then, since the list may be incomplete. That holds even if it's dismissed, but not
  if it came before the presentment.
- It still holds its deposit if an earlier run handled it.

Each table of notices then has a From column, with the correspondent or else the message's address.
A last table, "By correspondent", adds up each one's matches in this report, including those that
may be late. Its Late and Late amount cover only those under "Late returns".

### A report for one correspondent
With `--only NAME`, all of the mail is judged as usual, and the report is then cut down:
- The tables of notices have NAME's rows, with those that are credited to it. Each says what it would
  in the full report, so a duplicate may repeat a message that isn't shown.
- "To read by hand" has the messages whose own From address is NAME's, and "By correspondent" has
  NAME's row. The warning about holidays and the last line cover only NAME's notices and those
  messages.

What's left out isn't marked, and waits for its own bank's report or a full one. Use the same
deposits for each bank, and **end with a full report,** since no other shows the notices that have no
correspondent.
- NAME's matches are marked, and so are its duplicates. But a duplicate of another bank's return is
  listed again until a run has marked that return.
- `--dismiss N` works only if message N has something of NAME's, and the report leaves out nothing
  that the full one lists for it. Otherwise the run says so on standard error, and goes on.
- If one of NAME's rows is from someone else's message, such as a colleague's forward, anything to
  read by hand in it is named on standard error. A scan there may not be named again.

### Notices with several fields
A notice may have several references, amounts or reasons under different labels:
- **The next notice starts** at a label that this one already has, even if it was left empty. It
  also starts at a reference or an amount whose label comes straight after a blank line, if this
  notice already has a reference or an amount, respectively. A table's row is one notice. Quoted and
  unquoted fields stay apart. Blank lines count in CSV and HTML too.
- **A paragraph with its own reference and amount** takes no amount from above it, and no reason
  unless it has none. A spare amount above it is listed under "To read by hand". So is a reference
  with no amount, unless the paragraph's own would be chosen over it.
- **The reference** is the one labeled `Item reference`, `Item ref` or `Deposit reference`. Failing
  that, it's any but `Trace number` and `Sequence number`, and failing that, one of those two. Among
  equals, the first written wins. The others aren't reported.
- **A reference or an amount ends** at a comma or a semicolon that's followed by words and a colon,
  as in `Ref: DEP-1, Account: 1234`. So a reference such as `A,B:2` is cut short. In the middle of a
  line, words that end in one of our labels count as that label, so `Fee amount:` there gives an
  amount.
- **Amounts** that agree to the cent count as one. If they differ, or one can't be read, the notice
  is neither matched nor marked, and its message is listed under "To read by hand". The message's
  other notices are handled as usual.
- **The reason** is the first that isn't labeled `Reason code`. The code is shown only if there's no
  other.

**No rule can read every layout.** These keep notices apart when all of a message's notices have the
same labels, each once, with no blank line inside a notice. Otherwise a field can go to the notice
before or after its own, and a blank line can split one notice in two. A summary above the notices,
such as `Items: 2, total amount: $220.00`, needs a blank line below it, or it's read as part of the
first.

### Tables
**Other headings end a table,** and the rows under them aren't returns. If one of those has an
amount, the message is listed with `a table can't be read` until it's dismissed. Headings are a line
of two or more cells that are all words, such as `Check  Paid`, or the heading cells that start an
HTML table. So a caption alone, as in `These were paid:`, doesn't end a table, and nor does a line
of text with a cell such as `2027`. The rows below those count as returns.

**A table goes on past labeled lines,** such as `Item ref: DEP-1`. A line among them that may be a
row, but can't be read as one, gets its message listed. So does a table on its side, of which only
the first notice is read. It's known by a second amount straight after an amount, or a second
reference that differs from the first only in its digits.

### Mail with no time of arrival
A message with no usable `Received` field is shown as having come `by` the time on its separator
line, which may be the time of the export. It's on time if that's by the deadline, and late only if
its `Date` is after the deadline, and no copy is dated by then.

### Messages that are joined
**If a wrong `Content-Length` ends exactly where a later message does,** they're read as one
message. Its notices get no row and no mark, and it's listed under "To read by hand". Delete the
field and run again, and the messages are judged separately. Dismissing it only ends the listing.
Its notices that an earlier run handled still hold their deposits.

**Mail that's added without a good separator,** such as a saved .eml file, is read as part of the
message before it. It's known by a mail server's `Received` line in that message's body, unquoted
and outside its attachments. If that's later than the message's own arrival, the message is listed
and not judged, as it is with a wrong `Content-Length`. Put a line such as `From -` above the added
mail's header, and run again. If the line is no later, it's a divider, and what follows is a copy.

## Limits
The report may give no warning of these.

**Fields and tables**
- Two notices with different labels and no blank line between them can be read as one. If they have
  the same amount, only one is reported.
- An empty field takes the next line as its value, so an empty reason can be shown as `Regards,`.
- Merged cells in HTML, a bar in a cell, and two notices side by side shift values to the wrong
  heading or notice.
- Asterisks are cut from the ends of a notice's reference, but not from a deposit's, so `****1234`
  doesn't match itself.
- A link that a plain version writes out, as in `Ref: DEP-1<https://...>`, becomes part of the
  reference. That adds an unmatched notice beside the HTML version's match.
- HTML that's struck out or hidden still counts, and all that follows `<svg><title/></svg>` is
  skipped.
- A table's row that starts with just `Total` or `Totals` is skipped, even if that's the payer.
- A table ends with its part of the message, so rows below a picture that divides the text are
  missed.
- A row with no amount that can be read may pass for other text. That happens if it has no digit, or
  if it follows a gap or a labeled line and has only single spaces between its cells.
- A row with single spaces between its cells passes for prose there too, if it ends with a period or
  has a colon that isn't a reason's.

**Quotes, forwards and scans**
- A new return in prose goes unnamed if its message quotes an old notice.
- A scan that's inline and has a `Content-Id` is taken for a logo, and isn't named.
- A quote with no `>` marks, and no introduction such as mail programs write, counts as a new notice
  that arrived with its message.
- If a correspondent's attached message has no date, and a colleague's cover note that isn't a `Fwd:`
  repeats its fields, the notice takes the note's time. So a late note makes the return late.
- A redirected message counts from the redirect. A message that's attached as a text file counts from
  the one that it's attached to.
- A reply that quotes one of our reports counts as notices. So it can get a deposit matched, as one
  that may be late, by a row that the report had as unmatched.

**Late verdicts**
- Proof of a timely original that comes after a late verdict, such as a forward of it, is shown as a
  plain duplicate.
- "Repeats" can name a handled duplicate, and not the match. It may then fail to say that a notice
  arrived before the match.
- A notice of unknown arrival doesn't excuse a late one for the same deposit.
- Last year's calendar gets no warning if it ends with this year's New Year's Day.

**The mailbox**
- Mail that's added with no good separator takes the time of the message before it, if it has no
  `Received` line or no line break before that. It does too if that message is just one attached
  file.
- If such mail came no later than that message, it's read as more of its text, so a notice that's
  encoded in it can be missed. If it came later, and that message was dismissed, neither is listed.
- A body's line such as `From 09:00 on 14 Jan 2027 we have a new number` can pass for a separator.
  With a correct `Content-Length`, the message is then listed and not judged. Put `>` before that
  line, since deleting the field would split the message in two.
- A mark on mail with no `Received` field stops counting if its separator's time is rewritten, as an
  export may do. Its deposit can then be matched again.
- A hard-linked mailbox is marked under one name only, the one that's given.
- The whole mailbox is held in memory, which takes five to nine times its size, and more if it's
  mostly very short notices.

**Options**
- With `--only`, a return can be called late while its timely notice is in a message that the report
  leaves out, because that couldn't be read or is joined to another bank's.
- With `--only`, joined messages go by the first one's From address, in "To read by hand" and in
  "handled before". Separate them before you send that report.
- If `--only` is given twice, the last one counts.
- With `--dry-run`, the report still says that a `--dismiss` message is dismissed, though it isn't.

## Changing the program
src/main.stet runs the steps in order. mailbox.stet divides the file into messages, mail.stet goes
through each one's parts, and notice_text.stet finds the notices in a part's text. Then
matching.stet judges them, review.stet gathers the results, and report.stet prints them. If you
change how a notice is read, add the old way to misreadings.stet, so that its marks still count.

A module's tests are beside it, and those that run the whole command are in src/main.tests and
src/scenes/. To check a change, run `stet prove --thorough` and `stet test --thorough --scripts`.
