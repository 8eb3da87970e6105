# Notes

No question about the spec is open.

## Rules that must always hold
1. A return is called late only if it arrived after the midnight that ends the first business day
   after presentment. A separator's time alone never makes it late. Nor does a late forward, for a
   notice that follows its divider.
2. No deadline falls on a weekend or a listed holiday.
3. No deposit is matched to two notices, in one run or over several, even if the list of
   correspondents is changed or left out between them.
4. A notice and its deposit have the same reference, and their amounts agree to the cent. So a notice
   whose own amounts disagree is never matched.
5. Marking a notice leaves its header and body, and all other mail, byte for byte as they were. It
   only adds `X-Keywords` lines, which belong to the mailbox file and not to the notice.
6. No notice is lost: one is marked as handled only after a report has shown it.
7. Every mark that an earlier run made on a message still counts, whatever zone is given. Only one
   for a misread amount or a made-up notice may lapse.
8. A notice keeps its own fields. Text above a blank line never changes a complete notice's
   reference, amount or reason. In a message whose notices all have the same labels, with no blank
   line inside a notice, none is given another's amount or reason. If those notices have an item
   reference and a reason, adding a trace number or a reason code to each changes nothing.
9. Every row in a table of notices, except a total, is reported, or its message is listed to read by
   hand. README.md's limits say which lines aren't known for rows.
10. No new verdict is given on a notice in a message whose length takes in a separator, or whose body
    has a later `Received` line.
11. With a list, no deposit is matched to a notice that has no correspondent.
12. Each correspondent's counts and amounts are those of its matches in that report, to the cent.
13. A report for one correspondent has no row for another's notice, and each of its rows says what it
    would in the full report, for the same files and options. Its marks never keep a deposit from a
    match that it leaves out.

## Other rules
These are the rules that neither SPEC.md nor README.md gives.

### Deadlines and arrivals
- An item that's presented on a weekend, on a holiday or after hours counts from that day, so one
  from Saturday is due at the end of Monday. A bank that counts it as presented on Monday has to
  write that in the deposits file.
- A notice that arrives at 00:00:00 exactly isn't after midnight, so it's on time.
- The arrival time is that of the first `Received` field, which the last mail server wrote. So a
  delay between the bank's own servers counts against the sender.
- Without a usable one, a message came no earlier than its `Date`, unless that has no zone or is
  after its separator's time. With no usable time on the separator, its arrival is unknown, whatever
  its `Date`.
- A separator's time with no offset or zone is read as UTC and as the bank's time, and the latest
  reading counts. A zone may be a name such as `EST`. One that's unknown or ambiguous, such as
  `IST`, makes the time unusable, as the start of 1970 is.
- An attached message arrived no earlier than its own `Received` or `Date`, so it's late if that is.
- The same reference and amount count once in a message, as when a slip repeats the cover note. The
  notice has the earliest date that any of those places gives, whichever of them names its
  correspondent. Its reason code is shown only if none of them has another reason.

### Quotes, forwards and joined messages
- Everything in a message whose subject has `Fw:`, `Fwd:` or `(fwd)` counts as a copy. So does text
  with `>` marks, and all that follows a divider such as `-----Original Message-----`. In a reply's
  own text, so does all that follows a copied header, or a `wrote:` with no `>` marks below it.
- A divider reaches later parts and files of its own message, but not the other version of its text.
  A reply's files stay its own unless the divider is a forward's. A forward's divider with `>` marks
  reaches only the files, and not in a reply. An attached message keeps its own date.
- A `Content-Length` is believed if it ends exactly at a separator or at the file's end. If it takes
  in a separator, the message's new notices have no bearing on any others, and aren't counted in the
  totals. Marks on the messages that it takes in count as its own.
- A `Received` line in a body is a mail server's if it ends in a semicolon and a time with a zone.
  It's later only if the message is known to have come before that. One that's no later counts as a
  forward's divider, unless another divider is above it.
- Once joined messages are separated, each mark and dismissal counts only for the message that it
  stands on. So a notice that an older version judged as part of the wrong message is judged again.

### Matches and marks
- If two notices for a deposit arrived at the same time, the first in the file is the match. One that
  an earlier run handled keeps the deposit, whoever sent it, even if an older one turns up.
- A notice that arrived before its deposit was presented doesn't match it. But a handled one holds
  the deposit if another zone could have put it after that, which is within 19 hours in New York in
  winter. It always does if it's timed by a separator that names its zone.
- A copy of a handled notice is a duplicate even when its deposit is no longer in the file. Copies
  of an unmatched notice are all unmatched.
- A notice with no correspondent that fits a deposit is a duplicate only if another notice has that
  deposit. A mark for its item from well before the presentment isn't enough, since marking this
  notice would then keep the deposit from its real return.
- If a notice now reads differently than it did when an older version marked it, the deposit that the
  mark was for stays taken, and the notice isn't matched again under another of its references. If
  its amounts differ, it's also listed to read by hand, until it's dismissed.
- A dismissed notice is still matched if its deposit turns up, or its sender is listed or credited.
  It's still listed as a duplicate once a correspondent's notice has its deposit.

### Fields
- References are compared without regard to ASCII case, a leading `#`, or periods, commas and
  semicolons around them. Quotes, brackets and leading zeros count.
- An amount is in dollars unless it or its label says cents, and has two decimals or none. A remark
  in parentheses after it is ignored, so `100 (cents)` and `100.00 (CAD)` are both $100.00.
- Labels are the same if their words are, so `Ref #` is `Ref` and `Ref no` isn't. A value runs to the
  end of its line or cell, or to the next label that we know. A comma or a semicolon before that
  label is left out.
- The words that end a reference or an amount at a comma or a semicolon start with a letter. If no
  space comes before the first, it has no digit.
- A line of dashes isn't a blank line. In HTML, a blank line is an empty line or row, the start or
  end of a table, or the end of a paragraph that has several lines. Paragraphs of one line each are
  just lines. But one that has a reference and an amount is read as if it followed a blank line,
  unless a reference is above it.
- A message's plain and HTML versions are both read. For a notice that's in both, the plain one
  decides the reason, whether it's quoted, and whether its amounts differ.

### Tables
- A reason on a line between rows isn't shown. An HTML cell's second line goes with its neighbors'
  second lines. Where spaces divide the cells, a short row's cells go to the headings that they're
  flush with, or failing that, to the first columns.
- A sentence, a remark with a colon and the second line of a table's headings or of a row aren't
  other headings. A line that could be either headings or a row ends the table, and is listed to
  read by hand.
- Under other headings, a bare number counts as an amount only beside a cell such as `DEP-2`, or
  where the table above has its amount and the reference has a digit. A table with none of notices
  above it isn't listed.
- Below a blank line and a labeled reference or amount, a table's next row needs a digit in its
  reference and an amount that can be read. A line with just one of those is listed to read by hand.
  With no blank line, so is a word beside a bare number, as in `Account  1234`.

### The other files and the options
- A deposits file that has a reference twice, or any bad row, is refused.
- After a holiday's date, one that doesn't exist or runs on into more digits is part of the name.
- The list's columns may be in any order or case, and other columns, blank rows and spaces around a
  cell are ignored. Names are compared exactly, there and in `--credit` and `--only`. A list may
  have no rows.
- A From field with several addresses counts by its first. An address's domain follows its last `@`.
- `--credit` is divided at its first `=`, and may give a message the same name twice. It changes
  no verdict for a message that isn't judged, or a notice that an earlier run handled.
- With `--only`, "handled before" goes by this run's list and credits, and not by those of the run
  that handled the notice.

### The report
- Messages are numbered from 1 in the file's order, leaving out empty ones and a folder's own data.
- An attached file or message that gives no part of a notice counts as one that can't be read. It's
  named until its message is dismissed, or has notices that have all been handled, since a file
  beside a notice is most often the check's picture. Signatures, and pictures that are part of the
  text, aren't named.
- A notice with several amounts and no reference is listed by its first amount. Of several amounts
  that can't be read, only the first is listed.
- "By correspondent" comes after "To read by hand", and before the warnings and the totals.
- The report shortens a cell after 160 bytes.
