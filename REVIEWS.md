# Reviews

## 2027-01-07, of b35ad78
**What I tried,** on the built program: about 100 hand-made mailboxes, with odd layouts, MIME
structures, separators and From fields; the report mailed back to the mailbox; files that were cut
short, linked, piped or changed during a run; two runs at once; and 100,000 notices in one message
and in many, which took under 2 seconds. On 2,500 generated mailboxes I ran each bank's `--only` and
then a full report, with credits and dismissals. Each bank's rows were the full report's, no row was
lost or changed over the runs, and only marks were added. I found no bug in `--only` itself.

### Bugs, worst first
All are in reading notices. In each, the zone is America/New_York, and the deposits are DEP-1 for
$100.00 and DEP-2 for $200.00, presented at 2027-01-13T10:15:00-05:00, so due by the end of the 14th.
The message is from ops@harbor.example, was `Received` on Fri, 15 Jan 2027 09:00:00 -0500, and is the
only one in the mailbox. Every run exits with 0.

**1. A second table, with other headings, is read as more returns.** The body is:

    Returned:
    Ref    Amount   Reason
    DEP-1  $100.00  NSF

    These were paid, and are not returned:
    Check  Paid
    DEP-2  $200.00

- Right: only DEP-1 is a return. README.md reads tables that have our labels as headings, and the
  second has none. In a message of its own it gives "no notice was found".
- Got: both are under "Late returns" and are marked, with nothing to read by hand. When DEP-2's real
  return comes, it's a duplicate. Two separate HTML `<table>`s do the same.
- The program's own report sets it off, now that it's sent to the banks. Take the `--only Harbor`
  report for one late return of DEP-1, and add Harbor's reply that quotes it with `>`. The row under
  "By correspondent" becomes an unmatched notice from Harbor, with the reference `1`, for $100.00.

**2. A forward's slip is called late, though the original may have been on time.** The subject is
`Return (fwd)` or `Second copy`, and the message is multipart/mixed. Its text is:

    ---------- Forwarded message ---------
    Date: Thu, 14 Jan 2027 16:00:00 -0500

    The slip is attached.

and the attachment s.txt has `Item reference: DEP-1` and `Amount: $100.00`.
- Right: "may be late", as it is when those fields are in the text. NOTES.md says that a forward only
  shows that a notice had come by then, and that all that follows a divider is a copy.
- Got: "Late returns", marked, and counted in Harbor's Late amount, with no warning.
- The subjects `RE:FW: Return` and `EXTERNAL:FW: Return` give late too, though NOTES.md says that
  everything is a copy if the subject has `Fw:`. With a space before `FW:`, it's "may be late".

**3. Notices are dropped without a word, when their message has another that is read.** Each body
below has two late returns.

    Item reference | DEP-1   | DEP-2
    Amount         | $100.00 | $200.00

Or:

    Reason           | Ref   | Amount
    NSF              | DEP-1 | 100.00
    Reason code: R01 | DEP-2 | 200.00

Or:

    Ref    Amount   Reason
    DEP-1  $100.00  NSF
      Item ref: DEP-1
    DEP-2  $200.00  Closed

- Right: two late returns, or else the message under "To read by hand". The spec says that every
  notice is read, these use our labels, and README.md's limits name no such loss.
- Got: DEP-1 alone, and "0 to read". DEP-2 is in no report. The first does the same as an HTML table.

**4. An empty field takes the next line as its value.** The body, as text or as an HTML table, is:

    Item reference |
    Payer          | Bob
    Trace number   | DEP-1
    Amount         | $100.00

- Right: DEP-1 is late, since README.md falls back on the trace number. It does that when the
  trace number comes straight after the empty field.
- Got: an unmatched notice with the reference `PAYER`, and no late return.
- An empty reason is likewise shown as `Payer`, or as `Regards,` from a sign-off after a blank line.

### Gaps for the owner to decide
I saw each of these. The first three aren't in README.md in full.
- **Mail that's added without a good separator takes the time of the message before it,** even on a
  new line. A late return was reported on time after a separator with a byte order mark, after
  `From MAILER-DAEMON` with no date, and in an appended .eml file. Each is refused at the top of a
  file, but gives no warning further down.
- **A bank's report can call a return late while its timely notice waits to be read by hand.** That
  happens if the timely one is in a colleague's forward and its amounts differ, or a wrong
  `Content-Length` has joined it to another bank's message. A full report lists that message, but
  `--only` names it nowhere, not even on standard error, and README.md puts the full report last.
  Should the clerk start with a full `--dry-run`?
- **A quoted report counts as notices.** If it had a notice that came before its presentment, the
  bank's reply gets that deposit matched, as one that may be late.
- With `--only`, a scan in a colleague's forward is named once, on standard error. The closing full
  report then has nothing to read, so a notice in that scan is easily lost.
- A bank's duplicate of another bank's return is in each of its reports until that return is marked.
- If `--only` is given twice, the last one counts, with no warning.

These are stated in README.md or NOTES.md, and behave as stated, with no warning.
- A return is lost: two notices with different labels, the same amount and no blank line between
  them; a row whose payer is `Total`.
- A late return isn't called late: mail that's appended with no line break; a second return under
  the same reference.
- A return that may have been timely is called late: a quote with no marks or introduction; a late
  cover note on an undated attachment; an original of unknown arrival; a second holiday on a line,
  written as `Jan 15`.
- `100.00 (CAD)` matches $100.00, and a hard link's other name gets no marks.

## 2027-01-07, a second review, of 41be5cd
The code is the same as above, so those bugs are still open, and aren't repeated here.

**What I tried,** on the built program: about 200 hand-made cases, on text above a notice, wrapped
lines, HTML tables, character sets, digests, odd deposits, holidays, zones and options, an output that
is closed or full, and evidence that comes after a verdict. These found nothing:
- 202,398 returns within a second of their deadlines, in 553 zones, checked against Python's zoneinfo.
- 300 mailboxes of nested mail that Python's `email` wrote, each run twice. Every notice was matched
  once, and only marks were added.
- 12,000 damaged mailboxes, with no panic and no byte changed.
- 30 oversized or awkward inputs, up to 300 MB. Each took under 3 seconds, except 300,000 deposits
  with years of unbroken holidays, which took 11.

### Bugs, worst first
All are in reading notices. The zone, the deposits and the message are as in the review above, so each
return is late. Every run exits with 0.

**1. A line above the notices gives each one its neighbor's reason or amount.** The body is:

    Note: each item is returned for the following reason:

    Item reference: DEP-1
    Amount: $100.00
    Reason: NSF

    Item reference: DEP-2
    Amount: $200.00
    Reason: Forgery

- Right: DEP-1 is NSF and DEP-2 is Forgery, as they are without `Note:`. The notices have the same
  labels and no blank line inside, so NOTES.md's rule 7 and README.md both promise that.
- Got: DEP-1 has no reason and DEP-2 has NSF. Both are marked, with "0 to read", and Forgery is in no
  report. A sentence that wraps to leave `reason.` alone on a line does the same. A forward's copied
  `Subject: Returned items, reason: various` shifts them too.
- With `Items returned: 2, total amount: $300.00` as the first line, the amounts shift. DEP-1 is shown
  for $300.00 and DEP-2 for $100.00, both unmatched, and $200.00 is left to read by hand.
- That can make a match whose amounts disagree, which the spec rules out. Keep that first line with
  $220.00, and let the notices say $200.00 for DEP-1 and $20.00 for DEP-2. DEP-2 is matched to its
  $200.00 deposit, called late and marked.
- Two notices side by side break rule 7 too. With `Ref: DEP-1  Ref: DEP-2` above
  `Amount: $100.00  Amount: $200.00`, DEP-2 is shown as unmatched for $100.00, though with a warning.

**2. Two more kinds of row are dropped without a word.** In the first, DEP-2's deposit is for
$1,200.00, and its cells fill their columns. The second is HTML, whose cells hold tables.

    Payer      Ref    Amount
    Al         DEP-1  100.00

    Bob Smiths DEP-2 1200.00

Or:

    <table><tr><th>Ref<th>Amount
    <tr><td>DEP-1<td>100.00
    <tr><td><table><tr><td>DEP-2</table><td><table><tr><td>200.00</table>
    </table>

- Right: two late returns, or else the message under "To read by hand". The first is listed there if
  the blank line is taken out, or if the payer is one word.
- Got: DEP-1 alone, and "0 to read". DEP-2 is in no report.

**3. Merged cells in HTML put values under the wrong headings.** The body is:

    <table><tr><th>Ref<th>Amount<th>Payer<th>Reason<th>Branch
    <tr><td>DEP-1<td>100.00<td rowspan=2>Bob<td>NSF<td>Main St
    <tr><td>DEP-2<td>200.00<td>Forgery<td>Elm St</table>

- Right: DEP-2's reason is Forgery, which is what any mail program shows under Reason.
- Got: its reason is `Elm St`, and it's marked, with no warning.
- With the headings `<th>Ref<th colspan=2>Payer<th>Amount` and the cells DEP-1, Bob, 4471 and 100.00,
  the late return is shown as an unmatched notice for $4,471.00, with nothing to read by hand.
- A bar in a cell shifts the row too: the payer `Smith | Jones LLC` gives the reason `Jones LLC`.

**4. A value that wraps to the next line is lost if another label follows it.** The body is:

    Trace number: 091000019, Amount: $100.00, Item reference:
    DEP-1, Reason: NSF

- Right: DEP-1 is late, as it is when `Reason: NSF` has its own line. NOTES.md says that a value runs
  to the next label, and README.md that the item reference beats the trace number.
- Got: an unmatched notice for `091000019`, with "0 to read". The report doesn't mention DEP-1.

**5. Asterisks are cut from a notice's reference, but not from a deposit's.** The body is
`Ref: ****1234` and `Amount: $100.00`, and there's a $100.00 deposit with the reference `****1234`.
- Right: a late return. The references are identical, and NOTES.md doesn't list `*` as ignored.
- Got: an unmatched notice for `1234`. If the deposit's reference is `1234` instead, they match.

The first review's bug 2 also happens with no attachment. In a reply whose text a picture divides into
two parts, a notice in the second is called late though `-----Original Message-----` is in the first.

### Gaps for the owner to decide
I saw each of these, and the program gave no warning unless I say so.
- **Proof that a late return was timely is shown as a plain duplicate.** After a run has marked DEP-1
  as late, Harbor forwards its original, which our server stamped on the 14th. The row just says
  `message 1`, and is marked. In one run, the same two messages give "may be late". This is the likely
  answer to a late claim, so should the row say that the verdict is in doubt?
- **"Repeats" can name a duplicate, and not the match.** In later runs it names the handled copy that
  came first, such as a colleague's question. A bank's timely original that came after that question,
  but turns up after its late copy was marked, then lacks "but arrived before it".
- **A new return is lost if it can't be read and its message quotes an old one.** A reply that says
  "We are also returning DEP-2 for $200.00" above a quote of DEP-1 gives one duplicate and "0 to
  read". An inline scan.jpg with a `Content-Id` isn't named either, even if the text is plain.
- **Last year's calendar gets no warning if it ends with New Year's Day.** With just 2026-12-25 and
  2027-01-01 listed, a return on 19 January for a deposit of the 15th is called late.
- **A colleague's redirect makes a timely notice late.** It has `Resent-From`, and our own stamp from
  the 14th below the new one. So does a timely message that's attached as mail.txt.
- **A correct `Content-Length` stops a notice from being judged** if its body has a line such as
  `From 09:00 on 14 Jan 2027 our desk has a new number.`, which mutt and Dovecot store unquoted. It's
  listed to read by hand. If the clerk then deletes the field, the message is split in two, the late
  return only "may be late", and its mark is written into the body.
- A mark on mail with no `Received` stops counting if its separator's time is rewritten, as an export
  may do. The deposit is then matched again.
- A plain version that shows a link, as `Ref: DEP-1<https://...>`, adds an unmatched notice beside the
  HTML version's match.
- HTML that's struck out or has `display:none` counts as a return, and all that follows
  `<svg><title/></svg>` is skipped.
- `--dry-run --dismiss 1` prints "Message 1 is dismissed after this report", though it isn't.
