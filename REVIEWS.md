# Reviews

## 2027-01-07, of b35ad78
**What I tried,** on the built program: about 100 hand-made mailboxes, with odd layouts, MIME
structures, separators and From fields; the report mailed back to the mailbox; files that were cut
short, linked, piped or changed during a run; two runs at once; and 100,000 notices in one message
and in many, which took under 2 seconds. On 2,500 generated mailboxes I ran each bank's `--only` and
then a full report, with credits and dismissals. Each bank's rows were the full report's, no row was
lost or changed over the runs, and only marks were added. I found no bug in `--only` itself.

### Bugs, worst first
All are in reading notices. In each, the zone is America/New_York, and the deposits are DEP-1 for
$100.00 and DEP-2 for $200.00, presented at 2027-01-13T10:15:00-05:00, so due by the end of the 14th.
The message is from ops@harbor.example, was `Received` on Fri, 15 Jan 2027 09:00:00 -0500, and is the
only one in the mailbox. Every run exits with 0.

**1. A second table, with other headings, is read as more returns.** The body is:

    Returned:
    Ref    Amount   Reason
    DEP-1  $100.00  NSF

    These were paid, and are not returned:
    Check  Paid
    DEP-2  $200.00

- Right: only DEP-1 is a return. README.md reads tables that have our labels as headings, and the
  second has none. In a message of its own it gives "no notice was found".
- Got: both are under "Late returns" and are marked, with nothing to read by hand. When DEP-2's real
  return comes, it's a duplicate. Two separate HTML `<table>`s do the same.
- The program's own report sets it off, now that it's sent to the banks. Take the `--only Harbor`
  report for one late return of DEP-1, and add Harbor's reply that quotes it with `>`. The row under
  "By correspondent" becomes an unmatched notice from Harbor, with the reference `1`, for $100.00.

**2. A forward's slip is called late, though the original may have been on time.** The subject is
`Return (fwd)` or `Second copy`, and the message is multipart/mixed. Its text is:

    ---------- Forwarded message ---------
    Date: Thu, 14 Jan 2027 16:00:00 -0500

    The slip is attached.

and the attachment s.txt has `Item reference: DEP-1` and `Amount: $100.00`.
- Right: "may be late", as it is when those fields are in the text. NOTES.md says that a forward only
  shows that a notice had come by then, and that all that follows a divider is a copy.
- Got: "Late returns", marked, and counted in Harbor's Late amount, with no warning.
- The subjects `RE:FW: Return` and `EXTERNAL:FW: Return` give late too, though NOTES.md says that
  everything is a copy if the subject has `Fw:`. With a space before `FW:`, it's "may be late".

**3. Notices are dropped without a word, when their message has another that is read.** Each body
below has two late returns.

    Item reference | DEP-1   | DEP-2
    Amount         | $100.00 | $200.00

Or:

    Reason           | Ref   | Amount
    NSF              | DEP-1 | 100.00
    Reason code: R01 | DEP-2 | 200.00

Or:

    Ref    Amount   Reason
    DEP-1  $100.00  NSF
      Item ref: DEP-1
    DEP-2  $200.00  Closed

- Right: two late returns, or else the message under "To read by hand". The spec says that every
  notice is read, these use our labels, and README.md's limits name no such loss.
- Got: DEP-1 alone, and "0 to read". DEP-2 is in no report. The first does the same as an HTML table.

**4. An empty field takes the next line as its value.** The body, as text or as an HTML table, is:

    Item reference |
    Payer          | Bob
    Trace number   | DEP-1
    Amount         | $100.00

- Right: DEP-1 is late, since README.md falls back on the trace number. It does that when the
  trace number comes straight after the empty field.
- Got: an unmatched notice with the reference `PAYER`, and no late return.
- An empty reason is likewise shown as `Payer`, or as `Regards,` from a sign-off after a blank line.

### Gaps for the owner to decide
I saw each of these. The first three aren't in README.md in full.
- **Mail that's added without a good separator takes the time of the message before it,** even on a
  new line. A late return was reported on time after a separator with a byte order mark, after
  `From MAILER-DAEMON` with no date, and in an appended .eml file. Each is refused at the top of a
  file, but gives no warning further down.
- **A bank's report can call a return late while its timely notice waits to be read by hand.** That
  happens if the timely one is in a colleague's forward and its amounts differ, or a wrong
  `Content-Length` has joined it to another bank's message. A full report lists that message, but
  `--only` names it nowhere, not even on standard error, and README.md puts the full report last.
  Should the clerk start with a full `--dry-run`?
- **A quoted report counts as notices.** If it had a notice that came before its presentment, the
  bank's reply gets that deposit matched, as one that may be late.
- With `--only`, a scan in a colleague's forward is named once, on standard error. The closing full
  report then has nothing to read, so a notice in that scan is easily lost.
- A bank's duplicate of another bank's return is in each of its reports until that return is marked.
- If `--only` is given twice, the last one counts, with no warning.

These are stated in README.md or NOTES.md, and behave as stated, with no warning.
- A return is lost: two notices with different labels, the same amount and no blank line between
  them; a row whose payer is `Total`.
- A late return isn't called late: mail that's appended with no line break; a second return under
  the same reference.
- A return that may have been timely is called late: a quote with no marks or introduction; a late
  cover note on an undated attachment; an original of unknown arrival; a second holiday on a line,
  written as `Jan 15`.
- `100.00 (CAD)` matches $100.00, and a hard link's other name gets no marks.
