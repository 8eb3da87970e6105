#!/usr/bin/env python3
# Runs the built program, $PROGRAM, on far more than a week's mail. It starts in an empty folder.
import mailbox
import os
import re
import subprocess
from email.message import EmailMessage
from pathlib import Path

COUNT = 100_000
COMMAND = [os.environ["PROGRAM"], "mail", "deposits", "holidays", "--zone", "UTC"]


def separator(day):
    return f"From a@b.example Mon Jan {day} 12:00:00 2027\n".encode()


# Half of the returns are late, and a last message repeats them all in a slip that Python encodes.
batch = EmailMessage()
batch.set_content("This week's returns are attached.")
rows = "".join(f"D{n},{100 * n + 100}\n" for n in range(COUNT))
batch.add_attachment(f"reference,amount_cents\n{rows}", subtype="csv", filename="a.csv", cte="base64")
original = b"".join(
    separator(12 + n % 2)
    + f"Date: {12 + n % 2} Jan 2027 11:00 +0000\nSubject: Return\n\nRef: D{n}\nAmount: ${n + 1:,}.00\n\n".encode()
    for n in range(COUNT)
) + separator(14) + batch.as_bytes()
Path("mail").write_bytes(original)
Path("holidays").write_text("2027-01-18\n")
Path("deposits").write_text("reference,amount_cents,presented_at\n" + rows.replace("\n", ",2027-01-11\n"))

# The report fills its pipe, so this mail comes after the mailbox is read and before it's marked.
process = subprocess.Popen(COMMAND, stdout=subprocess.PIPE, stderr=subprocess.PIPE)
process.stdout.read(1)
original += b"\n" + separator(15) + b"Subject: Hello\n\nHello\n"
Path("mail").write_bytes(original)
_, errors = process.communicate()
assert process.returncode == 3 and b"marking failed" in errors, errors
assert Path("mail").read_bytes() == original


def summary(*options):
    return subprocess.run([*COMMAND, *options], check=True, capture_output=True, text=True).stdout.splitlines()[-1]


assert summary() == (
    f"{COUNT // 2} late, 0 maybe late, {COUNT // 2} on time, 0 unmatched, {COUNT} duplicate, "
    "1 to read, 0 handled before."
)
assert summary() == (
    "0 late, 0 maybe late, 0 on time, 0 unmatched, 0 duplicate, "
    f"1 to read, {2 * COUNT} handled before."
)
assert re.sub(rb"(?m)^X-Keywords: return-handled-\w{16}\n", b"", Path("mail").read_bytes()) == original

# Another mail program still finds the same messages, and sees the keyword.
marked = mailbox.mbox("mail")
assert len(marked) == COUNT + 2
assert marked[0]["Subject"] == "Return" and marked[0]["X-Keywords"].startswith("return-handled-")

# One message has as many notices with several fields of each kind, and a row with as many columns.
notices = "".join(
    f"Trace number: 9{n}\nRef: D{n}\nAmount: {n + 1}\nAmount (cents): {100 * n + 100}\n"
    "Reason code: A\nReason: NSF\n"
    for n in range(COUNT)
)
wide = "Ref\tAmount\t" * (COUNT // 2) + "\n" + "".join(f"W{n}\t{n + 1}\t" for n in range(COUNT // 2))
Path("mail").write_bytes(separator(12) + f"Subject: Returns\n\n{notices}\n{wide}\n".encode())
assert summary() == (
    f"0 late, 0 maybe late, {COUNT} on time, 0 unmatched, 0 duplicate, 1 to read, 0 handled before."
)
assert summary() == (
    f"0 late, 0 maybe late, 0 on time, 0 unmatched, 0 duplicate, 1 to read, {COUNT} handled before."
)

# A long list has a bank for each pair of deposits, and a colleague forwards the second of each.
Path("banks").write_text("name,address\n" + "".join(f"B{n},@b{n}.example\n" for n in range(COUNT // 2)))
COMMAND += ["--correspondents", "banks", "--dry-run"]
forward = "From: ann@bank.example\nContent-Type: message/rfc822\n\n"
Path("mail").write_bytes(b"".join(
    separator(12 + n % 2)
    + (forward * (n % 2) + f"From: ops@b{n // 2}.example\nDate: {12 + n % 2} Jan 2027 11:00 +0000\n\n"
       f"Ref: D{n}\nAmount: {n + 1}\n\n").encode()
    for n in range(COUNT)
))
report = subprocess.run(COMMAND, check=True, capture_output=True, text=True).stdout
assert [line.split() for line in report.split("By correspondent\n")[1].splitlines()[1:-2]] == [
    [f"B{n}", "2", f"${4 * n + 3:,}.00", "1", f"${2 * n + 2:,}.00"] for n in range(COUNT // 2)
]

assert summary("--only", "B7") == (
    "1 late, 0 maybe late, 1 on time, 0 unmatched, 0 duplicate, 0 to read, 0 handled before."
)

# One bank repeats all of another's returns. Its duplicates are marked only after those matches.
Path("mail").write_bytes(b"".join(
    separator(12 + bank) + f"From: ops@b{bank}.example\n\nRef: D{n}\nAmount: {n + 1}\n\n".encode()
    for n in range(COUNT // 2)
    for bank in range(2)
))
for name, marks in [("B1", 0), ("B0", COUNT // 2), ("B1", COUNT)]:
    marking = [word for word in COMMAND if word != "--dry-run"]
    subprocess.run([*marking, "--only", name], check=True, capture_output=True)
    assert Path("mail").read_bytes().count(b"X-Keywords: ") == marks

# One message has every notice, from a very long address that isn't listed.
Path("mail").write_bytes(separator(12) + f"From: {'x' * 50_000}@bank.example\n\n{notices}".encode())
assert summary() == (
    f"0 late, 0 maybe late, 0 on time, {COUNT} unmatched, 0 duplicate, 0 to read, 0 handled before."
)
COMMAND += ["--credit", "1=B7"]
assert summary() == (
    f"0 late, 0 maybe late, {COUNT} on time, 0 unmatched, 0 duplicate, 0 to read, 0 handled before."
)

# One message has as many notices under a total, with fields that we don't know.
COMMAND = COMMAND[:6] + ["--dry-run"]
all_on_time = f"0 late, 0 maybe late, {COUNT} on time, 0 unmatched, 0 duplicate, 1 to read, 0 handled before."
paragraphs = "".join(f"Ref: D{n}, Account: 7, Amount: {n + 1}; Payer: Bob\n\n" for n in range(COUNT))
Path("mail").write_bytes(separator(12) + f"\nItems: {COUNT}, total amount: 5\n\n{paragraphs}".encode())
assert summary() == all_on_time

# A very wide table has a note below each row, and as many rows under other headings.
noted = "".join(f"D{n}\t{n + 1}\n  Item ref: D{n}\n" for n in range(COUNT))
paid = "".join(f"Check\tPaid\nP{n}\t$1.00\n" for n in range(COUNT))
Path("mail").write_bytes(separator(12) + ("\nRef\tAmount" + "\tMemo" * COUNT + f"\n{noted}\n{paid}").encode())
assert summary() == all_on_time

# As many messages are added to one with no separators. They're copies unless one came after it.
added = "".join(
    f"Received: by mx;\n 12 Jan 2027 09:00 +0000\n\nRef: D{n}\nAmount: {n + 1}\n" for n in range(COUNT)
)
Path("mail").write_bytes(separator(12) + f"\n{added}".encode())
assert summary() == all_on_time.replace("1 to read", "0 to read")
Path("mail").write_bytes(separator(11) + f"\n{added}".encode())
assert summary() == all_on_time.replace(f"{COUNT} on time", "0 on time")
