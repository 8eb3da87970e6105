#!/bin/sh
# Runs the built program, $PROGRAM, on the files in example/. It starts in an empty folder.
set -eu

example=$(dirname "$0")/../example
cp "$example"/* .
chmod 600 notices.mbox
"$PROGRAM" notices.mbox deposits.csv holidays.txt --zone America/New_York > out
diff report.txt out

# Marking added five lines, and changed nothing else, not even who may read the file.
test "$(grep -c '^X-Keywords: return-' notices.mbox)" = 5
grep -v '^X-Keywords: return-' notices.mbox | cmp - "$example/notices.mbox"
test "$(ls -l notices.mbox | cut -c 1-10)" = -rw-------

"$PROGRAM" notices.mbox deposits.csv holidays.txt --zone America/New_York > out
grep -q '^0 late, .* 5 handled before' out
