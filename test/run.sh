#!/bin/sh
# Runs the built program, $PROGRAM, on the files in example/. It starts in an empty folder.
set -eu

cp "$(dirname "$0")"/../example/* .
"$PROGRAM" notices.mbox deposits.csv holidays.txt --zone America/New_York > out
diff report.txt out
