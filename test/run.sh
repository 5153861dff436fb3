#!/bin/sh
# Tries the built program, $PROGRAM, on what the simulated disk leaves out: links, pipes and modes.
set -eu

mkdir delivery
echo 'The harbor contract goes to Acme Dredging.' > delivery/memo
echo 'The name of my source is private.' > private
ln -s ../private delivery/link
mkfifo delivery/pipe

code=0
UNREAD_DIR=kept "$PROGRAM" add delivery > out 2> err || code=$?
test "$code" = 3
grep -q 'skipped delivery/link' err
grep -q 'skipped delivery/pipe' err
grep -q Acme kept/documents
if grep -q private kept/documents; then exit 1; fi
ls -ld kept | grep -q '^drwx------'
