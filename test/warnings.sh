#!/bin/sh
# Tries the policy's warnings on real streams: one that's shared with the report, and ones that fail.
set -e
demo="$(dirname "$0")/../demo"
mkdir in
cp "$demo/templates/antrag.fodt" in
echo 'Airal =' > policy.txt
check() { "$PROGRAM" check in --policy policy.txt --characters "$demo/characters"; }

check 2>&1 | cat > both
diff both - <<'END'
antrag.fodt: unchanged

0 converted, 1 unchanged, 0 blocked, 0 failed
refont: policy line 1: no template has text in Airal
END

# A warning that can't be written changes neither the report nor the exit code.
check > report 2> /dev/full
head -n 3 both | diff report -

mkfifo unread
exec 3<> unread 4> unread 3<&-
check > report 2>&4
head -n 3 both | diff report -
