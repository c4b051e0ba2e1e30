#!/bin/sh
# Tries the built program, $PROGRAM, on a real disk. It runs in an empty folder.
set -eu

expect_equal() {
  [ "$1" = "$2" ] || { echo "expected '$2', but got '$1'"; exit 1; }
}

disk_bytes() { echo $(($(stat -c '%b * %B' "$1"))); }

# Checks that the log is zeros up to this offset, and the original from there on.
expect_trimmed() {
  expect_equal "$(cat logs/.logtrim/chat/start)" "$1"
  cmp -n "$1" logs/chat /dev/zero
  cmp -i "$1" logs/chat original
}

# Trims the log to this offset, and checks that the report and the dry run's estimate agree with the disk.
trim_to() {
  before=$(disk_bytes logs/chat)
  "$PROGRAM" logs trim chat --keep 30d --dry-run > estimate
  "$PROGRAM" logs trim chat --keep 30d > report
  expect_trimmed "$1"
  freed=$((before - $(disk_bytes logs/chat)))
  [ "$freed" -gt 0 ]
  expect_equal "$(head -n 1 report | cut -d ' ' -f 1-4)" "chat: freed $freed bytes"
  expect_equal "$(head -n 1 estimate | cut -d ' ' -f 1-6)" "chat: would free about $freed bytes"
}

# Each record has 50 bytes. The first 20,000 have expired, and so have the last 1,000.
mkdir logs
{
  seq -f '{"time":"2020-01-01T00:00:00Z","id":"%010g"}' 20000
  seq -f '{"time":"2999-01-01T00:00:00Z","id":"%010g"}' 1
  seq -f '{"time":"2020-01-01T00:00:00Z","id":"%010g"}' 1000
} > original
cat original > logs/chat
sync logs/chat

expect_equal "$("$PROGRAM" logs register chat ann)" 0
"$PROGRAM" logs save chat ann 500025
trim_to 500000
"$PROGRAM" logs save chat ann 1050050
trim_to 1000000

# A copy that has filled in the hole, or has the erased records again, gets the hole back.
cp --sparse=never logs/chat filled
for copy in filled original; do
  cat "$copy" > logs/chat
  sync logs/chat
  trim_to 1000000
done

# A log that has been replaced has records that ann hasn't read, so the old offsets don't apply to it.
# It may get another inode number, the same one again, or keep the one that it has.
tr 0 9 < original | sed 's/"time":"[^"]*"/"time":"2020-01-01T00:00:00Z"/' > others
for make_way in 'mv logs/chat moved' 'rm logs/chat' true; do
  rm -r logs/.logtrim
  cat original > logs/chat
  sync logs/chat
  "$PROGRAM" logs register chat ann > report
  "$PROGRAM" logs save chat ann 25000
  trim_to 25000

  $make_way
  cat others > logs/chat
  code=0
  "$PROGRAM" logs trim chat --keep 30d 2> error || code=$?
  expect_equal "$code" 1
  grep -q 'seems to have been replaced' error || { cat error; exit 1; }
  cmp logs/chat others
done

# A copy of the whole folder, as on a new disk, goes on from where the old one was.
cat original > logs/chat
trim_to 25000
mv logs old_logs
cp -a old_logs logs
sync logs/chat
"$PROGRAM" logs save chat ann 500000
trim_to 500000

# A log that has a hole and no registry begins where the hole ends, even if that's too long to read.
mkdir restored
truncate -s 1000000000025 restored/chat
cat original >> restored/chat
expect_equal "$("$PROGRAM" restored start chat)" 1000000000025
expect_equal "$("$PROGRAM" restored register chat ann)" 1000000000025
"$PROGRAM" restored save chat ann 1000000500025
"$PROGRAM" restored trim chat --keep 30d > report
expect_equal "$("$PROGRAM" restored start chat)" 1000000500025
cmp -i 1000000500025:500000 restored/chat original
rm -r restored

# Another name for the log has none of its readers, so it can't be used to get around them.
expect_refusal() {
  code=0
  "$PROGRAM" logs trim "$1" --keep 1s --allow-no-readers 2> error || code=$?
  expect_equal "$code" 1
  grep -q "$2" error || { cat error; exit 1; }
  cmp logs/chat original
}

rm -r logs/.logtrim
cat original > logs/chat
ln -s chat logs/soft
expect_refusal soft 'link'
ln logs/chat logs/hard
expect_refusal hard 'another hard link'
mkfifo logs/pipe
expect_refusal pipe "it's a pipe"

# A file in the registry that's larger than memory is just a damaged one, and the next log is trimmed.
mkdir several
for damaged in readers/ann start fingerprint; do
  rm -rf several/.logtrim
  cat original > several/first
  cat original > several/second
  "$PROGRAM" several register first ann > report
  truncate -s 1T "several/.logtrim/first/$damaged"
  code=0
  "$PROGRAM" several trim first second --keep 30d --allow-no-readers > report 2> error || code=$?
  expect_equal "$code" 1
  grep -q "$damaged\" doesn't hold" error || { cat error; exit 1; }
  cmp several/first original
  expect_equal "$("$PROGRAM" several start second)" 1000000
done
rm -r several

# A mistyped folder is reported, and isn't created.
code=0
"$PROGRAM" logz/a/b trim chat --keep 30d --dry-run 2> error || code=$?
expect_equal "$code" 1
[ ! -e logz ] || { echo "logz was created"; exit 1; }
expect_equal "$(cat error)" 'logtrim: "logz/a/b": no such file or folder'

# The C finds the log however the folder is spelled.
rm logs/hard
odd=$(printf 'not UTF-8: \377\n"\\ %0200d' 0)
ln -s logs "$odd"
for folder in logs/ ./logs/./ logs/../logs "$PWD/logs" "$odd" "$odd/../$odd/../$odd"; do
  cat original > logs/chat
  "$PROGRAM" "$folder" trim chat --keep 30d --allow-no-readers > report
  expect_trimmed 1000000
done
