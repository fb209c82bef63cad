#!/bin/sh
# Runs the built demo on input that it shouldn't read all of, on long logs, and on a real disk.
set -eu

folder=$(mktemp -d)
trap 'rm -rf "$folder"' EXIT
stet build demo/main.stet -o "$folder/demo"
cd "$folder"

# This pipe repeats 04 07 without end.
yes "$(printf '\004')" | tr '\n' '\007' | timeout 60 ./demo pick - 1:3 > picked.txt
diff - picked.txt <<'END'
1:3: field 1 is 7
1:3: field 1 is 7
1:3: field 1 is 7
stopped early: the rest is unchecked
END

# Zeros without end follow this message, a second later.
{ printf '\004\007\000'; sleep 1; cat /dev/zero; } | timeout 60 ./demo pick - 1 > picked.txt
diff - picked.txt <<'END'
1: field 1 is 7
skipped 0 of 3 bytes
more bytes follow the message
END

# Each of 50 batches is a counted field 2 of 1,000,002 bytes: an id, and then integers.
{ printf '\012\317\102\102\004\001'; yes "$(printf '\010')" | head -c 1000000; } > batch.bin
{ for _ in $(seq 50); do cat batch.bin; done; printf '\000'; } > batches.bin
./demo pick batches.bin 2.1:1 > picked.txt
test "$(grep -c '^2.1:1: field 1 is 1$' picked.txt)" = 50

# It reads at most one chunk of 64 KB for each.
skipped=$(tr -d , < picked.txt | sed -n 's/^skipped \([0-9]*\) of 50000301 bytes$/\1/p')
test "$skipped" -ge $((50 * (1000002 - 65536)))

# This log is a million copies of 04 07 00, so the chunks end at every place in a message.
yes "$(printf '\004\007')" | head -c 3000000 | tr '\n' '\000' > log.bin
seq 1000000 | awk '{ print "1:1: field 1 is 7\nmessage " $1 " ends at byte " 3 * $1 }' > expected.txt
./demo each log.bin 1:1 > picked.txt
cmp expected.txt picked.txt
cat log.bin | ./demo each - 1:1 > picked.txt
cmp expected.txt picked.txt

# With no file allowed past 100,000 bytes, a sample that's too large leaves the folder as it was.
mkdir samples
cd samples
sample_within_limit() { (ulimit -f 195; exec ../demo sample "$@") 2> ../error.txt; }

printf precious > mine.bin
for name in mine.bin new.bin; do
  code=0
  sample_within_limit "$name" 1000000 || code=$?
  test "$code" = 1
  test "$(cat ../error.txt)" = "error: \"$name\": it's too large"
  test "$(ls -A)" = mine.bin
  printf precious | cmp - mine.bin
done

sample_within_limit mine.bin 1000
test "$(../demo pick mine.bin 3.1 | head -n 1)" = "3.1: field 1 is 86400"

# The video is a hole.
../demo sample mine.bin 100000000000
test "$(wc -c < mine.bin)" -eq 100000000051
test "$(du -k mine.bin | cut -f 1)" -lt 1000

# A link is followed and kept, a file keeps its mode, and a device is written in place.
chmod 640 mine.bin
ln -s mine.bin link.bin
../demo sample link.bin 1000
test -L link.bin
test "$(wc -c < mine.bin)" -eq 1043
test "$(ls -l mine.bin | cut -c 1-10)" = -rw-r-----
../demo sample /dev/null 1000
