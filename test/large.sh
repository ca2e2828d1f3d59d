#!/bin/sh
# Runs long logs through the built program, $PROGRAM. Each takes about a second, so a timeout means
# that some step has become quadratic.
set -eu

# Reads a log from standard input, and checks its row of the first table. Any arguments after the
# row are the program's options.
expect_row() {
  expected=$1
  shift
  timeout 20 "$PROGRAM" "$@" - > out
  row=$(sed -n 2p out | tr -s ' ')
  [ "$row" = "$expected" ] || { echo "expected '$expected', but got '$row'"; exit 1; }
}

# A million lines, in which every batch is interrupted once.
awk 'BEGIN {
  for (b = 1; b <= 200000; b++)
    printf "send %d 0-599/1000\nack %d 400/1000\ndisconnect\nsend %d 400-999/1000\nack %d 1000/1000\n", b, b, b, b
}' | expect_row 'stdin 200000 200000 0 batches unknown all confirmed' --all

# A million lines with each other line end. Their odd length makes some reads stop between CR and LF.
for end in '\r' '\r\n'; do
  awk -v ORS="$end" 'BEGIN {
    for (n = 0; n < 1000000; n++) print "ack 1 5/5"
    print "ack 1 0/6"
  }' | expect_row 'stdin none 1 1 batch unknown batch 1: unfinished' --all
  grep -qF 'last on line 1000001.' out
done

# One batch fails half a million times.
awk 'BEGIN { for (n = 0; n < 500000; n++) print "send 1 0-599/1000\ndisconnect" }' |
  expect_row 'stdin none 1 1 batch unknown batch 1: STUCK' --all

# One batch goes back and forth between two sizes.
awk 'BEGIN { for (n = 0; n < 500000; n++) printf "send 1 0-599/%d\ndisconnect\n", 1000 + n % 2 }' |
  expect_row 'stdin none 1 1 batch unknown batch 1: STUCK' --all

# One batch has a new size for every retry.
awk 'BEGIN {
  for (size = 1000; size < 301000; size++) printf "send 1 0-599/%d\nack 1 400/%d\ndisconnect\n", size, size
}' | expect_row 'stdin none 1 1 batch unknown batch 1: STUCK' --all
grep -qF 'Its size changed 299,999 times, last on line 899998.' out

# One batch grows for every retry, and is always sent whole.
awk 'BEGIN {
  for (size = 1000; size < 501000; size++) printf "send 1 0-%d/%d\ndisconnect\n", size - 1, size
}' | expect_row 'stdin none 1 1 batch unknown batch 1: STUCK' --all

# One batch is confirmed and dropped a quarter of a million times.
awk 'BEGIN {
  for (n = 0; n < 250000; n++) print "send 1 0-999/1000\nack 1 1000/1000\ndisconnect\nack 1 0/1000"
}' | expect_row 'stdin none 1 1 batch unknown batch 1: STUCK' --all

# The server loses everything, and the site uploads it all again.
awk 'BEGIN {
  for (round = 0; round < 2; round++)
    for (b = 1; b <= 150000; b++) printf "ack %d 0/1000\nsend %d 0-999/1000\nack %d 1000/1000\n", b, b, b
}' | expect_row 'stdin 150000 150000 0 batches unknown all confirmed' --all

# The largest numbers that a line may have, until their sum is too large for 64 bits.
awk 'BEGIN {
  print "ack 0 0/0"
  for (n = 0; n < 1000; n++) print "send 72057594037927936 0-72057594037927935/72057594037927936"
}' | expect_row 'stdin 0 72057594037927936 72,057,594,037,927,936 batches unknown batch 72057594037927936: STUCK' --all
grep -qF 'Bytes sent: 72,057,594,037,927,936,000' out

# A million lines, in which the clock is reset on every other one.
awk 'BEGIN {
  for (b = 1; b <= 500000; b++) printf "2027-01-06 ack %d 1/2\n1970-01-01 ack %d 2/2\n", b, b
  print "ack 500001 0/1000000"
}' | expect_row 'stdin 1 500001 none wait about 7 days (check its clock)' --worklist 2027-01-07

# A hundred thousand stuck batches, of which only the last is suspected.
awk 'BEGIN {
  for (b = 1; b <= 100000; b++)
    for (n = 0; n < 4; n++) printf "2027-01-07 send %d 0-4/9\ndisconnect\n", b
  print "ack 0 9/9\nsend 100000 0-4/9\ndisconnect"
}' | expect_row 'stdin 0 1 none look at batch 100000' --worklist 2027-01-07

# Another batch got through half a million failures ago.
awk 'BEGIN {
  for (n = 0; n < 500000; n++) print n == 3 ? "ack 2 5/5" : "2027-01-07 send 1 0-599/1000\ndisconnect"
}' | expect_row 'stdin 0 1 none look at batch 1' --worklist 2027-01-07

# A wait that's too long for 64 bits.
awk 'BEGIN {
  print "2027-01-07 ack 0 1/1"
  for (b = 1; b <= 1000; b++) printf "ack %d 0/72057594037927936\n", b
}' | expect_row 'stdin 0 1 none wait about 504403158265495552000 days' --worklist 2027-01-07

# A million lines, with the start halfway.
awk 'BEGIN {
  for (b = 1; b <= 500000; b++)
    printf "%s send %d 0-9/10\nack %d 10/10\n", b <= 250000 ? "2026-12-31" : "2027-01-01", b, b
}' | expect_row 'stdin 500000 500000 0 batches 2027-01-01 all confirmed' --since 2027-01-01 --all
grep -qF 'Since 2027-01-01, from line 500001.' out
grep -qF 'Bytes sent: 2,500,000 (0 resent). Kept: 2,500,000.' out

# Every batch is carried over the start.
awk 'BEGIN {
  for (b = 1; b <= 200000; b++) printf "send %d 0-599/1000\nack %d 400/1000\ndisconnect\n", b, b
  for (b = 1; b <= 200000; b++) printf "2027-01-01 send %d 400-999/1000\nack %d 1000/1000\n", b, b
}' | expect_row 'stdin 200000 200000 0 batches 2027-01-01 all confirmed' --since 2027-01-01 --all
grep -qF 'Bytes sent: 120,000,000 (40,000,000 resent)' out

# The largest batch number is confirmed before the start, so there's no next one.
printf 'ack 72057594037927936 1/1\n2027-01-01 ack 72057594037927936 1/1\n' |
  expect_row 'stdin 72057594037927936 72057594037927936 0 batches 2027-01-01 all confirmed' --since 2027-01-01 --all
