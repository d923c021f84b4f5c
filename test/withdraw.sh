#!/bin/sh
# Sticks 20,000 requests and 2,000 cancellations behind a district that stays down, with 20,000
# more requests behind those, on a lossy network. Then withdraws the stuck ones, last first.
set -eu

awk 'BEGIN {
  print "districts north east west\ndispatchers ana ben\nloss 10%\nduplicates 5%\nat 0s crash west"
  for (i = 0; i < 20000; i++) {
    at = "at " int(i / 10) "ms"
    print at, "cover stuck" i, "from ana to north east west"
    print at, "cover free" i, "from ben to north east"
    if (i % 10 == 0) print at, "cancel stuck" i, "from ben as c" i
  }
  for (i = 19999; i >= 0; i--) print "at 2100ms withdraw stuck" i, "from ana"
}' > in

"$PROGRAM" in --until 15s > out

expect_count() {
  count=$(grep -cE -- "$2" out || true)
  [ "$count" = "$1" ] || { echo "expected $1 lines like '$2', but got $count"; exit 1; }
}

expect_count 40000 '^  delivered  free'
expect_count 44000 '^  withdrawn  (stuck|c)'
expect_count 22000 '^  unheard  (stuck|c)'
expect_count 106000 '^  '
expect_count 1 '^Stopped at 15s, with 0 messages waiting\.$'
