#!/bin/sh
# Sends 10,000 requests, each with a cancellation and an unrelated call to east. West answers about
# the requests alone, and then goes down. North has the fastest clock, so east proposes less for
# every cancellation than its request ends up with. It has to deliver all of the unrelated calls and
# the first request, and queue each other request just ahead of its cancellation.
set -eu

awk 'BEGIN {
  print "districts north east west\ndispatchers ana ben\ndelay 10ms\nat 0s cut ben west"
  for (i = 0; i < 30000; i++) print "at 0s cover local" i, "from ana to north"
  for (i = 0; i < 10000; i++) {
    print "at 1s cover m" i, "from ana to north east west"
    print "at 1s cancel m" i, "from ben as c" i, "to east west"
    print "at 1s cover call" i, "from ana to east"
  }
  print "at 1012ms crash west\nat 2s crash east\nat 3s restart east"
}' > in

awk 'BEGIN {
  for (i = 0; i < 10000; i++) print "delivered call" i ":"
  for (i = 0; i < 10000; i++) print (i == 0 ? "delivered" : "waiting"), "m" i ":\nwaiting c" i ":"
}' > expected

"$PROGRAM" in --until 4s > out

awk '/^[a-z]/ { district = $1 } /^  / && district == "east" { print $1, $2 }' out > rows
cmp expected rows
