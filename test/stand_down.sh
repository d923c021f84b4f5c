#!/bin/sh
# Stands down east and west from 10,000 requests while north is down, on a lossy network, with
# 10,000 more cancellations of the first at east alone. North comes back with the fastest clock, so
# most cancellations have a lower final timestamp than their request.
set -eu

awk 'BEGIN {
  print "districts north east west\ndispatchers ana ben\nloss 10%\nduplicates 5%"
  for (i = 0; i < 30000; i++) print "at 0s cover local" i, "from ana to north"
  print "at 10s crash north"
  for (i = 0; i < 10000; i++) {
    at = "at " 10000 + int(i / 10) "ms"
    print at, "cover m" i, "from ana to north east west"
    print at, "cancel m" i, "from ben as c" i, "to west east"
    print at, "cancel m0 from ben as again" i, "to east"
  }
  print "at 13s restart north"
}' > in

"$PROGRAM" in > out

awk '
  function refuse(why) { print why; failed = 1; exit 1 }
  /^(north|east|west)$/ { district = $1 }
  /^Stopped/ || /^  / && $1 != "delivered" { refuse("the run did not finish: " $0) }
  $1 == "delivered" {
    count[district]++
    final[district, substr($2, 1, length($2) - 1)] = $(NF - 2)
    if ($3 != "cancel") next
    if (!((district, $4) in final)) refuse($2 " overtook " $4 " at " district)
    if ($(NF - 2) < final[district, $4]) lower++
  }
  END {
    if (failed) exit 1
    counts = count["north"] " " count["east"] " " count["west"]
    if (counts != "40000 30000 20000") refuse("the districts delivered " counts)
    if (lower <= 15000) refuse("only " lower " cancellations had the lower final timestamp")
  }
' out
