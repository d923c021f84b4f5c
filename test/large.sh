#!/bin/sh
# Sends 30,000 requests and 3,000 cancellations round a ring of 20 districts, on a lossy network,
# while one district is down. Then checks the printed deliveries, with tsort looking for cycles.
set -eu

awk 'BEGIN {
  for (d = 0; d < 20; d++) print "districts d" d
  print "dispatchers ana ben\nloss 10%\nduplicates 5%\nat 0s crash d0"
  for (i = 0; i < 30000; i++) {
    at = "at " int(i / 10) "ms"
    d = i * 7 % 20
    print at, "cover m" i, "from ana to d" d, "d" (d + 1) % 20, "d" (d + 2) % 20
    if (i % 10 == 0) print at, "cancel m" i, "from ben as c" i
  }
  print "at 4s crash ben\nat 5s restart d0"
}' > in

"$PROGRAM" in > out

if grep -E '^ +(waiting|unheard) |^Stopped' out > stuck; then
  echo "the run didn't finish: $(head -3 stuck)"
  exit 1
fi

awk '
  /^d[0-9]+$/ { district = $1; previous = "" }
  $1 == "delivered" {
    name = substr($2, 1, length($2) - 1)
    if (seen[district, name]++) { print district, "repeats", name; exit 1 }
    if ($3 == "cancel" && !((district, $4) in seen)) { print name, "overtook", $4; exit 1 }
    if (previous != "") print previous, name > "edges"
    previous = name
    count++
  }
  END { if (count != 99000) { print "expected 99000 deliveries, but got", count; exit 1 } }
' out

tsort edges > /dev/null

# The printed order has each message once, and agrees with each pair of neighboring deliveries.
sed -n 's/^Overall order: //p' out | tr -d ' ' | tr ',' '\n' > order
awk '
  FILENAME == "order" {
    if ($1 in place) { print "the overall order repeats", $1; exit 1 }
    place[$1] = ++count
    next
  }
  !($1 in place && $2 in place && place[$1] < place[$2]) {
    print "the overall order lacks", $1, "before", $2
    exit 1
  }
  END { if (count != 33000) { print "expected 33000 in the overall order, but got", count; exit 1 } }
' order edges
