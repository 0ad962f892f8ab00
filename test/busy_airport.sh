#!/bin/sh
# Runs the built program on a batch far larger than any airport's: 10,000 drivers and 8,000 requests.
# Every rider then cancels, which has to restore the whole line.
set -eu

scratch=$(mktemp -d)
trap 'rm -rf "$scratch"' EXIT
cd "$scratch"

awk 'function kind(n) {
  if (n % 50 == 0) return "large_accessible"
  if (n % 20 == 1) return "accessible"
  return n % 8 == 2 ? "large" : "standard"
}
BEGIN {
  at = "\"at\":\"2027-01-07T08:00:00Z\""
  for (n = 0; n < 10000; n++)
    printf "{\"type\":\"arrive\",%s,\"driver\":\"d%d\",\"vehicle\":\"%s\"}\n", at, n, kind(n)
  print "{\"type\":\"line\"}"
  for (n = 0; n < 8000; n++)
    printf "{\"type\":\"request\",%s,\"request\":\"r%d\",\"needs\":\"%s\"}\n", at, n, kind(7 * n)
  printf "{\"type\":\"dispatch\",%s}\n", at
  for (n = 7999; n >= 0; n--) printf "{\"type\":\"cancel\",\"request\":\"r%d\"}\n", n
  print "{\"type\":\"line\"}"
}' > events

"$PROGRAM" events > out

# Every rider got a different driver.
[ "$(grep '"type":"offer"' out | sed 's/.*"driver"://' | sort -u | wc -l)" -eq 8000 ]
grep -qF '{"type":"dispatched","unserved":[]}' out
[ "$(head -n 1 out)" = "$(tail -n 1 out)" ]
