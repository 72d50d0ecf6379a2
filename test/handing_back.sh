#!/bin/sh
# A hand-back takes about as long however many groups are parked or queued.
set -eu

# Prints how many milliseconds the report took, on the scenario with one more line.
time_with() {
  start=$(date +%s%N)
  { cat scenario; echo "$1"; } | "$PROGRAM" - > report
  echo $((($(date +%s%N) - start) / 1000000))
}

# Checks the time that `keep` adds, and a line of the report, whatever its spacing.
check() {
  without=$(time_with "")
  with=$(time_with "keep 1ms")
  tr -s ' ' < report | grep -qxF -- " $1" || { echo "expected '$1' in:"; cat report; exit 1; }
  test "$with" -le $((6 * without + 2000)) || {
    echo "it took ${with}ms with keep, and ${without}ms without"
    exit 1
  }
}

# Thousands of cores are parked at each burst, and every hand-back wakes one of them.
cat > scenario <<END
cores 8192
duration 20s
group a quota=20s slow=1s
burst a requests=8192 work=1ms every=100ms
END
check "a 1638400 0 0 2ms 3ms 3ms"

# Thousands of groups leave one core's queue, and none shares a quota with those behind it.
awk 'BEGIN {
  print "cores 1"
  print "duration 20s"
  for (id = 0; id < 8192; id++) {
    print "group g" id " quota=20ms slow=1s"
    print "burst g" id " work=10us every=100ms"
  }
}' > scenario
check "g8191 20ms per 100ms <1% 0 of 200 0ms 798ms 200 400"
