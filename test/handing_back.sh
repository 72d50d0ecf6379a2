#!/bin/sh
# A hand-back takes about as long however many groups are parked or queued, and each group that it
# wakes adds little.
set -eu
. "$(dirname "$0")/helpers.sh"

# Takes a `keep`, how many times as long the report may take with it, and a line of that report,
# whatever its spacing.
check() {
  without=$(time_of scenario)
  with=$({ cat scenario; echo "keep $1"; } | time_of -)
  expect_line "$3"
  test "$with" -le $(($2 * without + 2000)) || {
    echo "it took ${with}ms with keep, and ${without}ms without"
    exit 1
  }
}

# Thousands of cores are parked at each burst, and every hand-back wakes one of them.
cat > scenario <<END
cores 8192
duration 20s
group a quota=20s slow=1s
burst a requests=8192 work=1ms every=100ms
END
check 1ms 6 "a 1638400 0 0 2ms 3ms 3ms"

# Thousands of groups leave one core's queue, and none shares a quota with those behind it.
awk 'BEGIN {
  print "cores 1"
  print "duration 20s"
  for (id = 0; id < 8192; id++) {
    print "group g" id " quota=20ms slow=1s"
    print "burst g" id " work=10us every=100ms"
  }
}' > scenario
check 1ms 6 "g8191 20ms per 100ms <1% 0 of 200 0ms 798ms 200 400"

# A group's quota and its parent's are dry by turns, so each hand-back wakes hundreds of groups that
# the other quota parks again.
cat > scenario <<END
cores 2000
duration 10s
group p quota=1600ms
group p/a quota=100ms
group p/b quota=600ms
group p/c quota=1000ms
burst p/a requests=4000 work=10us every=50ms at=1ms
burst p/b requests=4000 work=50us every=50ms
burst p/c requests=2000 work=170us every=50ms
END
check 0ms 10 "p/a 800000 0 0 1.38ms 3.43ms 3.5ms"

# The same with three levels, so that groups move among three waitlists.
cat > scenario <<END
cores 2000
duration 10s
group p quota=1600ms
group p/b quota=600ms
group p/q quota=1100ms
group p/q/a quota=100ms
group p/q/c quota=1000ms
burst p/q/a requests=4000 work=10us every=50ms at=1ms
burst p/b requests=4000 work=50us every=50ms
burst p/q/c requests=2000 work=170us every=50ms
END
check 0ms 10 "p/q/a 800000 0 0 1.68ms 4.45ms 4.52ms"
