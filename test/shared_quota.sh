#!/bin/sh
# However many slow services share a quota, explaining them takes a few times as long as --csv.
set -eu
. "$(dirname "$0")/helpers.sh"

# Puts a service on each core, inside `p`. The last argument is awk for the options of its burst.
check() {
  awk -v cores="$1" -v duration="$2" 'BEGIN {
    print "cores " cores
    print "duration " duration
    print "group p quota=" cores * 2.5 "ms"
    light = "work=1ms every=100ms"
    for (core = 0; core < cores; core++) {
      print "group p/g" core
      print "burst p/g" core " cores=" core " " ('"$3"')
    }
  }' > scenario
  listing=$(time_of --csv scenario)
  explaining=$(time_of scenario)
  test "$(grep -c '^WHY' report)" -ge $(($1 / 2))
  test "$explaining" -le $((8 * listing + 2000)) || {
    echo "the report took ${explaining}ms and --csv ${listing}ms, for: $*"
    exit 1
  }
}

check 4096 60s 'core % 2 ? light : "work=10s"'
grep -q "and 2,036 more cores" report
check 8192 1s 'light'
grep -q "cores 0-4095 .* 4ms stranded each" report

# Each slowest request waits for its own stretch of refills, and each core strands its own amount.
check 4096 30s 'core % 2 ? "every=100ms work=" 500 + core % 997 "us" \
  : "at=" core * 7919 % 10000 "ms work=" 200 + core % 499 "ms"'

# Neighboring cores strand time in different periods, and only look alike once it's added up.
check 4096 30s 'core < 2048 ? "work=1ms every=200ms at=" core % 2 * 100 "ms" : "work=10s"'

# Light services arrive all through the period, so that few wait for the same refills.
check 4096 30s '"work=" 2 + core % 2 "ms every=" 90 + core % 23 "ms at=" core * 7919 % 100000 "us"'
