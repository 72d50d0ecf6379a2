#!/bin/sh
# Cores that no request reaches change nothing in the report, and add little to its time.
set -eu
. "$(dirname "$0")/helpers.sh"

# Prints how many milliseconds the report took. In every period, each of 64 services runs, strands
# a slice and is throttled.
time_on() {
  {
    echo "cores $1"
    echo "duration 20s"
    for id in $(seq 0 63); do
      echo "group g$id quota=100us period=1ms slow=0s"
      echo "burst g$id requests=2 work=10us every=1ms cores=$((id * 2))-$((id * 2 + 1))"
    done
  } > scenario
  time_of scenario
  mv report "report$1"
}

few=$(time_on 128)
many=$(time_on 8192)
test "$(sed 1d report128)" = "$(sed 1d report8192)"
test "$many" -le $((3 * few + 1000)) || {
  echo "it took ${many}ms on 8192 cores, and ${few}ms on 128"
  exit 1
}
