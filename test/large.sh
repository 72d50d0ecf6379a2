#!/bin/sh
# Runs the built program on a busy machine, and at the ends of every range.
set -eu
. "$(dirname "$0")/helpers.sh"

# 100 services in 10 teams, on 256 cores, get 1.5 million requests.
{
  echo "cores 256"
  echo "duration 30s"
  for team in 0 1 2 3 4 5 6 7 8 9; do
    echo "group t$team quota=1500ms"
    for service in 0 1 2 3 4 5 6 7 8 9; do
      echo "group t$team/s$service quota=$((150 + service * 30))ms"
      echo "burst t$team/s$service requests=60 work=$((2000 + team * 311))us every=120ms" \
        "at=$((team * 7 + service * 5))ms cores=$((service * 20))-$((service * 20 + 63))"
    done
  done
} > busy

# The report and the list agree on one team's use, and on how many requests there were.
"$PROGRAM" --what-if busy > report
"$PROGRAM" --csv busy > list
test "$(wc -l < list)" -eq 1500001
listed=$(awk -F, '/^t9\// { sum += $5 } END { printf "%.6f", sum / 1e6 }' list)
reported=$(sed -n '/^ACCOUNTS/,$p' report | awk '$1 == "t9" { printf "%.6f", $3 + 0 }')
test "$listed" = "$reported"

# The most cores, all busy for the longest run.
"$PROGRAM" --what-if - > report <<END
cores 8192
duration 1000000s
slice 1000000s
turn 1000000s
group free
group capped quota=1000000s period=1000000s
burst capped requests=2 work=1000000s cores=0-1
burst free requests=16384 work=1000000s
END
expect_line "free 16384 8193 16384 1000000s 1000000s 1000000s"
expect_line "capped 1000000s 1000000s 0ms 0ms"

# The shortest turn with the longest grace, so that one request keeps each core for the whole run.
"$PROGRAM" --what-if - > report <<END
cores 8192
duration 1000000s
turn 1us
grace 1000000s
group first
group second
burst first requests=8192 work=1000000s
burst second requests=8192 work=1us
END
expect_line "first 8192 0 8192 1000000s 1000000s 1000000s"
expect_line "second 8192 8192 8192 1000000s 1000000s 1000000s"

# The most cores, with a slow service on each.
awk 'BEGIN {
  print "cores 8192"
  print "duration 1s"
  for (core = 0; core < 8192; core++) {
    print "group g" core " quota=20ms"
    print "burst g" core " work=25ms every=500ms cores=" core
  }
}' | "$PROGRAM" - > report
expect_line "g8191 2 0 2 105ms 105ms 105ms"

# The largest quota in the shortest period, whose totals don't fit in 64 bits.
"$PROGRAM" - > report <<END
cores 2
duration 10s
slice 1000000s
group huge quota=1000000s period=1us
burst huge requests=2 work=10s
END
expect_line "huge 10000000000000s 10s 999999.999999s 9999998999990.000001s"

# The same, with a core that hands nearly all of it back in each period.
"$PROGRAM" - > report <<END
cores 1
duration 20s
slice 1000000s
keep 0s
group huge quota=1000000s period=2us
burst huge work=1us every=2us
END
expect_line "huge 1000000s per 0.002ms <1% 0 of 10000000 0ms 9999999999990s 10000000 20000000"

# The most requests are started, and one more is refused. The list is cut off at its first request.
printf 'cores 1\nduration 200ms\ngroup a\nburst a requests=1000000000 work=1ms\n' > most
test "$("$PROGRAM" --csv most 2> error | sed -n '2{p;q;}')" = "a,0,0,1000,1000,0,0,0,true"
echo "burst a work=1ms" >> most
code=0
"$PROGRAM" most > report 2> error || code=$?
test "$code" -eq 1
test ! -s report
grep -q "line 5: .* 1000000000 " error

# Output that can't be written isn't reported as success.
if [ -w /dev/full ]; then
  code=0
  "$PROGRAM" --csv busy > /dev/full 2> error || code=$?
  test "$code" -eq 3
fi
