# Reviews

## 2027-01-07, at 8f7ca9f

### What was tried
- 10,000 random scenarios, with nested quotas, mixed periods, `keep` and `grace`, against a new
  model written from README.md and NOTES.md. Every CSV line, REQUESTS, ACCOUNTS, the counts and
  times in QUOTAS, and the `--what-if` latencies for smaller slices and no quotas agreed.
- 2,500 scenarios that README.md says can't starve, with long turns, `grace` and `keep`. Every group
  ran on each of its cores.
- Odd times, counts, names and core ranges, repeated settings, CRLF, tabs, control characters, an
  empty file, a folder, and the report piped back in. Each was read rightly or refused.
- 100 million requests at once, a run of 1000000s, 1,000 nested quotas and 200,000 `burst` lines.
  Each took under 10 seconds. Thousands of services under one quota found bug 1.

### Bugs
**1. The report takes minutes and gigabytes when many slow services share a quota that strands
time.** The input has a service on each core, half of them busy and half light:

    awk -v n=4096 'BEGIN {
      print "cores " n; print "duration 60s"; print "group p quota=" n * 2.5 "ms"
      for (i = 0; i < n; i++) {
        print "group p/g" i
        print "burst p/g" i " cores=" i (i % 2 ? " work=1ms every=100ms" : " work=10s")
      }
    }' | tmp/main - > /dev/null

It should take a few seconds. README.md gives about 10 s for 13 million requests, and about 1.1 GB
for a slow service on each of 8192 cores, each with a quota. Here there's one quota. The program
took:

| n | Requests | `--csv` | The report |
|-|-|-|-|
| 1024 | 0.3 million | 0.1 s | 5 s, 45 MB |
| 2048 | 0.6 million | 0.3 s | 25 s, 164 MB |
| 4096 | 1.2 million | 0.7 s | 90 s, 616 MB |
| 8192 | 2.5 million | 1.7 s | 502 s beside other work, 2.4 GB. Alone, it was stopped at 200 s |

With `slow=60s` on every service, the report for 8192 takes 2.6 s and 47 MB. A short run shows the
memory too: with n=8192, `duration 1s` and every burst `work=1ms every=100ms`, 81,920 requests take
3.1 GB.

**2. Minor: the report says that time expired, while its own ACCOUNTS says that it's still held.**
It happens when a run ends just as a dry period does.

    cores 2
    duration 100ms
    group a quota=5ms
    burst a requests=2 work=1ms

The explanation says "80% was stranded in slices that expired unused" and "4ms expired unused on
other cores". ACCOUNTS says 4ms held and 0ms expired. The two should agree, since SPEC.md makes held
and expired time separate and exact. NOTES.md says that nothing is refilled as the run ends, so the
4ms is stranded, but hasn't expired.

### Known gaps, for the owner to decide
README.md or NOTES.md names each of these. Each was tried, and could hurt a user.

- **Grace stops at a dry quota,** though the ticket says "without a break". That can hit a group
  that's far below its limit. Here the first request has 0.5ms left at the refill, loses the pool to
  the other core, and takes 102ms. The group uses 3ms in all.

      cores 2
      duration 1s
      grace 1ms
      group a quota=5ms
      burst a work=2ms at=98.5ms cores=0
      burst a work=1ms at=99ms cores=1

- **A group can starve beside a sibling.** With one core, `turn 10ms`, `group pod quota=5ms
  period=10ms`, and bursts of 60s for `hog`, 60s for `pod/b` and 1ms for `pod/a`, in that order,
  `pod/a` never runs in 60s. `pod/b` runs for 30s.
- **A group can starve between two periods.** With two cores, `pod` at 5ms per 101ms and `pod/a` at
  5ms per 100ms, and `pod/a` getting 1us every 500us on core 1, its request of 1ms that reaches
  core 0 at 1ms takes 10.1s. Average use is 4%.
- **An unfinished request can hide a stall.** With `duration 20ms`, `quota=1ms` and one request of
  1s, the request is throttled for 19ms, but isn't slow and gets no explanation. Its `--what-if`
  cell is the same with no quotas.

### What's called proved
In a scratch copy, all 293 claims were still proved with these three slips made together. README.md
now says that these parts are only tested.

- `Kernel.choose` sets the turn's count back to 0 before each run, so that a group can keep a core
  for longer than `turn` and `grace`.
- `Kernel.end_run` reports each request as ending when the whole run does.
- `Kernel.deal` gives each request 1us of work, whatever its burst says.

## 2027-01-07, second review, at 6ac2a93
The code hasn't changed since the review above, so its two bugs still stand.

### What was tried
- Every sentence and picture under WHY, in 6,000 random scenarios of up to 30 cores, against a new
  model of the scheduler. All 9,317 explanations agreed. Every `--what-if` cell, including
  `keep 1ms` and pool trips, agreed with a separate run of the changed scenario.
- Wrong and repeated options, links, pipes, closed and full streams, UTF-16, a scenario given twice,
  and examples/shop.txt cut short at every byte. Each was read or refused, and none panicked.
- How fast a group gets on, where README.md says that it can't starve. That found bug 1.
- The time for 100,000 slow services, 1,000 services on each of 1024 cores, long backlogs and long
  runs. A search of some thousands of nested scenarios with `keep` found bug 2.

### Bugs
**1. A group all but starves on a busy core when its quota is just over a whole number of slices.**
There's one quota, and one group under it.

    cores 2
    duration 600s
    group a quota=5.01ms
    group x
    group y
    group z
    burst a work=600s cores=0
    burst x work=600s cores=1
    burst y work=600s cores=1
    burst z work=600s cores=1
    burst a work=5ms cores=1

The last request should end within a few periods, as it does with `quota=5ms`. README.md and rule 8
of NOTES.md say that here "no group starves on a core, however long that core's queue is", and
README.md counts a wait of 10.1s as starving. But core 0 gets the whole slice in every period, and
core 1 only the remainder, so a little more quota makes the request far slower:

| `quota` | 5ms | 5.001ms | 5.01ms | 5.1ms | 6ms | 10ms |
|-|-|-|-|-|-|-|
| The request takes | 122ms | 499.9s | 49.9s | 4.9s | 407ms | 23ms |

It's the same with `keep 1ms`, with ten busy groups on core 1, and with `quota=20.01ms` where `a` is
busy on four other cores. With only `x` and `y`, it takes 314ms. The group does run in each period,
for as little as 1us, and no finer rule in NOTES.md was seen to be broken. So the owner may prefer
to narrow the promise.

**2. With `keep 0ms`, a healthy machine with nested quotas can take minutes to report on.** No
period here is dry, no request is slow, and the longest takes 3.68ms.

    cores 2000
    duration 60s
    keep 0ms
    group p quota=1600ms
    group p/a quota=100ms
    group p/b quota=600ms
    group p/c quota=1000ms
    burst p/a requests=4000 work=10us every=50ms at=1ms
    burst p/b requests=4000 work=50us every=50ms
    burst p/c requests=2000 work=170us every=50ms

It should take seconds. For about as many requests (12 million), README.md gives 10 s, or 2.5 times
that with `keep 1ms`, and says that "hand-backs stay quick when thousands of groups are parked".
The report took 3.2 s without `keep`, 7.5 s with `keep 1ms`, and 48 s with `keep 0ms`. `--csv` also
took 48 s. With four times the cores, quotas and requests, the report took 228 s, against 20 s
without `keep`.

### Gaps, for the owner to decide
- **Average use can halve when a run is 1ms longer.** README.md names this. With one core,
  `group a quota=20ms` and `burst a work=1s`, the explanation says "used 100% of its limit on
  average" for `duration 100ms`, and 53% for `duration 101ms`, with no warning. So a group that's
  simply over its limit looks like one that stalls while below it.
- **A parent that's just as dry looks as if it has room.** NOTES.md puts a stall down to the
  innermost quota. With `pod` and `pod/a` both at `quota=20ms`, and one request of 50ms in a run of
  1s, `pod` has 0 of 10 dry periods and isn't in the explanation. But raising `pod/a` to 200ms
  leaves the request at 210ms.
- **A waiting request takes about 100 bytes, even with `--csv`.** README.md gives only the 8 bytes
  for one that has ended. With `cores 64`, `duration 100s`, `group a quota=5ms` and
  `burst a work=1ms every=10us`, 10 million requests take 1.0 GB, or 1.1 GB for the report.
- **A long run is slow however few its requests.** README.md gives times only by requests. With
  `cores 64`, `duration 86400s`, no quotas and one request of 86400s on each core, the report takes
  144 s.
