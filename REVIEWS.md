# Reviews

## 2027-01-07, at 8f7ca9f

### What was tried
- 10,000 random scenarios, with nested quotas, mixed periods, `keep` and `grace`, against a new
  model written from README.md and NOTES.md. Every CSV line, REQUESTS, ACCOUNTS, the counts and
  times in QUOTAS, and the `--what-if` latencies for smaller slices and no quotas agreed.
- 2,500 scenarios that README.md says can't starve, with long turns, `grace` and `keep`. Every group
  ran on each of its cores.
- Odd times, counts, names and core ranges, repeated settings, CRLF, tabs, control characters, an
  empty file, a folder, and the report piped back in. Each was read rightly or refused.
- 100 million requests at once, a run of 1000000s, 1,000 nested quotas and 200,000 `burst` lines.
  Each took under 10 seconds. Thousands of services under one quota found bug 1.

### Bugs
**1. The report takes minutes and gigabytes when many slow services share a quota that strands
time.** The input has a service on each core, half of them busy and half light:

    awk -v n=4096 'BEGIN {
      print "cores " n; print "duration 60s"; print "group p quota=" n * 2.5 "ms"
      for (i = 0; i < n; i++) {
        print "group p/g" i
        print "burst p/g" i " cores=" i (i % 2 ? " work=1ms every=100ms" : " work=10s")
      }
    }' | tmp/main - > /dev/null

It should take a few seconds. README.md gives about 10 s for 13 million requests, and about 1.1 GB
for a slow service on each of 8192 cores, each with a quota. Here there's one quota. The program
took:

| n | Requests | `--csv` | The report |
|-|-|-|-|
| 1024 | 0.3 million | 0.1 s | 5 s, 45 MB |
| 2048 | 0.6 million | 0.3 s | 25 s, 164 MB |
| 4096 | 1.2 million | 0.7 s | 90 s, 616 MB |
| 8192 | 2.5 million | 1.7 s | 502 s beside other work, 2.4 GB. Alone, it was stopped at 200 s |

With `slow=60s` on every service, the report for 8192 takes 2.6 s and 47 MB. A short run shows the
memory too: with n=8192, `duration 1s` and every burst `work=1ms every=100ms`, 81,920 requests take
3.1 GB.

**2. Minor: the report says that time expired, while its own ACCOUNTS says that it's still held.**
It happens when a run ends just as a dry period does.

    cores 2
    duration 100ms
    group a quota=5ms
    burst a requests=2 work=1ms

The explanation says "80% was stranded in slices that expired unused" and "4ms expired unused on
other cores". ACCOUNTS says 4ms held and 0ms expired. The two should agree, since SPEC.md makes held
and expired time separate and exact. NOTES.md says that nothing is refilled as the run ends, so the
4ms is stranded, but hasn't expired.

### Known gaps, for the owner to decide
README.md or NOTES.md names each of these. Each was tried, and could hurt a user.

- **Grace stops at a dry quota,** though the ticket says "without a break". That can hit a group
  that's far below its limit. Here the first request has 0.5ms left at the refill, loses the pool to
  the other core, and takes 102ms. The group uses 3ms in all.

      cores 2
      duration 1s
      grace 1ms
      group a quota=5ms
      burst a work=2ms at=98.5ms cores=0
      burst a work=1ms at=99ms cores=1

- **A group can starve beside a sibling.** With one core, `turn 10ms`, `group pod quota=5ms
  period=10ms`, and bursts of 60s for `hog`, 60s for `pod/b` and 1ms for `pod/a`, in that order,
  `pod/a` never runs in 60s. `pod/b` runs for 30s.
- **A group can starve between two periods.** With two cores, `pod` at 5ms per 101ms and `pod/a` at
  5ms per 100ms, and `pod/a` getting 1us every 500us on core 1, its request of 1ms that reaches
  core 0 at 1ms takes 10.1s. Average use is 4%.
- **An unfinished request can hide a stall.** With `duration 20ms`, `quota=1ms` and one request of
  1s, the request is throttled for 19ms, but isn't slow and gets no explanation. Its `--what-if`
  cell is the same with no quotas.

### What's called proved
In a scratch copy, all 293 claims were still proved with these three slips made together. README.md
now says that these parts are only tested.

- `Kernel.choose` sets the turn's count back to 0 before each run, so that a group can keep a core
  for longer than `turn` and `grace`.
- `Kernel.end_run` reports each request as ending when the whole run does.
- `Kernel.deal` gives each request 1us of work, whatever its burst says.
