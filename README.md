# explain-quota

A service can freeze for most of a tenth of a second, again and again, while its average use of the
processor is far below its limit. This command shows its operators why. You describe your cores,
your quotas and your bursts of requests, and it simulates a kernel that enforces those quotas. Its
report says which requests were slow, which quota held them up, and where the time went.

## Why a service stalls
A service runs in a **group**, and groups can be nested. A group's **quota** is the processor time
that it may use in each **period**, added up over all cores. That time waits in the group's
**pool**. Each period, the pool is refilled to the quota, and what was left expires.

A core doesn't go to the pool for every task. It borrows a **slice** of time, and spends that. To
run a task, it needs a slice from the task's group and from each ancestor that has a quota. If it
lacks one and that pool is empty, the quota is **dry** on that core. The group is then
**throttled**, which means that it's **parked** on that core until the refill. Other cores can still
finish the slices that they hold.

So a burst of short requests can spread a whole quota over many cores, each of which uses little of
its slice. The rest is **stranded**: it sits unused on those cores, while a request on another core
waits for the refill.

## Getting a report
The scenario in [examples/api.txt](examples/api.txt) sends five requests of 1ms to a group that may
use 20ms in every 100ms:

    cores 5
    duration 200ms
    group api quota=20ms
    burst api requests=5 work=1ms

Build the command and run it, from the top of this project:

    stet build -o tmp/explain-quota
    tmp/explain-quota examples/api.txt

It prints this report:

    5 cores for 200ms, with slices of 5ms

    QUOTAS
      group           limit  average use  dry periods  stranded  charges  pool trips
      api    20ms per 100ms          13%       1 of 2      16ms        5           5

    REQUESTS
      group  requests  unfinished  slow  p50    p99    max
      api           5           0     1  1ms  101ms  101ms

    WHY api WAS SLOW
      1 of 5 requests took more than 50ms. That time was 1% running, 99% throttled
      and 0% queued for a core. Throttling held up 1, of which 1 waited for a refill
      while slices were stranded on other cores.
      api used 13% of its limit on average, and ran dry in 1 of 2 periods. When it
      did, it used 20% of the period's 20ms, and 80% was stranded in slices that
      went unused.

      The slowest reached core 4 at 0ms and took 101ms: 1ms running, 100ms throttled
      by api and 0ms queued. While it was parked, 16ms went unused on other cores.

                      0ms                                        101ms
      cores 0-3       #...............................................  4ms stranded each
      core 4          xxxxxxxxxxxxxxxxxxxxxxxxxxxxxxxxxxxxxxxxxxxxxxx+  <- the request
                      # running   x throttled   + both   . neither

    ACCOUNTS
      group  granted  = used  + held  + expired
      api       40ms     5ms    19ms       16ms

The first four cores each borrowed a slice of 5ms, which emptied the pool, and each used only 1ms.
The fifth request had to wait 100ms for the refill, though the group used just 13% of its limit.

There are two options, which can't be used together:

- `--what-if` adds a table that compares other settings. It runs the same requests again with one
  thing changed: with `keep 1ms`, if there's no `keep` and the slice is over 1ms, then with a fifth
  of the slice, and then with no quotas. Each run has the same `grace`. Those settings are described
  under [Writing a scenario](#writing-a-scenario).
- `--csv` prints one line for each request, in place of the report.

[examples/shop.txt](examples/shop.txt) is a larger scenario, with nested groups. Its report with
`--what-if` is in [examples/shop.report](examples/shop.report).

The command exits with 1 for a mistake in the scenario, with 2 for a wrong option or a file that
can't be read, and with 3 if output was lost.

## Reading the report
**QUOTAS** has a row for each group that has a quota.
- **Average use** is the time used divided by the time granted, as ACCOUNTS gives them. A last
  period that's cut short counts with its whole quota, so a short run can look idler than it was.
- A **dry period** is one that ends with a group still parked by that quota.
- **Stranded** time sat in other cores' slices to the end of a dry period. No other period strands
  time, and nor does one that the end of the run cuts short. If that one was dry, the explanation
  says how much was still in slices, so that the shares of the quota add up.
- **Handed back** is the total that cores returned to the pool, and is only shown with `keep`. The
  same time can be lent and returned again, so it can be more than was granted.
- A **charge** is one stretch of running, paid from a core's slice. A **pool trip** fetches a slice,
  or hands time back.

**REQUESTS** has a row for each group that was sent any. Half of its requests took no longer than
**p50**, and 99% took no longer than **p99**. A request that's **unfinished** when the run ends
counts in p50, p99, max and slow with the time that it had taken by then, which can flatter them. So
a `--what-if` cell also says how many that run left unfinished, if any, as in
`5ms (0, 6 unfinished)`.

**WHY … WAS SLOW** explains each group that had a slow request. **Throttled** time was spent parked,
and **queued** time was spent behind other requests. The picture shows what the group did on each
core while its slowest request was in progress. A request's stranded time is for the refills that it
waited for, so requests that waited together show the same time.

**ACCOUNTS** shows that all the time that was granted has been used, is still held in the pool or in
slices, or has expired. Stranded time expires at the refill, but nothing is refilled as the run
ends. So time stranded by a period that ends just as the run does is still held.

**A parent that's as dry as its child shows no dry periods, and isn't in the explanation.** If
several quotas are dry, a stall is put down to the innermost, until that one wakes the group. With
`pod` and `pod/a` both at `quota=20ms`, a request of 50ms takes 210ms, and still does when only
`pod/a` is raised.

## Writing a scenario
A scenario is a file, or standard input if it's named `-`. A `#` starts a comment. Here is one with
a nested group and a burst that repeats:

    cores 8
    duration 1s
    group shop quota=400ms period=100ms
    group shop/api quota=20ms slow=30ms
    burst shop/api requests=6 work=2ms at=10ms every=200ms cores=2-7

| Line | Says |
|-|-|
| `cores N` | How many cores there are, up to 8192. Required |
| `duration TIME` | How long to simulate. Required |
| `slice TIME` | How much a core borrows from a pool at once (5ms) |
| `turn TIME` | How long a group keeps a core before the next has its turn (3ms) |
| `grace TIME` | A request that has begun, and has no more than this much work left, runs on to its end though its group's turn is up. It may be longer than a turn or a slice (0ms) |
| `keep TIME` | How much of a slice an idle core keeps. It hands the rest back to the pool. It may be `0ms`, or more than a slice (nothing is handed back) |
| `group NAME` | A group. `a/b` is inside `a`, which is declared first. It may use `quota` (no limit) in each `period` (100ms). Its requests are slow if they take more than `slow` (50ms) |
| `burst GROUP` | `requests` (1) that each need `work` arrive together `at` a time (0ms), and again `every` so often (never). They're dealt in turn to `cores` (all), counted from 0 |

Defaults are in parentheses. A time is written as `250us`, `2.5ms` or `1s`, and is a whole number of
microseconds, up to 1000000s.

Each `burst` line deals from its own first core, and carries on from where it was when it repeats.
So several lines of one request each all land on the same core, unless `cores` says otherwise.
Requests stay on the core that they're dealt to.

A scenario may send at most 1000000000 requests, counting every `burst` line each time that it
arrives before the run ends. One that would send more is a mistake, and the message names the first
line that takes the total over the limit. Other mistakes are reported first. A scenario within the
limit can still need more memory than you have (see Time and memory).

## How groups share cores and time
Groups that have requests on the same core wait in its **queue**, and take turns. A group that's
parked also takes a place in **line**, which decides who is served first when there's time again.
[NOTES.md](NOTES.md) has the finer rules.

### Handing time back with `keep`
Without `keep`, an idle core keeps its whole slice. With it, a core hands back all above `keep` once
no group in its queue can spend that slice, and parked groups wake at once to use it. `keep 1ms` is
closest to Linux, which waits a few milliseconds before waking anyone.

### Finishing a request with `grace`
A request of 3.2ms that shares a core with four busy groups takes 15.2ms, since its last 0.2ms waits
for its group's next turn. With `grace 0.5ms` it takes 3.2ms. A request that hasn't begun gets no
grace.

The turn runs over whether or not others are waiting. It ends with that request, and the group's
next turn is of the usual length. The time past the turn is running time like any other. It begins a
new charge, which only the end of the work, a slice, a period or the run cuts short.

So **grace gives no time beyond a quota**. A group that finds none is parked at once, however little
its request has left, and even just as its turn is up. That ends the turn, and when the group wakes,
it joins the back of the queue like any other.

## Time and memory
A report on 13 million requests to 100 services on 256 cores takes about 10 seconds and 390 MB,
when many of them back up (the busy machine in test/large.sh, run for 270s). With `keep 1ms` it
takes about twice as long. A report on 4096 slow services under one quota, each on its own core
for 60s, takes 1 to 3 seconds and 40 to 100 MB.

- **A waiting request takes about 110 bytes,** even with `--csv`, so 10 million of them take 1.1 GB.
  Those that one burst brings to a core at the same moment share those bytes.
- The report keeps 8 bytes for each request that has ended, and up to as much again to sort them. So
  it needs 8 to 16 GB at the limit of 1000000000. `--csv` keeps none.
- Each quota takes 8 bytes for every core, so a service on each of 8192 cores needs about 540 MB, or
  twice that if any is slow. With `keep`, a quota can take half as much again.

**A long run is slow however few its requests,** since every turn is simulated. One request that's
busy throughout on each of 64 cores took 18 seconds for `duration 8640s`.

**Hand-backs are slow when a group's quota and an ancestor's are dry by turns,** with many cores
parked, as is likeliest with `keep 0ms`. A hand-back to either quota can then wake everyone that it
parked, only for the other to park them again. Each of those moves is simulated, since it decides
which quota a stall is put down to. The machine can be perfectly healthy, as this one is:

    cores 2000
    duration 60s
    keep 0ms
    group p quota=1600ms
    group p/a quota=100ms
    group p/b quota=600ms
    group p/c quota=1000ms
    burst p/a requests=4000 work=10us every=50ms at=1ms
    burst p/b requests=4000 work=50us every=50ms
    burst p/c requests=2000 work=170us every=50ms

It makes 20 such moves for each request, and takes about 17 seconds. That's over 3 times as long as
with `keep 1ms` (5 seconds), and 5 times as long as without `keep`. It's worse if each core's
requests need different work, and then the time grows with the square of the cores: about 5 times
as long as with `keep 1ms` on 2000 cores, and 13 times on 8000. To get an answer sooner, shorten the
run, or divide the cores, quotas and requests by the same number.

## When a group can starve
Where all quotas share a period, and no two groups under one quota have requests on the same core,
a group that's waiting on a core gets to run there again, however long that core's queue is. That's
all that's promised. **It gets no fair share of the quota,** and may run for as little as 1us at a
time:

    cores 2
    duration 60s
    group a quota=5.01ms
    group x
    group y
    group z
    burst a work=60s cores=0
    burst x work=60s cores=1
    burst y work=60s cores=1
    burst z work=60s cores=1
    burst a work=5ms cores=1

The last request takes 49.9s, against 122ms with `quota=5ms`. In each period core 0 takes a whole
slice, and core 1 gets only the 0.01ms that's left over.

To avoid that, make the quota a whole number of slices, or use a smaller slice. The request takes
23ms with `quota=10ms`, and 407ms with `slice 1ms`. `keep` doesn't help, since core 0 uses all of
its slice.

In other scenarios a group may not get to run at all, in two ways:

- **Two groups under one quota share a core.** A slice belongs to the core, so a group that's ahead
  in the queue can spend the one that the other fetched. If the queue can take longer than a period,
  that can happen before every turn, and the other never runs.
- **A group's quota and an ancestor's have different periods,** or two ancestors' do. It needs time
  from all of them at once, and can find one dry whenever another is refilled. That can go on until
  they're refilled at the same moment, which for 100ms and 101ms is once in 10.1s.

## What's proved
`stet prove` checks the statements below. The proofs cover every scenario, but don't show that a run
ends, or that it can't panic. Here, a group's quotas are its own and its ancestors'. A quota is dry
on a core when both its pool and that core's slice are empty, though other cores may still hold
slices.

**The limit on requests** (src/main.stet and src/scenario.stet):
- No scenario that would send more than 1000000000 requests is started, with any option.
- The count finds the first burst that takes the total over, and finds none if the total is within
  the limit. That the command refuses nothing else for its size, names that burst's line and reports
  other mistakes first is only tested.

**The accounting** (src/account.stet and src/ledger.stet):
- Time granted always equals time used, time still held and time expired.
- A group is never charged more than its quota between two refills.
- A task is given time only if each of its group's quotas has that much left in its current period,
  and each is charged exactly that much.
- A task is refused only if one of its group's quotas is dry on its core. Charging or refilling a
  group changes no unrelated group's account.
- A refill starts the group's next period with its whole quota in the pool, and all that was left
  expires.
- A core takes from a pool only when its slice from that pool is empty, and takes a whole slice or
  all that's left. So without `keep`, a period has at most quota ÷ slice trips, rounded up.
- A hand-back moves just what's above `keep` from the core's slice to the pool, for each of the
  group's quotas that no group in that core's queue can spend. Each pool that gets time counts one
  trip. Nothing is granted, used or lost, and no other account changes.

**The scheduler** (src/kernel.stet, its parts and the modules that it uses). One moment can have
several steps, and a rule about where things stand holds once they're all done.
- It uses the scenario's groups and quotas, and no refill is early or late.
- A task runs for just the time that its group was charged on that core.
- No turn is longer than `turn` and `grace` together, by the core's own count, which includes every
  run. That the count only starts again when a turn ends is only tested.
- When a turn is up, it goes on if the request that ran is unfinished and has no more than `grace`
  left, though a dry quota may still park it. Otherwise the group goes to the back of the queue, or
  leaves it if it has no more requests there.
- A group that has requests on a core is either in that core's queue, once, or parked.
- A group is only parked by one of its quotas, and only while that's dry on the core. A core
  that has a queue is never idle. So throttling one group never stops an unrelated one, which waits
  only for its turn.
- A parked group stays parked until exactly the next refill of the quota that ran dry, a hand-back
  that gives that quota time for its core, or the end of the run. Of those that a hand-back could
  wake, the first in line always goes next.
- With `keep`, no core holds more than `keep` of a quota that no group in its queue can spend.
  Nothing is handed back without `keep`, or at the moment that the run ends.
- A group that's parked takes a place at the back of the line, unless it has one. It keeps that
  place until it runs on that core, and then gives it up.
- When one of a queued group's quotas is refilled, the group fetches slices if it has a place in
  line. No other queued group does. Whatever it gets, it moves neither in the queue nor in the line.
- At a refill, those groups and the ones that wake fetch in the order of the line. That comes after
  all of that moment's refills, and before any request arrives or starts to run. One that wakes
  joins the back of its core's queue, unless it's parked again.
- As many requests are reported as the scenario sends. None leaves its core unfinished until the run
  ends.
- A request's throttled time is exactly how long its group was parked on its core while it was
  there. Its running and throttled times never add up to more than its reported latency, and the
  rest is called queued. That the latency itself is right is only tested.

**Three steps of the report** (src/explanation.stet, src/summary.stet and src/what_if.stet):
- Average use, before it's rounded, is never over 100%.
- All of a slow request's time is added to the totals for running, throttled and queued, and none of
  a quick one's is.
- Each scenario that `--what-if` tries differs from the given one in one thing: `keep 1ms`, a fifth
  of the slice (rounded up), or no quotas.

## What's only tested
`stet test --scripts` runs the tests. On random scenarios, the kernel is compared with a plain
version that goes a microsecond at a time, and its rules are checked against what ran where and
when. That's all that covers these:

- That each request is dealt to the right group and core, at the right time and with the right work,
  is served there in order, and reaches the report with the right latency. The proof counts requests
  as the scheduler hands them over, and doesn't tell them apart.
- That groups take fair turns on a core, that a run is as long as it could be, and that the time
  past a turn begins a new charge.
- That no time is charged without being run, that a stall is put down to the innermost dry quota,
  which periods are dry, and how much time is stranded.
- That queued groups fetch nothing at a hand-back, and which core goes next after one.
- That a group gets to run again on a core if no two groups under one quota have requests on the
  same core, and all quotas are often refilled together. So does one if all quotas share a period
  with room for every turn, with its grace, twice over. Neither says how long it then runs.

Everything that's printed is only tested too. On random scenarios, the tables, the average use, the
shares of slow time, `--what-if` and `--csv` are worked out again from the plain version, and the
picture from the kernel's events. Reading scenarios and the exit codes are tested by examples.
Scripts check the time that hand-backs add when thousands of groups are parked or queued, under one
quota or nested ones, and that the report stays quick when thousands of slow services share a quota.

Indexes and arithmetic that aren't proved safe are checked at run time, as is that no charge is made
while a refill is overdue, that a parked group doesn't run, and that no share is printed as over
100%.
