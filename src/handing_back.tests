// How cores hand time back with `keep`, and whom that wakes.
import server/scenarios
import ./events { Event, Stall, runs_in, stalls_in, use_of }
import ./main { printed }
import ./parser
import ./request_list { listed }
import ./samples
import ./scenario { Scenario }
import ./summary
import ./units { Micros }

test "a group that's parked at its turn hands back its parent's slice" {
  requests = listed("""
    cores 2
    duration 200ms
    keep 1ms
    group p quota=5ms
    group p/a quota=2ms
    group p/b
    burst p/a work=3ms cores=0
    burst p/b work=2ms cores=1
    """)

  expect requests == """
    p/b,1,0,4000,2000,2000,0,0,true
    p/a,0,0,101000,3000,98000,0,0,true
    """
}

test "a slice stays on its core while a sibling in the queue can spend it" {
  requests = listed("""
    cores 2
    duration 200ms
    keep 1ms
    slice 10ms
    group p quota=10ms
    group p/a quota=20ms
    group p/b
    burst p/a work=1ms cores=0
    burst p/b work=2ms cores=0
    burst p/a work=1ms cores=1
    """)

  expect requests == """
    p/a,0,0,1000,1000,0,0,0,true
    p/b,0,0,3000,2000,0,1000,0,true
    p/a,1,0,4000,1000,3000,0,0,true
    """
}

test "a hand-back wakes the first in line, and then only the groups that share its core" {
  requests = listed("""
    cores 4
    duration 200ms
    keep 0ms
    slice 10ms
    group p quota=10ms
    group p/a
    group p/b
    burst p/a work=4ms cores=1
    burst p/a work=1ms at=1ms cores=3
    burst p/a work=2ms at=2ms cores=0
    burst p/b work=1ms at=3ms cores=3
    burst p/b work=5ms at=5ms cores=2
    """)

  expect requests == """
    p/a,1,0,4000,4000,0,0,0,true
    p/a,3,1000,4000,1000,3000,0,0,true
    p/b,3,3000,3000,1000,1000,1000,0,true
    p/a,0,2000,6000,2000,4000,0,0,true
    p/b,2,5000,98000,5000,93000,0,0,true
    """
}

test "nothing is handed back as the run ends, or from a slice that a refill has just expired" {
  scenario = parser.parse("""
    cores 2
    duration 200ms
    keep 1ms
    group a quota=5ms
    burst a work=1ms at=99ms every=100ms cores=0
    """)

  expect summary.summarize(scenario).ledger.account(0).handed_back == 0
}

test "a quota whose stalls all ended early has no dry period" with scenarios {
  input = """
    cores 10
    duration 100ms
    keep 1ms
    group a quota=40ms slow=3ms
    burst a requests=10 work=2ms at=10ms
    """

  expect printed(input, "--what-if") == """
    10 cores for 100ms, with slices of 5ms, of which an idle core keeps up to 1ms

    QUOTAS
      group           limit  average use  dry periods  stranded  handed back  charges  pool trips
      a      40ms per 100ms          50%       0 of 1       0ms         16ms       10          18

    REQUESTS
      group  requests  unfinished  slow  p50  p99  max
      a            10           0     2  2ms  4ms  4ms

    WHY a WAS SLOW
      2 of 10 requests took more than 3ms. That time was 50% running, 50% throttled
      and 0% queued for a core. Throttling held up 2, of which none waited for a
      refill while slices were stranded on other cores.
      a used 50% of its limit on average. Each time that it ran out, a core handed
      time back before the refill.

      The slowest reached core 8 at 10ms and took 4ms: 2ms running, 2ms throttled by
      a and 0ms queued.

                      10ms                                        14ms
      cores 0-7       ########################........................
      core 8          xxxxxxxxxxxxxxxxxxxxxxxx########################  <- the request
      core 9          xxxxxxxxxxxxxxxxxxxxxxxx########################
                      # running   x throttled   + both   . neither

    WHAT IF (p99, and slow requests)
      group       as given  1ms slices  no quotas
      a            4ms (2)     2ms (0)    2ms (0)
      pool trips        18          20          0

    ACCOUNTS
      group  granted  = used  + held  + expired
      a         40ms    20ms    20ms        0ms

    """
}

test "a group that wakes early can be parked by another quota until its refill" with scenarios {
  input = """
    cores 3
    duration 200ms
    keep 1ms
    group p quota=10ms
    group p/a quota=5ms
    group p/b
    burst p/b work=5ms cores=2
    burst p/a work=2ms cores=0
    burst p/b work=2ms cores=0
    burst p/a work=1ms cores=1
    """

  expect printed(input) == """
    3 cores for 200ms, with slices of 5ms, of which an idle core keeps up to 1ms

    QUOTAS
      group           limit  average use  dry periods  stranded  handed back  charges  pool trips
      p      10ms per 100ms          50%       1 of 2       1ms          3ms        5           4
      p/a     5ms per 100ms          30%       0 of 2       0ms          5ms        2           4

    REQUESTS
      group  requests  unfinished  slow  p50    p99    max
      p/a           2           0     1  2ms  101ms  101ms
      p/b           2           0     0  4ms    5ms    5ms

    WHY p/a WAS SLOW
      1 of 2 requests took more than 50ms. That time was 1% running, 99% throttled
      and 0% queued for a core. Throttling held up 1, of which 1 waited for a refill
      while slices were stranded on other cores.
      p used 50% of its limit on average, and ran dry in 1 of 2 periods. When it
      did, it used 90% of the period's 10ms, and 10% was stranded in slices that
      went unused.
      p/a used 30% of its limit on average. Each time that it ran out, a core handed
      time back before the refill.

      The slowest reached core 1 at 0ms and took 101ms: 1ms running, 2ms throttled
      by p/a, 98ms throttled by p and 0ms queued. While it was parked, 1ms went
      unused on other cores.

                      0ms                                        101ms
      core 0          #...............................................  1ms stranded
      core 1          xxxxxxxxxxxxxxxxxxxxxxxxxxxxxxxxxxxxxxxxxxxxxxx+  <- the request
                      # running   x throttled   + both   . neither

    ACCOUNTS
      group  granted  = used  + held  + expired
      p         20ms    10ms     9ms        1ms
      p/a       10ms     3ms     4ms        3ms

    """
}

test "what idle cores keep can still be stranded" with scenarios {
  input = """
    cores 6
    duration 200ms
    keep 1ms
    group a quota=10ms
    burst a requests=6 work=2ms
    """

  expect printed(input) == """
    6 cores for 200ms, with slices of 5ms, of which an idle core keeps up to 1ms

    QUOTAS
      group           limit  average use  dry periods  stranded  handed back  charges  pool trips
      a      10ms per 100ms          60%       1 of 2       2ms          8ms        6          10

    REQUESTS
      group  requests  unfinished  slow  p50    p99    max
      a             6           0     2  4ms  102ms  102ms

    WHY a WAS SLOW
      2 of 6 requests took more than 50ms. That time was 2% running, 98% throttled
      and 0% queued for a core. Throttling held up 2, of which 2 waited for a refill
      while slices were stranded on other cores.
      a used 60% of its limit on average, and ran dry in 1 of 2 periods. When it
      did, it used 80% of the period's 10ms, and 20% was stranded in slices that
      went unused.

      The slowest reached core 4 at 0ms and took 102ms: 2ms running, 100ms throttled
      by a and 0ms queued. While it was parked, 2ms went unused on other cores.

                      0ms                                        102ms
      cores 0-1       #...............................................  1ms stranded each
      cores 2-3       +#..............................................
      core 4          xxxxxxxxxxxxxxxxxxxxxxxxxxxxxxxxxxxxxxxxxxxxxxx+  <- the request
      core 5          xxxxxxxxxxxxxxxxxxxxxxxxxxxxxxxxxxxxxxxxxxxxxxx+
                      # running   x throttled   + both   . neither

    ACCOUNTS
      group  granted  = used  + held  + expired
      a         20ms    12ms     6ms        2ms

    """
}

test "groups that nested quotas park by turns are all served, with keep 0ms" with scenarios {
  input = """
    cores 20
    duration 200ms
    keep 0ms
    group p quota=16ms
    group p/a quota=1ms
    group p/b quota=6ms
    group p/c quota=10ms
    burst p/a requests=40 work=10us every=50ms at=1ms
    burst p/b requests=40 work=50us every=50ms
    burst p/c requests=20 work=170us every=50ms
    """

  expect printed(input) == """
    20 cores for 200ms, with slices of 5ms, of which an idle core keeps up to 0ms

    QUOTAS
      group           limit  average use  dry periods  stranded  handed back  charges  pool trips
      p      16ms per 100ms          73%       0 of 2       0ms     559.22ms      404         330
      p/a     1ms per 100ms          80%       0 of 2       0ms       47.2ms      160         160
      p/b     6ms per 100ms          67%       0 of 2       0ms     222.52ms      162         162
      p/c    10ms per 100ms          68%       0 of 2       0ms     280.14ms       82         162

    REQUESTS
      group  requests  unfinished  slow     p50     p99     max
      p/a         160           0     0   0.5ms  1.95ms  1.95ms
      p/b         160           0     0  0.78ms     3ms     3ms
      p/c          80           0     0  1.12ms  2.83ms  2.83ms

    ACCOUNTS
      group  granted  = used  + held  + expired
      p         32ms  23.2ms   4.4ms      4.4ms
      p/a        2ms   1.6ms   0.2ms      0.2ms
      p/b       12ms     8ms     2ms        2ms
      p/c       20ms  13.6ms   3.2ms      3.2ms

    """
}

// Whether a group that has this quota, or is under it, was in a core's queue for a microsecond.
fn is_queued_under(scenario: Scenario, events: [Event], quota: Size, core: Size, now: Int) -> Bool {
  stalls = stalls_in(events).filter(stall => stall.core == core and stall.from <= now < stall.until)
  events.any(event => {
    event is :request(request)
      and request.core == core
      and request.arrived <= now < request.ended
      and samples.lineage(scenario, request.group).has(quota)
      and not stalls.any(stall => stall.group == request.group)
  })
}

test "a core that has no use for a quota strands no more of it than it may keep" (seed: Int) {
  for sample in samples.several(seed) {
    keep = sample.keep else 1
    scenario = Scenario { ..sample, keep }
    events = samples.events_of(scenario)
    for event in events {
      if event is :stranded(slice) and slice.time > keep {
        expect is_queued_under(scenario, events, slice.group, slice.core, slice.at - 1)
      }
    }
  }
}

test "nobody stays parked while idle cores, or the pool, have more than is kept" (seed: Int) {
  keep: Micros = each(0, 1)
  scenario = Scenario { ..samples.sample(seed, 0), keep }
  events = samples.events_of(scenario)
  runs = runs_in(events)
  cores = List.filled_by(scenario.cores, core => core)
  for stall in stalls_in(events) {
    limit = scenario.groups[stall.by].limit else panic("a group with no quota ran dry")
    for now in stall.from..stall.until {
      if cores.any(core => is_queued_under(scenario, events, stall.by, core, now)) { continue }
      used = use_of(scenario, runs, stall.by, now - now % limit.period, now)
      expect limit.quota - used <= keep * (scenario.cores - 1)
    }
  }
}

fn by_lane(stalls: [Stall]) -> List<Stall> { stalls.sorted_by(stall => (stall.group, stall.core)) }

test "cores that may keep a whole slice change nothing" (seed: Int) {
  for scenario in samples.several(seed) {
    with_keep = samples.events_of(Scenario { ..scenario, keep: scenario.slice })
    without = samples.events_of(Scenario { ..scenario, keep: none })

    // The stalls that one refill ends come in no set order.
    expect with_keep.filter(event => event is not :stalled(_))
      == without.filter(event => event is not :stalled(_))
    expect by_lane(stalls_in(with_keep)) == by_lane(stalls_in(without))
  }
}
