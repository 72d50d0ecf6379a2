// What the report says of stranded time.
import server/scenarios
import ./main { printed }
import ./report { report }
import ./samples
import ./scenario { Scenario }

test "time that's stranded just as the run ends went unused, and is still held" with scenarios {
  input = """
    cores 2
    duration 100ms
    group a quota=5ms
    burst a requests=2 work=1ms
    """

  expect printed(input) == """
    2 cores for 100ms, with slices of 5ms

    QUOTAS
      group          limit  average use  dry periods  stranded  charges  pool trips
      a      5ms per 100ms          20%       1 of 1       4ms        1           1

    REQUESTS
      group  requests  unfinished  slow  p50    p99    max
      a             2           1     1  1ms  100ms  100ms

    WHY a WAS SLOW
      1 of 2 requests took more than 50ms. That time was 0% running, 100% throttled
      and 0% queued for a core. Throttling held up 1, of which 1 waited for a refill
      while slices were stranded on other cores.
      a used 20% of its limit on average, and ran dry in 1 of 1 period. When it did,
      it used 20% of the period's 5ms, and 80% was stranded in slices that went
      unused.

      The slowest reached core 1 at 0ms and was still unfinished after 100ms: 0ms
      running, 100ms throttled by a and 0ms queued. While it was parked, 4ms went
      unused on other cores.

                      0ms                                        100ms
      core 0          #...............................................  4ms stranded
      core 1          xxxxxxxxxxxxxxxxxxxxxxxxxxxxxxxxxxxxxxxxxxxxxxxx  <- the request
                      # running   x throttled   + both   . neither

    ACCOUNTS
      group  granted  = used  + held  + expired
      a          5ms     1ms     4ms        0ms

    """
}

// Nothing is refilled as the run ends, so what's stranded then is still held.
test "nothing above ACCOUNTS calls time expired if some that was stranded is held" (seed: Int) {
  for sample in samples.several(seed) {
    for group in sample.groups {
      limit = group.limit else continue
      scenario = Scenario { ..sample, duration: sample.duration.round_up(limit.period) }
      events = samples.events_of(scenario)
      if events.any(event => event is :stranded(slice) and slice.at == scenario.duration) {
        above = report(scenario, has_what_if: false).cut_text("\nACCOUNTS\n").0
        expect not above.contains("expir")
      }
    }
  }
}

test "services that share a quota each show what was stranded while they waited" with scenarios {
  input = """
    cores 4
    duration 500ms
    group p quota=10ms
    group p/g0
    burst p/g0 cores=0 work=10s
    group p/g1
    burst p/g1 cores=1 work=1ms every=100ms
    group p/g2
    burst p/g2 cores=2 work=10s
    group p/g3
    burst p/g3 cores=3 work=1ms every=100ms
    """

  expect printed(input) == """
    4 cores for 500ms, with slices of 5ms

    QUOTAS
      group           limit  average use  dry periods  stranded  charges  pool trips
      p      10ms per 100ms          68%       5 of 5      16ms       19          10

    REQUESTS
      group  requests  unfinished  slow    p50    p99    max
      p/g0          1           1     1  500ms  500ms  500ms
      p/g1          5           0     2    2ms  101ms  101ms
      p/g2          1           1     1  500ms  500ms  500ms
      p/g3          5           1     3  100ms  101ms  101ms

    WHY p/g0 WAS SLOW
      1 of 1 request took more than 50ms. That time was 3% running, 97% throttled
      and 0% queued for a core. Throttling held up 1, of which 1 waited for a refill
      while slices were stranded on other cores.
      p used 68% of its limit on average, and ran dry in 5 of 5 periods. When it
      did, it used 68% of the period's 10ms, and 32% was stranded in slices that
      went unused.

      The slowest reached core 0 at 0ms and was still unfinished after 500ms: 15ms
      running, 485ms throttled by p and 0ms queued. While it was parked, 16ms went
      unused on other cores.

                      0ms                                        500ms
      core 0          +xxxxxxxxxxxxxxxxxx+xxxxxxxxxxxxxxxxxx+xxxxxxxxx  <- the request
      core 1          ................................................  10ms stranded
      core 3          ................................................  6ms stranded
                      # running   x throttled   + both   . neither

    WHY p/g1 WAS SLOW
      2 of 5 requests took more than 50ms. That time was 1% running, 99% throttled
      and 0% queued for a core. Throttling held up 2, of which 2 waited for a refill
      while slices were stranded on other cores.
      p used 68% of its limit on average, and ran dry in 5 of 5 periods. When it
      did, it used 68% of the period's 10ms, and 32% was stranded in slices that
      went unused.

      The slowest reached core 1 at 100ms and took 101ms: 1ms running, 100ms
      throttled by p and 0ms queued. While it was parked, 3ms went unused on other
      cores.

                      100ms                                      201ms
      core 1          xxxxxxxxxxxxxxxxxxxxxxxxxxxxxxxxxxxxxxxxxxxxxxx+  <- the request
      core 3          ................................................  3ms stranded
                      # running   x throttled   + both   . neither

    WHY p/g2 WAS SLOW
      1 of 1 request took more than 50ms. That time was 2% running, 98% throttled
      and 0% queued for a core. Throttling held up 1, of which 1 waited for a refill
      while slices were stranded on other cores.
      p used 68% of its limit on average, and ran dry in 5 of 5 periods. When it
      did, it used 68% of the period's 10ms, and 32% was stranded in slices that
      went unused.

      The slowest reached core 2 at 0ms and was still unfinished after 500ms: 10ms
      running, 490ms throttled by p and 0ms queued. While it was parked, 16ms went
      unused on other cores.

                      0ms                                        500ms
      core 1          ................................................  10ms stranded
      core 2          xxxxxxxxx++xxxxxxxxxxxxxxxxx++xxxxxxxxxxxxxxxxxx  <- the request
      core 3          ................................................  6ms stranded
                      # running   x throttled   + both   . neither

    WHY p/g3 WAS SLOW
      3 of 5 requests took more than 50ms. That time was 1% running, 99% throttled
      and 0% queued for a core. Throttling held up 3, of which 3 waited for a refill
      while slices were stranded on other cores.
      p used 68% of its limit on average, and ran dry in 5 of 5 periods. When it
      did, it used 68% of the period's 10ms, and 32% was stranded in slices that
      went unused.

      The slowest reached core 3 at 0ms and took 101ms: 1ms running, 100ms throttled
      by p and 0ms queued. While it was parked, 4ms went unused on other cores.

                      0ms                                        101ms
      core 1          ................................................  4ms stranded
      core 3          xxxxxxxxxxxxxxxxxxxxxxxxxxxxxxxxxxxxxxxxxxxxxxx+  <- the request
                      # running   x throttled   + both   . neither

    ACCOUNTS
      group  granted  = used  + held  + expired
      p         50ms    34ms     3ms       13ms

    """
}

test "a dry period that the run cuts short strands nothing" with scenarios {
  input = """
    cores 3
    duration 200ms
    group a quota=10ms period=300ms
    burst a requests=3 work=1ms
    """

  expect printed(input) == """
    3 cores for 200ms, with slices of 5ms

    QUOTAS
      group           limit  average use  dry periods  stranded  charges  pool trips
      a      10ms per 300ms          20%       1 of 1       0ms        2           2

    REQUESTS
      group  requests  unfinished  slow  p50    p99    max
      a             3           1     1  1ms  200ms  200ms

    WHY a WAS SLOW
      1 of 3 requests took more than 50ms. That time was 0% running, 100% throttled
      and 0% queued for a core. Throttling held up 1, of which none waited for a
      refill while slices were stranded on other cores.
      a used 20% of its limit on average, and ran dry in 1 of 1 period. When it did,
      it used 20% of the period's 10ms, and none was stranded. The other 80% was
      still in other cores' slices when the run ended.

      The slowest reached core 2 at 0ms and was still unfinished after 200ms: 0ms
      running, 200ms throttled by a and 0ms queued.

                      0ms                                        200ms
      cores 0-1       #...............................................
      core 2          xxxxxxxxxxxxxxxxxxxxxxxxxxxxxxxxxxxxxxxxxxxxxxxx  <- the request
                      # running   x throttled   + both   . neither

    ACCOUNTS
      group  granted  = used  + held  + expired
      a         10ms     2ms     8ms        0ms

    """
}

test "five services that wait together each show the first 12 cores that stranded" with scenarios {
  lenders = List.filled_by(14, core => "burst p/a work={250 * (core + 1)}us cores={core}")
  services = List.filled_by(5, id => "group p/s{id}\nburst p/s{id} work=1ms cores={14 + id}")
  input = """
    cores 19
    duration 200ms
    group p quota=70ms
    group p/a
    {lenders.join("\n")}
    {services.join("\n")}
    """

  explanations = List.filled_by(5, id => """
    WHY p/s{id} WAS SLOW
      1 of 1 request took more than 50ms. That time was 1% running, 99% throttled
      and 0% queued for a core. Throttling held up 1, of which 1 waited for a refill
      while slices were stranded on other cores.
      p used 22% of its limit on average, and ran dry in 1 of 2 periods. When it
      did, it used 38% of the period's 70ms, and 63% was stranded in slices that
      went unused.

      The slowest reached core {14 + id} at 0ms and took 101ms: 1ms running, 100ms
      throttled by p and 0ms queued. While it was parked, 43.75ms went unused on
      other cores.

                      0ms                                        101ms
      core 0          ................................................  4.75ms stranded
      core 1          ................................................  4.5ms stranded
      core 2          ................................................  4.25ms stranded
      core 3          ................................................  4ms stranded
      core 4          ................................................  3.75ms stranded
      core 5          ................................................  3.5ms stranded
      core 6          ................................................  3.25ms stranded
      core 7          ................................................  3ms stranded
      core 8          ................................................  2.75ms stranded
      core 9          ................................................  2.5ms stranded
      core 10         ................................................  2.25ms stranded
      core 11         ................................................  2ms stranded
      core {14 + id}         xxxxxxxxxxxxxxxxxxxxxxxxxxxxxxxxxxxxxxxxxxxxxxx+  <- the request
                      and 2 more cores
                      # running   x throttled   + both   . neither
    """)

  expect printed(input) == """
    19 cores for 200ms, with slices of 5ms

    QUOTAS
      group           limit  average use  dry periods  stranded  charges  pool trips
      p      70ms per 100ms          22%       1 of 2   43.75ms       21          19

    REQUESTS
      group  requests  unfinished  slow     p50    p99    max
      p/a          14           0     0  1.75ms  3.5ms  3.5ms
      p/s0          1           0     1   101ms  101ms  101ms
      p/s1          1           0     1   101ms  101ms  101ms
      p/s2          1           0     1   101ms  101ms  101ms
      p/s3          1           0     1   101ms  101ms  101ms
      p/s4          1           0     1   101ms  101ms  101ms

    {explanations.join("\n\n")}

    ACCOUNTS
      group  granted   = used  + held  + expired
      p        140ms  31.25ms    65ms    43.75ms

    """
}
