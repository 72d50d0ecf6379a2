import server/scenarios
import ./main { printed }
import ./parser

fn compared(text: Str) -> Text {
  scenario = parser.parse("cores 3\nduration 200ms\n{text}")
  comparison(scenario, summary.summarize(scenario))
}

test "handing back or smaller slices cure stranding, at a cost in trips, but not a small quota" {
  expect compared("""
    group idle
    group stranded quota=10ms
    group spent quota=20ms
    burst stranded requests=3 work=1ms
    burst spent work=25ms at=10ms
    """)
    == """

      WHAT IF (p99, and slow requests)
        group        as given  keep 1ms  1ms slices  no quotas
        stranded    101ms (1)   2ms (0)     1ms (0)    1ms (0)
        spent        95ms (1)  95ms (1)    95ms (1)   25ms (0)
        pool trips          8        11          28          0

      """
}

test "a count of unfinished requests is in plain digits" {
  expect compared("group a\nburst a requests=2000 work=1s").contains("(2000, 2000 unfinished)")
}

test "the smallest slice can't be made smaller" {
  expect compared("slice 1us").lines()[2] == "  group       as given  no quotas"
}

test "keep 1ms is only tried if no keep is given, and the slice is more than that" {
  expect compared("slice 1001us").contains("keep 1ms")
  expect not compared(each("slice 1ms", "keep 1ms", "keep 9ms")).contains("keep")
}

test "--what-if counts the requests that each run left unfinished" with scenarios {
  input = """
    cores 8
    duration 50ms
    group a quota=10ms
    burst a requests=8 work=1ms at=45ms
    """

  expect printed(input, "--what-if") == """
    8 cores for 50ms, with slices of 5ms

    QUOTAS
      group           limit  average use  dry periods  stranded  charges  pool trips
      a      10ms per 100ms          20%       1 of 1       0ms        2           2

    REQUESTS
      group  requests  unfinished  slow  p50  p99  max
      a             8           6     0  5ms  5ms  5ms

    WHAT IF (p99, and slow requests)
      group                    as given               keep 1ms  1ms slices  no quotas
      a           5ms (0, 6 unfinished)  5ms (0, 2 unfinished)     1ms (0)    1ms (0)
      pool trips                      2                     10           8          0

    ACCOUNTS
      group  granted  = used  + held  + expired
      a         10ms     2ms     8ms        0ms

    """
}

test "an unfinished request that's slow counts as both, in every run" with scenarios {
  input = """
    cores 1
    duration 150ms
    group a quota=20ms
    burst a work=1s
    """

  expect printed(input, "--what-if") == """
    1 core for 150ms, with slices of 5ms

    QUOTAS
      group           limit  average use  dry periods  stranded  charges  pool trips
      a      20ms per 100ms         100%       2 of 2       0ms       18           8

    REQUESTS
      group  requests  unfinished  slow    p50    p99    max
      a             1           1     1  150ms  150ms  150ms

    WHY a WAS SLOW
      1 of 1 request took more than 50ms. That time was 27% running, 73% throttled
      and 0% queued for a core. Throttling held up 1, of which none waited for a
      refill while slices were stranded on other cores.
      a used 100% of its limit on average, and ran dry in 2 of 2 periods. When it
      did, it used 100% of the period's 20ms, and none was stranded.

      The slowest reached core 0 at 0ms and was still unfinished after 150ms: 40ms
      running, 110ms throttled by a and 0ms queued.

                      0ms                                        150ms
      core 0          ######+xxxxxxxxxxxxxxxxxxxxxxxxx######+xxxxxxxxx  <- the request
                      # running   x throttled   + both   . neither

    WHAT IF (p99, and slow requests)
      group                      as given                 keep 1ms               1ms slices                no quotas
      a           150ms (1, 1 unfinished)  150ms (1, 1 unfinished)  150ms (1, 1 unfinished)  150ms (1, 1 unfinished)
      pool trips                        8                        8                       40                        0

    ACCOUNTS
      group  granted  = used  + held  + expired
      a         40ms    40ms     0ms        0ms

    """
}

test "--what-if shows what handing back would do" with scenarios {
  input = """
    cores 64
    duration 1s
    group a quota=200ms slow=200ms
    burst a requests=64 work=1ms every=100ms
    """

  expect printed(input, "--what-if") == """
    64 cores for 1s, with slices of 5ms

    QUOTAS
      group            limit  average use  dry periods  stranded  charges  pool trips
      a      200ms per 100ms          31%     10 of 10    1.384s      616         400

    REQUESTS
      group  requests  unfinished  slow  p50    p99    max
      a           640          24     0  2ms  101ms  101ms

    WHAT IF (p99, and slow requests)
      group                       as given  keep 1ms  1ms slices  no quotas
      a           101ms (0, 24 unfinished)   2ms (0)     1ms (0)    1ms (0)
      pool trips                       400      1280         640          0

    ACCOUNTS
      group  granted  = used  + held  + expired
      a           2s   616ms   136ms     1.248s

    """
}
