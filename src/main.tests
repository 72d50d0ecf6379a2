// These tests run the real main on a simulated machine.
import server/scenarios { CommandResult, run_command }

const stranding = """
  cores 3
  duration 150ms
  group api quota=10ms  # two slices
  burst api requests=3 work=1ms every=145ms
  """

fn with_tool(scene: fn()) {
  scenarios.run(main, autostart: false, files: [("in", stranding)], scene)
}

test "requests are listed as they end, from a file or standard input" with scenarios {
  stdout = """
    group,core,arrived_us,latency_us,running_us,throttled_us,queued_us,stranded_us,finished
    api,0,0,1000,1000,0,0,0,true
    api,1,0,1000,1000,0,0,0,true
    api,2,0,101000,1000,100000,0,8000,true
    api,0,145000,1000,1000,0,0,0,true
    api,2,145000,1000,1000,0,0,0,true
    api,1,145000,5000,0,5000,0,0,false

    """

  with_tool(() => {
    expect run_command("in --csv") == CommandResult { stdout }
    expect run_command("--csv -", input: stranding) == CommandResult { stdout }
  })
}

test "each kind of failure has its message and exit code" with scenarios {
  with_tool(() => {
    expect run_command("-", input: "cores 2\nduration 0s") == CommandResult {
      exit_code: 1,
      stderr: "explain-quota: line 2: `0s` has to be more than 0\n",
    }

    expect run_command("-", input: "") == CommandResult {
      exit_code: 1,
      stderr: "explain-quota: a line such as `cores 8` is missing\n",
    }

    expect run_command("x")
      == CommandResult { exit_code: 2, stderr: "explain-quota: \"x\": no such file or folder\n" }
    expect run_command("").exit_code == 2
    expect run_command("in --csv --what-if").exit_code == 2
  })
}

const shop: [u8] = embed "../examples/shop.txt"
const shop_report: [u8] = embed "../examples/shop.report"

test "the example's report" with scenarios {
  with_tool(() => {
    expect run_command("--what-if -", input: shop)
      == CommandResult { stdout: shop_report.utf8_lossy() }
  })
}

test "a scenario with nothing in it says so" with scenarios {
  with_tool(() => {
    expect run_command("-", input: "cores 1\nduration 1us") == CommandResult {
      stdout: "1 core for 0.001ms, with slices of 5ms\n\nNo requests arrived.\n",
    }
  })
}

test "average use counts the whole quota of a period that's cut short" with scenarios {
  input = """
    cores 8
    duration 50ms
    group a quota=100ms
    burst a requests=8 work=10ms
    """

  stdout = """
    8 cores for 50ms, with slices of 5ms

    QUOTAS
      group            limit  average use  dry periods  stranded  charges  pool trips
      a      100ms per 100ms          80%       0 of 1       0ms       40          16

    REQUESTS
      group  requests  unfinished  slow   p50   p99   max
      a             8           0     0  10ms  10ms  10ms

    ACCOUNTS
      group  granted  = used  + held  + expired
      a        100ms    80ms    20ms        0ms

    """

  with_tool(() => {
    expect run_command("-", input: input) == CommandResult { stdout }
  })
}

test "--what-if counts the requests that each run left unfinished" with scenarios {
  input = """
    cores 8
    duration 50ms
    group a quota=10ms
    burst a requests=8 work=1ms at=45ms
    """

  stdout = """
    8 cores for 50ms, with slices of 5ms

    QUOTAS
      group           limit  average use  dry periods  stranded  charges  pool trips
      a      10ms per 100ms          20%       1 of 1       0ms        2           2

    REQUESTS
      group  requests  unfinished  slow  p50  p99  max
      a             8           6     0  5ms  5ms  5ms

    WHAT IF (p99, and slow requests)
      group                    as given  1ms slices  no quotas
      a           5ms (0, 6 unfinished)     1ms (0)    1ms (0)
      pool trips                      2           8          0

    ACCOUNTS
      group  granted  = used  + held  + expired
      a         10ms     2ms     8ms        0ms

    """

  with_tool(() => {
    expect run_command("--what-if -", input: input) == CommandResult { stdout }
  })
}

test "an unfinished request that's slow counts as both, in every run" with scenarios {
  input = """
    cores 1
    duration 150ms
    group a quota=20ms
    burst a work=1s
    """

  stdout = """
    1 core for 150ms, with slices of 5ms

    QUOTAS
      group           limit  average use  dry periods  stranded  charges  pool trips
      a      20ms per 100ms         100%       2 of 2       0ms       18           8

    REQUESTS
      group  requests  unfinished  slow    p50    p99    max
      a             1           1     1  150ms  150ms  150ms

    WHY a WAS SLOW
      1 of 1 request took more than 50ms. That time was 27% running, 73% throttled
      and 0% queued for a core. Throttling held up 1, of which none waited for a
      refill while slices were stranded on other cores.
      a used 100% of its limit on average, and ran dry in 2 of 2 periods. When it
      did, it used 100% of the period's 20ms, and none was stranded.

      The slowest reached core 0 at 0ms and was still unfinished after 150ms: 40ms
      running, 110ms throttled by a and 0ms queued.

                      0ms                                        150ms
      core 0          ######+xxxxxxxxxxxxxxxxxxxxxxxxx######+xxxxxxxxx  <- the request
                      # running   x throttled   + both   . neither

    WHAT IF (p99, and slow requests)
      group                      as given               1ms slices                no quotas
      a           150ms (1, 1 unfinished)  150ms (1, 1 unfinished)  150ms (1, 1 unfinished)
      pool trips                        8                       40                        0

    ACCOUNTS
      group  granted  = used  + held  + expired
      a         40ms    40ms     0ms        0ms

    """

  with_tool(() => {
    expect run_command("--what-if -", input: input) == CommandResult { stdout }
  })
}
