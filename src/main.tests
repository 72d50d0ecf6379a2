// These tests run the real main on a simulated machine.
import server/scenarios { CommandResult, run_command }

const stranding = """
  cores 3
  duration 150ms
  group api quota=10ms  # two slices
  burst api requests=3 work=1ms every=145ms
  """

// Runs the command on a machine that has these files.
pub fn run_tool(arguments: Str, input: [u8] = [], files: [(Str, [u8])] = []) -> CommandResult {
  var result = CommandResult {}
  scenarios.run(main, autostart: false, files: files, () => {
    result = run_command(arguments, input: input)
  })

  result
}

// What the command prints for a scenario that it has no complaint about.
pub fn printed(input: Str, option: Str = "") -> Text {
  result = run_tool("{option} -", input)
  expect result.exit_code == 0 and result.stderr == ""
  result.stdout
}

test "requests are listed as they end, from a file or standard input" with scenarios {
  stdout = """
    group,core,arrived_us,latency_us,running_us,throttled_us,queued_us,stranded_us,finished
    api,0,0,1000,1000,0,0,0,true
    api,1,0,1000,1000,0,0,0,true
    api,2,0,101000,1000,100000,0,8000,true
    api,0,145000,1000,1000,0,0,0,true
    api,2,145000,1000,1000,0,0,0,true
    api,1,145000,5000,0,5000,0,0,false

    """

  expect run_tool("in --csv", files: [("in", stranding)]) == CommandResult { stdout }
  expect run_tool("--csv -", input: stranding) == CommandResult { stdout }
}

test "each kind of failure has its message and exit code" with scenarios {
  expect run_tool("-", input: "cores 2\nduration 0s")
    == CommandResult { exit_code: 1, stderr: "explain-quota: line 2: `0s` has to be more than 0\n" }

  expect run_tool("-", input: "") == CommandResult {
    exit_code: 1,
    stderr: "explain-quota: a line such as `cores 8` is missing\n",
  }

  expect run_tool("-", input: "cores 2\nduration 1s\nkeep 1ms\nkeep 0ms\n")
    == CommandResult { exit_code: 1, stderr: "explain-quota: line 4: `keep` is given twice\n" }
  expect run_tool("-", input: "cores 2\nduration 1s\ngrace 1ms\ngrace 0ms\n")
    == CommandResult { exit_code: 1, stderr: "explain-quota: line 4: `grace` is given twice\n" }
  expect run_tool("x")
    == CommandResult { exit_code: 2, stderr: "explain-quota: \"x\": no such file or folder\n" }
  expect run_tool("").exit_code == 2
  expect run_tool("in --csv --what-if", files: [("in", stranding)]).exit_code == 2
}

const shop: [u8] = embed "../examples/shop.txt"
const shop_report: [u8] = embed "../examples/shop.report"

test "the example's report" with scenarios {
  expect run_tool("--what-if -", input: shop) == CommandResult { stdout: shop_report.utf8_lossy() }
}

test "a scenario with nothing in it says so" with scenarios {
  expect run_tool("-", input: "cores 1\nduration 1us")
    == CommandResult { stdout: "1 core for 0.001ms, with slices of 5ms\n\nNo requests arrived.\n" }
}

test "average use counts the whole quota of a period that's cut short" with scenarios {
  input = """
    cores 8
    duration 50ms
    group a quota=100ms
    burst a requests=8 work=10ms
    """

  expect printed(input) == """
    8 cores for 50ms, with slices of 5ms

    QUOTAS
      group            limit  average use  dry periods  stranded  charges  pool trips
      a      100ms per 100ms          80%       0 of 1       0ms       40          16

    REQUESTS
      group  requests  unfinished  slow   p50   p99   max
      a             8           0     0  10ms  10ms  10ms

    ACCOUNTS
      group  granted  = used  + held  + expired
      a        100ms    80ms    20ms        0ms

    """
}

test "--what-if counts the requests that each run left unfinished" with scenarios {
  input = """
    cores 8
    duration 50ms
    group a quota=10ms
    burst a requests=8 work=1ms at=45ms
    """

  expect printed(input, "--what-if") == """
    8 cores for 50ms, with slices of 5ms

    QUOTAS
      group           limit  average use  dry periods  stranded  charges  pool trips
      a      10ms per 100ms          20%       1 of 1       0ms        2           2

    REQUESTS
      group  requests  unfinished  slow  p50  p99  max
      a             8           6     0  5ms  5ms  5ms

    WHAT IF (p99, and slow requests)
      group                    as given               keep 1ms  1ms slices  no quotas
      a           5ms (0, 6 unfinished)  5ms (0, 2 unfinished)     1ms (0)    1ms (0)
      pool trips                      2                     10           8          0

    ACCOUNTS
      group  granted  = used  + held  + expired
      a         10ms     2ms     8ms        0ms

    """
}

test "an unfinished request that's slow counts as both, in every run" with scenarios {
  input = """
    cores 1
    duration 150ms
    group a quota=20ms
    burst a work=1s
    """

  expect printed(input, "--what-if") == """
    1 core for 150ms, with slices of 5ms

    QUOTAS
      group           limit  average use  dry periods  stranded  charges  pool trips
      a      20ms per 100ms         100%       2 of 2       0ms       18           8

    REQUESTS
      group  requests  unfinished  slow    p50    p99    max
      a             1           1     1  150ms  150ms  150ms

    WHY a WAS SLOW
      1 of 1 request took more than 50ms. That time was 27% running, 73% throttled
      and 0% queued for a core. Throttling held up 1, of which none waited for a
      refill while slices were stranded on other cores.
      a used 100% of its limit on average, and ran dry in 2 of 2 periods. When it
      did, it used 100% of the period's 20ms, and none was stranded.

      The slowest reached core 0 at 0ms and was still unfinished after 150ms: 40ms
      running, 110ms throttled by a and 0ms queued.

                      0ms                                        150ms
      core 0          ######+xxxxxxxxxxxxxxxxxxxxxxxxx######+xxxxxxxxx  <- the request
                      # running   x throttled   + both   . neither

    WHAT IF (p99, and slow requests)
      group                      as given                 keep 1ms               1ms slices                no quotas
      a           150ms (1, 1 unfinished)  150ms (1, 1 unfinished)  150ms (1, 1 unfinished)  150ms (1, 1 unfinished)
      pool trips                        8                        8                       40                        0

    ACCOUNTS
      group  granted  = used  + held  + expired
      a         40ms    40ms     0ms        0ms

    """
}

test "--what-if shows what handing back would do" with scenarios {
  input = """
    cores 64
    duration 1s
    group a quota=200ms slow=200ms
    burst a requests=64 work=1ms every=100ms
    """

  expect printed(input, "--what-if") == """
    64 cores for 1s, with slices of 5ms

    QUOTAS
      group            limit  average use  dry periods  stranded  charges  pool trips
      a      200ms per 100ms          31%     10 of 10    1.384s      616         400

    REQUESTS
      group  requests  unfinished  slow  p50    p99    max
      a           640          24     0  2ms  101ms  101ms

    WHAT IF (p99, and slow requests)
      group                       as given  keep 1ms  1ms slices  no quotas
      a           101ms (0, 24 unfinished)   2ms (0)     1ms (0)    1ms (0)
      pool trips                       400      1280         640          0

    ACCOUNTS
      group  granted  = used  + held  + expired
      a           2s   616ms   136ms     1.248s

    """
}

test "time that's stranded just as the run ends went unused, and is still held" with scenarios {
  input = """
    cores 2
    duration 100ms
    group a quota=5ms
    burst a requests=2 work=1ms
    """

  expect printed(input) == """
    2 cores for 100ms, with slices of 5ms

    QUOTAS
      group          limit  average use  dry periods  stranded  charges  pool trips
      a      5ms per 100ms          20%       1 of 1       4ms        1           1

    REQUESTS
      group  requests  unfinished  slow  p50    p99    max
      a             2           1     1  1ms  100ms  100ms

    WHY a WAS SLOW
      1 of 2 requests took more than 50ms. That time was 0% running, 100% throttled
      and 0% queued for a core. Throttling held up 1, of which 1 waited for a refill
      while slices were stranded on other cores.
      a used 20% of its limit on average, and ran dry in 1 of 1 period. When it did,
      it used 20% of the period's 5ms, and 80% was stranded in slices that went
      unused.

      The slowest reached core 1 at 0ms and was still unfinished after 100ms: 0ms
      running, 100ms throttled by a and 0ms queued. While it was parked, 4ms went
      unused on other cores.

                      0ms                                        100ms
      core 0          #...............................................  4ms stranded
      core 1          xxxxxxxxxxxxxxxxxxxxxxxxxxxxxxxxxxxxxxxxxxxxxxxx  <- the request
                      # running   x throttled   + both   . neither

    ACCOUNTS
      group  granted  = used  + held  + expired
      a          5ms     1ms     4ms        0ms

    """
}

fn too_many_from(line: Int) -> CommandResult {
  CommandResult {
    exit_code: 1,
    stderr: "explain-quota: line {line}: a scenario can send at most 1000000000 requests, and this "
      + "burst takes it over that\n",
  }
}

test "a scenario that would send too many requests is refused, with any option" with scenarios {
  at_once = "cores 1\nduration 200ms\ngroup a\nburst a requests=9223372036854775807 work=1ms\n"
  by_one = """
    cores 1
    group a
    burst a requests=1000 work=1us every=1us
    burst a work=1ms at=999999us
    burst a requests=9223372036854775807 work=1ms every=1us
    duration 1s
    """

  command = each("-", "--csv -", "--what-if -")
  expect run_tool(command, input: at_once) == too_many_from(line: 4)
  expect run_tool(command, input: by_one) == too_many_from(line: 4)
}

test "a burst that comes too late counts for nothing, however large it is" with scenarios {
  input = """
    cores 1
    duration 200ms
    group a
    burst a requests=9223372036854775807 work=1ms at=200ms every=1ms
    burst a work=1ms every=100ms
    """

  expect printed(input, "--csv") == """
    group,core,arrived_us,latency_us,running_us,throttled_us,queued_us,stranded_us,finished
    a,0,0,1000,1000,0,0,0,true
    a,0,100000,1000,1000,0,0,0,true

    """
}

test "services that share a quota each show what was stranded while they waited" with scenarios {
  input = """
    cores 4
    duration 500ms
    group p quota=10ms
    group p/g0
    burst p/g0 cores=0 work=10s
    group p/g1
    burst p/g1 cores=1 work=1ms every=100ms
    group p/g2
    burst p/g2 cores=2 work=10s
    group p/g3
    burst p/g3 cores=3 work=1ms every=100ms
    """

  expect printed(input) == """
    4 cores for 500ms, with slices of 5ms

    QUOTAS
      group           limit  average use  dry periods  stranded  charges  pool trips
      p      10ms per 100ms          68%       5 of 5      16ms       19          10

    REQUESTS
      group  requests  unfinished  slow    p50    p99    max
      p/g0          1           1     1  500ms  500ms  500ms
      p/g1          5           0     2    2ms  101ms  101ms
      p/g2          1           1     1  500ms  500ms  500ms
      p/g3          5           1     3  100ms  101ms  101ms

    WHY p/g0 WAS SLOW
      1 of 1 request took more than 50ms. That time was 3% running, 97% throttled
      and 0% queued for a core. Throttling held up 1, of which 1 waited for a refill
      while slices were stranded on other cores.
      p used 68% of its limit on average, and ran dry in 5 of 5 periods. When it
      did, it used 68% of the period's 10ms, and 32% was stranded in slices that
      went unused.

      The slowest reached core 0 at 0ms and was still unfinished after 500ms: 15ms
      running, 485ms throttled by p and 0ms queued. While it was parked, 16ms went
      unused on other cores.

                      0ms                                        500ms
      core 0          +xxxxxxxxxxxxxxxxxx+xxxxxxxxxxxxxxxxxx+xxxxxxxxx  <- the request
      core 1          ................................................  10ms stranded
      core 3          ................................................  6ms stranded
                      # running   x throttled   + both   . neither

    WHY p/g1 WAS SLOW
      2 of 5 requests took more than 50ms. That time was 1% running, 99% throttled
      and 0% queued for a core. Throttling held up 2, of which 2 waited for a refill
      while slices were stranded on other cores.
      p used 68% of its limit on average, and ran dry in 5 of 5 periods. When it
      did, it used 68% of the period's 10ms, and 32% was stranded in slices that
      went unused.

      The slowest reached core 1 at 100ms and took 101ms: 1ms running, 100ms
      throttled by p and 0ms queued. While it was parked, 3ms went unused on other
      cores.

                      100ms                                      201ms
      core 1          xxxxxxxxxxxxxxxxxxxxxxxxxxxxxxxxxxxxxxxxxxxxxxx+  <- the request
      core 3          ................................................  3ms stranded
                      # running   x throttled   + both   . neither

    WHY p/g2 WAS SLOW
      1 of 1 request took more than 50ms. That time was 2% running, 98% throttled
      and 0% queued for a core. Throttling held up 1, of which 1 waited for a refill
      while slices were stranded on other cores.
      p used 68% of its limit on average, and ran dry in 5 of 5 periods. When it
      did, it used 68% of the period's 10ms, and 32% was stranded in slices that
      went unused.

      The slowest reached core 2 at 0ms and was still unfinished after 500ms: 10ms
      running, 490ms throttled by p and 0ms queued. While it was parked, 16ms went
      unused on other cores.

                      0ms                                        500ms
      core 1          ................................................  10ms stranded
      core 2          xxxxxxxxx++xxxxxxxxxxxxxxxxx++xxxxxxxxxxxxxxxxxx  <- the request
      core 3          ................................................  6ms stranded
                      # running   x throttled   + both   . neither

    WHY p/g3 WAS SLOW
      3 of 5 requests took more than 50ms. That time was 1% running, 99% throttled
      and 0% queued for a core. Throttling held up 3, of which 3 waited for a refill
      while slices were stranded on other cores.
      p used 68% of its limit on average, and ran dry in 5 of 5 periods. When it
      did, it used 68% of the period's 10ms, and 32% was stranded in slices that
      went unused.

      The slowest reached core 3 at 0ms and took 101ms: 1ms running, 100ms throttled
      by p and 0ms queued. While it was parked, 4ms went unused on other cores.

                      0ms                                        101ms
      core 1          ................................................  4ms stranded
      core 3          xxxxxxxxxxxxxxxxxxxxxxxxxxxxxxxxxxxxxxxxxxxxxxx+  <- the request
                      # running   x throttled   + both   . neither

    ACCOUNTS
      group  granted  = used  + held  + expired
      p         50ms    34ms     3ms       13ms

    """
}
