// How `grace` lets a turn run over, and how long a turn can be.
import server/scenarios
import ./events { Run, requests_in, runs_in, stalls_in }
import ./main { printed }
import ./parser
import ./request_list { listed }
import ./samples
import ./summary

test "a request that's nearly done when its turn is up doesn't wait behind four busy groups" {
  requests = listed("""
    cores 1
    duration 100ms
    grace 0.5ms
    group api
    burst api work=3.2ms
    group b1
    burst b1 work=6ms
    group b2
    burst b2 work=6ms
    group b3
    burst b3 work=6ms
    group b4
    burst b4 work=6ms
    """)

  expect requests == """
    api,0,0,3200,3200,0,0,0,true
    b1,0,0,18200,6000,0,12200,0,true
    b2,0,0,21200,6000,0,15200,0,true
    b3,0,0,24200,6000,0,18200,0,true
    b4,0,0,27200,6000,0,21200,0,true
    """
}

test "a request with just `grace` left runs on, and one with more waits" {
  requests = listed("""
    cores 2
    duration 100ms
    grace 0.5ms
    group a
    group b
    burst a work=3.5ms cores=0
    burst a work=3.6ms cores=1
    burst b requests=2 work=2ms
    """)

  expect requests == """
    a,0,0,3500,3500,0,0,0,true
    b,1,0,5000,2000,0,3000,0,true
    b,0,0,5500,2000,0,3500,0,true
    a,1,0,5600,3600,0,2000,0,true
    """
}

test "a request that hasn't begun gets no grace, however short it is" {
  requests = listed("""
    cores 2
    duration 100ms
    grace 1ms
    group a
    group b
    burst a work=3ms cores=0
    burst a work=3.2ms cores=1
    burst a requests=2 work=0.2ms
    burst b requests=2 work=2ms
    """)

  expect requests == """
    a,0,0,3000,3000,0,0,0,true
    a,1,0,3200,3200,0,0,0,true
    b,0,0,5000,2000,0,3000,0,true
    a,0,0,5200,200,0,5000,0,true
    b,1,0,5200,2000,0,3200,0,true
    a,1,0,5400,200,0,5200,0,true
    """
}

test "a turn runs over though nobody is waiting, and the next is of the usual length" {
  requests = listed("""
    cores 1
    duration 100ms
    grace 1ms
    group a
    group b
    burst a work=3.5ms
    burst a work=10ms
    burst b work=1ms at=4ms
    """)

  expect requests == """
    a,0,0,3500,3500,0,0,0,true
    b,0,4000,3500,1000,0,2500,0,true
    a,0,0,14500,10000,0,4500,0,true
    """
}

test "the end of the run leaves a request unfinished, whatever its grace" {
  requests = listed("""
    cores 1
    duration 10ms
    grace 20ms
    group a
    group b
    burst a work=12ms
    burst b work=1ms
    """)

  expect requests == """
    a,0,0,10000,10000,0,0,0,false
    b,0,0,10000,0,0,10000,0,false
    """
}

test "a request that was throttled gets grace in a later turn" {
  requests = listed("""
    cores 1
    duration 200ms
    keep 1ms
    grace 0.5ms
    group a quota=5ms
    group b
    burst a work=8.4ms
    burst b work=1ms at=100ms
    """)

  expect requests == """
    a,0,0,103400,8400,95000,0,0,true
    b,0,100000,4400,1000,0,3400,0,true
    """
}

test "a request that begins just before its turn is up has begun" {
  requests = listed("""
    cores 1
    duration 100ms
    grace 1ms
    group a
    group b
    burst a work=2.999ms
    burst a work=1ms
    burst b work=1ms
    """)

  expect requests == """
    a,0,0,2999,2999,0,0,0,true
    a,0,0,3999,1000,0,2999,0,true
    b,0,0,4999,1000,0,3999,0,true
    """
}

test "a grace that's longer than a turn is charged by the slice, and goes on through a refill" {
  text = """
    cores 1
    duration 100ms
    grace 20ms
    group a quota=50ms period=20ms
    group b
    burst a work=23ms
    burst b work=1ms
    """

  expect listed(text) == "a,0,0,23000,23000,0,0,0,true\nb,0,0,24000,1000,0,23000,0,true"

  // The charges begin at 0ms, 3ms, 5ms, 10ms, 15ms and 20ms.
  quota = summary.summarize(parser.parse(text)).quotas[0]
  expect quota.charges == 6 and quota.trips == 5
}

test "grace gives no time beyond a quota, and a group that wakes doesn't jump the queue" {
  groups = each("group p\ngroup p/a quota=3.2ms", "group p quota=3.2ms\ngroup p/a")
  requests = listed("""
    cores 1
    duration 200ms
    grace 1ms
    {groups}
    group b
    burst p/a work=3.5ms
    burst b work=1ms
    burst b work=4.5ms at=99ms
    """)

  expect requests == """
    b,0,0,4200,1000,0,3200,0,true
    p/a,0,0,102300,3500,96800,2000,0,true
    b,0,99000,4800,4500,0,300,0,true
    """
}

test "a request that finds no time just as its turn is up is parked at once" {
  requests = listed("""
    cores 1
    duration 200ms
    grace 1ms
    group a quota=3ms
    group b
    burst a work=3.5ms
    burst b work=1ms
    """)

  expect requests == """
    b,0,0,4000,1000,0,3000,0,true
    a,0,0,100500,3500,97000,0,0,true
    """
}

test "time past a turn is a new charge, and --what-if keeps the grace" with scenarios {
  input = """
    cores 1
    duration 100ms
    grace 3ms
    group p quota=80ms
    group p/a quota=40ms
    group b
    burst p/a work=5.5ms
    burst b work=4ms
    """

  expect printed(input, "--what-if") == """
    1 core for 100ms, with slices of 5ms

    QUOTAS
      group           limit  average use  dry periods  stranded  charges  pool trips
      p      80ms per 100ms           7%       0 of 1       0ms        3           2
      p/a    40ms per 100ms          14%       0 of 1       0ms        3           2

    REQUESTS
      group  requests  unfinished  slow    p50    p99    max
      p/a           1           0     0  5.5ms  5.5ms  5.5ms
      b             1           0     0  9.5ms  9.5ms  9.5ms

    WHAT IF (p99, and slow requests)
      group        as given   keep 1ms  1ms slices  no quotas
      p/a         5.5ms (0)  5.5ms (0)   5.5ms (0)  5.5ms (0)
      b           9.5ms (0)  9.5ms (0)   9.5ms (0)  9.5ms (0)
      pool trips          4          6          12          0

    ACCOUNTS
      group  granted  = used  + held  + expired
      p         80ms   5.5ms  74.5ms        0ms
      p/a       40ms   5.5ms  34.5ms        0ms

    """
}

test "no group keeps a core from others for longer than `turn` and `grace` together" (seed: Int) {
  for scenario in samples.several(seed) {
    events = samples.events_of(scenario)
    requests = requests_in(events)
    for core, runs in runs_in(events).group_by(run => run.core) {
      stalls = stalls_in(events).filter(stall => stall.core == core)
      var holder: Size? = none, stopped = 0, held = 0
      for run in runs {
        // Whoever is parked has had its turn, even if it wakes at the same moment.
        if holder != run.group or stalls.any(stall => stall.from == stopped) { held = 0 }
        holder = run.group
        stopped = run.until
        for now in run.from..run.until {
          is_wanted = requests.any(other => {
            other.core == core
              and other.group != run.group
              and other.arrived <= now < other.ended
              and not stalls.any(
                each => each.group == other.group and each.from <= now < each.until
              )
          })

          held = if is_wanted { held + 1 } else { 0 }
          expect held <= scenario.turn + scenario.grace
        }
      }
    }
  }
}

test "only throttling breaks off a request that has begun and is nearly done" (seed: Int) {
  for scenario in samples.several(seed) {
    events = samples.events_of(scenario)
    stalls = Set.of(stalls_in(events).map(stall => (stall.group, stall.core, stall.from)))
    var runs = Map<(Size, Size), List<Run>>()  // those of each group's first request on each core
    for event in events {
      if event is :ran(run) { runs.get_or_insert((run.group, run.core), []).push(run) }
      :request(request) = event else continue
      if not request.is_finished { continue }
      own = runs.swap_remove((request.group, request.core)) else panic("it ran")
      for next in 1..own.size {
        if own[next..].sum(run => run.until - run.from) > scenario.grace { continue }
        stopped = own[next - 1].until
        expect own[next].from == stopped or stalls.has((request.group, request.core, stopped))
      }
    }
  }
}
