// The order in which refills serve the groups in line.
import ./events { Event, Stall, Wait, requests_in, runs_in, stalls_in, use_of, waits_in }
import ./parser
import ./request_list { listed }
import ./samples
import ./scenario { Scenario }
import ./summary

test "a service keeps up on all 16 cores, though a sibling drains their parent's quota" {
  scenario = parser.parse("""
    cores 16
    duration 30s
    group pod quota=200ms
    group pod/app quota=50ms
    group pod/batch
    burst pod/app work=1ms every=4ms
    burst pod/batch requests=16 work=30s
    """)

  app = summary.summarize(scenario).services[1]
  expect app.unfinished == 27 and app.percentile(100) == 149_000
}

test "a group that waits for its own quota and its parent's isn't left behind" {
  requests = listed("""
    cores 2
    duration 1000ms
    group pod quota=5ms
    group pod/app quota=5ms
    group pod/batch
    burst pod/batch work=1000ms cores=0
    burst pod/app work=1000ms at=7ms cores=0
    burst pod/app work=1ms at=7ms cores=1
    """)

  expect requests == """
    pod/app,1,7000,194000,1000,193000,0,3000,true
    pod/batch,0,0,1000000,25000,955000,20000,4000,false
    pod/app,0,7000,993000,20000,953000,20000,4000,false
    """
}

test "groups that waited for different quotas join their core's queue in the order they were parked" {
  requests = listed("""
    cores 1
    duration 300ms
    group x quota=5ms
    group y quota=5ms
    burst y work=7ms cores=0
    burst x work=7ms at=10ms cores=0
    """)

  expect requests == """
    y,0,0,102000,7000,95000,0,0,true
    x,0,10000,94000,7000,85000,2000,0,true
    """
}

test "a group that has run goes to the back of the line" {
  requests = listed("""
    cores 3
    duration 700ms
    group a quota=5ms
    burst a requests=3 work=7ms cores=0-2
    """)

  expect requests == """
    a,0,0,302000,7000,295000,0,0,true
    a,1,0,402000,7000,395000,0,3000,true
    a,2,0,502000,7000,495000,0,6000,true
    """
}

test "a group that wakes and is parked by another quota keeps its place" {
  requests = listed("""
    cores 2
    duration 1000ms
    group pod quota=5ms
    group pod/app quota=5ms period=200ms
    group pod/batch
    burst pod/batch work=1000ms cores=1
    burst pod/app work=8ms at=30ms cores=0
    burst pod/app work=1000ms at=30ms cores=1
    """)

  expect requests == """
    pod/app,0,30000,573000,8000,565000,0,0,true
    pod/batch,1,0,1000000,28000,960000,12000,2000,false
    pod/app,1,30000,970000,12000,945000,13000,2000,false
    """
}

test "a service beside a busy sibling gets its turn on every core" {
  requests = listed("""
    cores 4
    duration 1000ms
    group pod quota=20ms
    group pod/app quota=10ms
    group pod/batch
    burst pod/batch requests=4 work=1000ms cores=0-3
    burst pod/app requests=4 work=1ms at=10ms every=200ms cores=0-3
    """)

  expect requests == """
    pod/app,0,10000,94000,1000,90000,3000,0,true
    pod/app,1,10000,94000,1000,90000,3000,0,true
    pod/app,2,10000,191000,1000,190000,0,8000,true
    pod/app,3,10000,191000,1000,190000,0,8000,true
    pod/app,0,210000,94000,1000,90000,3000,8000,true
    pod/app,1,210000,94000,1000,90000,3000,8000,true
    pod/app,2,210000,191000,1000,190000,0,8000,true
    pod/app,3,210000,191000,1000,190000,0,8000,true
    pod/app,0,410000,94000,1000,90000,3000,8000,true
    pod/app,1,410000,94000,1000,90000,3000,8000,true
    pod/app,2,410000,191000,1000,190000,0,8000,true
    pod/app,3,410000,191000,1000,190000,0,8000,true
    pod/app,0,610000,94000,1000,90000,3000,8000,true
    pod/app,1,610000,94000,1000,90000,3000,8000,true
    pod/app,2,610000,191000,1000,190000,0,8000,true
    pod/app,3,610000,191000,1000,190000,0,8000,true
    pod/app,0,810000,94000,1000,90000,3000,8000,true
    pod/app,1,810000,94000,1000,90000,3000,8000,true
    pod/batch,0,0,1000000,45000,950000,5000,0,false
    pod/batch,1,0,1000000,45000,950000,5000,0,false
    pod/batch,2,0,1000000,46000,950000,4000,0,false
    pod/batch,3,0,1000000,46000,950000,4000,0,false
    pod/app,2,810000,190000,0,190000,0,8000,false
    pod/app,3,810000,190000,0,190000,0,8000,false
    """
}

test "a group whose slice is spent by a sibling before its turn keeps its place" {
  requests = listed("""
    cores 2
    duration 600ms
    group pod quota=5ms
    group pod/a
    group pod/b
    group pod/c
    burst pod/a work=8ms cores=0
    burst pod/c work=1ms cores=1
    burst pod/c work=4ms cores=0
    burst pod/a work=10ms cores=1
    burst pod/b work=8ms at=10ms cores=0
    """)

  expect requests == """
    pod/c,1,0,101000,1000,100000,0,0,true
    pod/c,0,0,202000,4000,195000,3000,0,true
    pod/a,0,0,305000,8000,290000,7000,0,true
    pod/b,0,10000,495000,8000,480000,7000,0,true
    pod/a,1,0,600000,9000,590000,1000,0,false
    """
}

test "a request runs on a core whose queue takes longer than its period" {
  hogs = List.filled_by(40, id => "group h{id}\nburst h{id} work=60s cores=0").join("\n")
  requests = listed("""
    cores 2
    duration 300ms
    group a quota=20ms
    {hogs}
    burst a work=60s cores=1
    burst a work=1ms at=50ms cores=0
    """)

  hog_lines = List.filled_by(40, id => {
    running = if id < 19 { 9000 } else if id == 19 { 8000 } else { 6000 }
    "h{id},0,0,300000,{running},0,{300_000 - running},0,false"
  })

  expect requests == """
    a,0,50000,170000,1000,50000,119000,0,true
    {hog_lines.join("\n")}
    a,1,0,300000,50000,250000,0,9000,false
    """
}

test "a group keeps its claim on each refill while one long turn holds its core" {
  requests = listed("""
    cores 2
    duration 100ms
    turn 10ms
    group a quota=1ms period=4ms
    group hog
    burst hog work=10s cores=0
    burst a work=10s cores=1
    burst a work=1ms at=1ms cores=0
    """)

  expect requests == """
    a,0,1000,10000,1000,3000,6000,0,true
    hog,0,0,100000,99000,0,1000,0,false
    a,1,0,100000,23000,77000,0,1000,false
    """
}

test "siblings in a core's queue fetch from their parent's refill in the order of their places" {
  requests = listed("""
    cores 3
    duration 100ms
    turn 20ms
    group pod quota=5ms period=10ms
    group pod/a
    group pod/b
    group hog
    burst hog work=100ms cores=0
    burst pod/a work=100ms at=6ms cores=1
    burst pod/b work=100ms cores=0
    burst pod/a work=100ms at=1ms cores=0
    """)

  expect requests == """
    hog,0,0,100000,85000,0,15000,0,false
    pod/a,0,1000,99000,5000,30000,64000,0,false
    pod/a,1,6000,94000,15000,79000,0,20000,false
    pod/b,0,0,100000,10000,30000,60000,0,false
    """
}

test "a queued group fetches at its own refills and its parent's, whose period is longer" {
  requests = listed("""
    cores 2
    duration 100ms
    turn 15ms
    group pod quota=10ms period=20ms
    group pod/a quota=5ms period=10ms
    group pod/b
    group hog
    burst hog work=100ms cores=0
    burst pod/a work=2ms cores=0
    burst pod/a work=100ms cores=1
    burst pod/b work=100ms at=1ms cores=0
    burst pod/a work=8ms at=6ms cores=0
    """)

  expect requests == """
    pod/a,0,0,47000,2000,5000,40000,0,true
    pod/a,0,6000,64000,8000,15000,41000,0,true
    hog,0,0,100000,70000,0,30000,0,false
    pod/a,1,0,100000,20000,80000,0,10000,false
    pod/b,0,1000,99000,20000,30000,49000,0,false
    """
}

test "queued groups fetch at their parent's refills, behind a stranger with another period" {
  requests = listed("""
    cores 3
    duration 100ms
    turn 15ms
    group pod quota=10ms period=10ms
    group pod/a
    group pod/b
    group hog quota=25ms period=25ms
    burst hog work=100ms cores=0
    burst pod/a work=100ms cores=0
    burst pod/a work=100ms at=6ms cores=2
    burst pod/b work=100ms at=6ms cores=1
    burst pod/b work=8ms at=1ms cores=0
    """)

  expect requests == """
    pod/b,0,1000,92000,8000,20000,64000,0,true
    hog,0,0,100000,80000,0,20000,0,false
    pod/a,0,0,100000,12000,25000,63000,0,false
    pod/a,2,6000,94000,29000,65000,0,20000,false
    pod/b,1,6000,94000,25000,69000,0,26000,false
    """
}

test "a refill serves the cores that were parked first, even a busy one" {
  scenario = parser.parse("""
    cores 3
    duration 300ms
    group a quota=5ms
    group hog
    burst hog work=1s cores=2
    burst a requests=3 work=1s
    """)

  requests = requests_in(samples.events_of(scenario))
  expect requests.filter(each => each.group == 0).map(each => each.running) == [5000, 5000, 5000]
}

fn at_refills(waits: [Wait]) -> List<Wait> { waits.filter(wait => not wait.stall.ended_early) }

// The stall that follows this one at once, if the group woke and found no time.
fn refusal_after(stalls: [Stall], stall: Stall) -> Stall? {
  stalls.first_where(next => {
    next.group == stall.group and next.core == stall.core and next.from == stall.until
  })
}

// When a group that woke from this stall reached the front of its core's queue, if it ever did.
fn turn_after(events: [Event], wait: Wait) -> Int? {
  for event in events[wait.event + 1..] {
    (group, core, from) = match event {
      :ran(run) => (run.group, run.core, run.from)
      :stalled(next) => (next.group, next.core, next.from)
      else => continue
    }

    if group == wait.stall.group and core == wait.stall.core { return from }
  }

  none
}

fn is_refilled_at(scenario: Scenario, group: Size, now: Int) -> Bool {
  scenario.groups[group].limit is some(limit) and now % limit.period == 0
}

// Those that woke before this moment, are still waiting for their turn, and are under a quota
// that's refilled now.
fn queued_at(scenario: Scenario, events: [Event], now: Int) -> List<Wait> {
  waits_in(events).filter(wait => {
    levels = samples.lineage(scenario, wait.stall.group)
    wait.stall.until < now
      and levels.any(level => is_refilled_at(scenario, level, now))
      and now <= (turn_after(events, wait) else scenario.duration)
  })
}

// If all of a queued group's pools were refilled, and it finds one dry when its turn comes, then
// either its slice was spent on its own core, or those ahead of it in line emptied a pool.
test "a queued group only misses a refill that went to those who were in line longer" (seed: Int) {
  for scenario in samples.several(seed) {
    events = samples.events_of(scenario)
    waits = waits_in(events)
    for refused in waits {
      Stall { group, core, by, from, .. } = refused.stall
      limit = scenario.groups[by].limit else panic("a group with no quota ran dry")
      refill = from - from % limit.period
      quotas = samples.quotas_over(scenario, group)
      if refused.since >= refill
          or quotas.any(level => not is_refilled_at(scenario, level, refill)) {
        continue
      }

      on_core = runs_in(events).filter(run => run.core == core)
      if use_of(scenario, on_core, by, refill, from + 1) > 0 { continue }

      woken = at_refills(waits).filter(wait => wait.stall.until == refill)
      line = woken + queued_at(scenario, events, refill)
      ahead = line.filter(wait => wait.since <= refused.since and wait.stall.core != core)
      expect quotas.any(level => {
        takers = ahead.filter(wait => samples.lineage(scenario, wait.stall.group).has(level))
        slices = Set.of(takers.map(wait => wait.stall.core)).size
        scenario.groups[level].limit is some(own) and slices * scenario.slice >= own.quota
      })
    }
  }
}

test "nobody is served ahead of a group that wakes then and has been in line longer" (seed: Int) {
  for scenario in samples.several(seed) {
    events = samples.events_of(scenario)
    stalls = stalls_in(events)
    waits = at_refills(waits_in(events)).filter(wait => wait.stall.until < scenario.duration)
    for now, woken in waits.group_by(wait => wait.stall.until) {
      served = woken.filter(wait => refusal_after(stalls, wait.stall) is none)

      // A fresh pool that ran out went to cores on which someone had waited at least as long,
      // whether it woke now or was already in that core's queue.
      line = served + queued_at(scenario, events, now)
      for wait in woken {
        refusal = refusal_after(stalls, wait.stall) else continue
        limit = scenario.groups[refusal.by].limit else panic("a group with no quota ran dry")
        if now % limit.period != 0 { continue }
        takers = line.filter(each => samples.lineage(scenario, each.stall.group).has(refusal.by))
        for taker in takers.filter(each => each.stall.until == now) {
          expect takers.any(
            each => each.stall.core == taker.stall.core and each.since <= wait.since
          )
        }
      }

      // On each core, the turns come in the order of the line.
      for later in served {
        turn = turn_after(events, later) else continue
        for earlier in served {
          if earlier.stall.core == later.stall.core and earlier.since < later.since {
            expect turn_after(events, earlier) is some(first) and first <= turn
          }
        }
      }
    }
  }
}
