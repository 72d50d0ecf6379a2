// The rules in NOTES.md, checked from outside: against what ran where and when, and not against
// the kernel's own books.
import ./events { Event, Run, Stall, requests_in, runs_in, stalls_in, use_of }
import ./kernel
import ./samples
import ./scenario { Burst, Group, Scenario }
import ./units { Micros }

test "no group runs for more than its quota in a period, and its books say what ran" (seed: Int) {
  scenario = samples.sample(seed, 0)
  runs = runs_in(samples.events_of(scenario))
  ledger = kernel.run(scenario, _ => {})
  for id, group in scenario.groups {
    limit = group.limit else continue
    periods = scenario.duration.ceil_div(limit.period)
    for period in 0..periods {
      from = period * limit.period
      expect use_of(scenario, runs, id, from, from + limit.period) <= limit.quota
    }

    account = ledger.account(id)
    expect account.used == use_of(scenario, runs, id, 0, scenario.duration)
    expect account.used + account.held() + account.expired == periods * limit.quota
  }
}

// Whether a group under the quota that caused a stall finished a request or was parked on another
// core, just as the stall ended.
fn could_hand_back(scenario: Scenario, event: Event, stall: Stall) -> Bool {
  (group, core, at) = match event {
    :request(request) => (request.group, request.core, request.ended)
    :stalled(other) => (other.group, other.core, other.from)
    else => return false
  }

  at == stall.until and core != stall.core and samples.lineage(scenario, group).has(stall.by)
}

test "a stall lasts to a hand-back, or to the refill of an ancestor whose quota all went" (
  seed: Int,
) {
  scenario = samples.sample(seed, 0)
  events = samples.events_of(scenario)
  runs = runs_in(events)
  for stall in stalls_in(events) {
    expect samples.lineage(scenario, stall.group).has(stall.by)
    limit = scenario.groups[stall.by].limit else panic("a group with no quota ran dry")
    start = stall.from - stall.from % limit.period
    end = start + limit.period
    if stall.ended_early {
      expect scenario.keep is not none and stall.until < min(end, scenario.duration)
      expect events.any(event => could_hand_back(scenario, event, stall))
      continue
    }

    expect stall.until == min(end, scenario.duration)
    if end > scenario.duration { continue }

    var stranded = 0
    for event in events {
      if event is :stranded(slice) and slice.group == stall.by and slice.at == end {
        expect slice.core != stall.core
        stranded += slice.time
      }
    }

    expect use_of(scenario, runs, stall.by, start, end) + stranded == limit.quota
  }
}

// A stall, and when its group was first parked on that core since it last ran there. `event` is
// its position among the events.
data Wait { stall: Stall, since: Int, event: Size }

fn waits_in(events: [Event]) -> List<Wait> {
  var line = Map<(Size, Size), Int>(), waits = List<Wait>()
  for at, event in events {
    if event is :ran(run) { _ = line.swap_remove((run.group, run.core)) }
    if event is :stalled(stall) {
      since = line.get_or_insert((stall.group, stall.core), stall.from)
      waits.push(Wait { stall, since, event: at })
    }
  }

  waits
}

fn at_refills(waits: [Wait]) -> List<Wait> { waits.filter(wait => not wait.stall.ended_early) }

// The stall that follows this one at once, if the group woke and found no time.
fn refusal_after(stalls: [Stall], stall: Stall) -> Stall? {
  stalls.first_where(next => {
    next.group == stall.group and next.core == stall.core and next.from == stall.until
  })
}

// When a group that woke from this stall reached the front of its core's queue, if it ever did.
fn turn_after(events: [Event], wait: Wait) -> Int? {
  for event in events[wait.event + 1..] {
    (group, core, from) = match event {
      :ran(run) => (run.group, run.core, run.from)
      :stalled(next) => (next.group, next.core, next.from)
      else => continue
    }

    if group == wait.stall.group and core == wait.stall.core { return from }
  }

  none
}

fn is_refilled_at(scenario: Scenario, group: Size, now: Int) -> Bool {
  scenario.groups[group].limit is some(limit) and now % limit.period == 0
}

// Those that woke before this moment, are still waiting for their turn, and are under a quota
// that's refilled now.
fn queued_at(scenario: Scenario, events: [Event], now: Int) -> List<Wait> {
  waits_in(events).filter(wait => {
    levels = samples.lineage(scenario, wait.stall.group)
    wait.stall.until < now
      and levels.any(level => is_refilled_at(scenario, level, now))
      and now <= (turn_after(events, wait) else scenario.duration)
  })
}

// If all of a queued group's pools were refilled, and it finds one dry when its turn comes, then
// either its slice was spent on its own core, or those ahead of it in line emptied a pool.
test "a queued group only misses a refill that went to those who were in line longer" (seed: Int) {
  for scenario in samples.several(seed) {
    events = samples.events_of(scenario)
    waits = waits_in(events)
    for refused in waits {
      Stall { group, core, by, from, .. } = refused.stall
      limit = scenario.groups[by].limit else panic("a group with no quota ran dry")
      refill = from - from % limit.period
      quotas = samples.quotas_over(scenario, group)
      if refused.since >= refill
          or quotas.any(level => not is_refilled_at(scenario, level, refill)) {
        continue
      }

      on_core = runs_in(events).filter(run => run.core == core)
      if use_of(scenario, on_core, by, refill, from + 1) > 0 { continue }

      woken = at_refills(waits).filter(wait => wait.stall.until == refill)
      line = woken + queued_at(scenario, events, refill)
      ahead = line.filter(wait => wait.since <= refused.since and wait.stall.core != core)
      expect quotas.any(level => {
        takers = ahead.filter(wait => samples.lineage(scenario, wait.stall.group).has(level))
        slices = Set.of(takers.map(wait => wait.stall.core)).size
        scenario.groups[level].limit is some(own) and slices * scenario.slice >= own.quota
      })
    }
  }
}

test "nobody is served ahead of a group that wakes then and has been in line longer" (seed: Int) {
  for scenario in samples.several(seed) {
    events = samples.events_of(scenario)
    stalls = stalls_in(events)
    waits = at_refills(waits_in(events)).filter(wait => wait.stall.until < scenario.duration)
    for now, woken in waits.group_by(wait => wait.stall.until) {
      served = woken.filter(wait => refusal_after(stalls, wait.stall) is none)

      // A fresh pool that ran out went to cores on which someone had waited at least as long,
      // whether it woke now or was already in that core's queue.
      line = served + queued_at(scenario, events, now)
      for wait in woken {
        refusal = refusal_after(stalls, wait.stall) else continue
        limit = scenario.groups[refusal.by].limit else panic("a group with no quota ran dry")
        if now % limit.period != 0 { continue }
        takers = line.filter(each => samples.lineage(scenario, each.stall.group).has(refusal.by))
        for taker in takers.filter(each => each.stall.until == now) {
          expect takers.any(
            each => each.stall.core == taker.stall.core and each.since <= wait.since
          )
        }
      }

      // On each core, the turns come in the order of the line.
      for later in served {
        turn = turn_after(events, later) else continue
        for earlier in served {
          if earlier.stall.core == later.stall.core and earlier.since < later.since {
            expect turn_after(events, earlier) is some(first) and first <= turn
          }
        }
      }
    }
  }
}

// With one period that has room for every group's turn twice over, the group at the front of the
// line can lose a period to each level above it, and no more. Nobody may wait longer than it takes
// for everyone to have been at the front.
test "a parked group gets to run again, however busy the others are" (seed: Int) {
  var scenario = samples.sample(seed, 0)
  runs_over = each(false, true)
  period = 2 * scenario.groups.size * (scenario.turn + if runs_over { scenario.grace } else { 0 })
  for edit group in scenario.groups {
    if edit group.limit is some(limit) { limit.period = period }
  }

  longest_wait = scenario.cores * scenario.groups.size * (scenario.groups.size + 1) * period
  scenario.duration = 2 * longest_wait
  for edit burst in scenario.bursts {
    burst.work = scenario.duration
    burst.repeat = none
  }

  if runs_over { scenario = with_longest_turns(scenario) }
  waits = waits_in(samples.events_of(scenario))
  expect (waits.map(wait => wait.stall.until - wait.since).max() else 0) <= longest_wait
}

// Every group is busy for good on each core that the sample deals it, unless another group under
// one of its quotas got there first.
fn without_shared_slices(take scenario: Scenario) -> Scenario {
  var bursts = List<Burst>()
  for burst in scenario.bursts {
    quotas = samples.quotas_over(scenario, burst.group)
    for core in burst.first_core..=burst.last_core {
      is_taken = bursts.any(other => {
        levels = samples.lineage(scenario, other.group)
        other.first_core == core
          and (other.group == burst.group or quotas.any(quota => levels.has(quota)))
      })

      if not is_taken { bursts.push(samples.endless(burst.group, core, burst.at)) }
    }
  }

  scenario.bursts = bursts
  scenario
}

// In place of each endless request, more than can finish, which take all the grace that they can.
fn with_longest_turns(take scenario: Scenario) -> Scenario {
  for edit burst in scenario.bursts {
    burst.work = scenario.turn + scenario.grace
    burst.requests = (burst.last_core - burst.first_core + 1) * (scenario.duration / burst.work + 1)
  }

  scenario
}

// Whoever is first in line has its slices once all its quotas are refilled together, and runs
// within one round of its core's queue. So nobody may go without running for longer than that takes
// for everyone.
test "a group that has its slices to itself runs again, however long its core's queue" (seed: Int) {
  var scenario = without_shared_slices(samples.crowded(seed, 0))
  has_one_period = each(true, false)
  cycle = 1 + seed.floor_mod(20)
  for edit group in scenario.groups {
    edit limit = group.limit else continue
    limit.period = if has_one_period { cycle } else { cycle / cycle.gcd(limit.period) }
  }

  runs_over = each(false, true)
  round = scenario.groups.size * (scenario.turn + if runs_over { scenario.grace } else { 0 })
  limited = scenario.bursts.count(each => not samples.quotas_over(scenario, each.group).is_empty())
  longest_wait = round + limited * (cycle + round)
  scenario.duration = 40 + 2 * longest_wait
  if runs_over { scenario = with_longest_turns(scenario) }
  runs = runs_in(samples.events_of(scenario))
  for burst in scenario.bursts {
    var since = burst.at
    for run in runs.filter(run => run.group == burst.group and run.core == burst.first_core) {
      expect run.from - since <= longest_wait
      since = run.until
    }

    expect scenario.duration - since <= longest_wait
  }
}

test "a request waits only while its own group is parked or its core is in use" (seed: Int) {
  events = samples.events_of(samples.sample(seed, 0))
  for request in requests_in(events) {
    runs = runs_in(events).filter(run => run.core == request.core)
    stalls =
      stalls_in(events).filter(each => each.core == request.core and each.group == request.group)
    var throttled = 0
    for now in request.arrived..request.ended {
      running = runs.filter(run => run.from <= now < run.until)
      is_parked = stalls.any(stall => stall.from <= now < stall.until)
      expect running.size == 1 or (running.is_empty() and is_parked)
      expect not (is_parked and running.any(run => run.group == request.group))
      throttled += Int(is_parked)
    }

    expect request.throttled == throttled
  }
}

test "no group keeps a core from others for longer than `turn` and `grace` together" (seed: Int) {
  for scenario in samples.several(seed) {
    events = samples.events_of(scenario)
    requests = requests_in(events)
    for core, runs in runs_in(events).group_by(run => run.core) {
      stalls = stalls_in(events).filter(stall => stall.core == core)
      var holder: Size? = none, stopped = 0, held = 0
      for run in runs {
        // Whoever is parked has had its turn, even if it wakes at the same moment.
        if holder != run.group or stalls.any(stall => stall.from == stopped) { held = 0 }
        holder = run.group
        stopped = run.until
        for now in run.from..run.until {
          is_wanted = requests.any(other => {
            other.core == core
              and other.group != run.group
              and other.arrived <= now < other.ended
              and not stalls.any(
                each => each.group == other.group and each.from <= now < each.until
              )
          })

          held = if is_wanted { held + 1 } else { 0 }
          expect held <= scenario.turn + scenario.grace
        }
      }
    }
  }
}

test "only throttling breaks off a request that has begun and is nearly done" (seed: Int) {
  for scenario in samples.several(seed) {
    events = samples.events_of(scenario)
    stalls = Set.of(stalls_in(events).map(stall => (stall.group, stall.core, stall.from)))
    var runs = Map<(Size, Size), List<Run>>()  // those of each group's first request on each core
    for event in events {
      if event is :ran(run) { runs.get_or_insert((run.group, run.core), []).push(run) }
      :request(request) = event else continue
      if not request.is_finished { continue }
      own = runs.swap_remove((request.group, request.core)) else panic("it ran")
      for next in 1..own.size {
        if own[next..].sum(run => run.until - run.from) > scenario.grace { continue }
        stopped = own[next - 1].until
        expect own[next].from == stopped or stalls.has((request.group, request.core, stopped))
      }
    }
  }
}

test "every request is reported once, and all that ran belongs to one" (seed: Int) {
  scenario = samples.sample(seed, 0)
  events = samples.events_of(scenario)
  var sent = 0
  for burst in scenario.bursts {
    for _ in burst.at..scenario.duration by (burst.repeat else scenario.duration) {
      sent += burst.requests
    }
  }

  requests = requests_in(events)
  expect requests.size == sent
  expect requests.sum(each => each.running) == runs_in(events).sum(run => run.until - run.from)
}

// Whether a group that has this quota, or is under it, was in a core's queue for a microsecond.
fn is_queued_under(scenario: Scenario, events: [Event], quota: Size, core: Size, now: Int) -> Bool {
  stalls = stalls_in(events).filter(stall => stall.core == core and stall.from <= now < stall.until)
  events.any(event => {
    event is :request(request)
      and request.core == core
      and request.arrived <= now < request.ended
      and samples.lineage(scenario, request.group).has(quota)
      and not stalls.any(stall => stall.group == request.group)
  })
}

test "a core that has no use for a quota strands no more of it than it may keep" (seed: Int) {
  for sample in samples.several(seed) {
    keep = sample.keep else 1
    scenario = Scenario { ..sample, keep }
    events = samples.events_of(scenario)
    for event in events {
      if event is :stranded(slice) and slice.time > keep {
        expect is_queued_under(scenario, events, slice.group, slice.core, slice.at - 1)
      }
    }
  }
}

test "nobody stays parked while idle cores, or the pool, have more than is kept" (seed: Int) {
  keep: Micros = each(0, 1)
  scenario = Scenario { ..samples.sample(seed, 0), keep }
  events = samples.events_of(scenario)
  runs = runs_in(events)
  cores = List.filled_by(scenario.cores, core => core)
  for stall in stalls_in(events) {
    limit = scenario.groups[stall.by].limit else panic("a group with no quota ran dry")
    for now in stall.from..stall.until {
      if cores.any(core => is_queued_under(scenario, events, stall.by, core, now)) { continue }
      used = use_of(scenario, runs, stall.by, now - now % limit.period, now)
      expect limit.quota - used <= keep * (scenario.cores - 1)
    }
  }
}

fn by_lane(stalls: [Stall]) -> List<Stall> { stalls.sorted_by(stall => (stall.group, stall.core)) }

test "cores that may keep a whole slice change nothing" (seed: Int) {
  for scenario in samples.several(seed) {
    with_keep = samples.events_of(Scenario { ..scenario, keep: scenario.slice })
    without = samples.events_of(Scenario { ..scenario, keep: none })

    // The stalls that one refill ends come in no set order.
    expect with_keep.filter(event => event is not :stalled(_))
      == without.filter(event => event is not :stalled(_))
    expect by_lane(stalls_in(with_keep)) == by_lane(stalls_in(without))
  }
}

test "groups fare just the same beside unrelated ones on other cores" (seed: Int) {
  alone = samples.sample(seed, 0)
  others = samples.sample(seed, 1)
  var both = Scenario { ..alone, cores: alone.cores + others.cores }
  for group in others.groups {
    both.groups.push(Group {
      ..group,
      parent: group.parent.map(id => Size(id + alone.groups.size)),
    })
  }

  for burst in others.bursts {
    both.bursts.insert(0, Burst {
      ..burst,
      group: burst.group + alone.groups.size,
      first_core: burst.first_core + alone.cores,
      last_core: burst.last_core + alone.cores,
    })
  }

  beside = requests_in(samples.events_of(both)).filter(request => request.core < alone.cores)
  expect beside == requests_in(samples.events_of(alone))
}
