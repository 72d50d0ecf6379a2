// The basic rules of quotas and throttling, checked from outside: against what ran where and when,
// and not against the kernel's own books.
import ./events { Event, Stall, requests_in, runs_in, stalls_in, use_of }
import ./kernel
import ./samples
import ./scenario { Burst, Group, Scenario }

test "no group runs for more than its quota in a period, and its books say what ran" (seed: Int) {
  scenario = samples.sample(seed, 0)
  runs = runs_in(samples.events_of(scenario))
  ledger = kernel.run(scenario, _ => {})
  for id, group in scenario.groups {
    limit = group.limit else continue
    periods = scenario.duration.ceil_div(limit.period)
    for period in 0..periods {
      from = period * limit.period
      expect use_of(scenario, runs, id, from, from + limit.period) <= limit.quota
    }

    account = ledger.account(id)
    expect account.used == use_of(scenario, runs, id, 0, scenario.duration)
    expect account.used + account.held() + account.expired == periods * limit.quota
  }
}

// Whether a group under the quota that caused a stall finished a request or was parked on another
// core, just as the stall ended.
fn could_hand_back(scenario: Scenario, event: Event, stall: Stall) -> Bool {
  (group, core, at) = match event {
    :request(request) => (request.group, request.core, request.ended)
    :stalled(other) => (other.group, other.core, other.from)
    else => return false
  }

  at == stall.until and core != stall.core and samples.lineage(scenario, group).has(stall.by)
}

test "a stall lasts to a hand-back, or to the refill of an ancestor whose quota all went" (
  seed: Int,
) {
  scenario = samples.sample(seed, 0)
  events = samples.events_of(scenario)
  runs = runs_in(events)
  for stall in stalls_in(events) {
    expect samples.lineage(scenario, stall.group).has(stall.by)
    limit = scenario.groups[stall.by].limit else panic("a group with no quota ran dry")
    start = stall.from - stall.from % limit.period
    end = start + limit.period
    if stall.ended_early {
      expect scenario.keep is not none and stall.until < min(end, scenario.duration)
      expect events.any(event => could_hand_back(scenario, event, stall))
      continue
    }

    expect stall.until == min(end, scenario.duration)
    if end > scenario.duration { continue }

    var stranded = 0
    for event in events {
      if event is :stranded(slice) and slice.group == stall.by and slice.at == end {
        expect slice.core != stall.core
        stranded += slice.time
      }
    }

    expect use_of(scenario, runs, stall.by, start, end) + stranded == limit.quota
  }
}

test "a request waits only while its own group is parked or its core is in use" (seed: Int) {
  events = samples.events_of(samples.sample(seed, 0))
  for request in requests_in(events) {
    runs = runs_in(events).filter(run => run.core == request.core)
    stalls =
      stalls_in(events).filter(each => each.core == request.core and each.group == request.group)
    var throttled = 0
    for now in request.arrived..request.ended {
      running = runs.filter(run => run.from <= now < run.until)
      is_parked = stalls.any(stall => stall.from <= now < stall.until)
      expect running.size == 1 or (running.is_empty() and is_parked)
      expect not (is_parked and running.any(run => run.group == request.group))
      throttled += Int(is_parked)
    }

    expect request.throttled == throttled
  }
}

test "every request is reported once, and all that ran belongs to one" (seed: Int) {
  scenario = samples.sample(seed, 0)
  events = samples.events_of(scenario)
  var sent = 0
  for burst in scenario.bursts {
    for _ in burst.at..scenario.duration by (burst.repeat else scenario.duration) {
      sent += burst.requests
    }
  }

  requests = requests_in(events)
  expect requests.size == sent
  expect requests.sum(each => each.running) == runs_in(events).sum(run => run.until - run.from)
}

test "groups fare just the same beside unrelated ones on other cores" (seed: Int) {
  alone = samples.sample(seed, 0)
  others = samples.sample(seed, 1)
  var both = Scenario { ..alone, cores: alone.cores + others.cores }
  for group in others.groups {
    both.groups.push(Group {
      ..group,
      parent: group.parent.map(id => Size(id + alone.groups.size)),
    })
  }

  for burst in others.bursts {
    both.bursts.insert(0, Burst {
      ..burst,
      group: burst.group + alone.groups.size,
      first_core: burst.first_core + alone.cores,
      last_core: burst.last_core + alone.cores,
    })
  }

  beside = requests_in(samples.events_of(both)).filter(request => request.core < alone.cores)
  expect beside == requests_in(samples.events_of(alone))
}
