// The rules in NOTES.md, checked from outside: against what ran where and when, and not against
// the kernel's own books.
import ./events { Event, Run, Stall }
import ./kernel
import ./samples
import ./scenario { Scenario }

fn runs_in(events: [Event]) -> List<Run> {
  events.filter_map(event => if event is :ran(run) { run } else { none })
}

fn stalls_in(events: [Event]) -> List<Stall> {
  events.filter_map(event => if event is :stalled(stall) { stall } else { none })
}

// The processor time that a group and its descendants had between two moments.
fn use_of(scenario: Scenario, runs: [Run], group: Size, from: Int, until: Int) -> Int {
  runs
    .filter(run => samples.lineage(scenario, run.group).has(group))
    .sum(run => max(min(run.until, until) - max(run.from, from), 0))
}

test "no group runs for more than its quota in a period, and its books say what ran" (seed: Int) {
  scenario = samples.sample(seed, 0)
  runs = runs_in(samples.events_of(scenario))
  ledger = kernel.run(scenario, _ => {})
  for id, group in scenario.groups {
    limit = group.limit else continue
    periods = scenario.duration.ceil_div(limit.period)
    for period in 0..periods {
      from = period * limit.period
      expect use_of(scenario, runs, id, from, from + limit.period) <= limit.quota
    }

    account = ledger.account(id)
    expect account.used == use_of(scenario, runs, id, 0, scenario.duration)
    expect account.used + account.held() + account.expired == periods * limit.quota
  }
}

test "a stall is due to an ancestor whose quota all went, and lasts to its refill" (seed: Int) {
  scenario = samples.sample(seed, 0)
  events = samples.events_of(scenario)
  runs = runs_in(events)
  for stall in stalls_in(events) {
    expect samples.lineage(scenario, stall.group).has(stall.by)
    limit = scenario.groups[stall.by].limit else panic("a group with no quota ran dry")
    start = stall.from - stall.from % limit.period
    end = start + limit.period
    expect stall.until == min(end, scenario.duration)
    if end > scenario.duration { continue }

    var stranded = 0
    for event in events {
      if event is :stranded(slice) and slice.group == stall.by and slice.at == end {
        expect slice.core != stall.core
        stranded += slice.time
      }
    }

    expect use_of(scenario, runs, stall.by, start, end) + stranded == limit.quota
  }
}

test "a request waits only while its own group is parked or its core is in use" (seed: Int) {
  events = samples.events_of(samples.sample(seed, 0))
  for event in events {
    :request(request) = event else continue
    runs = runs_in(events).filter(run => run.core == request.core)
    stalls =
      stalls_in(events).filter(each => each.core == request.core and each.group == request.group)
    var throttled = 0
    for now in request.arrived..request.ended {
      running = runs.filter(run => run.from <= now < run.until)
      is_parked = stalls.any(stall => stall.from <= now < stall.until)
      expect running.size == 1 or (running.is_empty() and is_parked)
      expect not (is_parked and running.any(run => run.group == request.group))
      throttled += Int(is_parked)
    }

    expect request.throttled == throttled
  }
}

test "every request is reported once, and all that ran belongs to one" (seed: Int) {
  scenario = samples.sample(seed, 0)
  events = samples.events_of(scenario)
  var sent = 0
  for burst in scenario.bursts {
    for _ in burst.at..scenario.duration by (burst.repeat else scenario.duration) {
      sent += burst.requests
    }
  }

  requests = events.filter_map(event => if event is :request(request) { request } else { none })
  expect requests.size == sent
  expect requests.sum(each => each.running) == runs_in(events).sum(run => run.until - run.from)
}
