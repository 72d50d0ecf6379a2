// When a waiting group is sure to run again, and then the cases of starving that README.md warns
// of.
import ./events { runs_in, waits_in }
import ./parser
import ./request_list { listed }
import ./samples
import ./scenario { Burst, Scenario }
import ./summary

// With one period that has room for every group's turn twice over, the group at the front of the
// line can lose a period to each level above it, and no more. Nobody may wait longer than it takes
// for everyone to have been at the front.
test "a parked group gets to run again, however busy the others are" (seed: Int) {
  var scenario = samples.sample(seed, 0)
  runs_over = each(false, true)
  period = 2 * scenario.groups.size * (scenario.turn + if runs_over { scenario.grace } else { 0 })
  for edit group in scenario.groups {
    if edit group.limit is some(limit) { limit.period = period }
  }

  longest_wait = scenario.cores * scenario.groups.size * (scenario.groups.size + 1) * period
  scenario.duration = 2 * longest_wait
  for edit burst in scenario.bursts {
    burst.work = scenario.duration
    burst.repeat = none
  }

  if runs_over { scenario = with_longest_turns(scenario) }
  waits = waits_in(samples.events_of(scenario))
  expect (waits.map(wait => wait.stall.until - wait.since).max() else 0) <= longest_wait
}

// Every group is busy for good on each core that the sample deals it, unless another group under
// one of its quotas got there first.
fn without_shared_slices(take scenario: Scenario) -> Scenario {
  var bursts = List<Burst>()
  for burst in scenario.bursts {
    quotas = samples.quotas_over(scenario, burst.group)
    for core in burst.first_core..=burst.last_core {
      is_taken = bursts.any(other => {
        levels = samples.lineage(scenario, other.group)
        other.first_core == core
          and (other.group == burst.group or quotas.any(quota => levels.has(quota)))
      })

      if not is_taken { bursts.push(samples.endless(burst.group, core, burst.at)) }
    }
  }

  scenario.bursts = bursts
  scenario
}

// In place of each endless request, more than can finish, which take all the grace that they can.
fn with_longest_turns(take scenario: Scenario) -> Scenario {
  for edit burst in scenario.bursts {
    burst.work = scenario.turn + scenario.grace
    burst.requests = (burst.last_core - burst.first_core + 1) * (scenario.duration / burst.work + 1)
  }

  scenario
}

// Whoever is first in line has its slices once all its quotas are refilled together, and runs
// within one round of its core's queue. So nobody may go without running for longer than that takes
// for everyone.
test "a group that has its slices to itself runs again, however long its core's queue" (seed: Int) {
  var scenario = without_shared_slices(samples.crowded(seed, 0))
  has_one_period = each(true, false)
  cycle = 1 + seed.floor_mod(20)
  for edit group in scenario.groups {
    edit limit = group.limit else continue
    limit.period = if has_one_period { cycle } else { cycle / cycle.gcd(limit.period) }
  }

  runs_over = each(false, true)
  round = scenario.groups.size * (scenario.turn + if runs_over { scenario.grace } else { 0 })
  limited = scenario.bursts.count(each => not samples.quotas_over(scenario, each.group).is_empty())
  longest_wait = round + limited * (cycle + round)
  scenario.duration = 40 + 2 * longest_wait
  if runs_over { scenario = with_longest_turns(scenario) }
  runs = runs_in(samples.events_of(scenario))
  for burst in scenario.bursts {
    var since = burst.at
    for run in runs.filter(run => run.group == burst.group and run.core == burst.first_core) {
      expect run.from - since <= longest_wait
      since = run.until
    }

    expect scenario.duration - since <= longest_wait
  }
}

fn beside_three_busy_groups(duration: Str, settings: Str) -> Text {
  listed("""
    cores 2
    duration {duration}
    {settings}
    group x
    group y
    group z
    burst a work={duration} cores=0
    burst x work={duration} cores=1
    burst y work={duration} cores=1
    burst z work={duration} cores=1
    burst a work=5ms cores=1
    """)
}

test "a group on a busy core may get only what's left over of its quota in each period" {
  expect beside_three_busy_groups("1s", "group a quota=5.01ms") == """
    a,0,0,1000000,50000,950000,0,0,false
    a,1,0,1000000,100,927450,72450,0,false
    x,1,0,1000000,333900,0,666100,0,false
    y,1,0,1000000,333000,0,667000,0,false
    z,1,0,1000000,333000,0,667000,0,false
    """
}

test "whole slices or smaller ones help such a group, and keep doesn't" {
  (settings, latency) = each(
    ("group a quota=5.01ms", 49_907_000),
    ("group a quota=5.01ms\nkeep 0ms", 49_907_000),
    ("group a quota=5.01ms\nslice 1ms", 407_000),
    ("group a quota=5ms", 122_000),
    ("group a quota=10ms", 23_000),
  )

  expect beside_three_busy_groups("60s", settings).starts_with("a,1,0,{latency},5000,")
}

test "a group can still starve if a sibling spends its core's slice before each of its turns" {
  requests = listed("""
    cores 1
    duration 60s
    turn 10ms
    group pod quota=5ms period=10ms
    group pod/a
    group pod/b
    group hog
    burst hog work=60s
    burst pod/b work=60s
    burst pod/a work=1ms
    """)

  expect requests.lines().has("pod/a,0,0,60000000,0,15000000,45000000,0,false")
}

test "a group can find each of two quotas dry in turn, until they're refilled together" {
  scenario = parser.parse("""
    cores 2
    duration 11s
    group pod quota=5ms period=101ms
    group pod/a quota=5ms period=100ms
    burst pod/a work=1us every=500us cores=1
    burst pod/a work=1ms at=1ms cores=0
    """)

  slowest = summary.summarize(scenario).services[1].slowest else panic("a request is slow")
  expect slowest.core == 0 and slowest.ended == 10_101_000 and slowest.is_finished
}
