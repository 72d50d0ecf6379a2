// Small random scenarios. Their times are a few microseconds, so that things often coincide.
import random
import ./events { Event }
import ./kernel
import ./scenario { Burst, Group, Scenario }
import ./units { Limit, Micros, max_micros }

pub fn sample(seed: Int, index: Int) -> Scenario {
  var rng = random.stream(seed, index)
  var scenario = Scenario {
    cores: rng.between(1, 5),
    duration: rng.between(1, 120),
    slice: rng.between(1, 7),
    turn: rng.between(1, 6),
    grace: 0,
    keep: none,
    groups: [],
    bursts: [],
  }

  for id in 0..rng.between(1, 5) {
    parent: Size? = if id > 0 and rng.chance(0.7) { rng.below(id) } else { none }
    period = if rng.chance(0.5) { 20 } else { rng.between(1, 30) }
    limit: Limit? = if rng.chance(0.8) { Limit { quota: rng.between(1, 30), period } } else { none }
    scenario.groups.push(Group { name: "g{id}", parent, limit, slow: rng.below(30) })
  }

  for _ in 0..rng.below(6) {
    first_core = rng.below(scenario.cores)
    scenario.bursts.push(Burst {
      group: rng.below(scenario.groups.size),
      requests: rng.between(1, 7),
      work: rng.between(1, 9),
      at: rng.below(40),
      repeat: if rng.chance(0.6) { rng.between(5, 40) } else { none },
      first_core,
      last_core: rng.between(first_core, scenario.cores - 1),
    })
  }

  if rng.chance(0.5) {
    scenario.keep = if rng.chance(0.8) { rng.below(3) } else { rng.below(9) }
  }

  if rng.chance(0.5) { scenario.grace = rng.between(1, 9) }

  scenario
}

// The same, with groups that have no quota and each keep a core busy, so that its queue may take
// several periods.
pub fn crowded(seed: Int, index: Int) -> Scenario {
  var scenario = sample(seed, index), rng = random.stream(seed, ~index)
  for _ in 0..rng.between(1, 8) {
    group = scenario.groups.size
    scenario.groups.push(Group { name: "hog{group}", parent: none, limit: none, slow: 0 })
    scenario.bursts.push(endless(group, core: rng.below(scenario.cores), at: 0))
  }

  scenario
}

// Many services under one quota, some inside a second, on more cores than a picture has room for.
pub fn sharing(seed: Int) -> Scenario {
  var rng = random.new(seed), scenario = Scenario { ..sample(seed, 0), groups: [], bursts: [] }
  scenario.cores = rng.between(10, 40)
  for id in 0..2 {
    limit = Limit { quota: rng.between(20, 90), period: rng.between(4, 12) }
    scenario.groups.push(Group { name: "p{id}", parent: Size.of(id - 1), limit, slow: 0 })
  }

  for group in 2..rng.between(8, 24) {
    scenario.groups.push(Group { name: "g{group}", parent: rng.below(2), limit: none, slow: 0 })
    first_core = rng.below(scenario.cores)
    scenario.bursts.push(Burst {
      group,
      requests: rng.between(1, 6),
      work: if rng.chance(0.5) { 1 } else { rng.between(1, 60) },
      at: rng.below(20),
      repeat: rng.between(5, 20),
      first_core,
      last_core: min(first_core + rng.below(6), scenario.cores - 1),
    })
  }

  scenario
}

// One request that outlasts any run.
pub fn endless(group: Size, core: Size, at: Micros) -> Burst {
  Burst {
    group,
    requests: 1,
    work: max_micros,
    at,
    repeat: none,
    first_core: core,
    last_core: core,
  }
}

// A few samples of each kind.
pub fn several(seed: Int) -> List<Scenario> {
  List.filled_by(4, index => sample(seed, index)) + List.filled_by(4, index => crowded(seed, index))
}

// The same scenario, with every time multiplied.
pub fn stretched(take scenario: Scenario, stretch: Int) -> Scenario {
  scenario.duration *= stretch
  scenario.slice *= stretch
  scenario.turn *= stretch
  scenario.grace *= stretch
  if edit scenario.keep is some(keep) { keep *= stretch }
  for edit group in scenario.groups {
    group.slow *= stretch
    if edit group.limit is some(limit) {
      limit.quota *= stretch
      limit.period *= stretch
    }
  }

  for edit burst in scenario.bursts {
    burst.work *= stretch
    burst.at *= stretch
    if edit burst.repeat is some(interval) { interval *= stretch }
  }

  scenario
}

pub fn events_of(scenario: Scenario) -> List<Event> {
  var events = List<Event>()
  _ = kernel.run(scenario, event => events.push(event))
  events
}

// A group and its ancestors, innermost first.
pub fn lineage(scenario: Scenario, group: Size) -> List<Size> {
  var levels: List<Size> = [group]
  while scenario.groups[levels[levels.size - 1]].parent is some(parent) { levels.push(parent) }
  levels
}

// Those of them that have a quota.
pub fn quotas_over(scenario: Scenario, group: Size) -> List<Size> {
  lineage(scenario, group).filter(level => scenario.groups[level].limit is not none)
}
