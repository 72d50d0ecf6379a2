// Small random scenarios. Their times are a few microseconds, so that things often coincide.
import random
import ./events { Event }
import ./kernel
import ./scenario { Burst, Group, Scenario }
import ./units { Limit }

pub fn sample(seed: Int, index: Int) -> Scenario {
  var rng = random.stream(seed, index)
  var scenario = Scenario {
    cores: rng.between(1, 5),
    duration: rng.between(1, 120),
    slice: rng.between(1, 7),
    turn: rng.between(1, 6),
    groups: [],
    bursts: [],
  }

  for id in 0..rng.between(1, 5) {
    parent: Size? = if id > 0 and rng.chance(0.7) { rng.below(id) } else { none }
    period = if rng.chance(0.5) { 20 } else { rng.between(1, 30) }
    limit: Limit? = if rng.chance(0.8) { Limit { quota: rng.between(1, 30), period } } else { none }
    scenario.groups.push(Group { name: "g{id}", parent, limit, slow: rng.below(30) })
  }

  for _ in 0..rng.below(6) {
    first_core = rng.below(scenario.cores)
    scenario.bursts.push(Burst {
      group: rng.below(scenario.groups.size),
      requests: rng.between(1, 7),
      work: rng.between(1, 9),
      at: rng.below(40),
      repeat: if rng.chance(0.6) { rng.between(5, 40) } else { none },
      first_core,
      last_core: rng.between(first_core, scenario.cores - 1),
    })
  }

  scenario
}

pub fn events_of(scenario: Scenario) -> List<Event> {
  var events = List<Event>()
  _ = kernel.run(scenario, event => events.push(event))
  events
}

// A group and its ancestors, innermost first.
pub fn lineage(scenario: Scenario, group: Size) -> List<Size> {
  var levels: List<Size> = [group]
  while scenario.groups[levels[levels.size - 1]].parent is some(parent) { levels.push(parent) }
  levels
}
