// What the operator wants simulated: the machine, the groups and their bursts of requests.
import ./units { CoreCount, Limit, Micros, Span }

pub data Scenario {
  cores: CoreCount,
  duration: Span,
  slice: Span,    // how much a core borrows from a pool at once
  turn: Span,     // how long a group keeps a core that others are waiting for
  grace: Micros,  // a request that has begun outlasts its turn if it has at most this much left
  keep: Micros?,  // how much of a slice an idle core keeps, or none if it keeps it all
  groups: List<Group>,
  bursts: List<Burst>,
}

// Groups are named by their position in the scenario, and a parent comes before its children.
pub data Group {
  name: Text,
  parent: Size?,
  limit: Limit?,
  slow: Micros,  // a request that takes longer than this is slow
}

pub type RequestCount = Int where it >= 1

// Requests that arrive together, and are dealt in turn to a range of cores.
pub data Burst {
  group: Size,
  requests: RequestCount,
  work: Span,  // the processor time that each request needs
  at: Micros,
  repeat: Span?,
  first_core: Size,
  last_core: Size,
} where first_core <= last_core

// How many requests a burst sends before `end`, if it next arrives at `at`.
pub spec fn sent_by(burst: Burst, at: Int, end: Int) -> Int {
  decreases max(end - at, 0)

  if at >= end { return 0 }
  interval = burst.repeat else return burst.requests
  burst.requests + sent_by(burst, at + interval, end)
}

pub spec fn requests_sent(scenario: Scenario) -> Int {
  scenario.bursts.sum(burst => sent_by(burst, burst.at, scenario.duration))
}
