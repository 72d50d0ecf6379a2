// What the operator wants simulated: the machine, the groups and their bursts of requests.
import ./units { CoreCount, Limit, Micros, Span }

// The most requests that a scenario may send.
pub const max_requests = 1_000_000_000

pub data Scenario {
  cores: CoreCount,
  duration: Span,
  slice: Span,    // how much a core borrows from a pool at once
  turn: Span,     // how long a group keeps a core that others are waiting for
  grace: Micros,  // a request that has begun outlasts its turn if it has at most this much left
  keep: Micros?,  // how much of a slice an idle core keeps, or none if it keeps it all
  groups: List<Group>,
  bursts: List<Burst>,
}

// Groups are named by their position in the scenario, and a parent comes before its children.
pub data Group {
  name: Text,
  parent: Size?,
  limit: Limit?,
  slow: Micros,  // a request that takes longer than this is slow
}

pub type RequestCount = Int where it >= 1

// Requests that arrive together, and are dealt in turn to a range of cores.
pub data Burst {
  group: Size,
  requests: RequestCount,
  work: Span,  // the processor time that each request needs
  at: Micros,
  repeat: Span?,
  first_core: Size,
  last_core: Size,
} where first_core <= last_core

// How many times a burst arrives before the run ends.
pub fn Burst.arrivals(self, duration: Span) -> Size {
  claim @requests * result == sent_by(self, @at, duration)

  if @at >= duration { return 0 }
  proof arrivals_add_up(self, @at, duration)
  (duration - @at).ceil_div(@repeat else duration)
}

// The first burst that takes the scenario's requests over the limit.
pub fn Scenario.first_over_limit(self) -> Size? {
  claim (result is none) == (requests_sent(self) <= 1_000_000_000)
  claim if result is some(id) {
    id < @bursts.size
      and sent_in(@bursts[..id], @duration) <= 1_000_000_000
      and sent_in(@bursts[..id + 1], @duration) > 1_000_000_000
  }

  claim never panics

  var total: i128 = 0
  for id, burst in @bursts {
    // The count stops as soon as it's over the limit, so it can't overflow.
    invariant total == sent_in(@bursts[..id], @duration) and 0 <= total <= max_requests

    total += i128(burst.requests) * burst.arrivals(@duration)
    if total > max_requests { return id }
  }

  none
}

// How many requests a burst sends before `end`, if it next arrives at `at`.
pub spec fn sent_by(burst: Burst, at: Int, end: Int) -> Int {
  claim result >= 0
  decreases max(end - at, 0)

  if at >= end { return 0 }
  interval = burst.repeat else return burst.requests
  burst.requests + sent_by(burst, at + interval, end)
}

spec fn sent_in(bursts: [Burst], duration: Int) -> Int {
  bursts.sum(burst => sent_by(burst, burst.at, duration))
}

pub spec fn requests_sent(scenario: Scenario) -> Int { sent_in(scenario.bursts, scenario.duration) }

proof fn arrivals_add_up(burst: Burst, at: Int, end: Int) {
  require at < end
  decreases end - at
  claim if burst.repeat is some(interval) {
    sent_by(burst, at, end) == burst.requests * (end - at).ceil_div(interval)
  }

  if burst.repeat is some(interval) and at + interval < end {
    arrivals_add_up(burst, at + interval, end)
  }
}
