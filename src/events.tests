// Ways to read a run's events, for the tests of any subject.
import ./samples
import ./scenario { Scenario }

pub fn runs_in(events: [Event]) -> List<Run> {
  events.filter_map(event => if event is :ran(run) { run } else { none })
}

pub fn stalls_in(events: [Event]) -> List<Stall> {
  events.filter_map(event => if event is :stalled(stall) { stall } else { none })
}

pub fn requests_in(events: [Event]) -> List<Request> {
  events.filter_map(event => if event is :request(request) { request } else { none })
}

// The processor time that a group and its descendants had between two moments.
pub fn use_of(scenario: Scenario, runs: [Run], group: Size, from: Int, until: Int) -> Int {
  runs
    .filter(run => samples.lineage(scenario, run.group).has(group))
    .sum(run => max(min(run.until, until) - max(run.from, from), 0))
}

// A stall, and when its group was first parked on that core since it last ran there. `event` is
// its position among the events.
pub data Wait { stall: Stall, since: Int, event: Size }

pub fn waits_in(events: [Event]) -> List<Wait> {
  var line = Map<(Size, Size), Int>(), waits = List<Wait>()
  for at, event in events {
    if event is :ran(run) { _ = line.swap_remove((run.group, run.core)) }
    if event is :stalled(stall) {
      since = line.get_or_insert((stall.group, stall.core), stall.from)
      waits.push(Wait { stall, since, event: at })
    }
  }

  waits
}
