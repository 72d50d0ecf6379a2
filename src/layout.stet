// Which lanes a scenario needs, and where each burst finds its own.
import ./lane { Lane }
import ./scenario { Burst, Scenario }
import ./units { Span }

// Where a burst's lanes begin, and which of its cores is dealt the next request.
pub data Dealer { first_lane: Size, next: Size = 0 }

// A group has lanes only on the cores that it's dealt requests on. They're in the order of those
// cores, so each burst's lanes are side by side, and its dealer only needs to know the first.
pub fn lay_out_lanes(scenario: Scenario) -> (List<Lane>, List<Dealer>) {
  claim every lane in result.0 {
    lane.is_empty() and lane.place is none and lane.booked_until == 0
  }

  bursts = scenario.bursts
  ids = List.filled_by(bursts.size, id => id)
  var lanes = List<Lane>(), dealers = List.filled(bursts.size, Dealer { first_lane: 0 })
  for group, own in ids.group_by(id => bursts[id].group) {
    var next_core: Size = 0
    for id in own.sorted_by(each => bursts[each].first_core) {
      burst = bursts[id]

      // Any lanes that it shares with another burst are the last that were made.
      next_core = max(next_core, burst.first_core)
      dealers[id].first_lane = lanes.size - (next_core - burst.first_core)
      while next_core < burst.first_core + cores_reached(burst, scenario.duration) {
        lanes.push(Lane(group, next_core))
        next_core += 1
      }
    }
  }

  (lanes, dealers)
}

// How many of a burst's cores, counting from its first, are dealt a request before the run ends.
fn cores_reached(burst: Burst, duration: Span) -> Int {
  width = burst.last_core - burst.first_core + 1
  min(burst.arrivals(duration) * min(burst.requests, width), width)
}
