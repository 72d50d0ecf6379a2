// Adds up a run's events, group by group.
import ./events { Period, Request }
import ./kernel
import ./ledger { Ledger }
import ./scenario { Scenario }
import ./units { Micros }

// Both lists have an entry for each group.
pub data Summary { quotas: List<QuotaUse>, services: List<Service>, ledger: Ledger }

// What became of a group's quota, which its descendants use too.
pub data QuotaUse {
  charges: Int = 0,
  trips: Int = 0,
  periods: Int = 0,

  // Totals over the periods in which it ran dry.
  dry_periods: Int = 0,
  dry_used: Int = 0,
  stranded: i128 = 0,
}

// What became of a group's own requests. An unfinished one counts with its time so far.
pub data Service {
  latencies: List<Micros> = [],  // sorted, once the run has ended
  unfinished: Int = 0,
  slow: SlowRequests = SlowRequests {},
  slowest: Request? = none,  // none unless it's slow
  throttled_by: List<Size> = [],
}

pub data SlowRequests {
  count: Int = 0,
  throttled_count: Int = 0,
  stranded_count: Int = 0,
  running: i128 = 0,
  throttled: i128 = 0,
  queued: i128 = 0,
}

pub fn summarize(scenario: Scenario) -> Summary {
  var quotas = List.filled(scenario.groups.size, QuotaUse {})
  var services = List.filled(scenario.groups.size, Service {})
  ledger = kernel.run(scenario, event => match event {
    :ran(run) => quotas[run.group].charges += 1
    :stalled(stall) => _ = services[stall.group].throttled_by.push_unique(stall.by)
    :stranded(_) => {}
    :period(period) => quotas[period.group].add(period)
    :request(request) => services[request.group].add(request, scenario.groups[request.group].slow)
  })

  // Children come after their parents, so going backward carries each count to the top.
  for id, group in reverse scenario.groups {
    if group.parent is some(parent) { quotas[parent].charges += quotas[id].charges }
  }

  for edit service in services { service.latencies.sort_by_int(latency => latency) }
  Summary { quotas, services, ledger }
}

fn QuotaUse.add(edit self, period: Period) {
  @periods += 1
  @trips += period.trips
  if period.ran_dry {
    @dry_periods += 1
    @dry_used += period.used
    @stranded += period.stranded
  }
}

fn Service.add(edit self, request: Request, slow_after: Micros) {
  // A slow request's whole time is shared out, and a quick one's isn't counted.
  spec took = request.ended - request.arrived
  claim if took > slow_after {
    @slow.count == old @slow.count + 1
      and @slow.running == old @slow.running + request.running
      and @slow.throttled == old @slow.throttled + request.throttled
      and @slow.queued == old @slow.queued + took - request.running - request.throttled
  } else {
    @slow == old @slow
  }

  latency = request.latency()
  @latencies.push(latency)
  @unfinished += Int(not request.is_finished)
  if latency <= slow_after { return }

  @slow.count += 1
  @slow.throttled_count += Int(request.throttled > 0)
  @slow.stranded_count += Int(request.stranded > 0)
  @slow.running += request.running
  @slow.throttled += request.throttled
  @slow.queued += request.queued()
  if latency > (@slowest?.latency() else 0) { @slowest = request }
}

// The least latency that this percentage of the requests didn't exceed.
pub fn Service.percentile(self, percent: Int) -> Micros {
  require 1 <= percent <= 100, not @latencies.is_empty()

  @latencies[(@latencies.size * percent).ceil_div(100) - 1]
}
