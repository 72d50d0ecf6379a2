// Runs the same requests again with one thing changed. Unlike the breakdown of a request's time,
// this also shows the queues that a stall leaves behind it.
import ./scenario { Group, Scenario }
import ./summary { Summary }
import ./units { time_text }
import ./wording { titled_table }

const slice_divisor = 5  // This takes the default of 5ms to 1ms.
const linux_keep = 1000

pub fn comparison(scenario: Scenario, given: Summary) -> Text {
  var headings: List<Text> = ["group", "as given"]
  var columns: List<List<Text>> = [row_names(scenario, given), results(given)]
  for (heading, changed) in alternatives(scenario) {
    headings.push(heading)
    columns.push(results(summary.summarize(changed)))
  }

  rows = List.filled_by(columns[0].size, row => columns.map(column => column[row]))
  titled_table("WHAT IF (p99, and slow requests)", headings, rows)
}

fn alternatives(scenario: Scenario) -> List<(Text, Scenario)> {
  // The last has no quotas, and any just before it has a fifth of the slice. Before those, cores
  // keep 1ms, if they'd otherwise keep more and no `keep` is given. Nothing else differs.
  spec tries_keep = scenario.keep is none and scenario.slice > 1000
  claim result.size == 1 + Int(scenario.slice > 1) + Int(tries_keep)
  claim if tries_keep { result[0].1 == Scenario { ..scenario, keep: 1000 } }
  claim result.last() is some((_, changed)) and lacks_only_quotas(changed, scenario)
  claim if scenario.slice > 1 {
    changed = result[result.size - 2].1
    changed == Scenario { ..scenario, slice: changed.slice }
      and 5 * (changed.slice - 1) < scenario.slice <= 5 * changed.slice
  }

  var changes = List<(Text, Scenario)>()
  if scenario.keep is none and scenario.slice > linux_keep {
    changes.push(("keep {time_text(linux_keep)}", Scenario { ..scenario, keep: linux_keep }))
  }

  slice = scenario.slice.ceil_div(slice_divisor)
  if slice < scenario.slice {
    changes.push(("{time_text(slice)} slices", Scenario { ..scenario, slice }))
  }

  groups = scenario.groups.map(group => Group { ..group, limit: none })
  changes.push(("no quotas", Scenario { ..scenario, groups }))
  changes
}

spec fn lacks_only_quotas(changed: Scenario, given: Scenario) -> Bool {
  changed == Scenario { ..given, groups: changed.groups }
    and changed.groups.size == given.groups.size
    and every id, group in given.groups { changed.groups[id] == Group { ..group, limit: none } }
}

// The same requests arrive in every run, so these line up with each run's results.
fn row_names(scenario: Scenario, totals: Summary) -> List<Text> {
  var names = List<Text>()
  for id, service in totals.services {
    if not service.latencies.is_empty() { names.push(scenario.groups[id].name) }
  }

  names.push("pool trips")
  names
}

fn results(totals: Summary) -> List<Text> {
  var cells = List<Text>()
  for service in totals.services {
    if service.latencies.is_empty() { continue }
    unfinished = if service.unfinished == 0 { "" } else { ", {service.unfinished} unfinished" }
    cells.push("{time_text(service.percentile(99))} ({service.slow.count}{unfinished})")
  }

  cells.push("{totals.quotas.sum(quota => quota.trips)}")
  cells
}
