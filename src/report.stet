// The report that an operator reads.
import ./closeup
import ./explanation
import ./scenario { Scenario }
import ./summary { Summary }
import ./units { time_text }
import ./what_if
import ./wording { titled_table }

pub fn report(scenario: Scenario, has_what_if: Bool) -> Text {
  totals = summary.summarize(scenario)
  comparison = if has_what_if { what_if.comparison(scenario, totals) } else { "" }
  first_line(scenario)
    + quota_table(scenario, totals)
    + request_table(scenario, totals)
    + explanations(scenario, totals)
    + comparison
    + account_table(scenario, totals)
}

fn first_line(scenario: Scenario) -> Text {
  cores = scenario.cores.with_noun("core", "cores")
  line = "{cores} for {time_text(scenario.duration)}, with slices of {time_text(scenario.slice)}"
  keep = scenario.keep else return "{line}\n"
  "{line}, of which an idle core keeps up to {time_text(keep)}\n"
}

fn explanations(scenario: Scenario, totals: Summary) -> Text {
  var text = ""
  closeup.watch(scenario, totals.services.map(service => service.slowest), (id, slowest) => {
    text += explanation.explain(scenario, totals, id) + slowest.describe(scenario)
  })

  text
}

fn quota_table(scenario: Scenario, totals: Summary) -> Text {
  var rows = List<List<Text>>()
  for id, group in scenario.groups {
    limit = group.limit else continue
    quota = totals.quotas[id]
    account = totals.ledger.account(id)
    var row: List<Text> = [
      group.name,
      "{time_text(limit.quota)} per {time_text(limit.period)}",
      explanation.average_use(account),
      "{quota.dry_periods} of {quota.periods}",
      time_text(quota.stranded),
    ]

    if scenario.keep is not none { row.push(time_text(account.handed_back)) }
    rows.push(row + ["{quota.charges}", "{quota.trips}"])
  }

  var headings: List<Text> = ["group", "limit", "average use", "dry periods", "stranded"]
  if scenario.keep is not none { headings.push("handed back") }
  titled_table("QUOTAS", headings + ["charges", "pool trips"], rows)
}

fn request_table(scenario: Scenario, totals: Summary) -> Text {
  var rows = List<List<Text>>()
  for id, service in totals.services {
    if service.latencies.is_empty() { continue }
    var row: List<Text> = [scenario.groups[id].name]
    for count in [service.latencies.size, service.unfinished, service.slow.count] {
      row.push("{count}")
    }

    for rank in [50, 99, 100] { row.push(time_text(service.percentile(rank))) }
    rows.push(row)
  }

  if rows.is_empty() { return "\nNo requests arrived.\n" }
  titled_table("REQUESTS", ["group", "requests", "unfinished", "slow", "p50", "p99", "max"], rows)
}

fn account_table(scenario: Scenario, totals: Summary) -> Text {
  var rows = List<List<Text>>()
  for id, entry in totals.ledger.accounts {
    account = entry else continue
    rows.push([
      scenario.groups[id].name,
      time_text(account.granted),
      time_text(account.used),
      time_text(account.held()),
      time_text(account.expired),
    ])
  }

  titled_table("ACCOUNTS", ["group", "granted", "= used", "+ held", "+ expired"], rows)
}
