// Says in words where a service's slow requests spent their time, and which quotas held them up.
import ./account { Account }
import ./scenario { Scenario }
import ./summary { SlowRequests, Summary }
import ./units { time_text }
import ./wording { paragraph, percent }

pub fn explain(scenario: Scenario, totals: Summary, id: Size) -> Text {
  require totals.services[id].slow.count > 0

  group = scenario.groups[id]
  service = totals.services[id]
  requests = service.latencies.size.with_noun("request", "requests")
  var text = "\nWHY {group.name} WAS SLOW\n"
  opening = "{service.slow.count.with_commas()} of {requests} took more than"
  text += paragraph("{opening} {time_text(group.slow)}. {describe_slow(service.slow)}")

  for level in service.throttled_by.sorted() {
    text += paragraph(describe_quota(scenario, totals, level))
  }

  text
}

fn describe_slow(slow: SlowRequests) -> Text {
  whole = slow.running + slow.throttled + slow.queued
  shares = "That time was {percent(slow.running, whole)} running, "
    + "{percent(slow.throttled, whole)} throttled and "
    + "{percent(slow.queued, whole)} queued for a core."
  if slow.throttled_count == 0 { return shares }

  stranded = if slow.stranded_count == 0 { "none" } else { "{slow.stranded_count.with_commas()}" }
  "{shares} Throttling held up {slow.throttled_count.with_commas()}, of which {stranded} "
    + "waited for a refill while slices were stranded on other cores."
}

fn describe_quota(scenario: Scenario, totals: Summary, id: Size) -> Text {
  account = totals.ledger.account(id)
  quota = totals.quotas[id]
  usage = "{scenario.groups[id].name} used {average_use(account)} of its limit on average"
  if quota.dry_periods == 0 {
    return "{usage}. Each time that it ran out, a core handed time back before the refill."
  }

  periods = quota.periods.with_noun("period", "periods")
  dry_quota = i128(account.limit.quota) * quota.dry_periods
  stranded = if quota.stranded == 0 {
    "none was stranded"
  } else {
    "{percent(quota.stranded, dry_quota)} was stranded in slices that went unused"
  }

  // A dry period that the end of the run cut short has an empty pool, and slices yet to expire.
  held = dry_quota - quota.dry_used - quota.stranded
  rest = if held == 0 {
    ""
  } else {
    " The other {percent(held, dry_quota)} was still in other cores' slices when the run ended."
  }

  "{usage}, and ran dry in {quota.dry_periods.with_commas()} of {periods}. When it did, it used "
    + "{percent(quota.dry_used, dry_quota)} of the period's {time_text(account.limit.quota)}, "
    + "and {stranded}.{rest}"
}

// The share of its limit that a group used over the whole run. A last period that's cut short
// counts with its whole quota, since the group was free to use it all.
pub fn average_use(account: Account) -> Text {
  // It's never over 100%, which would read as a broken limit.
  claim before percent(part, whole) { part <= whole }

  percent(account.used, account.granted)
}
