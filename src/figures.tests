// The figures in the printed report, worked out again from the plain version of the kernel. Of the
// report's own code, only `time_text` is used.
import ./events { Request }
import ./model { Model, run_model }
import ./report
import ./request_list
import ./samples
import ./scenario { Scenario }
import ./units { time_text }

// The lines under a title, up to the next blank one, with single spaces between their words.
fn section(text: Str, title: Str) -> List<Text> {
  (_, some(rest)) = text.cut_text("\n{title}\n") else return []
  rest.cut_text("\n\n").0.lines().map(line => line.words().list().join(" "))
}

fn rows_of(text: Str, title: Str) -> List<Text> {
  var lines = section(text, title)
  if not lines.is_empty() { lines.remove(0) }
  lines
}

// Counts up to the nearest percentage, where a half goes up.
fn share(part: Int, whole: Int) -> Text {
  var nearest = 0
  while (2 * nearest + 1) * whole <= 200 * part { nearest += 1 }
  match nearest {
    0 if part > 0 => "<1%"
    100 if part < whole => ">99%"
    else => "{nearest}%"
  }
}

fn took(request: Request) -> Int { request.ended - request.arrived }

// The least time that this percentage of the requests didn't exceed.
fn time_within(requests: [Request], percentage: Int, stretch: Int = 1) -> Text {
  var time = 0
  while 100 * requests.count(each => took(each) <= time) < percentage * requests.size { time += 1 }
  time_text(time * stretch)
}

fn requests_of(plain: Model, id: Size) -> List<Request> {
  plain.ended.filter(request => request.group == id)
}

fn slow_requests(scenario: Scenario, plain: Model, id: Size) -> List<Request> {
  requests_of(plain, id).filter(request => took(request) > scenario.groups[id].slow)
}

// What a group and its descendants ran, against a whole quota for each period that began.
fn average_use(scenario: Scenario, plain: Model, id: Size) -> Text {
  limit = scenario.groups[id].limit else panic("it has a quota")
  within = plain.ended.filter(request => samples.lineage(scenario, request.group).has(id))
  granted = limit.quota * scenario.duration.ceil_div(limit.period)
  share(within.sum(request => request.running), granted)
}

test "the tables of quotas, requests and accounts" (seed: Int) {
  scenario = samples.sample(seed, 0)
  plain = run_model(scenario)
  var quotas = List<Text>(), services = List<Text>(), accounts = List<Text>()
  for id, group in scenario.groups {
    requests = requests_of(plain, id)
    if not requests.is_empty() {
      unfinished = requests.count(request => not request.is_finished)
      slow = slow_requests(scenario, plain, id).size
      times = [50, 99, 100].map(percentage => time_within(requests, percentage)).join(" ")
      services.push("{group.name} {requests.size} {unfinished} {slow} {times}")
    }

    limit = group.limit else continue
    books = plain.books.get(id) else panic("it has a quota")
    dry = plain.dry_periods.filter(period => period.group == id)
    handed_back = if scenario.keep is none { "" } else { "{time_text(books.handed_back)} " }
    quotas.push(
      "{group.name} {time_text(limit.quota)} per {time_text(limit.period)} "
        + "{average_use(scenario, plain, id)} "
        + "{dry.size} of {scenario.duration.ceil_div(limit.period)} "
        + "{time_text(dry.sum(period => period.stranded))} "
        + "{handed_back}{plain.charges.get(id) else 0} {books.trips}"
    )

    totals = [books.granted, books.used, books.pool + books.slices.sum(), books.expired]
    accounts.push("{group.name} {totals.map(total => time_text(total)).join(" ")}")
  }

  text = report.report(scenario, has_what_if: false)
  expect rows_of(text, "QUOTAS") == quotas
  expect rows_of(text, "REQUESTS") == services
  expect rows_of(text, "ACCOUNTS") == accounts
  expect not text.contains("WHAT IF")
}

fn slow_sentences(slow: [Request]) -> Text {
  whole = slow.sum(request => took(request))
  running = slow.sum(request => request.running)
  throttled = slow.sum(request => request.throttled)
  shares = "That time was {share(running, whole)} running, {share(throttled, whole)} throttled "
    + "and {share(whole - running - throttled, whole)} queued for a core."
  held_up = slow.filter(request => request.throttled > 0)
  if held_up.is_empty() { return shares }

  count = held_up.count(request => request.stranded > 0)
  stranded = if count == 0 { "none" } else { "{count}" }
  "{shares} Throttling held up {held_up.size}, of which {stranded} waited for a refill while "
    + "slices were stranded on other cores."
}

fn quota_sentences(scenario: Scenario, plain: Model, id: Size) -> Text {
  limit = scenario.groups[id].limit else panic("it has a quota")
  periods = scenario.duration.ceil_div(limit.period).with_noun("period", "periods")
  dry = plain.dry_periods.filter(period => period.group == id)
  if dry.is_empty() {
    return "{scenario.groups[id].name} used {average_use(scenario, plain, id)} of its limit on "
      + "average. Each time that it ran out, a core handed time back before the refill."
  }

  used = share(dry.sum(period => period.used), dry.size * limit.quota)
  stranded = match dry.sum(period => period.stranded) {
    0 => "none was stranded"
    time => "{share(time, dry.size * limit.quota)} was stranded in slices that went unused"
  }

  rest = match dry.sum(period => period.held) {
    0 => ""
    time => " The other {share(time, dry.size * limit.quota)} was still in other cores' slices "
      + "when the run ended."
  }

  "{scenario.groups[id].name} used {average_use(scenario, plain, id)} of its limit on average, and "
    + "ran dry in {dry.size} of {periods}. When it did, it used {used} of the period's "
    + "{time_text(limit.quota)}, and {stranded}.{rest}"
}

test "the shares of a service's slow time, and the quotas that are blamed" (seed: Int) {
  scenario = samples.sample(seed, 0)
  plain = run_model(scenario)
  text = report.report(scenario, has_what_if: false)
  for id, group in scenario.groups {
    slow = slow_requests(scenario, plain, id)
    var sentences = List<Text>()
    if not slow.is_empty() {
      requests = requests_of(plain, id).size.with_noun("request", "requests")
      sentences.push("{slow.size} of {requests} took more than {time_text(group.slow)}.")
      sentences.push(slow_sentences(slow))
      for level in reverse samples.lineage(scenario, id) {
        if plain.throttled_by.has((id, level)) {
          sentences.push(quota_sentences(scenario, plain, level))
        }
      }
    }

    expect section(text, "WHY {group.name} WAS SLOW").join(" ") == sentences.join(" ")
  }
}

test "each column of --what-if is the same requests with just one thing changed" (seed: Int) {
  // A sample has to be stretched to have a slice of over 1ms. The plain version runs it as it was,
  // so a fifth of that slice has to be a whole number of microseconds.
  var given = samples.sample(seed, 0)
  stretch = each(1, 500)
  if stretch > 1 { given.slice = given.slice.round_up(5) }
  var headings = "group as given", runs: List<Model> = [run_model(given)]
  if given.keep is none and given.slice * stretch > 1000 {
    headings += " keep 1ms"
    runs.push(run_model(Scenario { ..given, keep: 1000 / stretch }))
  }

  if given.slice > 1 {
    slice = (given.slice + 4) / 5
    headings += " {time_text(slice * stretch)} slices"
    runs.push(run_model(Scenario { ..given, slice }))
  }

  var unlimited = copy given
  for edit group in unlimited.groups { group.limit = none }
  runs.push(run_model(unlimited))

  var lines: List<Text> = ["{headings} no quotas"]
  for id, group in given.groups {
    if requests_of(runs[0], id).is_empty() { continue }
    cells = runs.map(plain => {
      requests = requests_of(plain, id)
      figures = "{time_within(requests, 99, stretch)} ({slow_requests(given, plain, id).size}"
      match requests.count(request => not request.is_finished) {
        0 => "{figures})"
        count => "{figures}, {count} unfinished)"
      }
    })

    lines.push("{group.name} {cells.join(" ")}")
  }

  trips = runs.map(plain => "{plain.books.values().sum(books => books.trips)}")
  lines.push("pool trips {trips.join(" ")}")
  text = report.report(samples.stretched(given, stretch), has_what_if: true)
  expect section(text, "WHAT IF (p99, and slow requests)") == lines
}

test "--csv has a line for each request, and no other" (seed: Int) {
  scenario = samples.sample(seed, 0)
  lines = run_model(scenario).ended.map(each => {
    queued = took(each) - each.running - each.throttled
    "{scenario.groups[each.group].name},{each.core},{each.arrived},{took(each)},{each.running},"
      + "{each.throttled},{queued},{each.stranded},{each.is_finished}"
  })

  var printed = List<u8>()
  request_list.write(scenario, line => printed.extend(line))
  expect printed.utf8_lossy().lines()[1..].sorted().join("\n") == lines.sorted().join("\n")
}
