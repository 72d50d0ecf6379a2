import ./events { Event }
import ./parser
import ./samples
import ./summary

fn closeups_of(scenario: Scenario) -> List<Closeup> {
  slowest = summary.summarize(scenario).services.map(service => service.slowest)
  var closeups = List<Closeup>()
  watch(scenario, slowest, (_, closeup) => closeups.push(closeup))
  closeups
}

test "the picture shows the stall, and the cores that held the missing time" {
  scenario = parser.parse("""
    cores 5
    duration 96ms
    group a quota=15ms period=90ms
    burst a requests=3 work=2ms
    burst a work=7ms cores=4
    """)

  expect closeups_of(scenario)[0].describe(scenario) == """

      The slowest reached core 4 at 0ms and was still unfinished after 96ms: 6ms
      running, 90ms throttled by a and 0ms queued. While it was parked, 9ms went
      unused on other cores.

                      0ms                                         96ms
      cores 0-2       #...............................................  3ms stranded each
      core 4          xxxxxxxxxxxxxxxxxxxxxxxxxxxxxxxxxxxxxxxxxxxxx###  <- the request
                      # running   x throttled   + both   . neither

    """
}

test "a picture of many cores is cut short, but keeps the request's" {
  bursts = List.filled_by(20, core => "burst a work={(core + 1) * 10}ms cores={core}")
  scenario = parser.parse("cores 20\nduration 1s\ngroup a\n{bursts.join("\n")}")
  lines = closeups_of(scenario)[0].picture().lines().map(line => "{line.trim()}")
  expect lines.size == 16 and lines[13].starts_with("core 19") and lines[14] == "and 7 more cores"
}

test "a close-up adds up to what the kernel said of its request" (seed: Int) {
  for closeup in closeups_of(samples.sample(seed, 0)) {
    expect closeup.throttled_by.values().sum() == closeup.request.throttled
    expect closeup.rows.sum(row => Int(row.stranded)) == closeup.request.stranded
    expect closeup.rows.first_where(row => row.core == closeup.request.core)?.stranded == 0
  }
}

test "cores that are left out of a picture are each counted, even if they look alike" {
  bursts = List.filled_by(12, core => "burst a work={(core + 1) * 10}ms cores={core}").join("\n")
  rest = "burst a requests=7 work=130ms cores=12-18\nburst a work=200ms cores=19"
  scenario = parser.parse("cores 20\nduration 1s\ngroup a\n{bursts}\n{rest}")
  expect closeups_of(scenario)[0].picture().contains("and 7 more cores")
}

test "a close-up is of the slowest request, and blames only quotas that held it up" (seed: Int) {
  scenario = samples.sample(seed, 0)
  events = samples.events_of(scenario)
  for closeup in closeups_of(scenario) {
    expect closeup.throttled_by.values().all(time => time > 0)
    for event in events {
      if event is :request(other) and other.group == closeup.request.group {
        expect other.latency() <= closeup.request.latency()
      }
    }
  }
}

// What a picture says of one core.
data CoreShown { bar: Text, stranded: Int, is_marked: Bool }

// A picture as it's read back from its text: the cores that it shows, and how many it leaves out.
data Reading { cores: Map<Size, CoreShown> = Map(), hidden: Int = 0 }

fn read_back(closeup: Closeup) -> Reading {
  var reading = Reading {}
  for line in closeup.picture().lines() {
    words = line.words().list()
    if words is ["and", count, ..] { reading.hidden = count.to_int() else panic("it's a count") }
    ["core" | "cores", range, bar, ..] = words else continue
    ends = range.split('-').map(number => number.to_int() else panic("it's a core's number"))
    note = if line.contains("stranded") { words[3] } else { "0ms" }
    stranded = units.parse_time(note) else panic("it's a time")
    is_marked = line.ends_with("<- the request")
    for core in ends[0]..=ends[ends.size - 1] {
      expect not reading.cores.has(core)
      reading.cores[core] = CoreShown { bar, stranded, is_marked }
    }
  }

  reading
}

// Asks of each column in turn whether any of the service's runs or stalls overlaps it.
fn plain_bar(events: [Event], request: Request, core: Size) -> Text {
  var ran = List.filled(48, false), throttled = List.filled(48, false)
  for event in events {
    (group, on, from, until) = match event {
      :ran(run) => (run.group, run.core, run.from, run.until)
      :stalled(stall) => (stall.group, stall.core, stall.from, stall.until)
      else => continue
    }

    if group != request.group or on != core { continue }
    for column in 0..48 {
      left = 48 * request.arrived + column * request.latency()
      if 48 * from < left + request.latency() and left < 48 * until {
        if event is :ran(_) { ran[column] = true } else { throttled[column] = true }
      }
    }
  }

  List.filled_by(48, column => symbol(ran[column], throttled[column])).join("")
}

test "a picture shows what the service did on each core, and marks just the request's" (seed: Int) {
  scenario = samples.sample(seed, 0)
  events = samples.events_of(scenario)
  for closeup in closeups_of(scenario) {
    shown = read_back(closeup).cores
    expect shown.filter((_, each) => each.is_marked).keys() == [closeup.request.core]
    expect shown.keys().all(core => core < scenario.cores)
    for core in 0..scenario.cores {
      expect (shown.get(core)?.bar else ".".repeat(48)) == plain_bar(events, closeup.request, core)
    }
  }
}

// What each core stranded at the refills that a request waited for.
fn plain_stranded(events: [Event], request: Request, cores: Size) -> List<Int> {
  var refills = Set<(Size, Int)>(), times = List.filled(cores, 0)
  for event in events {
    if event is :stalled(stall)
        and stall.group == request.group
        and stall.core == request.core
        and not stall.ended_early
        and max(stall.from, request.arrived) < min(stall.until, request.ended) {
      _ = refills.add((stall.by, stall.until))
    }

    if event is :stranded(slice) and refills.has((slice.group, slice.at)) {
      times[slice.core] += slice.time
    }
  }

  times
}

test "a picture gives what each core stranded, however many services waited" (seed: Int) {
  scenario = samples.sharing(seed)
  events = samples.events_of(scenario)
  for closeup in closeups_of(scenario) {
    stranded = plain_stranded(events, closeup.request, scenario.cores)
    Reading { cores, hidden } = read_back(closeup)
    for core, shown in cores { expect shown.stranded == stranded[core] }

    left_out = List.filled_by(scenario.cores, core => core).filter(core => not cores.has(core))
    expect hidden == left_out.count(core => {
      stranded[core] > 0 or plain_bar(events, closeup.request, core) != ".".repeat(48)
    })
  }
}

test "the request's core has its own line, though its neighbors look the same" {
  scenario = parser.parse("""
    cores 3
    duration 80ms
    group a
    burst a work=40ms every=40ms cores=0
    burst a work=80ms cores=1
    burst a work=40ms every=40ms cores=2
    """)

  lines = closeups_of(scenario)[0].picture().lines().map(line => "{line.cut('#').0.trim()}")
  expect lines[1..4].join(", ") == "core 0, core 1, core 2"
}

test "a stall that ends as a request arrives isn't blamed for it" {
  scenario = parser.parse("""
    cores 1
    duration 1s
    group a quota=60ms
    group hog
    burst a work=61ms
    burst a work=55ms at=100ms
    burst hog work=1s at=100ms
    """)

  expect closeups_of(scenario)[0].story(scenario)
    == "The slowest reached core 0 at 100ms and took 110ms: 55ms running and 55ms queued."
}

test "a service on one core of many needs one row" {
  scenario = parser.parse("cores 64\nduration 1s\ngroup a\nburst a work=60ms cores=9")
  expect closeups_of(scenario)[0].rows.size == 1
}

test "a close-up keeps no row that has nothing to show" (seed: Int) {
  for closeup in closeups_of(samples.sample(seed, 0)) {
    for row in closeup.rows {
      expect row != Row { core: row.core } or row.core == closeup.request.core
    }
  }
}
