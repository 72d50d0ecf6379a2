import ./parser
import ./samples
import ./summary

fn closeups_of(scenario: Scenario) -> List<Closeup> {
  slowest = summary.summarize(scenario).services.map(service => service.slowest)
  watch(scenario, slowest).filter_map(entry => entry)
}

test "the picture shows the stall, and the cores that held the missing time" {
  scenario = parser.parse("""
    cores 5
    duration 96ms
    group a quota=15ms period=90ms
    burst a requests=3 work=2ms
    burst a work=7ms cores=4
    """)

  expect closeups_of(scenario)[0].describe(scenario) == """

      The slowest reached core 4 at 0ms and was still unfinished after 96ms: 6ms
      running, 90ms throttled by a and 0ms queued. While it was parked, 9ms expired
      unused on other cores.

                      0ms                                         96ms
      cores 0-2       #...............................................  3ms stranded each
      core 4          xxxxxxxxxxxxxxxxxxxxxxxxxxxxxxxxxxxxxxxxxxxxx###  <- the request
                      # running   x throttled   + both   . neither

    """
}

test "a picture of many cores is cut short, but keeps the request's" {
  bursts = List.filled_by(20, core => "burst a work={(core + 1) * 10}ms cores={core}")
  scenario = parser.parse("cores 20\nduration 1s\ngroup a\n{bursts.join("\n")}")
  lines = closeups_of(scenario)[0].picture().lines().map(line => "{line.trim()}")
  expect lines.size == 16 and lines[13].starts_with("core 19") and lines[14] == "and 7 more cores"
}

test "a close-up adds up to what the kernel said of its request" (seed: Int) {
  for closeup in closeups_of(samples.sample(seed, 0)) {
    expect closeup.throttled_by.values().sum() == closeup.request.throttled
    expect closeup.rows.sum(row => Int(row.stranded)) == closeup.request.stranded
    expect closeup.rows[closeup.request.core].stranded == 0
  }
}
