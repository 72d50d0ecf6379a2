import server/scenarios
import ./main { printed }
import ./parser
import ./report
import ./samples

// The explanation for the last group, on one line.
fn explained(text: Str) -> Text {
  scenario = parser.parse("cores 3\nduration 200ms\n{text}")
  explain(scenario, summary.summarize(scenario), scenario.groups.size - 1).words().list().join(" ")
}

test "stranded slices are blamed on the ancestor that lent them" {
  expect explained("group a quota=10ms\ngroup a/b quota=1s\nburst a/b requests=3 work=1ms")
    == "WHY a/b WAS SLOW 1 of 3 requests took more than 50ms. That time was 1% running, "
      + "99% throttled and 0% queued for a core. Throttling held up 1, of which 1 waited for a "
      + "refill while slices were stranded on other cores. a used 15% of its limit on average, and "
      + "ran dry in 1 of 2 periods. When it did, it used 20% of the period's 10ms, and 80% was "
      + "stranded in slices that went unused."
}

test "a quota that's really used up isn't blamed on stranding" {
  expect explained("group a quota=20ms\nburst a work=25ms")
    == "WHY a WAS SLOW 1 of 1 request took more than 50ms. That time was 24% running, "
      + "76% throttled and 0% queued for a core. Throttling held up 1, of which none waited for a "
      + "refill while slices were stranded on other cores. a used 63% of its limit on average, and "
      + "ran dry in 1 of 2 periods. When it did, it used 100% of the period's 20ms, and none was "
      + "stranded."
}

test "a busy core isn't blamed on a quota" {
  expect explained("group a quota=1s\nburst a requests=2 work=40ms cores=0")
    == "WHY a WAS SLOW 1 of 2 requests took more than 50ms. That time was 50% running, "
      + "0% throttled and 50% queued for a core."
}

test "large counts are all written alike" {
  expect explained("group a slow=0s\nburst a requests=2000 work=1us").contains("2,000 of 2,000")
}

test "a group that keeps to its quota uses 100% of it, though the run ends within a period" {
  expect explained("group a quota=20ms period=150ms\nburst a work=1s")
    .contains("a used 100% of its limit on average")
}

test "a dry period that the run cuts short says where the rest of its quota was" {
  expect explained("group a quota=10ms period=300ms\nburst a requests=3 work=1ms").ends_with(
    "ran dry in 1 of 1 period. When it did, it used 20% of the period's 10ms, and none was "
      + "stranded. The other 80% was still in other cores' slices when the run ended."
  )
}

const around_a_share = ascii_set("<>%,.")

// The percentages that a sentence or two give, to the nearest whole one.
fn shares_in(text: Str) -> List<Int> {
  text.words().filter(word => word.contains("%")).map(word => {
    number = word.trim_chars(around_a_share).to_int() else panic("it's a percentage")
    number - Int(word.starts_with("<")) + Int(word.starts_with(">"))
  })
}

test "no share anywhere in a report is over 100%" (seed: Int) {
  for scenario in samples.several(seed) {
    expect shares_in(report.report(scenario, has_what_if: true)).all(share => share <= 100)
  }
}

// Rounding can move each share by half a point.
fn add_up(shares: [Int]) -> Bool { 2 * (shares.sum() - 100).abs() <= shares.size }

test "an explanation leaves out none of the slow time, or of a quota that ran dry" (seed: Int) {
  for index in 0..4 {
    scenario = samples.sample(seed, index)
    totals = summary.summarize(scenario)
    for service in totals.services {
      if service.slow.count > 0 { expect add_up(shares_in(describe_slow(service.slow))) }
      for level in service.throttled_by {
        if scenario.keep is not none and totals.quotas[level].dry_periods == 0 { continue }
        (_, some(when_dry)) = describe_quota(scenario, totals, level).cut_text("When it did")
          else panic("it says what became of the quota")
        expect add_up(shares_in(when_dry))
      }
    }
  }
}

test "average use counts the whole quota of a period that's cut short" with scenarios {
  input = """
    cores 8
    duration 50ms
    group a quota=100ms
    burst a requests=8 work=10ms
    """

  expect printed(input) == """
    8 cores for 50ms, with slices of 5ms

    QUOTAS
      group            limit  average use  dry periods  stranded  charges  pool trips
      a      100ms per 100ms          80%       0 of 1       0ms       40          16

    REQUESTS
      group  requests  unfinished  slow   p50   p99   max
      a             8           0     0  10ms  10ms  10ms

    ACCOUNTS
      group  granted  = used  + held  + expired
      a        100ms    80ms    20ms        0ms

    """
}

test "a parent that's as dry as its child has no dry periods, and isn't blamed" with scenarios {
  input = """
    cores 1
    duration 1s
    group pod quota=20ms
    group pod/a quota=20ms
    burst pod/a work=50ms
    """

  expect printed(input) == """
    1 core for 1s, with slices of 5ms

    QUOTAS
      group           limit  average use  dry periods  stranded  charges  pool trips
      pod    20ms per 100ms          25%      0 of 10       0ms       23          10
      pod/a  20ms per 100ms          25%      2 of 10       0ms       23          10

    REQUESTS
      group  requests  unfinished  slow    p50    p99    max
      pod/a         1           0     1  210ms  210ms  210ms

    WHY pod/a WAS SLOW
      1 of 1 request took more than 50ms. That time was 24% running, 76% throttled
      and 0% queued for a core. Throttling held up 1, of which none waited for a
      refill while slices were stranded on other cores.
      pod/a used 25% of its limit on average, and ran dry in 2 of 10 periods. When
      it did, it used 100% of the period's 20ms, and none was stranded.

      The slowest reached core 0 at 0ms and took 210ms: 50ms running, 160ms
      throttled by pod/a and 0ms queued.

                      0ms                                        210ms
      core 0          ####+xxxxxxxxxxxxxxxxx+####+xxxxxxxxxxxxxxxxx+##  <- the request
                      # running   x throttled   + both   . neither

    ACCOUNTS
      group  granted  = used  + held  + expired
      pod      200ms    50ms    20ms      130ms
      pod/a    200ms    50ms    20ms      130ms

    """
}

test "raising only that child's quota leaves the request as slow" with scenarios {
  input =
    "cores 1\nduration 1s\ngroup pod quota=20ms\ngroup pod/a quota=200ms\nburst pod/a work=50ms"
  expect printed(input).contains("took 210ms")
}
