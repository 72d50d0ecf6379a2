import server/scenarios
import ./main { printed }
import ./samples

test "any scenario can be reported, with a section for each service that was slow" (seed: Int) {
  scenario = samples.sample(seed, 0)
  text = report(scenario, has_what_if: true)
  events = samples.events_of(scenario)
  for id, group in scenario.groups {
    was_slow = events.any(event => {
      event is :request(request) and request.group == id and request.latency() > group.slow
    })

    expect text.contains("WHY {group.name} WAS SLOW") == was_slow
  }
}

// This takes the longest sample to 960,000s, near the longest run that's allowed.
const stretch = 8_000_000_000

fn words_besides_times(scenario: Scenario) -> Text {
  text = report(scenario, has_what_if: false)
  text.words().filter(word => not is_time(word)).join(" ")
}

const punctuation = ascii_set(".,:")

fn is_time(word: Str) -> Bool {
  word[0].is_digit() and word.trim_chars(punctuation).ends_with("s")
}

test "counts, shares and pictures are the same if microseconds become hours" (seed: Int) {
  scenario = samples.sample(seed, 0)
  expect words_besides_times(samples.stretched(scenario, stretch)) == words_besides_times(scenario)
}

test "a scenario with nothing in it says so" with scenarios {
  expect printed("cores 1\nduration 1us")
    == "1 core for 0.001ms, with slices of 5ms\n\nNo requests arrived.\n"
}

test "a quota is still accounted for if no request arrives" with scenarios {
  input = """
    cores 2
    duration 250ms
    group a quota=10ms
    burst a work=1ms at=250ms
    """

  expect printed(input) == """
    2 cores for 250ms, with slices of 5ms

    QUOTAS
      group           limit  average use  dry periods  stranded  charges  pool trips
      a      10ms per 100ms           0%       0 of 3       0ms        0           0

    No requests arrived.

    ACCOUNTS
      group  granted  = used  + held  + expired
      a         30ms     0ms    10ms       20ms

    """
}
