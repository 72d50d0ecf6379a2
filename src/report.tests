import ./samples

test "any scenario can be reported, with a section for each service that was slow" (seed: Int) {
  scenario = samples.sample(seed, 0)
  text = report(scenario, has_what_if: true)
  events = samples.events_of(scenario)
  for id, group in scenario.groups {
    was_slow = events.any(event => {
      event is :request(request) and request.group == id and request.latency() > group.slow
    })

    expect text.contains("WHY {group.name} WAS SLOW") == was_slow
  }
}

// This takes the longest sample to 960,000s, near the longest run that's allowed.
const stretch = 8_000_000_000

fn words_besides_times(scenario: Scenario) -> Text {
  text = report(scenario, has_what_if: false)
  text.words().filter(word => not is_time(word)).join(" ")
}

const punctuation = ascii_set(".,:")

fn is_time(word: Str) -> Bool {
  word[0].is_digit() and word.trim_chars(punctuation).ends_with("s")
}

test "counts, shares and pictures are the same if microseconds become hours" (seed: Int) {
  scenario = samples.sample(seed, 0)
  expect words_besides_times(samples.stretched(scenario, stretch)) == words_besides_times(scenario)
}

// Nothing is refilled as the run ends, so what's stranded then is still held.
test "nothing above ACCOUNTS calls time expired if some that was stranded is held" (seed: Int) {
  for sample in samples.several(seed) {
    for group in sample.groups {
      limit = group.limit else continue
      scenario = Scenario { ..sample, duration: sample.duration.round_up(limit.period) }
      events = samples.events_of(scenario)
      if events.any(event => event is :stranded(slice) and slice.at == scenario.duration) {
        above = report(scenario, has_what_if: false).cut_text("\nACCOUNTS\n").0
        expect not above.contains("expir")
      }
    }
  }
}
