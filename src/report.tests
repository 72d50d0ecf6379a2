import ./samples

test "any scenario can be reported, with a section for each service that was slow" (seed: Int) {
  scenario = samples.sample(seed, 0)
  text = report(scenario, has_what_if: true)
  events = samples.events_of(scenario)
  for id, group in scenario.groups {
    was_slow = events.any(event => {
      event is :request(request) and request.group == id and request.latency() > group.slow
    })

    expect text.contains("WHY {group.name} WAS SLOW") == was_slow
  }
}
