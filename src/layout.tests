import ./events { requests_in }
import ./parser
import ./samples

test "a service on each core needs a lane each, and not one for every core" {
  services =
    List.filled_by(64, core => "group g{core}\nburst g{core} work=1ms every=100ms cores={core}")
  (lanes, _) = lay_out_lanes(parser.parse("cores 64\nduration 1s\n{services.join("\n")}"))
  expect lanes.size == 64
}

test "there's a lane for just each group and core that's dealt a request" (seed: Int) {
  for index in 0..4 {
    scenario = samples.sample(seed, index)
    requests = requests_in(samples.events_of(scenario))
    dealt = Set.of(requests.map(request => (request.group, request.core)))
    (lanes, _) = lay_out_lanes(scenario)
    expect lanes.map(lane => (lane.group, lane.core)).sorted() == dealt.keys().sorted()
  }
}
