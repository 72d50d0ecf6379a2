import ./events { Request, requests_in }
import ./parser
import ./samples

fn requests_of(text: Str) -> List<Request> { requests_in(samples.events_of(parser.parse(text))) }

// Each request's running, throttled and queued time, in milliseconds and in the order they ended.
fn times_of(text: Str) -> List<(Int, Int, Int)> {
  requests_of(text).map(each => (each.running / 1000, each.throttled / 1000, each.queued() / 1000))
}

test "a group that runs dry is parked until its next refill" {
  expect times_of("""
    cores 1
    duration 1s
    group a quota=20ms
    burst a work=50ms at=10ms
    """)
    == [(50, 150, 0)]
}

test "a parent's quota stops a child, and the core goes to an unrelated group" {
  expect times_of("""
    cores 1
    duration 1s
    group a quota=10ms
    group a/b quota=90ms
    group c quota=90ms
    burst a/b work=15ms
    burst c work=30ms at=20ms
    """)
    == [(30, 0, 0), (15, 90, 0)]
}

test "slices on idle cores stall a request, though most of the quota is unused" {
  requests = requests_of("""
    cores 5
    duration 1s
    group a quota=20ms
    burst a requests=5 work=1ms
    """)

  expect requests.map(each => each.latency()) == [1000, 1000, 1000, 1000, 101_000]
  expect requests.map(each => each.stranded) == [0, 0, 0, 0, 16_000]
}

test "groups take turns on a core" {
  expect times_of("""
    cores 1
    duration 1s
    group a
    group b
    burst a work=7ms
    burst b work=4ms
    """)
    == [(4, 0, 6), (7, 0, 4)]
}

test "a request that ends with the run has finished, and those behind it are still reported" {
  requests = requests_of("cores 1\nduration 10ms\ngroup a\nburst a requests=3 work=10ms")
  expect requests.map(each => (each.is_finished, each.running, each.latency()))
    == [(true, 10_000, 10_000), (false, 0, 10_000), (false, 0, 10_000)]
}
