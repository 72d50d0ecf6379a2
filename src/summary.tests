import ./parser

test "a percentile is the nearest rank" {
  service = Service { latencies: List.filled_by(200, at => Micros(at + 1)) }
  expect [50, 99, 100].map(percent => service.percentile(percent)) == [100, 198, 200]
  expect Service { latencies: [7] }.percentile(50) == 7
}

test "use is added up for each quota, and requests for each service" {
  summary = summarize(parser.parse("""
    cores 3
    duration 150ms
    group shop quota=10ms
    group shop/api slow=1ms
    burst shop/api requests=3 work=1ms every=145ms
    """))

  expect summary.quotas[0]
    == QuotaUse { charges: 5, trips: 4, periods: 2, dry_periods: 2, dry_used: 5000, stranded: 8000 }

  api = summary.services[1]
  expect api.latencies == [1000, 1000, 1000, 1000, 5000, 101_000] and api.unfinished == 1
  expect api.throttled_by == [0] and api.slowest?.core == 2
  expect api.slow == SlowRequests {
    count: 2,
    throttled_count: 2,
    stranded_count: 1,
    running: 1000,
    throttled: 105_000,
    queued: 0,
  }
}
