12 cores for 2s, with slices of 5ms

QUOTAS
  group                  limit  average use  dry periods  stranded  charges  pool trips
  shop         600ms per 100ms           7%      0 of 20       0ms      412         228
  shop/search  100ms per 100ms          32%      4 of 20       0ms      308         128
  shop/api      40ms per 100ms          25%     10 of 20     240ms      104         100
  mail         100ms per 100ms          50%      0 of 20       0ms     4000         200

REQUESTS
  group        requests  unfinished  slow     p50      p99      max
  shop/search        32           0    16  27.5ms  109.5ms  109.5ms
  shop/api          100           0    20     2ms     92ms     92ms
  mail             4000           0     0   1.5ms   5.25ms      6ms

WHY shop/search WAS SLOW
  16 of 32 requests took more than 50ms. That time was 20% running, 52%
  throttled and 28% queued for a core. Throttling held up 16, of which none
  waited for a refill while slices were stranded on other cores.
  shop/search used 32% of its limit on average, and ran dry in 4 of 20 periods.
  When it did, it used 100% of the period's 100ms, and none was stranded.

  The slowest reached core 2 at 520ms and took 109.5ms: 20ms running, 52.5ms
  throttled by shop/search and 37ms queued.

                  520ms                                    629.5ms
  cores 0-1       #############+xxxxxxxxxxxxxxxxxxxxx+####........
  core 2          ############+xxxxxxxxxxxxxxxxxxxxxx+#####.######  <- the request
  core 3          ############+xxxxxxxxxxxxxxxxxxxxxx+#####.######
                  # running   x throttled   + both   . neither

WHY shop/api WAS SLOW
  20 of 100 requests took more than 50ms. That time was 2% running, 98%
  throttled and 0% queued for a core. Throttling held up 20, of which 20 waited
  for a refill while slices were stranded on other cores.
  shop/api used 25% of its limit on average, and ran dry in 10 of 20 periods.
  When it did, it used 40% of the period's 40ms, and 60% was stranded in slices
  that went unused.

  The slowest reached core 10 at 10ms and took 92ms: 2ms running, 90ms throttled
  by shop/api and 0ms queued. While it was parked, 24ms went unused on other
  cores.

                  10ms                                       102ms
  cores 2-9       ##..............................................  3ms stranded each
  core 10         xxxxxxxxxxxxxxxxxxxxxxxxxxxxxxxxxxxxxxxxxxxxxx+#  <- the request
  core 11         xxxxxxxxxxxxxxxxxxxxxxxxxxxxxxxxxxxxxxxxxxxxxx+#
                  # running   x throttled   + both   . neither

WHAT IF (p99, and slow requests)
  group            as given      keep 1ms    1ms slices  no quotas
  shop/search  109.5ms (16)  109.5ms (16)  108.5ms (16)   55ms (8)
  shop/api        92ms (20)       4ms (0)     3.5ms (0)    2ms (0)
  mail           5.25ms (0)    5.25ms (0)    5.25ms (0)  4.5ms (0)
  pool trips            656          1436          2680          0

ACCOUNTS
  group        granted  = used  + held  + expired
  shop             12s   840ms   596ms    10.564s
  shop/search       2s   640ms   100ms      1.26s
  shop/api       800ms   200ms    36ms      564ms
  mail              2s      1s    50ms      950ms
