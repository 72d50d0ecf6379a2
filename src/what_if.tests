import ./parser

fn compared(text: Str) -> Text {
  scenario = parser.parse("cores 3\nduration 200ms\n{text}")
  comparison(scenario, summary.summarize(scenario))
}

test "handing back or smaller slices cure stranding, at a cost in trips, but not a small quota" {
  expect compared("""
    group idle
    group stranded quota=10ms
    group spent quota=20ms
    burst stranded requests=3 work=1ms
    burst spent work=25ms at=10ms
    """)
    == """

      WHAT IF (p99, and slow requests)
        group        as given  keep 1ms  1ms slices  no quotas
        stranded    101ms (1)   2ms (0)     1ms (0)    1ms (0)
        spent        95ms (1)  95ms (1)    95ms (1)   25ms (0)
        pool trips          8        11          28          0

      """
}

test "a count of unfinished requests is in plain digits" {
  expect compared("group a\nburst a requests=2000 work=1s").contains("(2000, 2000 unfinished)")
}

test "the smallest slice can't be made smaller" {
  expect compared("slice 1us").lines()[2] == "  group       as given  no quotas"
}

test "keep 1ms is only tried if no keep is given, and the slice is more than that" {
  expect compared("slice 1001us").contains("keep 1ms")
  expect not compared(each("slice 1ms", "keep 1ms", "keep 9ms")).contains("keep")
}
