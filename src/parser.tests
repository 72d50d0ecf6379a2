test "every part of the format is read" {
  scenario = parse("""
    # A comment, and then a blank line.

    duration 2s
    slice 1ms
    turn 500us
    keep 2ms
    grace 1.5ms
    group shop quota=400ms period=50ms slow=1s  # and one more
    group shop/api-v1.2
    burst shop/api-v1.2 requests=32 work=2.5ms at=10ms every=200ms cores=2-7
    burst shop work=1us cores=3
    cores 8
    """)

  expect scenario.cores == 8 and scenario.duration == 2_000_000
  expect scenario.slice == 1000 and scenario.turn == 500 and scenario.keep == 2000
  expect scenario.grace == 1500
  limit = Limit { quota: 400_000, period: 50_000 }
  expect scenario.groups == [
    Group { name: "shop", parent: none, limit, slow: 1_000_000 },
    Group { name: "shop/api-v1.2", parent: 0, limit: none, slow: 50_000 },
  ]
  expect scenario.bursts == [
    Burst {
      group: 1,
      requests: 32,
      work: 2500,
      at: 10_000,
      repeat: 200_000,
      first_core: 2,
      last_core: 7,
    },
    Burst { group: 0, requests: 1, work: 1, at: 0, repeat: none, first_core: 3, last_core: 3 },
  ]
}

test "what's left out has a default, in a file from Windows too" {
  scenario = parse("\u{feff}cores 4\r\nduration 1s\r\ngroup a quota=1ms\r\nburst a work=1ms\r\n")
  expect scenario.slice == 5000 and scenario.turn == 3000 and scenario.keep is none
  expect scenario.grace == 0
  expect scenario.groups[0].limit == Limit { quota: 1000, period: 100_000 }
  expect scenario.bursts[0].first_core == 0 and scenario.bursts[0].last_core == 3
}

test "keep may be 0, and is given at most once" {
  expect parse("cores 2\nduration 1s\nkeep 0ms").keep == 0
  expect parse("cores 2\nduration 1s\nkeep 1ms\nkeep 0ms") fails Mistake {
    line: 4,
    message: "`keep` is given twice",
  }
}

test "a grace of 0 is the same as none" {
  expect parse("cores 2\nduration 1s\ngrace 0ms") == parse("cores 2\nduration 1s")
}

// The mistake, if there is one, when these lines follow three good ones.
pub fn mistake_in(lines: Str) -> Mistake? {
  _ = parse("cores 4\nduration 1s\ngroup a\n{lines}") catch mistake { return mistake }
  none
}

fn complaint(line: Str) -> Text {
  mistake = mistake_in(line) else return "nothing"
  expect mistake.line == 4
  mistake.message
}

test complaint {
  "grup b"                      => "`grup` isn't one of cores, duration, slice, turn, keep, grace, group and burst"
  "slice"                       => "`slice` needs something after it"
  "slice 0ms"                   => "`0ms` has to be more than 0"
  "slice 5"                     => "`5` isn't a time such as 250us, 2.5ms or 1s, in whole microseconds up to 1000000s"
  "keep -1ms"                   => "`-1ms` isn't a time such as 250us, 2.5ms or 1s, in whole microseconds up to 1000000s"
  "grace -1ms"                  => "`-1ms` isn't a time such as 250us, 2.5ms or 1s, in whole microseconds up to 1000000s"
  "cores 2"                     => "`cores` is given twice"
  "group a"                     => "group `a` is declared twice"
  "group b/c"                   => "group `b` isn't declared above this line"
  "group a/"                    => "`a/` isn't a name such as shop/api, of letters, digits, _, - and ."
  "group b quota 5ms"           => "`quota` isn't NAME=VALUE"
  "group b work=5ms"            => "`group` has no option `work`"
  "group b quota=1s quota=2s"   => "`quota` is given twice"
  "group b quota=0s"            => "`0s` has to be more than 0"
  "group b period=1s"           => "a period needs a quota"
  "burst b work=1ms"            => "group `b` isn't declared above this line"
  "burst a"                     => "a burst needs work=TIME"
  "burst a work=1ms every=0s"   => "`0s` has to be more than 0"
  "burst a work=1ms requests=0" => "`0` isn't a count of 1 or more"
  "burst a work=1ms cores=4"    => "`4` isn't a core or a range of cores within 0-3"
  "burst a work=1ms cores=2-1"  => "`2-1` isn't a core or a range of cores within 0-3"
}

test "the machine has to be described, and possible" {
  expect parse("") fails Mistake { line: none, message: "a line such as `cores 8` is missing" }
  expect parse("cores 1") fails Mistake {
    line: none,
    message: "a line such as `duration 1s` is missing",
  }

  expect parse("cores 8193") fails Mistake { line: 1, message: "there can be at most 8192 cores" }
}
