fn small_account() -> Account { Account(Limit { quota: 12, period: 100 }, 5, 3) }

test "a core goes to the pool only when its slice is empty" {
  var account = small_account()
  for _ in 0..5 { account.spend(0, 1) }
  expect account.period_trips == 1 and account.pool == 7

  account.spend(0, 1)
  expect account.period_trips == 2 and account.pool == 2 and account.slices == [4, 0, 0]
}

test "the last slice is short, and then a core with none is dry while others hold time" {
  var account = small_account()
  account.spend(0, 1)
  account.spend(1, 1)
  expect account.available(2) == 2

  account.spend(2, 2)
  expect account.available(2) == 0 and account.available(0) == 4 and account.lent() == 8
}

test "a refill expires the pool and the slices" {
  var account = small_account()
  account.spend(1, 2)
  account.refill()
  expect account.granted == 24 and account.used == 2 and account.expired == 10
  expect account.held() == 12 and account.slices == [0, 0, 0] and account.refill_at == 200
}

test "time that's handed back is still held, and another core can fetch it" {
  var account = small_account()
  for core in 0..3 { account.spend(core, 2) }
  account.hand_back(0, keep: 1)
  expect account.pool == 2 and account.slices == [1, 3, 0] and account.available(2) == 2
  expect account.granted == 12 and account.held() == 6 and account.handed_back == 2
  expect account.period_trips == 4
}

test "a core that holds no more than it may keep makes no trip" {
  var account = small_account()
  account.spend(0, 2)
  account.hand_back(0, keep: each(3, 9))
  expect account.slices == [3, 0, 0] and account.handed_back == 0 and account.period_trips == 1
}
