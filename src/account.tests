fn small_account() -> Account { Account(Limit { quota: 12, period: 100 }, 5, 3) }

test "a core goes to the pool only when its slice is empty" {
  var account = small_account()
  for _ in 0..5 { account.spend(0, 1) }
  expect account.period_trips == 1 and account.pool == 7

  account.spend(0, 1)
  expect account.period_trips == 2 and account.pool == 2 and account.slices == [4, 0, 0]
}

test "the last slice is short, and then a core with none is dry while others hold time" {
  var account = small_account()
  account.spend(0, 1)
  account.spend(1, 1)
  expect account.available(2) == 2

  account.spend(2, 2)
  expect account.available(2) == 0 and account.available(0) == 4 and account.lent() == 8
}

test "a refill expires the pool and the slices" {
  var account = small_account()
  account.spend(1, 2)
  account.refill()
  expect account.granted == 24 and account.used == 2 and account.expired == 10
  expect account.held() == 12 and account.slices == [0, 0, 0] and account.refill_at == 200
}
