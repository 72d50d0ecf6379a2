import ./spenders { Seat }

const shop = 0
const team = 1
const api = 2
const search = 3
const other = 4

// shop holds team, which has no quota and holds api and search. other stands alone.
fn small_tree() -> Ledger {
  var ledger = Ledger(cores: 4, slice_size: 5)
  ledger.add_group(none, Limit { quota: 10, period: 100 })
  ledger.add_group(shop, none)
  ledger.add_group(team, Limit { quota: 5, period: 50 })
  ledger.add_group(team, Limit { quota: 40, period: 100 })
  ledger.add_group(none, Limit { quota: 10, period: 100 })
  ledger
}

test "a task's time is charged to every ancestor that has a quota" {
  var ledger = small_tree()
  expect ledger.charge(api, 0, 0, 3) == :run_for(3)
  expect [shop, api, search, other].map(group => ledger.account(group).used) == [3, 3, 0, 0]
}

test "a task gets no more than the smallest slice, and stops at the next refill" {
  var ledger = small_tree()
  expect ledger.charge(api, 0, 0, 3) == :run_for(3)
  expect ledger.charge(search, 0, 3, 9) == :run_for(2)
  expect ledger.charge(api, 0, 49, 9) == :run_for(1)
}

test "a dry group stops neither its sibling nor a stranger" {
  var ledger = small_tree()
  expect ledger.charge(api, 0, 0, 1) == :run_for(1)
  expect ledger.charge(api, 1, 0, 1) == :dry(api)
  expect ledger.charge(search, 1, 0, 1) == :run_for(1)
  expect ledger.charge(other, 1, 1, 1) == :run_for(1)
}

test "a dry ancestor stops a group that has time, until its refill, and nothing is borrowed" {
  var ledger = small_tree()
  for core in 0..2 { expect ledger.charge(search, core, 0, 0) == :run_for(0) }
  expect ledger.charge(api, 2, 0, 1) == :dry(shop)
  expect ledger.account(api).pool == 5

  for group in [shop, api, api] { ledger.refill(group) }
  expect ledger.charge(api, 2, 100, 1) == :run_for(1)
}

test "a core hands back each level's slice, unless a group in its queue could spend it" {
  var ledger = small_tree(), spenders = Spenders(ledger.tree, 2, is_counting: true)
  for group in [api, search, other] { expect ledger.charge(group, 0, 0, 1) == :run_for(1) }
  spenders.join(0, Seat { group: search, core: 0 })
  spenders.join(1, Seat { group: api, core: 1 })
  ledger.hand_back(api, 0, 1, spenders)
  expect [shop, api, search, other].map(group => ledger.account(group).slices[0]) == [3, 1, 4, 4]

  spenders.leave(0, Seat { group: search, core: 0 })
  ledger.hand_back(search, 0, 1, spenders)
  expect [shop, api, search, other].map(group => ledger.account(group).slices[0]) == [1, 1, 1, 4]
}
