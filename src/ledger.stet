// The accounts of a tree of groups. All processor time is handed out here, by `Ledger.charge`.
import ./account { Account }
import ./spenders { Spenders, can_be_spent }
import ./tree { Tree, is_still_to_visit, is_within }
import ./units { CoreCount, Limit, Micros, Span }

// A group without a quota has no account.
pub type Ledger {
  pub readonly cores: CoreCount,
  pub readonly slice_size: Span,
  pub readonly tree: Tree = Tree(),
  pub readonly accounts: List<Account?> = [],
}
  claim @accounts.size == @tree.parents.size
  claim every entry in @accounts {
    if entry is some(account) {
      account.slices.size == @cores and account.slice_size == @slice_size
    }
  }
  claim every method { @cores == old @cores and @slice_size == old @slice_size }

// Either how long a task may run, or the group that has no time for it.
pub type Answer = run_for(Micros) | dry(Size)

// Whether a group has a quota, and none of it is left in its pool or on this core.
pub spec fn is_dry(entry: Account?, core: Int) -> Bool {
  entry is some(account) and account.pool == 0 and account.slices.get(core) == 0
}

// Whether no core holds any of a group's time, or has handed any back.
pub spec fn is_untouched(entry: Account?) -> Bool {
  account = entry else return true
  account.handed_back == 0 and every time in account.slices { time == 0 }
}

pub fn Ledger.new(cores: CoreCount, slice_size: Span) -> Ledger { Ledger { cores, slice_size } }

pub fn Ledger.add_group(edit self, parent: Size?, limit: Limit?) {
  claim @tree.parents == old @tree.parents + [parent]
  claim @accounts[..old @accounts.size] == old @accounts
  claim @accounts[old @accounts.size]?.limit == limit
  claim @accounts[old @accounts.size]?.refill_at == limit?.period
  claim is_untouched(@accounts[old @accounts.size])

  @tree.add(parent)
  @accounts.push(limit.map(given => Account(given, @slice_size, @cores)))
}

// Lets a task of `group` run on `core` from `now`, for as much of `wanted` as it can, and charges
// that to the group and all its ancestors. If `wanted` is 0, it only fetches any missing slices.
//
// It borrows from no pool unless every level has time. Otherwise one core could hold the last of a
// child's quota and another the last of its parent's, and neither would ever run.
pub fn Ledger.charge(edit self, group: Size, core: Size, now: Micros, wanted: Micros) -> Answer {
  require group < @accounts.size, core < @cores

  // A task is refused exactly when its own group or an ancestor is dry, and then nothing changes.
  claim (result is :dry(_)) == any level in 0..@accounts.size {
    is_within(@tree, group, level) and is_dry((old @accounts)[level], core)
  }

  claim if result is :dry(level) {
    is_within(@tree, group, level) and is_dry(@accounts[level], core) and self == old self
  }

  // Every level had all the time that's given, in its current period, and is charged for it.
  claim if result is :run_for(time) {
    every level in 0..@accounts.size {
      if is_within(@tree, group, level) {
        was_charged((old @accounts)[level], @accounts[level], core, now, time)
      }
    }
  }

  claim if result is :run_for(time) { min(wanted, 1) <= time <= wanted }

  // At each level, the core goes to the pool only if its slice is empty.
  claim if result is :run_for(time) {
    every level in 0..@accounts.size {
      if is_within(@tree, group, level) {
        borrowed_sparingly((old @accounts)[level], @accounts[level], core, time)
      }
    }
  }

  // No other group is touched.
  claim @tree == old @tree
  claim every level in 0..@accounts.size {
    is_within(@tree, group, level) or @accounts[level] == (old @accounts)[level]
  }

  answer = @allowance(group, core, now, wanted)
  :run_for(time) = answer else return answer

  var next: Size? = group
  while next is some(level) {
    invariant every each in 0..@accounts.size {
      if is_still_to_visit(@tree, next, each) { is_within(@tree, group, each) }
    }

    invariant every each in 0..@accounts.size {
      if is_within(@tree, group, each) and not is_still_to_visit(@tree, next, each) {
        was_charged((old @accounts)[each], @accounts[each], core, now, time)
          and borrowed_sparingly((old @accounts)[each], @accounts[each], core, time)
      } else {
        @accounts[each] == (old @accounts)[each]
      }
    }

    if edit @accounts[level] is some(account) { account.spend(core, time) }
    next = @tree.parents[level]
  }

  answer
}

spec fn was_charged(before: Account?, after: Account?, core: Int, now: Int, time: Int) -> Bool {
  had = before else return after is none
  has = after else return false
  time <= had.pool + (had.slices.get(core) else 0)
    and now + time <= had.refill_at
    and has.used == had.used + time
    and has.period_used == had.period_used + time
    and has.granted == had.granted
    and has.limit == had.limit
    and has.refill_at == had.refill_at
}

// A core that had a slice paid from it. One that had none made one trip, for a whole slice or all
// that was left. No other core's slice changed.
spec fn borrowed_sparingly(before: Account?, after: Account?, core: Int, time: Int) -> Bool {
  had = before else return after is none
  has = after else return false
  slice = had.slices.get(core) else return false
  loan = if slice > 0 { 0 } else { min(had.slice_size, had.pool) }
  has.pool == had.pool - loan
    and has.period_trips == had.period_trips + Int(slice == 0)
    and has.handed_back == had.handed_back
    and has.last_borrower == (if slice > 0 { had.last_borrower } else { core })
    and has.slices.get(core) == slice + loan - time
    and every other, held in had.slices { other == core or has.slices.get(other) == held }
}

spec fn can_give(entry: Account?, core: Int, now: Int, time: Int) -> Bool {
  account = entry else return true
  slice = account.slices.get(core) else 0
  available = if slice > 0 { slice } else { min(account.slice_size, account.pool) }
  available > 0 and time <= available and now + time <= account.refill_at
}

// Finds the longest time that every level can give, or else the innermost level that's dry.
fn Ledger.allowance(self, group: Size, core: Size, now: Micros, wanted: Micros) -> Answer {
  require group < @accounts.size, core < @cores
  claim if result is :dry(level) {
    level < @accounts.size and is_within(@tree, group, level) and is_dry(@accounts[level], core)
  }

  claim if result is :run_for(time) {
    min(wanted, 1) <= time <= wanted and every level in 0..@accounts.size {
      if is_within(@tree, group, level) { can_give(@accounts[level], core, now, time) }
    }
  }

  var time = wanted, next: Size? = group
  while next is some(level) {
    invariant every each in 0..@accounts.size {
      if is_still_to_visit(@tree, next, each) { is_within(@tree, group, each) }
    }

    invariant every each in 0..@accounts.size {
      if is_within(@tree, group, each) and not is_still_to_visit(@tree, next, each) {
        can_give(@accounts[each], core, now, time)
      }
    }

    if @accounts[level] is some(account) {
      if account.refill_at <= now { panic("a group's refill is overdue") }
      available = account.available(core)
      if available == 0 { return :dry(level) }
      time = min(min(time, available), account.refill_at - now)
    }

    next = @tree.parents[level]
  }

  :run_for(time)
}

// Has a core hand back all but `keep` of its slice from a group's quota and from each ancestor's,
// except those that a group in its queue could still spend.
pub fn Ledger.hand_back(edit self, group: Size, core: Size, keep: Micros, spenders: Spenders) {
  require group < @accounts.size, core < @cores
  proved require spenders.is_counting
  claim @tree == old @tree
  claim every level in 0..@accounts.size {
    if is_within(@tree, group, level) and not can_be_spent(spenders, level, core) {
      was_handed_back((old @accounts)[level], @accounts[level], core, keep)
    } else {
      @accounts[level] == (old @accounts)[level]
    }
  }

  var next: Size? = group
  while next is some(level) {
    invariant every each in 0..@accounts.size {
      if is_still_to_visit(@tree, next, each) { is_within(@tree, group, each) }
    }

    invariant every each in 0..@accounts.size {
      is_done = is_within(@tree, group, each) and not is_still_to_visit(@tree, next, each)
      if is_done and not can_be_spent(spenders, each, core) {
        was_handed_back((old @accounts)[each], @accounts[each], core, keep)
      } else {
        @accounts[each] == (old @accounts)[each]
      }
    }

    if edit @accounts[level] is some(account) and not spenders.has(level, core) {
      account.hand_back(core, keep)
    }

    next = @tree.parents[level]
  }
}

// Whatever the core's slice held above `keep` is in the pool, and that took one trip. Nothing was
// granted, used or lost.
spec fn was_handed_back(before: Account?, after: Account?, core: Int, keep: Int) -> Bool {
  had = before else return after is none
  has = after else return false
  slice = had.slices.get(core) else return false
  excess = max(slice - keep, 0)
  has.slices.get(core) == slice - excess
    and has.pool == had.pool + excess
    and has.handed_back == had.handed_back + excess
    and has.period_trips == had.period_trips + Int(excess > 0)
    and has.granted == had.granted
    and has.used == had.used
    and has.expired == had.expired
    and has.period_used == had.period_used
    and has.last_borrower == had.last_borrower
    and has.limit == had.limit
    and has.refill_at == had.refill_at
    and every other, held in had.slices { other == core or has.slices.get(other) == held }
}

// The account of a group that has a quota.
pub fn Ledger.account(self, group: Size) -> read Account {
  @accounts[group] else panic("the group has no quota")
}

// Of a group and its ancestors, the one whose pool is refilled next. The outermost wins a tie,
// since pools that are due together are refilled in the order of their numbers.
pub fn Ledger.first_refilled(self, group: Size) -> Size {
  require group < @accounts.size
  claim result < @accounts.size and is_within(@tree, group, result)
  claim @accounts[result] is some(own) and every level, entry in @accounts {
    if is_within(@tree, group, level) and entry is some(other) {
      own.refill_at < other.refill_at or (own.refill_at == other.refill_at and result <= level)
    }
  }

  var first: Size? = none, soonest = Int.max_value(), next: Size? = group
  while next is some(level) {
    invariant every each in 0..@accounts.size {
      if is_still_to_visit(@tree, next, each) { is_within(@tree, group, each) }
    }

    invariant if first is some(best) {
      best < @accounts.size
        and is_within(@tree, group, best)
        and @accounts[best]?.refill_at == soonest
    } else {
      soonest == Int.max_value()
    }

    invariant every each, entry in @accounts {
      if is_within(@tree, group, each)
          and not is_still_to_visit(@tree, next, each)
          and entry is some(other) {
        first is some(best)
          and (next is none or (next is some(at) and at < each))
          and (soonest < other.refill_at or (soonest == other.refill_at and best <= each))
      }
    }

    if @accounts[level] is some(account) and account.refill_at <= soonest {
      first = level
      soonest = account.refill_at
    }

    next = @tree.parents[level]
  }

  first else panic("no quota limits the group")
}

pub fn Ledger.refill(edit self, group: Size) {
  require group < @accounts.size
  claim was_refilled((old @accounts)[group], @accounts[group])

  // No other group is touched.
  claim @tree == old @tree
  claim every other in 0..@accounts.size {
    other == group or @accounts[other] == (old @accounts)[other]
  }

  edit account = @accounts[group] else panic("the group has no quota")
  account.refill()
}

// The next period has begun with the whole quota in the pool, and all that was left has expired.
spec fn was_refilled(before: Account?, after: Account?) -> Bool {
  had = before else return false
  has = after else return false
  has.limit == had.limit
    and has.refill_at == had.refill_at + had.limit.period
    and has.pool == had.limit.quota
    and has.period_used == 0
    and has.period_trips == 0
    and has.granted == had.granted + had.limit.quota
    and has.used == had.used
    and has.handed_back == had.handed_back
    and has.expired == had.expired + had.pool + had.slices.sum()
    and every slice in has.slices { slice == 0 }
}
