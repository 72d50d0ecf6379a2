// One group's processor time: a pool that all cores share, and the slice that each core has
// borrowed from it. A core charges its own slice, and fetches from the pool only when that's empty.
import ./units { CoreCount, Limit, Micros, Span }

pub type Account {
  pub readonly limit: Limit,
  pub readonly slice_size: Span,

  pub readonly pool: Micros,
  pub readonly slices: List<Micros>,

  // The range of cores that have borrowed in this period, so that its end needn't visit the rest.
  pub readonly borrowers_start: Size,
  pub readonly borrowers_end: Size = 0,
  pub readonly last_borrower: Size = 0,

  // When this period ends, and what has happened in it.
  pub readonly refill_at: Int,
  pub readonly period_used: Micros = 0,
  pub readonly period_trips: Size = 0,

  // Totals for the whole run.
  pub readonly granted: i128,
  pub readonly used: i128 = 0,
  pub readonly expired: i128 = 0,
  pub readonly handed_back: i128 = 0,  // This went from slices to the pool, so it stayed held.
}
  // No time is ever made up or lost.
  claim @granted == @used + @pool + @slices.sum() + @expired
  claim @expired >= 0 and @handed_back >= 0

  // A period's quota is all that the group can use in it.
  claim @period_used + @pool + @slices.sum() == @limit.quota

  claim every time in @slices { time <= @slice_size }
  claim @borrowers_end <= @slices.size
  claim every core, time in @slices { time == 0 or @borrowers_start <= core < @borrowers_end }

  // Unless time has been handed back, every trip took a whole slice, except perhaps the one that
  // emptied the pool.
  claim if @handed_back == 0 and @pool > 0 { @period_trips * @slice_size == @limit.quota - @pool }
  claim if @handed_back == 0 { @period_trips * @slice_size < @limit.quota + @slice_size }

pub fn Account.new(limit: Limit, slice_size: Span, cores: CoreCount) -> Account {
  claim result.limit == limit and result.slice_size == slice_size and result.slices.size == cores
  claim result.pool == limit.quota and result.granted == limit.quota
  claim result.refill_at == limit.period

  Account {
    limit,
    slice_size,
    pool: limit.quota,
    slices: List.filled(cores, Micros(0)),
    borrowers_start: cores,
    refill_at: limit.period,
    granted: limit.quota,
  }
}

// The time in the cores' slices.
pub fn Account.lent(self) -> Micros {
  claim result == @slices.sum()

  @limit.quota - @pool - @period_used
}

pub fn Account.held(self) -> Micros {
  claim result == @pool + @slices.sum()

  @limit.quota - @period_used
}

// How long the group can run on this core with at most one trip to the pool.
pub fn Account.available(self, core: Size) -> Micros {
  require core < @slices.size
  claim (result == 0) == (@slices[core] == 0 and @pool == 0)
  claim result <= @slices[core] + @pool

  if @slices[core] > 0 { @slices[core] } else { min(@slice_size, @pool) }
}

// Takes time out of a core's slice, after borrowing a new one if it's empty.
pub fn Account.spend(edit self, core: Size, amount: Micros) {
  require core < @slices.size
  proved require @available(core) > 0 and amount <= @available(core)
  claim @used == old @used + amount and @period_used == old @period_used + amount
  claim @granted == old @granted and @expired == old @expired
  claim @limit == old @limit and @slice_size == old @slice_size
  claim @slices.size == old @slices.size and @refill_at == old @refill_at
  claim every other in 0..@slices.size { other == core or @slices[other] == (old @slices)[other] }
  claim if (old @slices)[core] > 0 {
    @pool == old @pool and @period_trips == old @period_trips
  } else {
    @pool == max(old @pool - @slice_size, 0) and @period_trips == old @period_trips + 1
  }

  if @slices[core] == 0 {
    loan = min(@slice_size, @pool)
    @pool -= loan
    @slices[core] = loan
    @period_trips += 1
    @last_borrower = core
    @borrowers_start = min(@borrowers_start, core)
    @borrowers_end = max(@borrowers_end, core + 1)
  }

  @slices[core] -= amount
  @period_used += amount
  @used += amount
}

// Returns all of a core's slice above `keep` to the pool.
pub fn Account.hand_back(edit self, core: Size, keep: Micros) {
  require core < @slices.size

  spec excess = max((old @slices)[core] - keep, 0)
  claim @slices == (old @slices).with_item_at(core, min((old @slices)[core], keep))
  claim @pool == old @pool + excess and @handed_back == old @handed_back + excess
  claim @period_trips == old @period_trips + Int(excess > 0)

  // Nothing is granted, used or lost.
  claim identical(self, Account {
    ..old self,
    slices: @slices,
    pool: @pool,
    handed_back: @handed_back,
    period_trips: @period_trips,
  })

  spare = @slices[core] - keep
  if spare <= 0 { return }
  @slices[core] = keep
  @pool += spare
  @handed_back += spare
  @period_trips += 1
}

// Starts the next period. Whatever is left, in the pool or on a core, expires.
pub fn Account.refill(edit self) {
  claim @expired == old @expired + old @pool + (old @slices).sum()
  claim @granted == old @granted + @limit.quota and @used == old @used
  claim @pool == @limit.quota and @limit == old @limit and @slices.size == old @slices.size
  claim @refill_at == old @refill_at + @limit.period and @slice_size == old @slice_size

  unused = @held()
  for core in @borrowers_start..@borrowers_end { @slices[core] = 0 }
  @borrowers_start = @slices.size
  @borrowers_end = 0
  @expired += unused
  @granted += @limit.quota
  @pool = @limit.quota
  @period_used = 0
  @period_trips = 0
  @refill_at += @limit.period
}
