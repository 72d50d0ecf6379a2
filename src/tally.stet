// How much each core stranded at the refills that each service waited for.
//
// Thousands of services can wait for one refill, at which thousands of cores strand time. Adding
// each core's time to each service's total would take the product of those, in time and in memory.
// So the time goes in a pot that those services share, and a total is only added up when it's read.
import ./units { CoreCount }

// With no more services or cores than this at a refill, a pot costs more than it saves.
const few = 4

// Time that one core stranded, at one refill or in all.
pub data CoreTime { core: Size, time: i128 } where time > 0

type Pot { by_core: Map<Size, i128> = Map() }

// Where one service's time is kept. Its total is what's in all of these pots.
type Holdings {
  own: Pot = Pot {},
  shared: List<Size> = [],  // the numbers of the pots that it shares
}

pub type Tally {
  holdings: List<Holdings>,  // one for each service
  shared_pots: List<Pot> = [],
  pot_numbers: Map<List<Size>, Size> = Map(),  // by the services that share each, in order
  budget: Budget,
  sums: List<i128>,  // one for each core, and all 0 except while a total is added up
}

pub fn Tally.new(services: Size, cores: CoreCount) -> Tally {
  Tally {
    holdings: List.filled(services, Holdings {}),
    budget: Budget(services),
    sums: List.filled(cores, i128(0)),
  }
}

// Notes one refill: the services that waited for it, and what each core stranded.
pub fn Tally.add(edit self, waiting: [Size], slices: [CoreTime]) {
  if min(waiting.size, slices.size) <= few {
    for id in waiting { @holdings[id].own.add(slices) }
    return
  }

  edit pot = @shared_pots[@pot_for(waiting)]
  had = pot.by_core.size
  pot.add(slices)
  entries = pot.by_core.size
  @budget.spent += entries - had
  for id in waiting { @budget.allow_for(id, entries) }
  if @budget.spent > @budget.allowed { @share_out() }
}

fn Tally.pot_for(edit self, waiting: [Size]) -> Size {
  var sharers = copy waiting
  sharers.sort_by_int(id => id)
  number = @pot_numbers.get_or_insert(sharers, @shared_pots.size)
  if number == @shared_pots.size {
    @shared_pots.push(Pot {})
    for id in sharers { @holdings[id].shared.push(number) }
    @budget.spent += sharers.size
  }

  number
}

// Moves what's in the shared pots to each service's own.
fn Tally.share_out(edit self) {
  for id in 0..@holdings.size {
    if @holdings[id].shared.is_empty() { continue }
    total = @total(id)
    @holdings[id].own.by_core.clear()
    @holdings[id].own.add(total)
    @holdings[id].shared.clear()
    @budget.allow_for(id, total.size)
  }

  @shared_pots.clear()
  @pot_numbers.clear()
  @budget.spent = 0
}

// A service's total for each core that stranded anything, in the order of the cores.
fn Tally.total(edit self, id: Size) -> List<CoreTime> {
  @map_total(id, also: [], (core, time) => CoreTime { core, time })
}

// Calls `make` with each of those cores and its total, in order. The cores in `also` are included
// even if they stranded nothing.
pub fn Tally.map_total<T>(edit self, id: Size, also: [Size], make: fn(Size, i128) -> T) -> List<T> {
  var cores = List<Size>()
  @holdings[id].own.add_to(edit @sums, edit cores)
  for number in @holdings[id].shared { @shared_pots[number].add_to(edit @sums, edit cores) }
  for core in also {
    if @sums[core] == 0 { cores.push(core) }
  }

  cores.sort_by_int(core => core)
  cores.map(core => make(core, replace(edit @sums[core], 0)))
}

fn Pot.add(edit self, slices: [CoreTime]) {
  for slice in slices { @by_core.get_or_insert(slice.core, 0) += slice.time }
}

// `cores` lists those whose sum isn't 0.
fn Pot.add_to(self, edit sums: [i128], edit cores: List<Size>) {
  for core, time in @by_core {
    if sums[core] == 0 { cores.push(core) }
    sums[core] += time
  }
}

// The bound on the shared pots' memory. If different services wait each time, those pots would pile
// up for the whole run. So they're shared out as soon as they take more entries than the services'
// own pots would need for the same time, which is never more than services times cores.
//
// That need isn't known without adding up the totals. But a service needs at least as many entries
// as any pot that it has had a part in, so that's what is allowed for it.
type Budget {
  spent: Int = 0,  // an entry for each core in a shared pot, and for each service that shares it
  allowances: List<Size>,  // one for each service
  allowed: Int,  // their sum
}

fn Budget.new(services: Size) -> Budget {
  Budget { allowances: List.filled(services, Size(1)), allowed: services }
}

// Notes that a service has a part in a pot with this many entries.
fn Budget.allow_for(edit self, id: Size, entries: Size) {
  if entries <= @allowances[id] { return }
  @allowed += entries - @allowances[id]
  @allowances[id] = entries
}
