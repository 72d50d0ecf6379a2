// How much each core stranded at the refills that each service waited for.
//
// Thousands of services can wait for one refill, at which thousands of cores strand time. Adding
// each core's time to each service's total would take the product of those, in time and in memory.
// So the time goes in a pot that those services share, and a total is only added up when it's read.
import ./units { CoreCount }

// With no more services or cores than this at a refill, a pot costs more than it saves.
const few = 4

pub data Stranded { core: Size, time: i128 } where time > 0

type Pot { by_core: Map<Size, i128> = Map() }

type Service {
  own: Pot = Pot {},
  shared: List<Size> = [],  // the numbers of the pots that it shares
  width: Size = 1,          // the most cores that any of its pots has had
}

pub type Strandings {
  services: List<Service>,
  pots: List<Pot> = [],
  pot_numbers: Map<List<Size>, Size> = Map(),  // by the services that share each, in order

  // How many entries the shared pots take, and the least that pots of their own would take.
  shared_size: Int = 0,
  unshared_size: Int,

  sums: List<i128>,  // one for each core, and all 0 except while a total is added up
}

pub fn Strandings.new(services: Size, cores: CoreCount) -> Strandings {
  Strandings {
    services: List.filled(services, Service {}),
    unshared_size: services,
    sums: List.filled(cores, i128(0)),
  }
}

// Notes one refill: the services that waited for it, and what each core stranded.
pub fn Strandings.add(edit self, waiting: [Size], slices: [Stranded]) {
  if min(waiting.size, slices.size) <= few {
    for id in waiting { @services[id].own.add(slices) }
    return
  }

  edit pot = @pots[@pot_for(waiting)]
  had = pot.by_core.size
  pot.add(slices)
  width = pot.by_core.size
  @shared_size += width - had
  for id in waiting { @widen(id, width) }

  // If different services wait each time, the pots would otherwise pile up for the whole run.
  if @shared_size > @unshared_size { @share_out() }
}

fn Strandings.pot_for(edit self, waiting: [Size]) -> Size {
  var sharers = copy waiting
  sharers.sort_by_int(id => id)
  number = @pot_numbers.get_or_insert(sharers, @pots.size)
  if number == @pots.size {
    @pots.push(Pot {})
    for id in sharers { @services[id].shared.push(number) }
    @shared_size += sharers.size
  }

  number
}

fn Strandings.widen(edit self, id: Size, width: Size) {
  edit service = @services[id]
  if width <= service.width { return }
  @unshared_size += width - service.width
  service.width = width
}

// Moves what's in the shared pots to each service's own.
fn Strandings.share_out(edit self) {
  for id in 0..@services.size {
    if @services[id].shared.is_empty() { continue }
    total = @total(id)
    @services[id].own.by_core.clear()
    @services[id].own.add(total)
    @services[id].shared.clear()
    @widen(id, total.size)
  }

  @pots.clear()
  @pot_numbers.clear()
  @shared_size = 0
}

// A service's total for each core that stranded anything, in the order of the cores.
pub fn Strandings.total(edit self, id: Size) -> List<Stranded> {
  var cores = List<Size>()
  @services[id].own.add_to(edit @sums, edit cores)
  for number in @services[id].shared { @pots[number].add_to(edit @sums, edit cores) }
  cores.sort_by_int(core => core)
  cores.map(core => Stranded { core, time: replace(edit @sums[core], 0) })
}

fn Pot.add(edit self, slices: [Stranded]) {
  for slice in slices { @by_core.get_or_insert(slice.core, 0) += slice.time }
}

// `cores` lists those whose sum isn't 0.
fn Pot.add_to(self, edit sums: [i128], edit cores: List<Size>) {
  for core, time in @by_core {
    if sums[core] == 0 { cores.push(core) }
    sums[core] += time
  }
}
