import random

const services = 12
const cores = 16

// Some of the numbers below `count`, in any order.
fn some_below(edit rng: random.Rng, count: Size) -> List<Size> {
  rng.sample(List.filled_by(count, number => number), rng.below(count + 1))
}

test "each total agrees with a plain table, whoever waited together" (seed: Int) {
  var rng = random.new(seed), strandings = Strandings(services, cores), waiting = List<Size>()
  var plain = List.filled(services, List.filled(cores, i128(0)))
  for _ in 0..rng.below(60) {
    if rng.chance(0.6) { waiting = some_below(edit rng, services) }
    slices = some_below(edit rng, cores).map(core => Stranded { core, time: rng.between(1, 9) })
    strandings.add(waiting, slices)
    for id in waiting {
      for slice in slices { plain[id][slice.core] += slice.time }
    }

    id = rng.below(services)
    expect strandings.total(id) == some_time(plain[id])
  }

  for id, times in plain { expect strandings.total(id) == some_time(times) }
}

fn some_time(times: [i128]) -> List<Stranded> {
  List
    .filled_by(cores, core => core)
    .filter(core => times[core] > 0)
    .map(core => Stranded { core, time: times[core] })
}

fn Strandings.entries(self) -> Int {
  @pots.sum(pot => pot.by_core.size)
    + @services.sum(service => service.own.by_core.size + service.shared.size)
}

const every_core: List<Stranded> = List.filled_by(100, core => Stranded { core, time: 1 })

test "services that wait together take an entry each, and not one for every core" {
  var strandings = Strandings(100, 100), waiting = List.filled_by(100, id => Size(id))
  for _ in 0..50 {
    strandings.add(waiting, every_core)
    waiting.reverse()
  }

  expect strandings.entries() == 200
}

test "a long run takes no more than twice the entries of a plain table" {
  var rng = random.new(1), strandings = Strandings(20, 100)
  for _ in 0..1000 {
    strandings.add(some_below(edit rng, 20), every_core)
    expect strandings.entries() <= 2 * 20 * 100
  }
}
