import random

const services = 12
const cores = 16

// Some of the numbers below `count`, in any order.
fn some_below(edit rng: random.Rng, count: Size) -> List<Size> {
  rng.sample(List.filled_by(count, number => number), rng.below(count + 1))
}

test "each total agrees with a plain table, whoever waited together" (seed: Int) {
  var rng = random.new(seed), tally = Tally(services, cores), waiting = List<Size>()
  var plain = List.filled(services, List.filled(cores, i128(0)))
  for _ in 0..rng.below(60) {
    if rng.chance(0.6) { waiting = some_below(edit rng, services) }
    slices = some_below(edit rng, cores).map(core => CoreTime { core, time: rng.between(1, 9) })
    tally.add(waiting, slices)
    for id in waiting {
      for slice in slices { plain[id][slice.core] += slice.time }
    }

    id = rng.below(services)
    expect tally.total(id) == some_time(plain[id])
  }

  for id, times in plain { expect tally.total(id) == some_time(times) }
}

fn some_time(times: [i128]) -> List<CoreTime> {
  List
    .filled_by(cores, core => core)
    .filter(core => times[core] > 0)
    .map(core => CoreTime { core, time: times[core] })
}

test "cores that are asked for are listed in order and once, whether or not they stranded time" {
  var tally = Tally(services, cores)
  tally.add([0], [CoreTime { core: 5, time: 2 }, CoreTime { core: 1, time: 3 }])
  expect tally.map_total(0, also: [5, 3], (core, time) => (core, Int(time)))
    == [(1, 3), (3, 0), (5, 2)]
}

fn Tally.entries(self) -> Int {
  @shared_pots.sum(pot => pot.by_core.size)
    + @holdings.sum(each => each.own.by_core.size + each.shared.size)
}

const every_core: List<CoreTime> = List.filled_by(100, core => CoreTime { core, time: 1 })

test "services that wait together take an entry each, and not one for every core" {
  var tally = Tally(100, 100), waiting = List.filled_by(100, id => Size(id))
  for _ in 0..50 {
    tally.add(waiting, every_core)
    waiting.reverse()
  }

  expect tally.entries() == 200
}

test "a long run takes no more than twice the entries of a plain table" {
  var rng = random.new(1), tally = Tally(20, 100)
  for _ in 0..1000 {
    tally.add(some_below(edit rng, 20), every_core)
    expect tally.entries() <= 2 * 20 * 100
  }
}
