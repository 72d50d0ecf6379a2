// Group 0 holds 1 and 2, 1 holds 3, and 4 stands alone.
const parents: List<Size?> = [none, 0, 0, 1, none]
const lineages: List<List<Size>> = [[0], [1, 0], [2, 0], [3, 1, 0], [4]]

type LaneId = Int where 0 <= it < 10

fn seat_of(lane: Size) -> Seat { Seat { group: lane / 2, core: lane % 2 } }

test "the counts agree with a look at every queued group" (moves: List<LaneId>) {
  var tree = Tree()
  for parent in parents { tree.add(parent) }
  var spenders = Spenders(tree, 10, is_counting: true), queued = Set<Size>()
  for lane in moves {
    if queued.add(lane) {
      spenders.join(lane, seat_of(lane))
    } else {
      spenders.leave(lane, seat_of(lane))
      _ = queued.swap_remove(lane)
    }

    seats = queued.map(id => seat_of(id))
    for level in 0..5 {
      for core in 0..2 {
        expect spenders.has(level, core)
          == seats.any(seat => seat.core == core and lineages[seat.group].has(level))
      }
    }
  }
}
