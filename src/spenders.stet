// Which slices a group in each core's queue could still spend. It keeps counts, so that a group
// can leave a long queue without a look at all the others.
import ./tree { Tree, is_still_to_visit, is_within }

// A group in a core's queue.
pub data Seat { group: Size, core: Size }

pub type Spenders {
  pub readonly tree: Tree,

  // Only a hand-back asks who can spend a slice, so a run without `keep` needn't pay for the
  // counts.
  pub readonly is_counting: Bool,

  // one for each lane, which is none unless it's queued
  pub readonly seats: ProofOnly<List<Seat?>>,
  counts: Map<(Size, Size), Int> = Map(),  // by level and core
}
  claim if @is_counting {
    every level: Size {
      every core: Size {
        count_at(@counts, level, core) == under(@tree, @seats, level, core)
      }
    }
  }
  claim every method { @tree == old @tree and @is_counting == old @is_counting }

spec fn count_at(counts: Map<(Size, Size), Int>, level: Size, core: Size) -> Int {
  counts.get((level, core)) else 0
}

spec fn under(tree: Tree, seats: [Seat?], level: Size, core: Size) -> Int {
  seats.count(entry => is_under(tree, entry, level, core))
}

spec fn is_under(tree: Tree, entry: Seat?, level: Size, core: Size) -> Bool {
  entry is some(seat) and seat.core == core and is_within(tree, seat.group, level)
}

// Whether a group in this core's queue is `level` or is under it.
pub spec fn can_be_spent(spenders: Spenders, level: Size, core: Size) -> Bool {
  any seat in spenders.seats { is_under(spenders.tree, seat, level, core) }
}

pub fn Spenders.new(tree: Tree, lanes: Size, is_counting: Bool) -> Spenders {
  claim result.tree == tree and result.seats.size == lanes and result.is_counting == is_counting
  claim every seat in result.seats { seat is none }

  Spenders { tree, is_counting, seats: proof_only(range_list(0, lanes).map(_ => none)) }
}

pub fn Spenders.has(self, level: Size, core: Size) -> Bool {
  proved require @is_counting
  claim result == can_be_spent(self, level, core)

  (@counts.get((level, core)) else 0) > 0
}

pub fn Spenders.join(edit self, lane: Size, seat: Seat) {
  proved require lane < @seats.size and @seats[lane] is none
  claim @seats == (old @seats).with_item_at(lane, seat)

  if @is_counting { add_to_each_level(edit @counts, @tree, seat, 1) }
  @seats = proof_only(@seats.with_item_at(lane, seat))
}

pub fn Spenders.leave(edit self, lane: Size, seat: Seat) {
  proved require lane < @seats.size and @seats[lane] == seat
  claim @seats == (old @seats).with_item_at(lane, none)

  if @is_counting { add_to_each_level(edit @counts, @tree, seat, -1) }
  @seats = proof_only(@seats.with_item_at(lane, none))
}

fn add_to_each_level(edit counts: Map<(Size, Size), Int>, tree: Tree, seat: Seat, step: Int) {
  claim every level: Size {
    every core: Size {
      count_at(counts, level, core)
        == count_at(old counts, level, core)
          + if is_under(tree, seat, level, core) { step } else { 0 }
    }
  }

  var next: Size? = seat.group
  while next is some(level) {
    invariant every each: Size {
      if is_still_to_visit(tree, next, each) { is_within(tree, seat.group, each) }
    }

    invariant every each: Size {
      every core: Size {
        is_done = is_under(tree, seat, each, core) and not is_still_to_visit(tree, next, each)
        count_at(counts, each, core)
          == count_at(old counts, each, core) + if is_done { step } else { 0 }
      }
    }

    edit count = counts.get_or_insert((level, seat.core), 0)
    count += step
    if count == 0 { _ = counts.swap_remove((level, seat.core)) }
    next = tree.parents[level]
  }
}
