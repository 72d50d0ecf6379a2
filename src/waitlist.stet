// The lanes that one quota has parked. A refill takes them all, but a hand-back usually wakes just
// one or two, and has to find those without visiting the rest. Under nested quotas it can also move
// hundreds to another waitlist, so adding and removing a waiter have to be cheap too.
import ./min_tree { MinTree, unset }

// A core whose lowest place was `unset` would look as if it had no waiters, so no place may be
// that.
pub data Waiter { place: Int, core: Size, lane: Size } where place < unset

// Each quota's waitlist may hold one of these for every core, so it's kept small. It's wide enough,
// since a core has at most one heap and there are at most `units.max_cores` cores.
type HeapNumber = u16

// A waiter is only sorted into its core's heap once somebody asks who's first, so a run in which
// nothing is handed back never pays for that.
pub type Waitlist {
  unsorted: List<Waiter> = [],
  heaps: List<CoreHeap> = [],
  heap_numbers: List<HeapNumber?> = [],  // by core, for those that have had a waiter
  lowest_places: MinTree = MinTree(0),   // each heap's lowest place
}
  claim every number, heap in @heaps { number_of(@heap_numbers, heap.core) == number }
  claim every core, entry in @heap_numbers {
    if entry is some(number) { @heaps.get(number)?.core == core }
  }
  claim @heaps.size <= @lowest_places.count
  claim every number, place in @lowest_places.values {
    place == (@heaps.get(number)?.lowest() else unset)
  }
  claim every each: Waiter { @unsorted.count_of(each) + Int(@is_sorted_in(each)) <= 1 }

// The waiters on one core, with the lowest place on top.
type CoreHeap { core: Size, waiters: Heap<Waiter> = Heap() }
  claim is_heap(@waiters.items(), is_before)
  claim every each: Waiter { @waiters.items().count_of(each) <= Int(each.core == @core) }
  claim every method { @core == old @core }

fn is_before(waiter: Waiter, other: Waiter) -> Bool { waiter.place < other.place }

spec fn number_of(heap_numbers: [HeapNumber?], core: Size) -> Int? {
  if heap_numbers.get(core) is some(some(number)) { Int(number) } else { none }
}

spec fn Waitlist.is_sorted_in(self, waiter: Waiter) -> Bool {
  number_of(@heap_numbers, waiter.core) is some(number)
    and @heaps.get(number) is some(heap)
    and heap.has(waiter)
}

pub spec fn Waitlist.has(self, waiter: Waiter) -> Bool {
  @unsorted.count_of(waiter) > 0 or @is_sorted_in(waiter)
}

pub fn Waitlist.new() -> Waitlist {
  claim every each: Waiter { not result.has(each) }

  Waitlist {}
}

pub fn Waitlist.is_empty(self) -> Bool {
  claim result == every each: Waiter { not @has(each) }

  @unsorted.is_empty() and @first_sorted() is none
}

pub fn Waitlist.add(edit self, waiter: Waiter) {
  proved require not @has(waiter)
  claim every each: Waiter { @has(each) == ((old self).has(each) or each == waiter) }

  @unsorted.push(waiter)
}

// Removes any one waiter.
pub fn Waitlist.pop(edit self) -> Waiter? {
  claim if result is some(gone) {
    (old self).has(gone)
  } else {
    every each: Waiter { not @has(each) }
  }

  claim every each: Waiter { @has(each) == ((old self).has(each) and each != result) }

  if @unsorted.pop() is some(waiter) { return waiter }
  waiter = try @first_sorted()
  @remove(waiter)
  waiter
}

pub fn Waitlist.remove(edit self, waiter: Waiter) {
  claim every each: Waiter { @has(each) == ((old self).has(each) and each != waiter) }

  @sort()
  number = @heap_number(waiter.core) else return
  @heaps[number].remove(waiter)
  @lowest_places.set(number, @heaps[number].lowest())
}

// The waiter with the lowest place.
pub fn Waitlist.first(edit self) -> Waiter? {
  claim every each: Waiter { @has(each) == (old self).has(each) }
  claim if result is some(found) { @has(found) }
  claim every each: Waiter {
    if @has(each) { result is some(found) and found.place <= each.place }
  }

  @sort()
  @first_sorted()
}

// The same, of those on one core.
pub fn Waitlist.first_on(edit self, core: Size) -> Waiter? {
  claim every each: Waiter { @has(each) == (old self).has(each) }
  claim if result is some(found) { @has(found) and found.core == core }
  claim every each: Waiter {
    if @has(each) and each.core == core { result is some(found) and found.place <= each.place }
  }

  @sort()
  @heaps[try @heap_number(core)].first()
}

fn Waitlist.first_sorted(self) -> Waiter? {
  claim if result is some(found) { @is_sorted_in(found) }
  claim every each: Waiter {
    if @is_sorted_in(each) { result is some(found) and found.place <= each.place }
  }

  if @lowest_places.least() == unset { return none }
  @heaps[@lowest_places.least_slot()].first()
}

fn Waitlist.heap_number(self, core: Size) -> Size? { try (try @heap_numbers.get(core)) }

inline fn Waitlist.sort(edit self) {
  claim @unsorted.is_empty() and every each: Waiter { @has(each) == (old self).has(each) }

  if not @unsorted.is_empty() { @sort_all() }
}

fn Waitlist.sort_all(edit self) {
  claim @unsorted.is_empty() and every each: Waiter { @has(each) == (old self).has(each) }

  // They usually came in the order of their places, and then few of them lower much of the tree.
  @unsorted.reverse()
  while @unsorted.pop() is some(waiter) {
    invariant every each: Waiter { @has(each) == (old self).has(each) }

    number = @heap_number(waiter.core) else @add_heap(waiter.core)
    @heaps[number].add(waiter)
    @lowest_places.lower(number, waiter.place)
  }
}

// Returns the number of the new heap.
fn Waitlist.add_heap(edit self, core: Size) -> Size {
  proved require number_of(@heap_numbers, core) is none
  claim number_of(@heap_numbers, core) == result and @unsorted == old @unsorted
  claim every each: Waiter { @is_sorted_in(each) == (old self).is_sorted_in(each) }

  number = @heaps.size
  if number == @lowest_places.count { @lowest_places = tree_for(@heaps) }
  @heaps.push(CoreHeap { core })
  @heap_numbers.grow_to(core + 1, none)
  @heap_numbers[core] = HeapNumber(number)
  number
}

// There's room for more heaps than these.
fn tree_for(heaps: [CoreHeap]) -> MinTree {
  claim result.count > heaps.size
  claim every number, place in result.values { place == (heaps.get(number)?.lowest() else unset) }

  var lowest_places = MinTree(max(2 * heaps.size, 1))
  for done, heap in heaps {
    invariant lowest_places.count > heaps.size and every number, place in lowest_places.values {
      place == if number < done { heaps[number].lowest() } else { unset }
    }

    lowest_places.set(done, heap.lowest())
  }

  lowest_places
}

spec fn CoreHeap.has(self, waiter: Waiter) -> Bool { @waiters.items().count_of(waiter) > 0 }

fn CoreHeap.first(self) -> Waiter? {
  claim if result is some(found) { @has(found) }
  claim every each: Waiter {
    if @has(each) { result is some(found) and found.place <= each.place }
  }

  @waiters.peek()
}

fn CoreHeap.lowest(self) -> Int { @first()?.place else unset }

fn CoreHeap.add(edit self, waiter: Waiter) {
  proved require waiter.core == @core and not @has(waiter)
  claim every each: Waiter { @has(each) == ((old self).has(each) or each == waiter) }
  claim @lowest() == min((old self).lowest(), waiter.place)

  @waiters.push(waiter, is_before)
}

fn CoreHeap.remove(edit self, waiter: Waiter) {
  claim every each: Waiter { @has(each) == ((old self).has(each) and each != waiter) }

  if @first() == waiter {
    @waiters.pop(is_before)
  } else {
    @waiters.retain(each => each != waiter, is_before)
  }
}
