// The lanes that one quota has parked. A refill takes them all, but a hand-back usually wakes just
// one or two, and has to find those without visiting the rest.
import sorted { SortedMap }

pub data Waiter { place: Int, core: Size, lane: Size }

// A waiter is only sorted into the two indexes once somebody asks who's first, so a run in which
// nothing is handed back never pays for them.
pub type Waitlist {
  unsorted: List<Waiter> = [],
  by_place: SortedMap<(Int, Size, Size), ()> = SortedMap.new(),
  by_core: SortedMap<(Size, Int, Size), ()> = SortedMap.new(),
}
  claim @by_place.is_valid() and @by_core.is_valid()
  claim every each: Waiter {
    @by_place.has(each.place_key()) == @by_core.has(each.core_key())
  }
  claim every each: Waiter {
    @unsorted.count_of(each) + Int(@by_place.has(each.place_key())) <= 1
  }

fn Waiter.place_key(self) -> (Int, Size, Size) { (@place, @core, @lane) }

fn Waiter.core_key(self) -> (Size, Int, Size) { (@core, @place, @lane) }

pub spec fn Waitlist.has(self, waiter: Waiter) -> Bool {
  @unsorted.count_of(waiter) > 0 or @by_place.has(waiter.place_key())
}

pub fn Waitlist.new() -> Waitlist {
  claim every each: Waiter { not result.has(each) }

  Waitlist {}
}

pub fn Waitlist.is_empty(self) -> Bool {
  claim result == every each: Waiter { not @has(each) }

  prove if @unsorted.first() is some(waiter) { @has(waiter) }
  prove if @by_place.entries().first()?.key is some((place, core, lane)) {
    @has(Waiter { place, core, lane })
  }

  @unsorted.is_empty() and @by_place.is_empty()
}

pub fn Waitlist.add(edit self, waiter: Waiter) {
  proved require not @has(waiter)
  claim every each: Waiter { @has(each) == ((old self).has(each) or each == waiter) }

  @unsorted.push(waiter)
}

// Removes any one waiter.
pub fn Waitlist.pop(edit self) -> Waiter? {
  claim if result is some(gone) {
    (old self).has(gone)
  } else {
    every each: Waiter { not @has(each) }
  }

  claim every each: Waiter { @has(each) == ((old self).has(each) and each != result) }

  if @unsorted.pop() is some(waiter) { return waiter }
  if @by_place.is_empty() { return none }
  waiter = try @first()
  @remove(waiter)
  waiter
}

pub fn Waitlist.remove(edit self, waiter: Waiter) {
  claim every each: Waiter { @has(each) == ((old self).has(each) and each != waiter) }

  @sort()
  _ = @by_place.remove(waiter.place_key())
  _ = @by_core.remove(waiter.core_key())
}

// The waiter with the lowest place.
pub fn Waitlist.first(edit self) -> Waiter? {
  claim every each: Waiter { @has(each) == (old self).has(each) }
  claim if result is some(found) { @has(found) }
  claim every each: Waiter {
    if @has(each) { result is some(found) and found.place <= each.place }
  }

  @sort()
  (place, core, lane) = (try @by_place.first()).key
  Waiter { place, core, lane }
}

// The same, of those on one core.
pub fn Waitlist.first_on(edit self, core: Size) -> Waiter? {
  claim every each: Waiter { @has(each) == (old self).has(each) }
  claim if result is some(found) { @has(found) and found.core == core }
  claim every each: Waiter {
    if @has(each) and each.core == core { result is some(found) and found.place <= each.place }
  }

  @sort()
  var rest = @by_core.iter().at_least((core, Int.min_value(), 0))
  (on, place, lane) = (try rest.next()).key
  if on == core { Waiter { place, core, lane } } else { none }
}

fn Waitlist.sort(edit self) {
  claim @unsorted.is_empty() and every each: Waiter { @has(each) == (old self).has(each) }

  while @unsorted.pop() is some(waiter) {
    invariant every each: Waiter { @has(each) == (old self).has(each) }

    _ = @by_place.put(waiter.place_key(), ())
    _ = @by_core.put(waiter.core_key(), ())
  }
}
