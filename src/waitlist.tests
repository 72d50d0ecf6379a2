type Place = Int where 0 <= it < 12
type Step = add(Place) | remove(Place) | pop | first | first_on(Place)

fn waiter_at(place: Place) -> Waiter { Waiter { place, core: place % 3, lane: 20 - place } }

test "a waitlist agrees with a plain list" (steps: List<Step>) {
  var waitlist = Waitlist(), plain = List<Waiter>()
  for step in steps {
    match step {
      :add(place) => if not plain.has(waiter_at(place)) {
        waitlist.add(waiter_at(place))
        plain.push(waiter_at(place))
      }
      :remove(place) => {
        waitlist.remove(waiter_at(place))
        plain.retain(each => each.place != place)
      }
      :pop => {
        gone = waitlist.pop()
        expect if gone is some(waiter) { plain.has(waiter) } else { plain.is_empty() }
        plain.retain(each => each != gone)
      }
      :first => expect waitlist.first() == plain.min_by(each => each.place)
      :first_on(core) => {
        on_core = plain.filter(each => each.core == core % 4)
        expect waitlist.first_on(core % 4) == on_core.min_by(each => each.place)
      }
    }

    expect waitlist.is_empty() == plain.is_empty()
  }
}
