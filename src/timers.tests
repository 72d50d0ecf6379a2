test "timers go off in order of time and then of number, until they're canceled" {
  var timers = Timers(4)
  for id, at in [7, 3, 60, 3] { timers.set(id, at) }
  for (id, at) in [(1, 3), (3, 3), (0, 7)] {
    expect timers.next_time(50) == at and timers.due(at) == id and timers.due(at - 1) is none
    timers.cancel(id)
  }

  expect timers.next_time(50) == 50 and timers.due(50) is none
  timers.cancel(2)
  expect timers.next_time(99) == 99 and timers.due(99) is none
}
