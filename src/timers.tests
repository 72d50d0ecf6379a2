type Count = Int where 1 <= it <= 9
type Time = Int where 0 <= it <= 3

test "timers agree with a plain list" (count: Count, steps: List<(u8, Time?)>) {
  var timers = Timers(count), plain = List.filled(count, 99)
  for (choice, time) in steps {
    id = Int(choice) % count
    if time is some(at) { timers.set(id, at) } else { timers.cancel(id) }
    plain[id] = time else 99

    now = timers.next_time(50)
    expect now == min(plain.min() else 50, 50) and timers.due(now) == plain.find(now)
  }
}

test "a timer is only ever brought forward" (count: Count, steps: List<(u8, Time?)>) {
  var timers = Timers(count), plain = List.filled(count, 99)
  for (choice, time) in steps {
    id = Int(choice) % count
    if time is some(at) { timers.bring_forward(id, at) } else { timers.cancel(id) }
    plain[id] = if time is some(at) { min(plain[id], at) } else { 99 }

    now = timers.next_time(50)
    expect now == min(plain.min() else 50, 50) and timers.due(now) == plain.find(now)
  }
}
