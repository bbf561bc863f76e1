import ./farms { estancia }
import ./moves { ana, hear, novillos, send, terneros, vacas }

// The herd goes the whole way, and is counted there.
fn drive(edit day: Day, herd: HerdId, names: Str, head: Head) {
  id = send(edit day, herd, ana, names)
  expect difference(day, id) == 0
  target = names.words().last() else panic("a route has two ends")
  expect hear(edit day, id, target, head) == :confirmed
}

fn differences(day: Day) -> List<Int> { List.filled_by(day.moves.size, id => difference(day, id)) }

test "a difference is charged to the move where it appeared, and to no other" {
  var day = Day.new(estancia())
  drive(edit day, novillos, "Norte Callejón Tajamar", 117)
  drive(edit day, vacas, "Sur Callejón Norte", 201)
  drive(edit day, novillos, "Tajamar Callejón Sur", 117)
  expect differences(day) == [-3, 1, 0]
  expect head_now(day, novillos) == 117 and head_now(day, terneros) == 85
}

test "a correction moves the difference to where it belongs" {
  var day = Day.new(estancia())
  drive(edit day, novillos, "Norte Callejón Tajamar", 12)
  drive(edit day, novillos, "Tajamar Callejón Norte", 119)
  expect differences(day) == [-108, 107]
  expect hear(edit day, 0, "Tajamar", 120) == :recounted
  expect differences(day) == [0, -1]
}
