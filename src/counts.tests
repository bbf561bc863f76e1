import ./day { Order, Report, Sighting }
import ./farms { estancia, route }

fn arrival(day: Day, move: MoveId, head: Head) -> Report {
  sighting = Sighting { pasture: day.moves[move].order.target(), head }
  Report { move, location: :pasture(sighting), is_stopped: false }
}

fn drive(edit day: Day, herd: HerdId, names: Str, head: Head) {
  order = Order { herd, rider: 0, route: route(day.farm, names) }
  id = day.send(order, 9 * 60)
  expect difference(day, id) == 0
  expect day.hear(arrival(day, id, head)) == :confirmed
}

fn differences(day: Day) -> List<Int> { List.filled_by(day.moves.size, id => difference(day, id)) }

test "a difference is charged to the move where it appeared, and to no other" {
  var day = Day.new(estancia())
  drive(edit day, 0, "Norte Callejón Tajamar", 117)
  drive(edit day, 1, "Sur Callejón Norte", 201)
  drive(edit day, 0, "Tajamar Callejón Sur", 117)
  expect differences(day) == [-3, 1, 0]
  expect head_now(day, 0) == 117 and head_now(day, 2) == 85
}

test "a correction moves the difference to where it belongs" {
  var day = Day.new(estancia())
  drive(edit day, 0, "Norte Callejón Tajamar", 12)
  drive(edit day, 0, "Tajamar Callejón Norte", 119)
  expect differences(day) == [-108, 107]
  expect day.hear(arrival(day, 0, 120)) == :recounted
  expect differences(day) == [0, -1]
}
