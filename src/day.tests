import ./farms { estancia, place, route }

const novillos = 0
const terneros = 2
const vaquillonas = 3
const ana = 0
const beto = 1
const nine = 9 * 60

fn order(herd: HerdId, rider: RiderId, names: Str) -> Order {
  Order { herd, rider, route: route(estancia(), names) }
}

fn seen_in(name: Str, head: Head) -> Sighting {
  Sighting { pasture: place(estancia(), name), head }
}

// Ana has been sent to park Novillos in Tajamar, and that's move 0.
fn day_with_one_move() -> Day {
  var day = Day.new(estancia())
  expect day.send(order(novillos, ana, "Norte Callejón Tajamar"), nine) == 0
  day
}

fn refusal_beside_one_move(herd: HerdId, rider: RiderId, names: Str) -> Refusal? {
  day_with_one_move().refusal(order(herd, rider, names), nine)
}

test refusal_beside_one_move {
  terneros, beto, "Bañado Monte"                  => none
  4, beto, "Bañado Monte"                         => :no_such_herd
  terneros, 2, "Bañado Monte"                     => :no_such_rider
  terneros, beto, "Bañado"                        => :no_such_route
  terneros, beto, "Bañado Tajamar"                => :no_such_route
  terneros, beto, "Monte Bañado"                  => :no_such_route
  terneros, ana, "Bañado Monte"                   => :rider_is_out
  terneros, beto, "Bañado Costa Callejón Tajamar" => :route_is_taken
  novillos, beto, "Norte Callejón Tajamar"        => :route_is_taken
  vaquillonas, beto, "Cerro Costa Bañado Monte"   => :route_is_taken
  terneros, beto, "Bañado Costa"                  => :no_water
}

test "a move has to end at least a minute before dark" {
  day = Day.new(estancia())
  move_of_35_minutes = order(terneros, ana, "Bañado Monte")
  expect day.refusal(move_of_35_minutes, 19 * 60 + 24) is none
  expect day.refusal(move_of_35_minutes, 19 * 60 + 25) == :too_late
}

test "a dry pasture is no place to end a move" {
  var day = Day.new(estancia())
  id = day.send(order(vaquillonas, ana, "Cerro Costa Callejón Tajamar"), nine)
  expect day.confirm(id, seen_in("Tajamar", 60))
  expect day.refusal(order(terneros, ana, "Bañado Costa Cerro"), nine) == :no_water
}

test "only a confirmation frees a route" {
  var day = day_with_one_move()
  next = order(1, beto, "Sur Callejón Norte")
  expect day.send(next, 18 * 60) fails :route_is_taken
  expect not day.confirm(0, seen_in("Monte", 120))
  expect day.send(next, 18 * 60) fails :route_is_taken
  expect day.confirm(0, seen_in("Tajamar", 120))
  expect day.send(next, 18 * 60) == 1
}

test "a herd that turned back still holds its pasture" {
  var day = day_with_one_move()
  expect day.confirm(0, seen_in("Norte", 120))
  expect day.refusal(order(1, beto, "Sur Callejón Norte"), nine) == :route_is_taken
  expect day.refusal(order(1, beto, "Sur Callejón Tajamar"), nine) is none
}
