import ./farms { estancia, estancia_map, place }
import ./map_file
import ./moves { ana, beto, hear, nine, novillos, order, send, terneros, vacas, vaquillonas }

fn seen_in(name: Str, head: Head) -> Sighting {
  Sighting { pasture: place(estancia(), name), head }
}

fn refusal_of(day: Day, herd: HerdId, rider: RiderId, names: Str) -> Refusal? {
  day.refusal(order(day.farm, herd, rider, names), nine)
}

// Ana has been sent to park Novillos in Tajamar, and that's move 0.
fn day_with_one_move() -> Day {
  var day = Day.new(estancia())
  expect send(edit day, novillos, ana, "Norte Callejón Tajamar") == 0
  day
}

fn refusal_beside_one_move(herd: HerdId, rider: RiderId, names: Str) -> Refusal? {
  refusal_of(day_with_one_move(), herd, rider, names)
}

test refusal_beside_one_move {
  terneros, beto, "Bañado Monte"                  => none
  4, beto, "Bañado Monte"                         => :no_such_herd
  terneros, 2, "Bañado Monte"                     => :no_such_rider
  terneros, beto, "Bañado"                        => :no_such_route
  terneros, beto, "Bañado Tajamar"                => :no_such_route
  terneros, beto, "Monte Bañado"                  => :no_such_route
  terneros, ana, "Bañado Monte"                   => :rider_is_out
  terneros, beto, "Bañado Costa Callejón Tajamar" => :route_is_taken
  novillos, beto, "Norte Callejón Tajamar"        => :route_is_taken
  vaquillonas, beto, "Cerro Costa Bañado Monte"   => :route_is_taken
  terneros, beto, "Bañado Costa"                  => :no_water
}

test "a move has to end at least a minute before dark" {
  day = Day.new(estancia())
  move_of_35_minutes = order(day.farm, terneros, ana, "Bañado Monte")
  expect day.refusal(move_of_35_minutes, 19 * 60 + 24) is none
  expect day.refusal(move_of_35_minutes, 19 * 60 + 25) == :too_late
}

test "a dry pasture is no place to end a move" {
  var day = Day.new(estancia())
  id = send(edit day, vaquillonas, ana, "Cerro Costa Callejón Tajamar")
  expect hear(edit day, id, "Tajamar", 60) == :confirmed
  expect refusal_of(day, terneros, ana, "Bañado Costa Cerro") == :no_water
}

test "only a confirmation frees a route" {
  var day = day_with_one_move()
  next = order(day.farm, vacas, beto, "Sur Callejón Norte")
  expect day.send(next, 18 * 60) fails :route_is_taken
  expect hear(edit day, 0, "Monte", 120) == :doubted
  expect day.moves[0].is_open()
  expect day.send(next, 18 * 60) fails :herd_is_astray
  expect hear(edit day, 0, "Tajamar", 120, denying: "Monte") == :confirmed
  expect day.send(next, 18 * 60) == 1
}

test "a herd that turned back still holds its pasture" {
  var day = day_with_one_move()
  expect hear(edit day, 0, "Norte", 120, is_stopped: true) == :confirmed
  expect refusal_of(day, vacas, beto, "Sur Callejón Norte") == :route_is_taken
  expect refusal_of(day, vacas, beto, "Sur Callejón Tajamar") is none
}

test "a repeat changes nothing, and a new count corrects the old one" {
  var day = day_with_one_move()
  expect hear(edit day, 0, "Tajamar", 12) == :confirmed
  expect hear(edit day, 0, "Tajamar", 12) == :repeated
  expect hear(edit day, 0, "Tajamar", 120) == :recounted
  expect day.moves[0].confirmed == seen_in("Tajamar", 120) and day.moves[0].earlier_counts == [12]
}

test "a late repeat doesn't bring a herd back from its next move" {
  var day = day_with_one_move()
  expect hear(edit day, 0, "Tajamar", 120) == :confirmed
  expect send(edit day, novillos, ana, "Tajamar Callejón Norte") == 1
  expect hear(edit day, 0, "Tajamar", 120) == :repeated
  expect day.moves[1].is_open()
  expect hear(edit day, 1, "Norte", 120) == :confirmed
  expect hear(edit day, 0, "Tajamar", 120) == :repeated
  expect day.positions[novillos] == place(day.farm, "Norte")
}

test "a report that contradicts a confirmation holds every move until it's cleared up" {
  var day = day_with_one_move()
  elsewhere = order(day.farm, terneros, beto, "Bañado Monte")
  expect hear(edit day, 0, "Tajamar", 120) == :confirmed
  expect hear(edit day, 0, "Norte", 120) == :doubted
  expect day.refusal(elsewhere, nine) == :herd_is_astray
  expect hear(edit day, 0, "Tajamar", 120, denying: "Norte") == :repeated
  expect day.refusal(elsewhere, nine) is none
}

test "only a report that fits and denies the latest doubt clears it up" {
  var day = day_with_one_move()
  for name in ["Monte", "Sur"] { expect hear(edit day, 0, name, 120) == :doubted }
  expect hear(edit day, 0, "Norte", 120) == :noted
  expect hear(edit day, 0, "Tajamar", 120, denying: "Monte") == :confirmed
  expect hear(edit day, 0, "Tajamar", 119, denying: "Tajamar") == :recounted
  expect day.moves[0].doubt == :pasture(seen_in("Sur", 120))
  expect hear(edit day, 0, "Cerro", 119, denying: "Sur") == :doubted
  expect hear(edit day, 0, "Tajamar", 119, denying: "Sur") == :repeated
  expect day.is_in_doubt()
  expect hear(edit day, 0, "Tajamar", 119, denying: "Cerro") == :repeated
  expect not day.is_in_doubt()
}

test "news frees nothing, but can clear up a doubt" {
  var day = day_with_one_move()
  expect hear(edit day, 0, "Monte", 120, is_stopped: each(false, true)) == :doubted
  expect hear(edit day, 0, "Norte", 118, denying: "Monte") == :noted
  expect refusal_of(day, vacas, beto, "Sur Callejón Tajamar") == :route_is_taken
  expect refusal_of(day, terneros, ana, "Bañado Monte") == :rider_is_out
  expect refusal_of(day, terneros, beto, "Bañado Monte") is none
}

test "once a move has ended, the word stopped makes no difference" {
  var day = day_with_one_move()
  is_stopped = each(false, true)
  expect hear(edit day, 0, "Norte", 120, is_stopped: true) == :confirmed
  expect hear(edit day, 0, "Norte", 120, is_stopped) == :repeated
  expect hear(edit day, 0, "Norte", 119, is_stopped) == :recounted
  expect hear(edit day, 0, "Tajamar", 119, is_stopped) == :doubted
}

test "no move is sent through a gate or a lane that's closed" {
  closed = each("gate Blanca", "gate Molino", "lane Callejón")
  day = Day.new(map_file.parse("{estancia_map}closed {closed}"))
  expect refusal_of(day, novillos, ana, "Norte Callejón Tajamar") == :route_is_closed
  expect refusal_of(day, terneros, ana, "Bañado Monte") is none
}

test "a lane on the route is news, which frees nothing, even of what the herd has passed" {
  var day = Day.new(estancia())
  id = send(edit day, vaquillonas, ana, "Cerro Costa Callejón Tajamar")
  expect hear(edit day, id, "Callejón") == :noted
  expect day.moves[id].news == place(day.farm, "Callejón")
  expect refusal_of(day, terneros, beto, "Bañado Costa Cerro") == :route_is_taken
  expect refusal_of(day, terneros, ana, "Bañado Monte") == :rider_is_out
  expect refusal_of(day, terneros, beto, "Bañado Monte") is none
}

test "a lane off the route stops all new moves, until a report that fits denies it" {
  var day = day_with_one_move()
  fitting: (Str, Head?) = each(("Callejón", none), ("Norte", 120), ("Tajamar", 120))
  (name, head) = fitting
  expect hear(edit day, 0, "Costa") == :doubted
  denials: List<Str?> = [none, "Callejón", "Monte"]
  for denying in denials {
    expect hear(edit day, 0, name, head, denying: denying) != :doubted
    expect refusal_of(day, terneros, beto, "Bañado Monte") == :herd_is_astray
  }

  expect hear(edit day, 0, name, head, denying: "Costa") != :doubted
  expect refusal_of(day, terneros, beto, "Bañado Monte") is none
}

test "no lane fits a move that has ended, and so none clears up its doubt" {
  var day = day_with_one_move()
  expect hear(edit day, 0, each("Norte", "Tajamar"), 120, is_stopped: true) == :confirmed
  expect hear(edit day, 0, "Callejón") == :doubted
  expect hear(edit day, 0, "Callejón", denying: "Callejón") == :doubted
  expect refusal_of(day, terneros, beto, "Bañado Monte") == :herd_is_astray
}
