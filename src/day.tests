import ./farms { estancia, estancia_map, place, route }
import ./map_file

const novillos = 0
const terneros = 2
const vaquillonas = 3
const ana = 0
const beto = 1
const nine = 9 * 60

fn order(herd: HerdId, rider: RiderId, names: Str) -> Order {
  Order { herd, rider, route: route(estancia(), names) }
}

fn seen_in(name: Str, head: Head) -> Sighting {
  Sighting { pasture: place(estancia(), name), head }
}

fn report_on(move: MoveId, name: Str, head: Head, is_stopped: Bool = false) -> Report {
  Report { move, location: :pasture(seen_in(name, head)), is_stopped }
}

fn from_lane(move: MoveId, name: Str) -> Report {
  Report { move, location: :lane(place(estancia(), name)), is_stopped: false }
}

fn Report.denying(self, name: Str) -> Report {
  Report { ..self, denies: :place(place(estancia(), name)) }
}

// Ana has been sent to park Novillos in Tajamar, and that's move 0.
fn day_with_one_move() -> Day {
  var day = Day.new(estancia())
  expect day.send(order(novillos, ana, "Norte Callejón Tajamar"), nine) == 0
  day
}

fn refusal_beside_one_move(herd: HerdId, rider: RiderId, names: Str) -> Refusal? {
  day_with_one_move().refusal(order(herd, rider, names), nine)
}

test refusal_beside_one_move {
  terneros, beto, "Bañado Monte"                  => none
  4, beto, "Bañado Monte"                         => :no_such_herd
  terneros, 2, "Bañado Monte"                     => :no_such_rider
  terneros, beto, "Bañado"                        => :no_such_route
  terneros, beto, "Bañado Tajamar"                => :no_such_route
  terneros, beto, "Monte Bañado"                  => :no_such_route
  terneros, ana, "Bañado Monte"                   => :rider_is_out
  terneros, beto, "Bañado Costa Callejón Tajamar" => :route_is_taken
  novillos, beto, "Norte Callejón Tajamar"        => :route_is_taken
  vaquillonas, beto, "Cerro Costa Bañado Monte"   => :route_is_taken
  terneros, beto, "Bañado Costa"                  => :no_water
}

test "a move has to end at least a minute before dark" {
  day = Day.new(estancia())
  move_of_35_minutes = order(terneros, ana, "Bañado Monte")
  expect day.refusal(move_of_35_minutes, 19 * 60 + 24) is none
  expect day.refusal(move_of_35_minutes, 19 * 60 + 25) == :too_late
}

test "a dry pasture is no place to end a move" {
  var day = Day.new(estancia())
  id = day.send(order(vaquillonas, ana, "Cerro Costa Callejón Tajamar"), nine)
  expect day.hear(report_on(id, "Tajamar", 60)) == :confirmed
  expect day.refusal(order(terneros, ana, "Bañado Costa Cerro"), nine) == :no_water
}

test "only a confirmation frees a route" {
  var day = day_with_one_move()
  next = order(1, beto, "Sur Callejón Norte")
  expect day.send(next, 18 * 60) fails :route_is_taken
  expect day.hear(report_on(0, "Monte", 120)) == :doubted
  expect day.moves[0].is_open()
  expect day.send(next, 18 * 60) fails :herd_is_astray
  expect day.hear(report_on(0, "Tajamar", 120).denying("Monte")) == :confirmed
  expect day.send(next, 18 * 60) == 1
}

test "a herd that turned back still holds its pasture" {
  var day = day_with_one_move()
  expect day.hear(report_on(0, "Norte", 120, is_stopped: true)) == :confirmed
  expect day.refusal(order(1, beto, "Sur Callejón Norte"), nine) == :route_is_taken
  expect day.refusal(order(1, beto, "Sur Callejón Tajamar"), nine) is none
}

test "a repeat changes nothing, and a new count corrects the old one" {
  var day = day_with_one_move()
  expect day.hear(report_on(0, "Tajamar", 12)) == :confirmed
  expect day.hear(report_on(0, "Tajamar", 12)) == :repeated
  expect day.hear(report_on(0, "Tajamar", 120)) == :recounted
  expect day.moves[0].confirmed == seen_in("Tajamar", 120) and day.moves[0].earlier_counts == [12]
}

test "a late repeat doesn't bring a herd back from its next move" {
  var day = day_with_one_move()
  expect day.hear(report_on(0, "Tajamar", 120)) == :confirmed
  expect day.send(order(novillos, ana, "Tajamar Callejón Norte"), nine) == 1
  expect day.hear(report_on(0, "Tajamar", 120)) == :repeated
  expect day.moves[1].is_open()
  expect day.hear(report_on(1, "Norte", 120)) == :confirmed
  expect day.hear(report_on(0, "Tajamar", 120)) == :repeated
  expect day.positions[novillos] == place(day.farm, "Norte")
}

test "a report that contradicts a confirmation holds every move until it's cleared up" {
  var day = day_with_one_move()
  elsewhere = order(terneros, beto, "Bañado Monte")
  expect day.hear(report_on(0, "Tajamar", 120)) == :confirmed
  expect day.hear(report_on(0, "Norte", 120)) == :doubted
  expect day.refusal(elsewhere, nine) == :herd_is_astray
  expect day.hear(report_on(0, "Tajamar", 120).denying("Norte")) == :repeated
  expect day.refusal(elsewhere, nine) is none
}

test "only a report that fits and denies the latest doubt clears it up" {
  var day = day_with_one_move()
  for name in ["Monte", "Sur"] { expect day.hear(report_on(0, name, 120)) == :doubted }
  expect day.hear(report_on(0, "Norte", 120)) == :noted
  expect day.hear(report_on(0, "Tajamar", 120).denying("Monte")) == :confirmed
  expect day.hear(report_on(0, "Tajamar", 119).denying("Tajamar")) == :recounted
  expect day.moves[0].doubt == :pasture(seen_in("Sur", 120))
  expect day.hear(report_on(0, "Cerro", 119).denying("Sur")) == :doubted
  expect day.hear(report_on(0, "Tajamar", 119).denying("Sur")) == :repeated
  expect day.is_in_doubt()
  expect day.hear(report_on(0, "Tajamar", 119).denying("Cerro")) == :repeated
  expect not day.is_in_doubt()
}

test "news frees nothing, but can clear up a doubt" {
  var day = day_with_one_move()
  expect day.hear(report_on(0, "Monte", 120, is_stopped: each(false, true))) == :doubted
  expect day.hear(report_on(0, "Norte", 118).denying("Monte")) == :noted
  expect day.refusal(order(1, beto, "Sur Callejón Tajamar"), nine) == :route_is_taken
  expect day.refusal(order(terneros, ana, "Bañado Monte"), nine) == :rider_is_out
  expect day.refusal(order(terneros, beto, "Bañado Monte"), nine) is none
}

test "once a move has ended, the word stopped makes no difference" {
  var day = day_with_one_move()
  is_stopped = each(false, true)
  expect day.hear(report_on(0, "Norte", 120, is_stopped: true)) == :confirmed
  expect day.hear(report_on(0, "Norte", 120, is_stopped)) == :repeated
  expect day.hear(report_on(0, "Norte", 119, is_stopped)) == :recounted
  expect day.hear(report_on(0, "Tajamar", 119, is_stopped)) == :doubted
}

test "no move is sent through a gate or a lane that's closed" {
  closed = each("gate Blanca", "gate Molino", "lane Callejón")
  day = Day.new(map_file.parse("{estancia_map.utf8_lossy()}closed {closed}"))
  expect day.refusal(order(novillos, ana, "Norte Callejón Tajamar"), nine) == :route_is_closed
  expect day.refusal(order(terneros, ana, "Bañado Monte"), nine) is none
}

test "a lane on the route is news, which frees nothing, even of what the herd has passed" {
  var day = Day.new(estancia())
  id = day.send(order(vaquillonas, ana, "Cerro Costa Callejón Tajamar"), nine)
  expect day.hear(from_lane(id, "Callejón")) == :noted
  expect day.moves[id].news == place(day.farm, "Callejón")
  expect day.refusal(order(terneros, beto, "Bañado Costa Cerro"), nine) == :route_is_taken
  expect day.refusal(order(terneros, ana, "Bañado Monte"), nine) == :rider_is_out
  expect day.refusal(order(terneros, beto, "Bañado Monte"), nine) is none
}

test "a lane off the route stops all new moves, until a report that fits denies it" {
  var day = day_with_one_move()
  elsewhere = order(terneros, beto, "Bañado Monte")
  fitting = each(from_lane(0, "Callejón"), report_on(0, "Norte", 120), report_on(0, "Tajamar", 120))
  expect day.hear(from_lane(0, "Costa")) == :doubted
  for report in [fitting, fitting.denying("Callejón"), fitting.denying("Monte")] {
    expect day.hear(report) != :doubted
    expect day.refusal(elsewhere, nine) == :herd_is_astray
  }

  expect day.hear(fitting.denying("Costa")) != :doubted
  expect day.refusal(elsewhere, nine) is none
}

test "no lane fits a move that has ended, and so none clears up its doubt" {
  var day = day_with_one_move()
  expect day.hear(report_on(0, each("Norte", "Tajamar"), 120, is_stopped: true)) == :confirmed
  expect day.hear(from_lane(0, "Callejón")) == :doubted
  expect day.hear(from_lane(0, "Callejón").denying("Callejón")) == :doubted
  expect day.refusal(order(terneros, beto, "Bañado Monte"), nine) == :herd_is_astray
}
