import ./day { Order, Report, Sighting }
import ./farms { estancia, place, route, sketch }

fn send(edit day: Day, herd: HerdId, rider: Size, names: Str) -> MoveId {
  day.send(Order { herd, rider, route: route(day.farm, names) }, 9 * 60)
}

fn hear(edit day: Day, id: MoveId, pasture: Str, head: Size) {
  sighting = Sighting { pasture: place(day.farm, pasture), head }
  _ = day.hear(Report { move: id, sighting, is_stopped: false })
}

test "the report says where each herd is, and which counts differed" {
  var day = Day.new(estancia())
  parking = send(edit day, 0, 0, "Norte Callejón Tajamar")
  hear(edit day, parking, "Tajamar", 117)
  short_hop = send(edit day, 2, 0, "Bañado Monte")
  for head in [8, 85] { hear(edit day, short_hop, "Monte", head) }
  hear(edit day, short_hop, "Bañado", 84)
  expect day_report(day) == """
    Herd         Head  Where
    Novillos      117  Tajamar, NOT in Sur
    Vacas         200  Sur, NOT in Norte
    Terneros       85  IN DOUBT: Monte, its destination
    Vaquillonas    60  Cerro (no water), NOT in Bañado

    Move 1, Novillos from Norte to Tajamar with Ana: 117 head, 3 short of 120.
    Move 2, Terneros from Bañado to Monte with Ana: 85 head (earlier counts: 8).
    Move 2, Terneros from Bañado to Monte with Ana: last reported in Bañado with 84 head, which doesn't fit.

    """
}

test "an unconfirmed herd may be anywhere on its route" {
  var day = Day.new(sketch("AB", "AB"))
  _ = send(edit day, 0, 1, "A B")
  expect day_report(day) == """
    Herd  Head  Where
    AB     100  UNCONFIRMED: move 1 with R2, due 09:20, on A [g0.1] B

    No confirmed count differs.

    """
}

test "all is well only with every herd confirmed at home and no count off" {
  var day = Day.new(sketch("AB", "AB"))
  expect not is_all_well(day)
  id = send(edit day, 0, 0, "A B")
  expect not is_all_well(day)
  for (pasture, head, is_well) in [("B", 99, false), ("B", 100, true), ("A", 100, false)] {
    hear(edit day, id, pasture, head)
    expect is_all_well(day) == is_well
  }
}
