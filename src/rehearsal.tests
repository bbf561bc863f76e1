import ./farms { route, sketch }

// Rehearses a move from A to B at midnight, which takes 30 minutes, and one more. Herd 1 is in C.
fn refusal_of_second_leg(riders: Int, herd: Size, names: Str, start: Int) -> Refusal? {
  farm = sketch("AxB CxD CyE CzF", "AB CD", riders: riders, dark: 100, dry: "F")
  legs = [
    Leg { herd, route: route(farm, names), start, end: start + 30 },
    Leg { herd: 0, route: route(farm, "A x B"), start: 0, end: 30 },
  ]
  _ = rehearse(Day.new(farm), legs) catch reason { return reason }
  none
}

test refusal_of_second_leg {
  2, 1, "C x D", 30 => none
  2, 1, "C x D", 29 => :route_is_taken
  2, 1, "C x B", 30 => :route_is_taken
  2, 1, "C y E", 0  => none
  1, 1, "C y E", 29 => :rider_is_out
  1, 1, "C y E", 30 => none
  2, 0, "B x D", 30 => none
  2, 0, "A x D", 30 => :no_such_route
  2, 1, "C z F", 0  => :no_water
  2, 1, "C y E", 70 => :too_late
}
