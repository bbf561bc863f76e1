// Orders and reports for several modules' tests, with places given by name.
import ./day { Day, Denial, Location, MoveId, Order, Report, Sighting, Verdict }
import ./farm { Farm, Head, HerdId, RiderId }
import ./farms { place, route }

// The herds and riders of the example map.
pub const novillos = 0
pub const vacas = 1
pub const terneros = 2
pub const vaquillonas = 3
pub const ana = 0
pub const beto = 1

pub const nine = 9 * 60

pub fn order(farm: Farm, herd: HerdId, rider: RiderId, names: Str) -> Order {
  Order { herd, rider, route: route(farm, names) }
}

pub fn send(edit day: Day, herd: HerdId, rider: RiderId, names: Str, now: Int = nine) -> MoveId {
  day.send(order(day.farm, herd, rider, names), now)
}

// A report with a count is from a pasture, and one without is from a lane.
pub fn report_on(
  farm: Farm,
  move: MoveId,
  name: Str,
  head: Head? = none,
  is_stopped: Bool = false,
  denying: Str? = none,
) -> Report {
  here = place(farm, name)
  location: Location = if head is some(count) {
    :pasture(Sighting { pasture: here, head: count })
  } else {
    :lane(here)
  }

  denies: Denial = if denying is some(denied) { :place(place(farm, denied)) } else { :nothing }
  Report { move, location, is_stopped, denies }
}

pub fn hear(
  edit day: Day,
  move: MoveId,
  name: Str,
  head: Head? = none,
  is_stopped: Bool = false,
  denying: Str? = none,
) -> Verdict {
  day.hear(report_on(day.farm, move, name, head, is_stopped, denying))
}
