// The tables that the foreman reads.
import unicode
import ./farm { Farm, HerdId, PlaceId }
import ./minutes { format_time }
import ./timetable { Timetable }

// Names each place on a route, and in brackets the gate that leads to the next.
pub fn describe_route(farm: Farm, route: [PlaceId]) -> Text {
  var text = ""
  for index, place in route {
    if index > 0 {
      gate = farm.gate_between(route[index - 1], place) else panic("a route follows gates")
      text.add(" [{gate.name}] ")
    }

    text.add(farm.places[place].name)
  }

  text
}

pub fn plan_report(timetable: Timetable) -> Text {
  farm = timetable.farm
  var rows: List<List<Text>> = [["Start", "End", "Herd", "Route"]]
  for leg in timetable.legs.sorted_by(leg => leg.start) {
    name = farm.herds[leg.herd].name
    rows.push([format_time(leg.start), format_time(leg.end), name, describe_route(farm, leg.route)])
  }

  var text = if timetable.legs.is_empty() { "No moves.\n" } else { unicode.format_table(rows, []) }
  for herd in timetable.away() {
    pasture = farm.places[timetable.positions[herd]].name
    text.add("{farm.herds[herd].name} ends the day in {pasture}: {why_not_home(farm, herd)}.\n")
  }

  text
}

fn why_not_home(farm: Farm, herd: HerdId) -> Text {
  destination = farm.herds[herd].destination
  name = farm.places[destination].name
  if not farm.has_water(destination) { return "{name} has no water" }
  "no way to {name} was found before dark"
}
