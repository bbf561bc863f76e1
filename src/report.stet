// The tables that the foreman reads.
import unicode
import ./counts
import ./day { Day, MoveId, Sighting }
import ./farm { Farm, HerdId, PlaceId, joins }
import ./minutes { format_time }
import ./timetable { Timetable }

// Names each place on a route, and in brackets the gate that leads to the next.
pub fn describe_route(farm: Farm, route: [PlaceId]) -> Text {
  claim result == spelled_route(farm, route)

  var text = ""
  for index, place in route {
    invariant text == spelled_route(farm, route[..index])

    if index > 0 {
      gate = farm.gate_between(route[index - 1], place) else panic("a route follows gates")
      text.add(" [{gate.name}] ")
    }

    text.add(farm.places[place].name)
  }

  text
}

pub spec fn spelled_route(farm: Farm, route: [PlaceId]) -> [u8] {
  last = route.last() else return []
  name = farm.places.get(last)?.name else ""
  if route.size == 1 { return name }
  gate = farm.gates.first_where(each_gate => joins(each_gate, route[route.size - 2], last))
  spelled_route(farm, route[..route.size - 1]) + " [" + (gate?.name else "") + "] " + name
}

// The count of a confirmed move, as in "118 head, 2 short of 120".
pub fn describe_count(day: Day, id: MoveId) -> Text {
  describe_difference(counts.head_expected(day, id), counts.difference(day, id))
}

// The same for a count on the way, which isn't the herd's count until the move is confirmed.
pub fn describe_news_count(day: Day, id: MoveId, news: Sighting) -> Text {
  expected = counts.head_expected(day, id)
  describe_difference(expected, news.head - expected)
}

fn describe_difference(expected: Int, difference: Int) -> Text {
  counted = "{expected + difference} head"
  if difference < 0 { return "{counted}, {-difference} short of {expected}" }
  if difference > 0 { return "{counted}, {difference} over {expected}" }
  counted
}

pub fn plan_report(timetable: Timetable) -> Text {
  farm = timetable.farm
  var rows: List<List<Text>> = [["Start", "End", "Herd", "Route"]]
  for leg in timetable.legs.sorted_by(leg => leg.start) {
    name = farm.herds[leg.herd].name
    rows.push([format_time(leg.start), format_time(leg.end), name, describe_route(farm, leg.route)])
  }

  var text = if timetable.legs.is_empty() { "No moves.\n" } else { unicode.format_table(rows, []) }
  for herd in timetable.away() {
    pasture = farm.places[timetable.positions[herd]].name
    text.add("{farm.herds[herd].name} ends the day in {pasture}: {why_not_home(farm, herd)}.\n")
  }

  text
}

fn why_not_home(farm: Farm, herd: HerdId) -> Text {
  destination = farm.herds[herd].destination
  name = farm.places[destination].name
  if not farm.has_water(destination) { return "{name} has no water" }
  "no way to {name} was found before dark"
}

// Whether the foreman has nothing to look into: every herd is home, and every count matched.
pub fn is_all_well(day: Day) -> Bool {
  (every id, move in day.moves { not move.needs_report() and counts.difference(day, id) == 0 })
    and every id, herd in day.farm.herds { day.positions[id] == herd.destination }
}

// Where every herd is, and which moves' counts differed.
pub fn day_report(day: Day) -> Text {
  var rows: List<List<Text>> = [["Herd", "Head", "Where"]]
  for id, herd in day.farm.herds {
    rows.push([herd.name, "{counts.head_now(day, id)}", whereabouts(day, id)])
  }

  var count_lines = "", doubt_lines = ""
  for id, _ in day.moves {
    if count_note(day, id) is some(note) { count_lines.add("{move_title(day, id)}: {note}.\n") }
    if doubt_note(day, id) is some(note) { doubt_lines.add("{move_title(day, id)}: {note}.\n") }
  }

  if count_lines.is_empty() { count_lines = "No confirmed count differs.\n" }
  unicode.format_table(rows, [:left, :right]) + "\n" + count_lines + doubt_lines
}

fn whereabouts(day: Day, herd: HerdId) -> Text {
  is_doubted = day.moves.any(move => move.order.herd == herd and move.doubt is not none)
  if is_doubted { "IN DOUBT: {on_record(day, herd)}" } else { on_record(day, herd) }
}

fn on_record(day: Day, herd: HerdId) -> Text {
  farm = day.farm
  if day.moves.find_where(move => move.is_open() and move.order.herd == herd) is some(id) {
    move = day.moves[id]
    return "UNCONFIRMED: move {id + 1} with {farm.riders[move.order.rider]}, "
      + "due {format_time(move.due(farm))}, on {describe_route(farm, move.order.route)}"
  }

  (pasture, destination) = (day.positions[herd], farm.herds[herd].destination)
  here = describe_pasture(farm, pasture)
  if pasture == destination { return "{here}, its destination" }
  "{here}, NOT in {describe_pasture(farm, destination)}"
}

fn describe_pasture(farm: Farm, pasture: PlaceId) -> Text {
  name = farm.places[pasture].name
  if farm.has_water(pasture) { name } else { "{name} (no water)" }
}

fn move_title(day: Day, id: MoveId) -> Text {
  farm = day.farm
  move = day.moves[id]
  from = farm.places[move.order.route[0]].name
  to = farm.places[move.confirmed?.pasture else move.order.target()].name
  herd = farm.herds[move.order.herd].name
  "Move {id + 1}, {herd} from {from} to {to} with {farm.riders[move.order.rider]}"
}

// This is none if the move's latest news matched, or every count since it was confirmed.
fn count_note(day: Day, id: MoveId) -> Text? {
  if day.moves[id].news is some(news) and news.head != counts.head_expected(day, id) {
    pasture = day.farm.places[news.pasture].name
    return "on the way in {pasture}, {describe_news_count(day, id, news)}"
  }

  earlier = day.moves[id].earlier_counts.map(head => "{head}")
  if not earlier.is_empty() {
    return "{describe_count(day, id)} (earlier counts: {earlier.join(", ")})"
  }

  if counts.difference(day, id) == 0 { none } else { describe_count(day, id) }
}

fn doubt_note(day: Day, id: MoveId) -> Text? {
  doubt = try day.moves[id].doubt
  "last reported in {day.farm.places[doubt.pasture].name} with {doubt.head} head, which doesn't fit"
}
