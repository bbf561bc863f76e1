// The tables that the foreman reads.
import unicode
import ./counts
import ./day { Day, MoveId, Sighting, last_count_heard }
import ./farm { Farm, GateId, HerdId, Passage, PlaceId }
import ./minutes { format_time }
import ./timetable { Timetable }

// Names each place on a route, and in brackets the gate that leads to the next.
pub fn describe_route(farm: Farm, route: [PlaceId], gates: [GateId]) -> Text {
  claim result == spelled_route(farm, route, gates)

  var text = ""
  for index, place in route {
    if index > 0 { text.add(" [{farm.gates[gates[index - 1]].name}] ") }
    text.add(farm.places[place].name)
  }

  text
}

pub spec fn spelled_route(farm: Farm, route: [PlaceId], gates: [GateId]) -> [u8] {
  last = route.last() else return []
  name = place_name(farm, last)
  if route.size == 1 { return name }
  spelled_route(farm, route[..route.size - 1], gates)
    + " ["
    + gate_name(farm, gates.get(route.size - 2))
    + "] "
    + name
}

// As in "gate Blanca".
pub fn describe_passage(farm: Farm, passage: Passage) -> Text {
  match passage {
    :gate(id) => "gate {farm.gates[id].name}"
    :lane(id) => "lane {farm.places[id].name}"
  }
}

// Whether it's open or closed, and how to open it.
pub fn describe_state(day: Day, passage: Passage) -> Text {
  words = describe_passage(day.farm, passage)
  subject = words[..1].upper_ascii() + words[1..]
  number = day.closures.numbers.get(passage) else return "{subject} is open."
  "{subject} is closed. To open it, say \"open {words} {number}\"."
}

fn closure_lines(day: Day) -> Text {
  var lines = ""
  for passage, _ in day.closures.numbers { lines.add("{describe_state(day, passage)}\n") }
  lines
}

// The count of a confirmed move, as in "118 head, 2 short of 120".
pub fn describe_count(day: Day, id: MoveId) -> Text {
  describe_difference(counts.head_expected(day, id), counts.difference(day, id))
}

// The same for a count from on the way or off the route, which doesn't become the herd's count.
pub fn describe_unconfirmed_count(day: Day, id: MoveId, news: Sighting) -> Text {
  expected = counts.head_expected(day, id)
  describe_difference(expected, news.head - expected)
}

fn describe_difference(expected: Int, difference: Int) -> Text {
  counted = "{expected + difference} head"
  if difference < 0 { return "{counted}, {-difference} short of {expected}" }
  if difference > 0 { return "{counted}, {difference} over {expected}" }
  counted
}

pub fn plan_report(day: Day, timetable: Timetable) -> Text {
  farm = timetable.farm
  var rows: List<List<Text>> = [["Start", "End", "Herd", "Route"]]
  for leg in timetable.legs.sorted_by(leg => leg.start) {
    name = farm.herds[leg.herd].name
    gates = day.closures.gates_along(farm, leg.route) else panic("a plan keeps to open land")
    route = describe_route(farm, leg.route, gates)
    rows.push([format_time(leg.start), format_time(leg.end), name, route])
  }

  var text = if timetable.legs.is_empty() { "No moves.\n" } else { unicode.format_table(rows, []) }
  for herd in timetable.away() {
    pasture = farm.places[timetable.positions[herd]].name
    text.add("{farm.herds[herd].name} ends the day in {pasture}: {why_not_home(farm, herd)}.\n")
  }

  text + closure_lines(day)
}

fn why_not_home(farm: Farm, herd: HerdId) -> Text {
  destination = farm.herds[herd].destination
  name = farm.places[destination].name
  if not farm.has_water(destination) { return "{name} has no water" }
  "no way to {name} was found before dark"
}

// Whether the foreman has nothing to look into: every herd is home, and every count matched.
pub fn is_all_well(day: Day) -> Bool {
  (every id, move in day.moves { not move.needs_report() and counts.difference(day, id) == 0 })
    and every id, herd in day.farm.herds { day.positions[id] == herd.destination }
}

// Where every herd is, which moves' counts differed, and what's still closed.
pub fn day_report(day: Day) -> Text {
  claim result.starts_with(unicode.format_table(herd_rows(day), [:left, :right]))
  claim every id in 0..day.moves.size { lists_difference(day, id, result) }
  claim every id in 0..day.moves.size { lists_last_count_heard(day, id, result) }

  var count_lines = "", doubt_lines = ""
  for id, _ in day.moves {
    invariant every earlier in 0..id { lists_difference(day, earlier, count_lines) }
    invariant every earlier in 0..id { lists_last_count_heard(day, earlier, count_lines) }

    if count_note(day, id) is some(note) { count_lines.add("{move_title(day, id)}: {note}.\n") }
    if stray_count_note(day, id) is some(note) {
      count_lines.add("{move_title(day, id)}: {note}.\n")
    }

    if doubt_note(day, id) is some(note) { doubt_lines.add("{move_title(day, id)}: {note}.\n") }
  }

  if count_lines.is_empty() { count_lines = "No confirmed count differs.\n" }
  unicode.format_table(herd_rows(day), [:left, :right])
    + "\n"
    + count_lines
    + doubt_lines
    + closure_lines(day)
}

fn herd_rows(day: Day) -> List<List<Text>> {
  // Below the heading, each herd has one row, with its latest count and where it is.
  claim result.size == 1 + day.farm.herds.size
  claim every id, herd in day.farm.herds {
    result[1 + id] is [name, head, place]
      and name == herd.name
      and head == signed_decimal(counts.latest_count(day, id, day.moves.size))
      and tells_where(day, id, place)
  }

  var rows: List<List<Text>> = [["Herd", "Head", "Where"]]
  for id, herd in day.farm.herds {
    rows.push([herd.name, "{counts.head_now(day, id)}", whereabouts(day, id)])
  }

  rows
}

fn whereabouts(day: Day, herd: HerdId) -> Text {
  claim tells_where(day, herd, result)

  is_doubted = day.moves.any(move => move.order.herd == herd and move.doubt is not none)
  if is_doubted { "IN DOUBT: {on_record(day, herd)}" } else { on_record(day, herd) }
}

fn on_record(day: Day, herd: HerdId) -> Text {
  farm = day.farm
  if day.moves.find_where(move => move.is_open() and move.order.herd == herd) is some(id) {
    move = day.moves[id]
    heard = if move.news is some(place) { ", last heard in {farm.places[place].name}" } else { "" }

    return "UNCONFIRMED: move {id + 1} with {farm.riders[move.order.rider]}, "
      + "due {format_time(move.due(farm))}{heard}, "
      + "on {describe_route(farm, move.order.route, move.gates)}"
  }

  (pasture, destination) = (day.positions[herd], farm.herds[herd].destination)
  here = describe_pasture(farm, pasture)
  if pasture == destination { return "{here}, its destination" }
  "{here}, NOT in {describe_pasture(farm, destination)}"
}

fn describe_pasture(farm: Farm, pasture: PlaceId) -> Text {
  name = farm.places[pasture].name
  if farm.has_water(pasture) { name } else { "{name} (no water)" }
}

fn move_title(day: Day, id: MoveId) -> Text {
  claim result + ": " == spelled_title(day, id)

  farm = day.farm
  move = day.moves[id]
  from = farm.places[move.order.route[0]].name
  to = farm.places[move.confirmed?.pasture else move.order.target()].name
  herd = farm.herds[move.order.herd].name
  "Move {id + 1}, {herd} from {from} to {to} with {farm.riders[move.order.rider]}"
}

// This is none if the move's latest count on the way matched, or every count since it was
// confirmed.
fn count_note(day: Day, id: MoveId) -> Text? {
  spec move = day.moves[id]
  claim if counts.change_in_move(day, id) != 0 and move.confirmed is some(seen) {
    result is some(note) and note.starts_with(spelled_count(day, id, seen))
  }

  claim if move.news_count is some(seen)
      and seen.head != counts.latest_count(day, move.order.herd, id) {
    result is some(note) and note == spelled_news(day, id, seen)
  }

  if day.moves[id].news_count is some(news) and news.head != counts.head_expected(day, id) {
    pasture = day.farm.places[news.pasture].name
    return "on the way in {pasture}, {describe_unconfirmed_count(day, id, news)}"
  }

  earlier = day.moves[id].earlier_counts.map(head => "{head}")
  if not earlier.is_empty() {
    return "{describe_count(day, id)} (earlier counts: {earlier.join(", ")})"
  }

  if counts.difference(day, id) == 0 { none } else { describe_count(day, id) }
}

fn stray_count_note(day: Day, id: MoveId) -> Text? {
  spec move = day.moves[id]
  claim if move.stray_count is some(seen)
      and seen.head != counts.latest_count(day, move.order.herd, id) {
    result is some(note) and note == spelled_stray_count(day, id, seen)
  }

  sighting = try day.moves[id].stray_count
  if sighting.head == counts.head_expected(day, id) { return none }
  "counted in {day.farm.places[sighting.pasture].name}, {describe_unconfirmed_count(day, id, sighting)}"
}

fn doubt_note(day: Day, id: MoveId) -> Text? {
  doubt = try day.moves[id].doubt
  count = if doubt is :pasture(sighting) { " with {sighting.head} head" } else { "" }
  "last reported in {day.farm.places[doubt.place()].name}{count}, which doesn't fit"
}

// A herd is either in its pasture or somewhere on the route of an unconfirmed move, whose latest
// news is given. It's marked if a report about it didn't fit.
spec fn tells_where(day: Day, herd: Int, text: [u8]) -> Bool {
  is_doubted = any move in day.moves { move.order.herd == herd and move.doubt is not none }
  mark = if is_doubted { "IN DOUBT: " } else { "" }
  if day.moves.first_where(move => move.order.herd == herd and move.confirmed is none)
      is some(open) {
    route = ", on " + spelled_route(day.farm, open.order.route, open.gates)
    return text.starts_with(mark + "UNCONFIRMED: ")
      and text.ends_with(route)
      and if open.news is some(place) {
        text.ends_with(", last heard in " + place_name(day.farm, place) + route)
      }
  }

  pasture = day.positions.get(herd) else return false
  name = mark + place_name(day.farm, pasture)
  text.starts_with(name + ", ") or text.starts_with(name + " (no water), ")
}

// If the move's count differs, the text says so against that move. That goes for its final count,
// or until it has one, for the latest from on the way.
spec fn lists_difference(day: Day, id: Int, text: [u8]) -> Bool {
  move = day.moves.get(id) else return false
  seen = (move.confirmed else move.news_count) else return true
  if seen.head == counts.latest_count(day, move.order.herd, id) { return true }
  note = if move.confirmed is none {
    spelled_news(day, id, seen)
  } else {
    spelled_count(day, id, seen)
  }

  text.contains(spelled_title(day, id) + note)
}

// Whatever a rider last counted on the move, and wherever, the text has it if it differs.
spec fn lists_last_count_heard(day: Day, id: Int, text: [u8]) -> Bool {
  move = day.moves.get(id) else return false
  seen = last_count_heard(day.history, id) else return true
  seen.head == counts.latest_count(day, move.order.herd, id)
    or text.contains(spelled_title(day, id) + spelled_count(day, id, seen))
    or text.contains(spelled_title(day, id) + spelled_news(day, id, seen))
    or text.contains(spelled_title(day, id) + spelled_stray_count(day, id, seen))
}

spec fn place_name(farm: Farm, place: Int?) -> [u8] {
  id = place else return []
  farm.places.get(id)?.name else ""
}

spec fn gate_name(farm: Farm, gate: Int?) -> [u8] {
  id = gate else return []
  farm.gates.get(id)?.name else ""
}

spec fn spelled_title(day: Day, id: Int) -> [u8] {
  move = day.moves.get(id) else return []
  "Move {id + 1}, {day.farm.herds.get(move.order.herd)?.name else ""} from "
    + place_name(day.farm, move.order.route.first())
    + " to "
    + place_name(day.farm, move.confirmed?.pasture else move.order.route.last())
    + " with {day.farm.riders.get(move.order.rider) else ""}: "
}

// A count that differs from the herd's count before the move.
spec fn spelled_count(day: Day, id: Int, seen: Sighting) -> [u8] {
  move = day.moves.get(id) else return []
  before = counts.latest_count(day, move.order.herd, id)
  if seen.head < before {
    return "{seen.head} head, {before - seen.head} short of {before}"
  }

  "{seen.head} head, {seen.head - before} over {before}"
}

spec fn spelled_news(day: Day, id: Int, seen: Sighting) -> [u8] {
  "on the way in " + place_name(day.farm, seen.pasture) + ", " + spelled_count(day, id, seen)
}

spec fn spelled_stray_count(day: Day, id: Int, seen: Sighting) -> [u8] {
  "counted in " + place_name(day.farm, seen.pasture) + ", " + spelled_count(day, id, seen)
}
