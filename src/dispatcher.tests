import graph
import random
import ./farm { Farm, PlaceId }
import ./farms {
  farm_in_halves, random_farm, sketch, uneven_farm, with_a_circular_wait, with_dry_starts,
  with_uneven_minutes,
}
import ./map_file
import ./rehearsal { rehearse }

// Each order, without what follows its route.
fn orders_at(edit dispatcher: Dispatcher, now: Minute) -> List<Text> {
  dispatcher.send_moves(now).map(order => Text(order.cut_text(". About").0))
}

test "a herd waits for a silent rider's lane for a while, and then goes around" {
  var dispatcher = Dispatcher.new(Day.new(sketch("AxB CxD CtuvwyzD", "AB CD")))
  expect orders_at(edit dispatcher, 0) == ["R1, move 1: take AB, 100 head, A [g0.1] x [g0.2] B"]
  expect orders_at(edit dispatcher, 60).is_empty()
  expect orders_at(edit dispatcher, 90) is [order]
    and order.contains("take CD")
    and order.contains(" t ")
}

test "a move that turned back is sent again" {
  var dispatcher = Dispatcher.new(Day.new(sketch("AB", "AB")))
  expect orders_at(edit dispatcher, 0).size == 1
  _ = dispatcher.hear("1 AB A 99 stopped", 0)
  expect orders_at(edit dispatcher, 0) == ["R1, move 2: take AB, 99 head, A [g0.1] B"]
}

test "a confirmation that comes too late starts nothing" {
  var dispatcher = Dispatcher.new(Day.new(sketch("AxB CxD", "AB CD", dark: 100)))
  expect orders_at(edit dispatcher, 0).size == 1
  _ = dispatcher.hear("1 AB B 100", 70)
  expect orders_at(edit dispatcher, 70).is_empty() and dispatcher.is_finished(70)
}

test "the day waits while a herd's place is in doubt" {
  var dispatcher = Dispatcher.new(Day.new(sketch("AB CD", "AB CD", riders: 1)))
  expect orders_at(edit dispatcher, 0).size == 1
  for line in ["1 AB B 100", "1 AB D 100"] { _ = dispatcher.hear(line, 20) }
  expect orders_at(edit dispatcher, 20).is_empty() and not dispatcher.is_finished(20)
  _ = dispatcher.hear("1 AB B 100 not D", 20)
  expect orders_at(edit dispatcher, 20).size == 1
}

test "an overdue rider is called every ten minutes, with the order while it's still safe" {
  var dispatcher = Dispatcher.new(Day.new(sketch("AB", "AB", dark: 61)))
  _ = dispatcher.send_moves(0)
  question = "R1, move 1: where is AB, and how many head? If you haven't started"
  again = question
    + " or said \"stopped\", take AB, 100 head, A [g0.1] B. About 20 min. Don't start after 00:40."
  for now in 0..=55 {
    expected: List<Text> = match now {
      30 | 40 => [again]
      50 => [question + ", stay there."]
      else => []
    }

    expect dispatcher.call_riders(now) == expected
  }

  _ = dispatcher.hear("1 AB B 100", 55)
  expect dispatcher.call_riders(60).is_empty()
}

test "a rider whose report didn't fit is called, and nobody is told to start meanwhile" {
  var dispatcher = Dispatcher.new(Day.new(sketch("AB CD", "AB CD")))
  _ = dispatcher.send_moves(0)
  for line in ["1 AB B 100", "1 AB D 100"] { _ = dispatcher.hear(line, 20) }
  expect dispatcher.call_riders(29).is_empty()
  expect dispatcher.call_riders(30) == [
    "R1, move 1: did that move leave AB in B, and how many head? "
      + `No new move starts until you report it again with "not D".`,
    "R2, move 2: where is CD, and how many head? If you haven't started, stay there.",
  ]
}

test "a call about an unconfirmed move says how to clear up its doubt too" {
  var dispatcher = Dispatcher.new(Day.new(sketch("ABC", "AB")))
  _ = dispatcher.send_moves(0)
  for line in ["1 AB C 100", "1 AB A 100"] { _ = dispatcher.hear(line, 5) }
  expect dispatcher.call_riders(15) == [
    "R1, move 1: where is AB, and how many head? If you haven't started, stay there. "
      + `No new move starts until you report it again with "not C".`,
  ]
}

test "when a delay leaves time for only one move, the herd that stepped aside gets it" {
  var dispatcher = Dispatcher.new(Day.new(sketch("ABC BxS", "AC BB", riders: 1, dark: 200)))
  expect orders_at(edit dispatcher, 0) is [order] and order.contains("take BB")
  _ = dispatcher.hear("1 BB S 100", 160)
  expect orders_at(edit dispatcher, 160) == ["R1, move 2: take BB, 100 head, S [g1.2] x [g1.1] B"]
}

// What follows the read-back of a report.
fn after_read_back(edit dispatcher: Dispatcher, line: Str, now: Minute = 5) -> List<Text> {
  copy dispatcher.hear(line, now)[1..]
}

// Moves 1, 2 and 3 are under way, and nobody needs G.
fn three_riders_out() -> Dispatcher {
  var dispatcher = Dispatcher.new(Day.new(sketch("AB CD EF FG", "AB CD EF")))
  expect dispatcher.send_moves(0).size == 3
  dispatcher
}

test "a held move's latest warning is repeated every ten minutes, until the move ends" {
  var dispatcher = three_riders_out()
  first = "R2, move 2: hold CD. AB was reported in D, on your route."
  latest = "R2, move 2: hold CD. EF was reported in C, on your route."
  expect after_read_back(edit dispatcher, "1 AB D 100", 5) == [first]
  for now in 5..=60 {
    if now == 18 {
      expect after_read_back(edit dispatcher, "3 EF C 100", now) == [latest]
    }

    if now == 30 {
      expect after_read_back(edit dispatcher, "3 EF F 100 not C", now).is_empty()
    }

    if now == 45 {
      expect after_read_back(edit dispatcher, "2 CD C 100 stopped", now).is_empty()
    }

    expected: List<Text> = match now {
      15 => [first]
      28 | 38 => [latest]
      else => []
    }

    expect dispatcher.warn_riders(now) == expected
  }

  expect after_read_back(edit dispatcher, "1 AB B 100 not D", 60).is_empty()
}

test "held moves are let go by number, once no doubt is left anywhere" {
  var dispatcher = three_riders_out()
  for line in ["1 AB F 100", "1 AB D 100"] {
    expect after_read_back(edit dispatcher, line).size == 1
  }

  for line in ["3 EF G 100", "1 AB B 100 not D", "2 CD C 100"] {
    expect after_read_back(edit dispatcher, line).is_empty()
  }

  expect after_read_back(edit dispatcher, "3 EF E 100 not G")
    == ["R2, move 2: your route is clear again.", "R3, move 3: your route is clear again."]
  expect dispatcher.warn_riders(60).is_empty()
}

test "a move that the last doubt's answer ends isn't let go on" {
  var dispatcher = three_riders_out()
  for line in ["1 AB D 100", "2 CD G 100", "1 AB B 100 not D"] { _ = dispatcher.hear(line, 5) }
  expect after_read_back(edit dispatcher, "2 CD D 100 not G").is_empty()
}

test "nobody is warned of the herd that they're driving, or on a move that has ended" {
  var dispatcher = Dispatcher.new(Day.new(sketch("ABC DE", "AC DE")))
  _ = dispatcher.send_moves(0)
  for line in ["1 DE E 100", "2 AC B 100 stopped"] { _ = dispatcher.hear(line, 5) }
  expect orders_at(edit dispatcher, 5) == ["R1, move 3: take AC, 100 head, B [g0.2] C"]
  for line in ["2 AC C 100", "2 AC D 100"] {
    expect after_read_back(edit dispatcher, line).is_empty()
  }

  expect dispatcher.day.is_in_doubt() and dispatcher.warn_riders(60).is_empty()
}

test "a herd that stops in a dry pasture, too late to get home, is taken to water" {
  var dispatcher = Dispatcher.new(Day.new(sketch("AxByzC BS", "AC", dark: 100, dry: "B")))
  expect orders_at(edit dispatcher, 0).size == 1
  _ = dispatcher.hear("1 AC B 100 stopped", 70)
  expect orders_at(edit dispatcher, 70) == ["R1, move 2: take AC, 100 head, B [g1.1] S"]
  _ = dispatcher.hear("2 AC S 100", 90)
  expect orders_at(edit dispatcher, 90).is_empty() and dispatcher.is_finished(90)
}

test "closures are numbered through the day, and only the current number opens one" {
  farm = sketch("AxB", "AB")
  var dispatcher = Dispatcher.new(Day.new(Farm { ..farm, closed: [:gate(1)] }))
  closed_again = `Lane x is closed. To open it, say "open lane x 3".`
  steps: List<(Text, Text)> = [
    ("close gate g0.2", `Gate g0.2 is closed. To open it, say "open gate g0.2 1".`),
    ("open lane x 2", "Lane x is open."),
    ("close lane x", `Lane x is closed. To open it, say "open lane x 2".`),
    ("open lane x 2", "Lane x is open."),
    ("open lane x 2", "Lane x is open."),
    ("close lane x", closed_again),
    ("close lane x", closed_again),
    ("open lane x 2", closed_again),
    ("open lane x 1", closed_again),
    ("open lane x", closed_again),
    ("open gate g0.2 1", "Gate g0.2 is open."),
    ("open gate x 3", "Say again: there's no such gate."),
    ("open x 3", "Say again: it's close gate|lane NAME, or open gate|lane NAME NUMBER."),
  ]
  for (line, answer) in steps { expect dispatcher.hear(line, 0) == [answer] }
}

test "a closing or an opening has the day planned again in the same minute" {
  var dispatcher = Dispatcher.new(Day.new(sketch("AxB CxD CtuvwyzD", "AB CD")))
  expect orders_at(edit dispatcher, 0).size == 1
  for line in ["close lane t", "close gate g1.2", "1 AB B 100"] { _ = dispatcher.hear(line, 30) }
  expect orders_at(edit dispatcher, 30).is_empty()
  _ = dispatcher.hear("open lane t 1", 30)
  expect orders_at(edit dispatcher, 30) is [order] and order.contains(" t ")
}

test "a herd isn't sent aside by the last plan once the move that it made room for is cut off" {
  var dispatcher = Dispatcher.new(Day.new(sketch("ABC BS DE", "DE AC BB", riders: 1)))
  expect orders_at(edit dispatcher, 0) is [order] and order.contains("take DE")
  for line in ["close gate g0.2", "1 DE E 100"] { _ = dispatcher.hear(line, 20) }
  expect orders_at(edit dispatcher, 20).is_empty()
}

test "a move takes the first open gate, and keeps it when another opens" {
  var dispatcher = Dispatcher.new(Day.new(sketch("AB AB AB", "AB")))
  _ = dispatcher.hear("close gate g0.1", 0)
  expect orders_at(edit dispatcher, 0) == ["R1, move 1: take AB, 100 head, A [g1.1] B"]
  expect dispatcher.hear("open gate g0.1 1", 5) == ["Gate g0.1 is open."]
  expect dispatcher.call_riders(30) is [call] and call.contains("A [g1.1] B")
  _ = dispatcher.hear("1 AB A 100 stopped", 30)
  expect orders_at(edit dispatcher, 30) == ["R1, move 2: take AB, 100 head, A [g0.1] B"]
}

// Move 1 is on A [g0.1] x [g0.2] B, beside the gate g3.1, and move 2 is elsewhere.
fn rider_in_a_lane() -> Dispatcher {
  var dispatcher = Dispatcher.new(Day.new(sketch("AxB CyzD DE Ax", "AB CD")))
  expect dispatcher.send_moves(0).size == 2
  dispatcher
}

fn told_of(passage: Str) -> Text { "R1, move 1: {passage} is closed, on your route." }

fn sent_back_from(passage: Str) -> Text {
  told_of(passage) + ` If you aren't past it, go back to a pasture and report "stopped".`
}

const route_is_clear = "R1, move 1: your route is clear again."

test "each answer that says closed warns the rider, and the last opening lets the move go on" {
  var dispatcher = rider_in_a_lane()
  steps: List<(Text, List<Text>)> = [
    ("close gate g3.1", []),
    ("open lane x 1", []),
    ("close lane x", [sent_back_from("lane x")]),
    ("close gate g0.1", [sent_back_from("gate g0.1")]),
    ("close lane x", [sent_back_from("lane x")]),
    ("open gate g0.1", [sent_back_from("gate g0.1")]),
    ("open lane x 2", []),
    ("open gate g0.1 3", [route_is_clear]),
    ("open gate g0.1 3", []),
    ("open gate g3.1 1", []),
    ("1 AB B 100", []),
    ("close lane x", []),
    ("open lane x 4", []),
  ]
  for (line, expected) in steps { expect after_read_back(edit dispatcher, line) == expected }
}

test "each closure's warning comes every ten minutes, until it's opened or the move ends" {
  var dispatcher = rider_in_a_lane()
  lines = Map<Int, Text>.of_pairs([
    (5, "close gate g0.2"),
    (8, "close lane x"),
    (20, "1 AB A 100"),
    (21, "close lane x"),
    (26, "open gate g0.2 1"),
    (45, "1 AB A 100 stopped"),
  ])
  for now in 0..=60 {
    if lines.get(now) is some(line) { _ = dispatcher.hear(line, now) }
    expected: List<Text> = match now {
      15 | 25 => [sent_back_from("gate g0.2")]
      18 | 31 | 41 => [sent_back_from("lane x")]
      else => []
    }

    expect dispatcher.warn_riders(now) == expected
  }
}

test "a held rider isn't sent back until the hold ends, and a restart repeats it all in order" {
  var dispatcher = rider_in_a_lane()
  hold = "R1, move 1: hold AB. CD was reported in A, on your route."
  _ = dispatcher.hear("close lane x", 5)
  expect after_read_back(edit dispatcher, "2 CD A 100") == [hold]
  expect after_read_back(edit dispatcher, "close gate g0.1") == [told_of("gate g0.1")]

  dispatcher = Dispatcher.new(dispatcher.day)
  expect dispatcher.warn_riders(6) == [hold, told_of("lane x"), told_of("gate g0.1")]
  both = [sent_back_from("lane x"), sent_back_from("gate g0.1")]
  expect after_read_back(edit dispatcher, "2 CD D 100 not A", 9) == both
  expect dispatcher.warn_riders(18).is_empty() and dispatcher.warn_riders(19) == both
}

test "an opening doesn't let a held move go on" {
  var dispatcher = rider_in_a_lane()
  for line in ["close lane x", "2 CD A 100"] { _ = dispatcher.hear(line, 5) }
  expect after_read_back(edit dispatcher, "open lane x 1").is_empty()
  expect after_read_back(edit dispatcher, "2 CD D 100 not A") == [route_is_clear]
}

test "a call doesn't repeat an order whose own gate is closed, though another is open beside it" {
  var dispatcher = rider_in_a_lane()
  for line in ["close gate g0.1", "2 CD D 100"] { _ = dispatcher.hear(line, 5) }
  expect dispatcher.call_riders(40)
    == ["R1, move 1: where is AB, and how many head? If you haven't started, stay there."]
  _ = dispatcher.hear("open gate g0.1 1", 45)
  expect dispatcher.call_riders(50) is [call] and call.contains("take AB")
}

test "a closure frees no route, and the herd may still arrive" {
  var dispatcher = Dispatcher.new(Day.new(sketch("AxB CxD", "AB CD")))
  expect orders_at(edit dispatcher, 0).size == 1
  _ = dispatcher.hear("close gate g0.1", 20)
  expect orders_at(edit dispatcher, 20).is_empty()
  expect dispatcher.hear("1 AB B 100", 30) == ["R1, move 1: copied, AB in B, 100 head."]
  expect orders_at(edit dispatcher, 30).size == 1
}

test "a rider who answers from a lane, even a closed one, is called and warned as before" {
  var silent = rider_in_a_lane()
  if each(false, true) { _ = silent.hear("close lane x", 0) }
  var answering = copy silent
  for now in 0..=70 {
    expect answering.hear("1 AB x", now)
      == ["R1, move 1: noted, AB in x. The route is still yours."]
    expect answering.warn_riders(now) == silent.warn_riders(now)
    expect answering.call_riders(now) == silent.call_riders(now)
  }
}

test "a late report from a lane holds the move that has been given that lane since" {
  var dispatcher = Dispatcher.new(Day.new(sketch("AxB CxD", "AB CD")))
  expect orders_at(edit dispatcher, 0).size == 1
  _ = dispatcher.hear("1 AB B 100", 30)
  expect orders_at(edit dispatcher, 30).size == 1
  hold = "R1, move 2: hold CD. AB was reported in x, on your route."
  expect after_read_back(edit dispatcher, "1 AB x", 31) == [hold]
  expect dispatcher.warn_riders(40).is_empty() and dispatcher.warn_riders(41) == [hold]
  expect after_read_back(edit dispatcher, "1 AB B 100 not x", 42)
    == ["R1, move 2: your route is clear again."]
}

// The rider reports that the herd has arrived.
fn confirm(edit dispatcher: Dispatcher, id: MoveId, now: Minute) {
  (farm, order) = (dispatcher.day.farm, dispatcher.day.moves[id].order)
  line = "{id + 1} {farm.herds[order.herd].name} {farm.places[order.target()].name} 100"
  expect dispatcher.hear(line, now) is [answer] and answer.contains("copied")
}

// The unconfirmed moves that are due in that minute.
fn moves_due(day: Day, minute: Int) -> List<MoveId> {
  List
    .filled_by(day.moves.size, id => MoveId(id))
    .filter(id => day.moves[id].is_open() and day.moves[id].due(day.farm) == minute)
}

// Plays from `start` until dark. `bursts_at` gives the moves that are confirmed in a minute, in the
// bursts that their reports come in. After each burst, even an empty one, the orders are given and
// `check` is called.
fn play_day(
  farm: Farm,
  start: Minute,
  bursts_at: fn(Day, Minute) -> List<List<MoveId>>,
  check: fn(Dispatcher, Minute),
) -> Day {
  var dispatcher = Dispatcher.new(Day.new(farm))
  for now in start..farm.dark {
    for burst in bursts_at(dispatcher.day, now) {
      for id in burst { confirm(edit dispatcher, id, now) }
      _ = dispatcher.send_moves(now)
      check(dispatcher, now)
    }
  }

  dispatcher.day
}

// Whether the planned move could be sent now, and all the others when they're planned.
fn Dispatcher.could_send(self, at: Size, now: Minute) -> Bool {
  var day = copy @day, others = copy @unsent
  Leg { herd, route, .. } = others.remove(at)
  rider = day.free_rider() else return false
  _ = day.send(Order { herd, rider, route }, now) catch _ { return false }
  _ = rehearse(day, others) catch _ { return false }
  true
}

// With two riders, one is idle only if just the other is out, so it doesn't matter to the rehearsal
// when a late rider is expected back.
test "no rider stands idle while a planned move could be made without delaying another" (
  seed: u32,
) {
  set_time_limit(120s)
  var rng = random.new(seed)
  delay = each(0, 7)
  halves = farm_in_halves(edit rng, dark: 600)
  farm = if delay == 0 { halves } else { Farm { ..halves, riders: ["R1", "R2"] } }
  _ = play_day(
    farm,
    0,
    (day, now) => {
      arrivals = moves_due(day, now - delay)
      if now > 0 and arrivals.is_empty() { [] } else { [arrivals] }
    },
    (dispatcher, now) => {
      for at in 0..dispatcher.unsent.size { expect not dispatcher.could_send(at, now) }
    },
  )
}

// Terneros step aside for Toros, who then need the lane that Ana takes first.
const bajo_map = """
  dark 20:00
  rider Ana
  rider Beto
  lane Calle 20
  pasture Norte water 10
  pasture Sur water 10
  pasture Cerro water 45
  pasture Bajo water 10
  pasture Monte water 10
  gate Blanca Norte Calle
  gate Vieja Sur Calle
  gate Paso Bajo Calle
  gate Piedra Cerro Bajo
  gate Cimbra Monte Bajo
  herd Vacas 200 Norte Sur
  herd Toros 30 Cerro Norte
  herd Terneros 85 Bajo Bajo
  """

// Runs to dark with every move on time, except that the first is confirmed at `first_ends` or
// never.
fn day_with_a_late_move(farm: Farm, start: Minute, first_ends: Int? = none) -> Day {
  play_day(
    farm,
    start,
    (day, now) => {
      var arrivals = moves_due(day, now).filter(id => id > 0)
      if now == first_ends { arrivals.insert(0, 0) }
      [arrivals]
    },
    (_, _) => {},
  )
}

fn destinations_of_moves(day: Day) -> List<Text> {
  day.moves.map(move => {
    "{day.farm.herds[move.order.herd].name} to {day.farm.places[move.order.target()].name}"
  })
}

test "a herd isn't sent to wait for a silent rider in the pasture of one that stepped aside" {
  day = day_with_a_late_move(map_file.parse(bajo_map), each(17, 7) * 60)
  expect destinations_of_moves(day) == ["Vacas to Sur", "Terneros to Monte", "Terneros to Bajo"]
  expect not day.moves[2].is_open()
}

// Calle is free, but Vacas can only leave Norte by Costa, which Ana takes first.
test "nor is it if another herd has to use that rider's lane to make way" {
  costa = """
    lane Costa 20
    pasture Este water 1
    pasture Oeste water 1
    gate Vieja Sur Costa
    gate Nueva Norte Costa
    gate Alta Este Costa
    gate Baja Oeste Costa
    herd Novillos 120 Este Oeste
    """
  farm = map_file.parse(bajo_map.replace("gate Vieja Sur Calle", costa))
  expect destinations_of_moves(day_with_a_late_move(farm, each(17, 7) * 60))
    == ["Novillos to Oeste", "Terneros to Monte", "Terneros to Bajo"]
}

test "a dry herd may be, since water matters more" {
  farm = map_file.parse(bajo_map.replace("Cerro water", "Cerro dry"))
  expect destinations_of_moves(day_with_a_late_move(farm, 17 * 60))
    == ["Vacas to Sur", "Terneros to Monte", "Toros to Bajo"]
}

test "every herd still gets home if the late rider reports in time" {
  farm = map_file.parse(bajo_map)
  day = day_with_a_late_move(farm, 17 * 60, 17 * 60 + each(40, 55))
  expect day.positions == farm.herds.map(herd => herd.destination)
}

// The swap's only spare is C, which is free from 30 on. PQ is overdue from 21.
test "a stop in a lent pasture waits just for an overdue move that the herd needs" {
  apart = sketch("PQ AxB xCyE", "PQ AB BA CC")
  expect day_with_a_late_move(apart, 0).positions[1..]
    == apart.herds[1..].map(herd => herd.destination)

  // Now the silent move has z, which is the only way to B. The stop waits, and the swap isn't given
  // up.
  crossing = sketch("PzQ AxzB xCyvE", "PQ AB BA CC", dark: 300, dry: "P")
  day = day_with_a_late_move(crossing, 0, 60)
  expect day.moves.map(move => move.sent)[..3] == [0, 0, 60] and day.moves.size == 6
}

// CC has to step aside for a herd from D, while AB has the lane x. The rest is drawn.
fn farm_with_a_crossing(edit rng: random.Rng) -> Farm {
  var paths = "AxB xCD CE", places = "ABCDEFGxy".char_list()
  for place in ["F", "G", "y"] { paths.add(" {place}{places[rng.below(5)]}") }
  for _ in 0..rng.below(3) {
    rng.shuffle(edit places)
    paths.add(" {places[0]}{places[1]}")
  }

  herds: List<Text> = ["DA", "DF", "DF FA", "DA FD", "DF FD"]
  even = sketch(
    paths,
    "AB CC {herds[rng.below(herds.size)]}",
    riders: 2 + rng.below(2),
    dark: 100 + rng.below(200),
  )
  with_uneven_minutes(edit rng, even)
}

// The places that gates lead to from this one, without any of `avoided`.
fn reachable(farm: Farm, from: PlaceId, avoided: [PlaceId]) -> Set<PlaceId> {
  graph.reachable([from], place => {
    farm.gates
      .filter(gate => gate.one_side == place or gate.other_side == place)
      .map(gate => if gate.one_side == place { gate.other_side } else { gate.one_side })
      .filter(next => not avoided.has(next))
  })
}

test "while a rider is silent, no herd is stuck in the pasture of one that stepped aside" (
  seed: u32,
) {
  set_time_limit(120s)
  var rng = random.new(seed)
  farm = farm_with_a_crossing(edit rng)
  day = day_with_a_late_move(farm, 0)
  silent = day.moves.first() else return
  var lent = Set<PlaceId>()
  for move in day.moves {
    (herd, stop) = (move.order.herd, move.order.target())
    destination = farm.herds[herd].destination
    if move.order.route[0] == destination { lent.add(destination) }
    is_at_risk = move.sent > silent.due(farm) and lent.has(stop) and stop != destination
    goes_on =
      reachable(farm, stop, silent.order.route).has(destination) and day.positions[herd] != stop
    expect goes_on or not is_at_risk
  }
}

fn herds_home(day: Day) -> Int {
  List
    .filled_by(day.positions.size, id => day.positions[id] == day.farm.herds[id].destination)
    .count(is_home => is_home)
}

// As in a run, orders are given when a minute begins, and after each report that's due in it.
fn expect_homes_as_planned(edit rng: random.Rng, farm: Farm) {
  planned = farm.herds.size - planner.plan(Day.new(farm), 0).away().size
  evening = play_day(
    farm,
    0,
    (day, now) => {
      var arrivals = moves_due(day, now)
      if now > 0 and arrivals.is_empty() { return [] }
      rng.shuffle(edit arrivals)
      var bursts: List<List<MoveId>> = [[]]
      while arrivals.pop() is some(id) { bursts.push([id]) }
      bursts
    },
    (dispatcher, _) => {
      expect herds_home(rehearse(dispatcher.day, dispatcher.unsent)) >= planned
    },
  )

  expect herds_home(evening) >= planned
}

test "on a day that runs to time, at least as many herds get home as the plan showed" (seed: u32) {
  set_time_limit(120s)
  var rng = random.new(seed)
  dark = 60 + rng.below(400)
  farm = match each(0..3) {
    0 => random_farm(edit rng, dark)
    1 => with_a_circular_wait(uneven_farm(edit rng, dark))
    else => with_dry_starts(edit rng, random_farm(edit rng, dark))
  }

  // The second day has no minute to spare.
  expect_homes_as_planned(edit rng, farm)
  last_end = planner.plan(Day.new(farm), 0).legs.map(leg => leg.end).max() else 0
  expect_homes_as_planned(edit rng, Farm { ..farm, dark: last_end + 1 })
}
