// Where the herds are and which moves they've been sent on. The safety rules are all here. The
// planner only proposes moves, and nothing outside this module can change a Day.
part day/move, day/saved_reports

import json { Json }
import ./closures { Closures, are_first_open_gates, is_open_along }
import ./farm {
  Farm, GateId, Head, HerdId, Passage, PlaceId, RiderId, leads_to_water, total_minutes,
}
import ./minutes { Minute }

// A position in the day's list of moves. On the radio, moves are numbered from 1.
pub type MoveId = Size

// The route begins with the pasture that the herd is in, and ends with the one it's sent to.
pub data Order { herd: HerdId, rider: RiderId, route: List<PlaceId> }

// The pasture that a rider says the herd is in, and how many head were counted there.
pub data Sighting { pasture: PlaceId, head: Head }

// Where a rider says that the herd is. Nobody can count in a lane.
pub type Location = pasture(Sighting) | lane(PlaceId)

// Where a rider says that the herd is not. Reports carry no time, so this is all that tells the
// answer to a doubt from an older report. Only a report that an earlier version saved denies
// `any_place`.
pub type Denial = nothing | place(PlaceId) | any_place

pub data Report {
  move: MoveId,
  location: Location,
  // Whether the rider said that the herd stays in that pasture.
  is_stopped: Bool,
  denies: Denial = :nothing,
}

// A herd that was reported where it shouldn't be.
pub data Stray { herd: HerdId, place: PlaceId }

pub data Sent { order: Order, minute: Minute }
pub data Opened { passage: Passage, number: Int }
pub type Event = sent(Sent) | heard(Report) | closed(Passage) | opened(Opened)

pub type Day {
  pub readonly farm: Farm,
  // The pasture that each herd was last confirmed in.
  pub readonly positions: List<PlaceId>,
  pub readonly moves: List<Move> = [],
  // The moves that are held, each with the latest stray that was reported on its route.
  pub readonly holds: Map<MoveId, Stray> = Map(),
  pub readonly closures: Closures,
  // Every change that has been made, in order.
  pub readonly history: List<Event> = [],
}
  claim @positions.size == @farm.herds.size
  claim every move in @moves { move.order.herd < @positions.size }
  // No two herds are in the same pasture.
  claim every a in 0..@positions.size {
    every b in 0..@positions.size { a == b or @positions[a] != @positions[b] }
  }
  // The route of an unconfirmed move has its own herd on it, and no other.
  claim every move in @moves {
    every herd, pasture in @positions {
      if move.confirmed is none { move.order.route.has(pasture) == (herd == move.order.herd) }
    }
  }
  // Two unconfirmed moves share no lane, pasture or rider.
  claim every a, first in @moves {
    every b, second in @moves {
      if a != b and first.confirmed is none and second.confirmed is none {
        first.order.rider != second.order.rider
          and every place in first.order.route { not second.order.route.has(place) }
      }
    }
  }
  // A move only gives up its route once its rider has said that the herd has arrived or stopped.
  claim every id, move in @moves {
    move.confirmed is none or @history.any(event => says_herd_is_at_rest(event, id, move.order))
  }
  claim every move in @moves {
    move.confirmed is none or (move.news is none and move.news_count is none)
  }
  // No move forgets its latest count.
  claim every id: Int {
    last_count_heard(@history, id)
      == if @moves.get(id) is some(move) { latest_count_on(move) } else { none }
  }
  // No herd is left to ride on toward the place where another is in doubt.
  claim every doubted in @moves {
    every id, move in @moves {
      if doubted.doubt is some(seen)
          and is_headed_for_stray(move, doubted.order.herd, seen.place()) {
        @holds.has(id)
      }
    }
  }
  // No hold outlasts its move, or the day's last doubt.
  claim every id, _ in @holds { id < @moves.size and @moves[id].confirmed is none }
  claim @holds.is_empty() or any move in @moves { move.doubt is not none }
  // What's closed follows from the map and the history, so a restart changes none of it.
  claim every passage: Passage {
    @closures.has(passage) == is_left_closed(@farm, @history, passage)
  }
  // Every move was expected to end at water before dark.
  claim every move in @moves {
    is_expected_at_water_by_dark(@farm, move.order.route, move.sent)
  }
  claim every method { @farm == old @farm }
  // No move is forgotten or rerouted.
  claim every method {
    @moves.size >= (old @moves).size and every id, move in old @moves {
      @moves[id].order == move.order and @moves[id].gates == move.gates
    }
  }
  // A new closure never gets a number that has been given out, so no earlier `open` fits it.
  claim every method {
    @closures.count >= (old @closures).count and every passage, number in @closures.numbers {
      number > (old @closures).count or (old @closures).numbers.get(passage) == number
    }
  }
  // No change is left out of the history, which is what gets saved.
  claim every method {
    @history.size > (old @history).size
      or (@moves == old @moves
        and @positions == old @positions
        and @holds == old @holds
        and @closures == old @closures)
  }

spec fn says_herd_is_at_rest(event: Event, id: Int, order: Order) -> Bool {
  event is :heard(report)
    and report.move == id
    and report.location is :pasture(seen)
    and order.route.has(seen.pasture)
    and (report.is_stopped or order.route.last() == seen.pasture)
}

// The count in the last report on that move that had one, whether or not it fit.
pub spec fn last_count_heard(history: [Event], id: Int) -> Sighting? {
  last = history.last() else return none
  if last is :heard(report) and report.move == id and report.location is :pasture(seen) {
    return seen
  }

  last_count_heard(history[..history.size - 1], id)
}

spec fn is_left_closed(farm: Farm, history: [Event], passage: Passage) -> Bool {
  last = history.last() else return farm.closed.has(passage)
  if last == :closed(passage) { return true }
  if last is :opened(opened) and opened.passage == passage { return false }
  is_left_closed(farm, history[..history.size - 1], passage)
}

pub spec fn is_headed_for_stray(move: Move, herd: Int, stray_place: Int) -> Bool {
  move.confirmed is none
    and move.order.herd != herd
    and any place in move.order.route { place == stray_place }
}

pub spec fn is_closed_on_route(day: Day, id: Int, passage: Passage) -> Bool {
  day.moves.get(id) is some(move)
    and move.confirmed is none
    and day.closures.numbers.has(passage)
    and goes_through(move, passage)
}

pub spec fn goes_through(move: Move, passage: Passage) -> Bool {
  (any gate in move.gates { passage == :gate(gate) })
    or any place in move.order.route { passage == :lane(place) }
}

spec fn is_expected_at_water_by_dark(farm: Farm, route: [PlaceId], start: Int) -> Bool {
  route.last() is some(end)
    and farm.places.get(end) is some(pasture)
    and pasture.ground == :watered_pasture
    and start + route.sum(id => if farm.places.get(id) is some(place) { place.minutes } else { 0 })
      < farm.dark
}

// The route starts where the herd is, has no other herd on it, and isn't reserved.
pub spec fn is_clear_for(day: Day, herd: Int, route: [PlaceId]) -> Bool {
  0 <= herd < day.positions.size
    and route.first() == day.positions[herd]
    and (every other, pasture in day.positions { other == herd or not route.has(pasture) })
    and every move in day.moves {
      move.confirmed is not none or every place in route { not move.order.route.has(place) }
    }
}

pub spec fn is_out(moves: [Move], rider: Int) -> Bool {
  any move in moves { move.confirmed is none and move.order.rider == rider }
}

pub spec fn idle_riders(day: Day) -> Int {
  range_list(0, day.farm.riders.size).count(rider => not is_out(day.moves, rider))
}

// It's unconfirmed, and its report is expected within this minute.
pub spec fn is_due_in(farm: Farm, move: Move, minute: Int) -> Bool {
  move.confirmed is none and move.sent + total_minutes(farm, move.order.route) == minute
}

pub spec fn is_due_to_be_freed(day: Day, place: Int, minute: Int) -> Bool {
  any move in day.moves {
    is_due_in(day.farm, move, minute) and move.order.route.has(place)
  }
}

spec fn may_be_sent(day: Day, order: Order, now: Int) -> Bool {
  (every move in day.moves { move.doubt is none })
    and order.rider < day.farm.riders.size
    and not is_out(day.moves, order.rider)
    and is_clear_for(day, order.herd, order.route)
    and leads_to_water(day.farm, order.route)
    and is_open_along(day.farm, day.closures, order.route)
    and now + total_minutes(day.farm, order.route) < day.farm.dark
}

pub fn Day.new(take farm: Farm) -> Day {
  claim result.moves.is_empty() and result.history.is_empty()
  claim every id, herd in result.farm.herds { result.positions[id] == herd.start }
  claim every passage: Passage {
    result.closures.has(passage) == result.farm.closed.has(passage)
  }

  positions = farm.herds.map(herd => herd.start)
  closures = Closures.new(farm.closed)
  Day { farm, positions, closures }
}

pub fn Location.place(self) -> PlaceId {
  match self {
    :pasture(sighting) => sighting.pasture
    :lane(id) => id
  }
}

// Whether the map has such a pasture, or such a lane.
pub fn Location.is_on(self, farm: Farm) -> Bool {
  match self {
    :pasture(sighting) => farm.is_pasture(sighting.pasture)
    :lane(id) => farm.is_lane(id)
  }
}

pub fn Order.target(self) -> PlaceId { @route.last() else panic("a route has two ends") }

pub table Refusal | message: Str {
  herd_is_astray  | "nobody is sure where one of the herds is"
  no_such_herd    | "there's no such herd"
  no_such_rider   | "there's no such rider"
  no_such_route   | "gates don't lead that way from the herd's pasture"
  route_is_closed | "a gate or a lane on the route is closed"
  rider_is_out    | "the rider is on another move"
  route_is_taken  | "the route has another herd on it, or is reserved"
  no_water        | "there's no water where it ends"
  too_late        | "it wouldn't end before dark"
}

// A herd that was seen where it shouldn't be could be in any lane, so no route is known to be free.
pub fn Day.is_in_doubt(self) -> Bool { @moves.any(move => move.doubt is not none) }

// The unconfirmed move of another herd whose route has the report's place on it. There's at most
// one, since such routes don't meet.
pub fn Day.move_in_the_way(self, report: Report) -> MoveId? {
  herd = @moves[report.move].order.herd
  @moves.find_where(move => {
    move.is_open() and move.order.herd != herd and move.order.route.has(report.location.place())
  })
}

// What's closed on the route of an unconfirmed move, by number.
pub fn Day.closures_on(self, id: MoveId) -> List<Passage> {
  claim every passage: Passage { result.has(passage) == is_closed_on_route(self, id, passage) }

  move = @moves[id]
  if not move.is_open() { return [] }
  @closures.numbers.keys().filter(passage => move.uses(passage))
}

fn Day.is_rider_out(self, rider: RiderId) -> Bool {
  @moves.any(move => move.is_open() and move.order.rider == rider)
}

// The first rider on the map who isn't out.
pub fn Day.free_rider(self) -> RiderId? {
  claim (result is not none) == (idle_riders(self) > 0)
  claim if result is some(rider) { rider < @farm.riders.size and not is_out(@moves, rider) }

  for rider in 0..@farm.riders.size {
    if not @is_rider_out(rider) { return rider }
  }

  none
}

fn Day.is_free_for(self, herd: HerdId, place: PlaceId) -> Bool {
  (every other, pasture in @positions { other == herd or pasture != place })
    and not @moves.any(move => move.is_open() and move.order.route.has(place))
}

// Whether some of the route is reserved for a move whose report is due in this minute.
pub fn Day.awaits_report_for(self, route: [PlaceId], now: Minute) -> Bool {
  claim result == any place in route { is_due_to_be_freed(self, place, now) }

  @moves.any(move => {
    move.is_open() and move.due(@farm) == now and route.any(place => move.order.route.has(place))
  })
}

// Why the order can't be given now, or none if it can.
pub fn Day.refusal(self, order: Order, now: Minute) -> Refusal? {
  claim (result is none) == may_be_sent(self, order, now)

  if @is_in_doubt() { return :herd_is_astray }
  position = @positions.get(order.herd) else return :no_such_herd
  if order.rider >= @farm.riders.size { return :no_such_rider }
  if not @farm.is_route(order.route) or order.route[0] != position { return :no_such_route }
  if @closures.gates_along(@farm, order.route) is none { return :route_is_closed }
  if @is_rider_out(order.rider) { return :rider_is_out }
  if not order.route.all(place => @is_free_for(order.herd, place)) { return :route_is_taken }
  if not @farm.has_water(order.target()) { return :no_water }
  if now + @farm.minutes_along(order.route) >= @farm.dark { return :too_late }
  none
}

// Starts a move, which reserves its whole route.
pub fn Day.send(edit self, order: Order, now: Minute) -> MoveId {
  // An order is refused only if it would break a rule.
  claim succeeds == may_be_sent(old self, order, now)
  claim if succeeds {
    result == (old @moves).size and idle_riders(self) == idle_riders(old self) - 1
  }

  claim if succeeds {
    @moves == old @moves + [Move { order, gates: @moves[result].gates, sent: now }]
      and are_first_open_gates(@farm, @closures, order.route, @moves[result].gates)
  }

  claim if succeeds {
    every move in old @moves { move.doubt is none }
  }

  // Nothing that's closed is on the new move's way.
  claim if succeeds {
    every passage, _ in @closures.numbers { not goes_through(@moves[result], passage) }
  }

  claim if succeeds {
    @history == old @history + [:sent(Sent { order, minute: now })]
  }

  claim if fails { @moves == old @moves }
  claim @positions == old @positions and identical(@closures, old @closures)

  if @refusal(order, now) is some(reason) { fail reason }
  gates = @closures.gates_along(@farm, order.route) else panic("the route is open")
  @history.push(:sent(Sent { order, minute: now }))
  @moves.push(Move { order, gates, sent: now })
  proof one_more_is_out(old @moves, @moves, order.rider, @farm.riders.size)
  @moves.size - 1
}

proof fn one_more_is_out(before: [Move], after: [Move], sent: Int, riders: Size) {
  require 0 <= sent, not is_out(before, sent)
  require every rider in 0..riders {
    is_out(after, rider) == (rider == sent or is_out(before, rider))
  }

  claim range_list(0, riders).count(rider => not is_out(after, rider))
    == range_list(0, riders).count(rider => not is_out(before, rider))
      - if sent < riders { 1 } else { 0 }

  if riders > 0 { one_more_is_out(before, after, sent, riders - 1) }
}

// Returns false if it was closed already.
pub fn Day.close(edit self, passage: Passage) -> Bool {
  claim @closures.has(passage) and result == not (old @closures).has(passage)
  claim every other: Passage {
    other == passage or @closures.has(other) == (old @closures).has(other)
  }

  claim @history == if result { old @history + [:closed(passage)] } else { old @history }

  // No reserved route is freed or changed.
  claim @moves == old @moves and @positions == old @positions and identical(@holds, old @holds)

  if not @closures.close(passage) { return false }
  @history.push(:closed(passage))
  true
}

// Returns false unless `number` is that of the closure in force.
pub fn Day.open(edit self, passage: Passage, number: Int) -> Bool {
  claim result == ((old @closures).numbers.get(passage) == number)
  claim @closures.has(passage) == ((old @closures).has(passage) and not result)
  claim every other: Passage {
    other == passage or @closures.has(other) == (old @closures).has(other)
  }

  claim @history
    == if result { old @history + [:opened(Opened { passage, number })] } else { old @history }

  // No reserved route is freed or changed.
  claim @moves == old @moves and @positions == old @positions and identical(@holds, old @holds)

  if not @closures.open(passage, number) { return false }
  @history.push(:opened(Opened { passage, number }))
  true
}

// Takes in a rider's report on a move. `Move.take_in` says what it does to that move, and this adds
// what it does to the rest of the day.
pub fn Day.hear(edit self, report: Report) -> Verdict {
  require report.move < @moves.size, report.location.is_on(@farm)
  spec seen_in = report.location.place()
  spec before = old @moves[report.move]

  claim @history == old @history + [:heard(report)] and identical(@closures, old @closures)

  // A report never touches another move.
  claim result == before.verdict_on(report) and @moves[report.move] == after_report(before, report)
  claim every other, move in old @moves { other == report.move or @moves[other] == move }

  // A report from a lane ends no move, and so frees no route.
  claim if @farm.is_lane(seen_in) {
    @positions == old @positions
      and every other, move in old @moves { @moves[other].confirmed == move.confirmed }
  }

  // A herd in a lane that isn't reserved for its move stops all new moves.
  claim if @farm.is_lane(seen_in) and not is_on_open_route(before, seen_in) { @is_in_doubt() }

  // A herd is only believed to have moved when its move is confirmed.
  claim every herd, pasture in old @positions {
    @positions[herd]
      == if result == :confirmed and herd == before.order.herd { seen_in } else { pasture }
  }

  // A stray holds the move whose route it's on. That lasts until the move ends or no doubt is left.
  claim every other, move in @moves {
    if result == :doubted and is_headed_for_stray(move, before.order.herd, seen_in) {
      @holds.get(other) == Stray { herd: before.order.herd, place: seen_in }
    } else if move.confirmed is none and @is_in_doubt() {
      @holds.get(other) == (old @holds).get(other)
    } else {
      not @holds.has(other)
    }
  }

  (id, place) = (report.move, report.location.place())
  herd = @moves[id].order.herd
  verdict = @moves[id].verdict_on(report)
  if verdict is :doubted and @move_in_the_way(report) is some(held) {
    @holds[held] = Stray { herd, place }
  }

  if verdict is :confirmed {
    @positions[herd] = place
    _ = @holds.swap_remove(id)
  }

  @moves[id].take_in(report)
  if @moves.all(move => move.doubt is none) { @holds.clear() }
  @history.push(:heard(report))
  verdict
}
