// A guess at the rest of the day, which the planner builds one move at a time. It supposes that
// every move takes as long as the map says, and that the unconfirmed ones reach their targets.
part timetable/routes, timetable/packing

import graph
import ./closures { has_open_gate, is_open_along }
import ./day { Day, Move, is_clear_for, is_due_in, is_due_to_be_freed }
import ./farm { Farm, HerdId, PlaceId, follows_gates, leads_to_water, total_minutes }
import ./minutes { Minute }

// A move that's planned and hasn't been sent.
pub data Leg { herd: HerdId, route: List<PlaceId>, start: Int, end: Int }

pub fn Leg.target(self) -> PlaceId { @route.last() else panic("a route has two ends") }

// A herd's going to a pasture, by whichever route. The planner puts a visit off if the pasture is
// only lent, and a silent rider could leave the herd stuck there.
pub data Visit { herd: HerdId, pasture: PlaceId }

pub type Timetable {
  pub readonly farm: Frozen<Farm>,
  // The places, with an edge for each open gate. `neighbors` is the same, in a form that proofs can
  // read.
  pub readonly land: Frozen<graph.Graph>,
  neighbors: Frozen<List<List<PlaceId>>>,
  pub readonly legs: List<Leg> = [],
  // Where the herds are after the last leg, by herd and by place.
  pub readonly positions: List<PlaceId>,
  pub readonly occupants: List<HerdId?>,
  // When the last move that uses each place, and each rider, is expected to end.
  pub readonly places_free_at: List<Int>,
  riders_free_at: List<Int>,
  // The rider who's free first. It's kept since every leg that a search tries asks for it.
  next_rider: Size,
  // The visits that have been put off, with the minute from which each may start.
  put_off_until: Map<Visit, Int> = Map(),
  // What it was begun from.
  pub readonly day: ProofOnly<Day>,
  pub readonly now: ProofOnly<Minute>,
}
  // Every leg follows open gates, takes the map's minutes, and ends at water before dark.
  claim every leg in @legs { is_sound(@day, leg) and leg.start >= @now }
  // Legs that share a lane or a pasture don't overlap in time.
  claim every later in 0..@legs.size {
    every earlier in 0..later {
      every place in @legs[later].route {
        if @legs[earlier].route.has(place) { @legs[earlier].end <= @legs[later].start }
      }
    }
  }
  // A leg that starts now has its route clear, and a rider, or waits for this minute's reports.
  claim every leg in @legs {
    if leg.start == @now { is_clear_or_due(@day, leg, @now) }
  }
  claim @legs.count(leg => leg.start == @now) + @riders_free_at.count(minute => minute == @now)
    <= riders_at_hand(@day, @now)
  // The rest say what the fields hold.
  claim @farm == @day.farm and are_neighbors(@day, @neighbors)
  claim @places_free_at.size == @farm.places.size and @occupants.size == @farm.places.size
  claim @positions.size == @day.positions.size and @positions.size == @farm.herds.size
  claim every herd, pasture in @positions {
    @occupants.get(pasture) is some(some(found)) and found == herd
  }
  claim every minute in @riders_free_at { minute >= @now }
  claim is_first_one_free(@riders_free_at, @next_rider)
  claim every leg in @legs {
    every place in leg.route { is_busy_after(@places_free_at, place, leg.end - 1) }
  }
  claim every move in @day.moves {
    every place in move.order.route {
      if move.confirmed is none { is_in_use(@day, @places_free_at, place, @now) }
    }
  }
  claim every herd, pasture in @day.positions {
    @positions.get(herd) is some(planned)
      and (planned == pasture
        or (is_in_use(@day, @places_free_at, pasture, @now)
          and is_in_use(@day, @places_free_at, planned, @now)))
  }

pub spec fn is_sound(day: Day, leg: Leg) -> Bool {
  is_way_to_water(day, leg.route)
    and leg.start < leg.end < day.farm.dark
    and leg.end == leg.start + total_minutes(day.farm, leg.route)
}

pub spec fn is_way_to_water(day: Day, route: [PlaceId]) -> Bool {
  leads_to_water(day.farm, route) and is_open_along(day.farm, day.closures, route)
}

spec fn is_first_one_free(free_at: [Int], rider: Size) -> Bool {
  rider < free_at.size and every minute in free_at { free_at[rider] <= minute }
}

spec fn is_busy_after(free_at: [Int], place: Int, minute: Int) -> Bool {
  0 <= place < free_at.size and free_at[place] > minute
}

spec fn is_in_use(day: Day, free_at: [Int], place: Int, now: Int) -> Bool {
  is_busy_after(free_at, place, now) or is_due_to_be_freed(day, place, now)
}

pub spec fn is_clear_or_due(day: Day, leg: Leg, now: Int) -> Bool {
  is_clear_for(day, leg.herd, leg.route)
    or any place in leg.route { is_due_to_be_freed(day, place, now) }
}

// The riders who are in, or due in this minute.
pub spec fn riders_at_hand(day: Day, now: Int) -> Int {
  range_list(0, day.farm.riders.size).count(rider => is_at_hand(day.farm, day.moves, rider, now))
}

spec fn is_at_hand(farm: Farm, moves: [Move], rider: Int, now: Int) -> Bool {
  every move in moves {
    move.confirmed is not none or move.order.rider != rider or is_due_in(farm, move, now)
  }
}

spec fn are_neighbors(day: Day, neighbors: [List<PlaceId>]) -> Bool {
  every place, others in neighbors {
    every other in others {
      other < day.farm.places.size and has_open_gate(day.farm, day.closures, place, other)
    }
  }
}

// From `start` on, a rider and the whole route are free for the herd, which is at its first place.
pub spec fn is_free_from(timetable: Timetable, herd: Int, route: [PlaceId], start: Int) -> Bool {
  0 <= herd < timetable.positions.size
    and route.size > 0
    and route[0] == timetable.positions[herd]
    and (any minute in timetable.riders_free_at { minute <= start })
    and every i, place in route {
      place < timetable.occupants.size
        and timetable.places_free_at[place] <= start
        and (i == 0 or timetable.occupants[place] is none)
    }
}

pub spec fn can_add(timetable: Timetable, leg: Leg) -> Bool {
  is_sound(timetable.day, leg) and is_free_from(timetable, leg.herd, leg.route, leg.start)
}

pub spec fn have_same_outset(a: Timetable, b: Timetable) -> Bool {
  identical(a.day, b.day) and a.now == b.now
}

pub fn Timetable.new(day: Day, now: Minute) -> Timetable {
  claim identical(result.day, day) and result.now == now

  farm = day.farm
  var positions = copy day.positions
  var places_free_at = List<Int>.filled(farm.places.size, now)
  var riders_free_at = List<Int>.filled(farm.riders.size, now)
  for id, move in day.moves {
    invariant every rider, minute in riders_free_at {
      minute >= now and (minute == now) == is_at_hand(farm, day.moves[..id], rider, now)
    }

    invariant every herd, pasture in positions {
      pasture == day.positions[herd] or any earlier in day.moves[..id] {
        earlier.confirmed is none
          and earlier.order.herd == herd
          and earlier.order.route.has(pasture)
      }
    }

    if not move.is_open() { continue }
    free_at = expected_confirmation(farm, move, now)
    positions[move.order.herd] = move.order.target()
    riders_free_at[move.order.rider] = free_at
    for place in move.order.route { places_free_at[place] = free_at }
  }

  var occupants = List<HerdId?>.filled(farm.places.size, none)
  for herd, pasture in positions { occupants[pasture] = herd }

  neighbors = neighbors_of(day)
  Timetable {
    farm: Frozen.of(farm),
    land: Frozen.of(land_of(neighbors)),
    neighbors: Frozen.of(neighbors),
    positions,
    occupants,
    places_free_at,
    next_rider: first_one_free(riders_free_at),
    riders_free_at,
    day: proof_only(day),
    now: proof_only(now),
  }
}

// A silence is expected to last as long again, so the longer it goes on, the longer a detour is
// worth taking.
fn expected_confirmation(farm: Farm, move: Move, now: Minute) -> Int {
  proved require move.confirmed is none
  claim result >= now and (result == now) == is_due_in(farm, move, now)

  due = move.due(farm)
  if move.is_overdue(farm, now) { now + (now - due) + 1 } else { due }
}

fn neighbors_of(day: Day) -> List<List<PlaceId>> {
  claim are_neighbors(day, result)

  var neighbors = List<List<PlaceId>>.filled(day.farm.places.size, [])
  for id, gate in day.farm.gates {
    if not day.closures.lets_through(day.farm, id) { continue }
    neighbors[gate.one_side].push(gate.other_side)
    neighbors[gate.other_side].push(gate.one_side)
  }

  neighbors
}

fn land_of(neighbors: [List<PlaceId>]) -> graph.Graph {
  graph.Graph.of(neighbors, (edit land, places) => for place in places { land.add(place) })
}

pub fn Timetable.destination(self, herd: HerdId) -> PlaceId { @farm.herds[herd].destination }

pub fn Timetable.is_home(self, herd: HerdId) -> Bool { @positions[herd] == @destination(herd) }

// The herds that aren't at their destinations after the last leg.
pub fn Timetable.away(self) -> List<HerdId> {
  var away = List<HerdId>()
  for herd in 0..@positions.size {
    if not @is_home(herd) { away.push(herd) }
  }

  away
}

// The herds that are away and have no water after the last leg.
pub fn Timetable.thirsty(self) -> List<HerdId> {
  @away().filter(herd => not @farm.has_water(@positions[herd]))
}

// The herds that a leg takes from their destinations, and that no later leg brings back.
pub fn Timetable.evicted(self) -> List<HerdId> {
  @away().filter(herd => {
    @legs.any(leg => leg.herd == herd and leg.route[0] == @destination(herd))
  })
}

fn first_one_free(riders_free_at: [Int]) -> Size {
  claim is_first_one_free(riders_free_at, result)

  riders_free_at.find_min_by(minute => minute) else panic("a map has a rider")
}

// The visit that the route makes, or none if the herd starts without water, and so mustn't wait.
pub fn Timetable.visit_by(self, herd: HerdId, route: [PlaceId]) -> Visit? {
  if @farm.has_water(route[0]) { Visit { herd, pasture: route[route.size - 1] } } else { none }
}

// No leg that's added from now on starts on this visit before that minute.
pub fn Timetable.put_off(edit self, visit: Visit, until: Int) {
  claim have_same_outset(self, old self)

  @put_off_until[visit] = until
}

// The first minute at which a rider and the whole route are free.
fn Timetable.free_at(self, route: [PlaceId]) -> Int {
  claim any minute in @riders_free_at { minute <= result }
  claim every place in route {
    place < @places_free_at.size and @places_free_at[place] <= result
  }

  var minute = @riders_free_at[@next_rider]
  for place in route { minute = max(minute, @places_free_at[place]) }
  minute
}

// The first minute at which the herd may set out along the route.
fn Timetable.earliest_start(self, herd: HerdId, route: [PlaceId]) -> Int {
  free_at = @free_at(route)
  visit = @visit_by(herd, route) else return free_at
  max(free_at, @put_off_until.get(visit) else free_at)
}

// The herd's soonest leg along the route, if it starts where the herd is, passes no other and ends
// before dark. Every leg that's added is made here, so a search only has to find its route.
fn Timetable.leg_along(
  self,
  herd: HerdId,
  take route: List<PlaceId>,
  not_before: Int? = none,
) -> Leg? {
  claim if result is some(leg) and is_way_to_water(@day, old route) { can_add(self, leg) }

  if @positions[herd] != route[0] { return none }
  if route[1..].any(place => @occupants[place] is not none) { return none }

  earliest = @earliest_start(herd, route)
  start = max(earliest, not_before else earliest)
  end = start + @farm.minutes_along(route)
  if end < @farm.dark { Leg { herd, route, start, end } } else { none }
}

// Adds a leg that was worked out from this timetable as it is now.
pub fn Timetable.add(edit self, take leg: Leg) {
  proved require can_add(self, leg)
  claim have_same_outset(self, old self)

  @add_with(@next_rider, leg)
}

fn Timetable.add_with(edit self, rider: Size, take leg: Leg) {
  proved require can_add(self, leg)
  proved require rider < @riders_free_at.size and @riders_free_at[rider] <= leg.start
  claim have_same_outset(self, old self)

  @riders_free_at[rider] = leg.end
  @next_rider = first_one_free(@riders_free_at)
  for place in leg.route { @places_free_at[place] = leg.end }
  @occupants[@positions[leg.herd]] = none
  @occupants[leg.target()] = leg.herd
  @positions[leg.herd] = leg.target()
  @legs.push(leg)
}

// Adds legs from another timetable, in order, each as early as it can go here. Returns none if one
// of them can't be made any more.
pub fn Timetable.followed_by(self, legs: [Leg]) -> Timetable? {
  proved require every leg in legs { is_way_to_water(@day, leg.route) }
  claim if result is some(longer) { have_same_outset(longer, self) }

  var longer = copy self
  for leg in legs { longer.add(try longer.leg_along(leg.herd, leg.route)) }
  longer
}

// The first minute at which the herd could set out again.
pub fn Timetable.ready_at(self, herd: HerdId) -> Int {
  max(@riders_free_at[@next_rider], @places_free_at[@positions[herd]])
}

// When each rider, soonest first, and each place could next be used, by a leg that starts no sooner
// than those before it. Any plan can be put in that order.
pub fn Timetable.free_times(self) -> List<Int> {
  riders = @riders_free_at.sorted()
  var soonest = riders[0]
  for leg in @legs { soonest = max(soonest, leg.start) }
  (riders + @places_free_at).map(minute => max(minute, soonest))
}
