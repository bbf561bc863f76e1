// A guess at the rest of the day, which the planner builds one move at a time. It supposes that
// every move takes as long as the map says, and that the unconfirmed ones reach their targets.
import graph
import ./day { Day, Move }
import ./farm { Farm, HerdId, PlaceId }
import ./minutes { Minute }

// A move that's planned and hasn't been sent.
pub data Leg { herd: HerdId, route: List<PlaceId>, start: Int, end: Int }

pub fn Leg.target(self) -> PlaceId { @route.last() else panic("a route has two ends") }

pub type Timetable {
  pub readonly farm: Frozen<Farm>,
  // The places, with an edge for each gate. `neighbors` is the same, in a form that proofs can
  // read.
  pub readonly land: Frozen<graph.Graph>,
  neighbors: Frozen<List<List<PlaceId>>>,
  pub readonly legs: List<Leg> = [],
  // Where the herds are after the last leg, by herd and by place.
  pub readonly positions: List<PlaceId>,
  pub readonly occupants: List<HerdId?>,
  // When the last move that uses each place, and each rider, is expected to end.
  places_free_at: List<Int>,
  riders_free_at: List<Int>,
}

pub fn Timetable.new(day: Day, now: Minute) -> Timetable {
  farm = day.farm
  var positions = copy day.positions
  var places_free_at = List<Int>.filled(farm.places.size, now)
  var riders_free_at = List<Int>.filled(farm.riders.size, now)
  for move in day.moves {
    if not move.is_open() { continue }
    free_at = expected_confirmation(farm, move, now)
    positions[move.order.herd] = move.order.target()
    riders_free_at[move.order.rider] = free_at
    for place in move.order.route { places_free_at[place] = free_at }
  }

  var occupants = List<HerdId?>.filled(farm.places.size, none)
  for herd, pasture in positions { occupants[pasture] = herd }
  neighbors = neighbors_of(farm)
  Timetable {
    farm: Frozen.of(farm),
    land: Frozen.of(land_of(neighbors)),
    neighbors: Frozen.of(neighbors),
    positions,
    occupants,
    places_free_at,
    riders_free_at,
  }
}

// This is always later than now, so no leg that starts now crosses a reserved route. A silence is
// expected to last as long again, so the longer it goes on, the longer a detour is worth taking.
fn expected_confirmation(farm: Farm, move: Move, now: Minute) -> Int {
  claim result > now

  due = move.due(farm)
  if now < due { due } else { now + (now - due) + 1 }
}

fn neighbors_of(farm: Farm) -> List<List<PlaceId>> {
  var neighbors = List<List<PlaceId>>.filled(farm.places.size, [])
  for gate in farm.gates {
    neighbors[gate.one_side].push(gate.other_side)
    neighbors[gate.other_side].push(gate.one_side)
  }

  neighbors
}

fn land_of(neighbors: [List<PlaceId>]) -> graph.Graph {
  graph.Graph.of(neighbors, (edit land, places) => for place in places { land.add(place) })
}

pub fn Timetable.destination(self, herd: HerdId) -> PlaceId { @farm.herds[herd].destination }

pub fn Timetable.is_home(self, herd: HerdId) -> Bool { @positions[herd] == @destination(herd) }

// The herds that aren't at their destinations after the last leg.
pub fn Timetable.away(self) -> List<HerdId> {
  var away = List<HerdId>()
  for herd in 0..@positions.size {
    if not @is_home(herd) { away.push(herd) }
  }

  away
}

// Whether this gets more herds home than the other, or as many with fewer moves.
pub fn Timetable.beats(self, other: Timetable) -> Bool {
  (@away().size, @legs.size) < (other.away().size, other.legs.size)
}

fn Timetable.next_rider(self) -> Size {
  @riders_free_at.find_min_by(minute => minute) else panic("a map has a rider")
}

// Adds a leg that was worked out from this timetable as it is now.
pub fn Timetable.add(edit self, take leg: Leg) {
  @riders_free_at[@next_rider()] = leg.end
  for place in leg.route { @places_free_at[place] = leg.end }
  @occupants[@positions[leg.herd]] = none
  @occupants[leg.target()] = leg.herd
  @positions[leg.herd] = leg.target()
  @legs.push(leg)
}

// Adds legs from another timetable, in order, each as early as it can go here. Returns none if one
// of them can't be made any more.
pub fn Timetable.followed_by(self, legs: [Leg]) -> Timetable? {
  var longer = copy self
  for leg in legs { longer.add(try longer.leg_along(leg.herd, leg.route)) }
  longer
}

// The herd's soonest leg along the route, if it starts where the herd is, passes no other and ends
// before dark.
fn Timetable.leg_along(self, herd: HerdId, route: [PlaceId]) -> Leg? {
  if @positions[herd] != route[0] { return none }
  if route[1..].any(place => @occupants[place] is not none) { return none }

  var start = @riders_free_at[@next_rider()]
  for place in route { start = max(start, @places_free_at[place]) }
  end = start + @farm.minutes_along(route)
  if end < @farm.dark { Leg { herd, route, start, end } } else { none }
}

// The first minute at which the herd could set out again.
pub fn Timetable.ready_at(self, herd: HerdId) -> Int {
  max(@riders_free_at[@next_rider()], @places_free_at[@positions[herd]])
}

// When each rider, soonest first, and each place could next be used, by a leg that starts no sooner
// than those before it. Any plan can be put in that order.
pub fn Timetable.free_times(self) -> List<Int> {
  riders = @riders_free_at.sorted()
  var soonest = riders[0]
  for leg in @legs { soonest = max(soonest, leg.start) }
  (riders + @places_free_at).map(minute => max(minute, soonest))
}

// Legs that take the herd to water by any route, since a slower one may leave a lane to another
// herd. It stops at about `limit` routes, and tries those with the fewest places first.
pub fn Timetable.legs_by_any_route(self, herd: HerdId, limit: Int) -> List<Leg> {
  var routes: List<List<PlaceId>> = [[@positions[herd]]], legs = List<Leg>(), at = 0
  while at < routes.size < limit {
    so_far = copy routes[at]
    at += 1
    for next in @neighbors[so_far[so_far.size - 1]] {
      // If an earlier place has a gate to this one too, the places between are used for nothing.
      if so_far[..so_far.size - 1].any(place => @neighbors[place].has(next)) { continue }
      if so_far.has(next) { continue }

      route = so_far + [next]
      leg = @leg_along(herd, route) else continue
      if @farm.has_water(next) { legs.push(leg) }
      routes.push(route)
    }
  }

  legs
}

// Legs that take the herd to water before dark, past no other herd, for each pasture that
// `is_wanted`. The soonest to end come first, and there are at most `limit`.
pub fn Timetable.legs_for(
  self,
  herd: HerdId,
  limit: Int,
  is_wanted: fn(PlaceId) -> Bool,
) -> List<Leg> {
  from = @positions[herd]
  ready = @ready_at(herd)
  gathered = ready + @farm.places[from].minutes

  // `search` only says which place to go on from. The routes and their times come from `steps`,
  // and `best` has the last step of the best route to each place so far.
  var steps: List<Step> = [Step { place: from, previous: 0, start: ready, end: gathered }]
  steps.reserve(@farm.places.size)
  var best = List<Size>.filled(@farm.places.size, 0), legs = List<Leg>()
  var search = graph.Search.new(@land.node_count)
  search.start([graph.Step { to: from, cost: 0 }])
  while legs.size < limit and search.next() is some((place, _)) {
    at = best[place]
    step = copy steps[at]
    if at > 0 and @farm.has_water(step.place) and is_wanted(step.place) {
      legs.push(Leg { herd, route: route_of(steps, at), start: step.start, end: step.end })
    }

    for next in @neighbors[step.place] {
      // A move waits until its whole route is free, so a busy place delays its start.
      start = max(step.start, @places_free_at[next])
      end = step.end + (start - step.start) + @farm.places[next].minutes
      if @occupants[next] is not none or end >= @farm.dark { continue }
      if search.relax(graph.Step { to: next, cost: u32(end - step.end) }) {
        best[next] = steps.size
        steps.push(Step { place: next, previous: at, start, end })
      }
    }
  }

  legs
}

// The last place of a route, and when a move along that route would start and end. `previous` is
// the position of the step before it, in a list whose first step is where the herd is.
data Step { place: PlaceId, previous: Size, start: Int, end: Int }

fn route_of(steps: [Step], last: Size) -> List<PlaceId> {
  var backward: List<PlaceId> = [steps[last].place], at = last
  while at > 0 {
    at = steps[at].previous
    backward.push(steps[at].place)
  }

  backward.reverse()
  backward
}

// The leg that takes the herd straight to its destination, if there's one.
pub fn Timetable.leg_home(self, herd: HerdId) -> Leg? {
  destination = @destination(herd)
  if @occupants[destination] is not none { return none }
  var legs = @legs_for(herd, 1, place => place == destination)
  legs.pop()
}

// The quickest ways from the herd's destination to each place, as if no herd were in the way.
pub fn Timetable.ways_from_destination(self, herd: HerdId) -> graph.ShortestPaths {
  var search = graph.Search.new(@land.node_count)
  search.start([graph.Step { to: @destination(herd), cost: 0 }])
  while search.next() is some((place, _)) {
    for next in @land.successors(place) {
      _ = search.relax(graph.Step { to: next, cost: u32(@farm.places[next].minutes) })
    }
  }

  search.paths
}
