// A guess at the rest of the day, which the planner builds one move at a time. It supposes that
// every move takes as long as the map says, and that the unconfirmed ones reach their targets.
import graph
import ./closures { has_open_gate, is_open_along }
import ./day { Day, Move, is_clear_for, is_due_in, is_due_to_be_freed }
import ./farm { Farm, HerdId, PlaceId, follows_gates, leads_to_water, total_minutes }
import ./minutes { Minute }

// A move that's planned and hasn't been sent.
pub data Leg { herd: HerdId, route: List<PlaceId>, start: Int, end: Int }

pub fn Leg.target(self) -> PlaceId { @route.last() else panic("a route has two ends") }

// A herd's leg from water that ends in this pasture.
pub data Stop { herd: HerdId, pasture: PlaceId }

pub type Timetable {
  pub readonly farm: Frozen<Farm>,
  // The places, with an edge for each open gate. `neighbors` is the same, in a form that proofs can
  // read.
  pub readonly land: Frozen<graph.Graph>,
  neighbors: Frozen<List<List<PlaceId>>>,
  pub readonly legs: List<Leg> = [],
  // Where the herds are after the last leg, by herd and by place.
  pub readonly positions: List<PlaceId>,
  pub readonly occupants: List<HerdId?>,
  // When the last move that uses each place, and each rider, is expected to end.
  pub readonly places_free_at: List<Int>,
  riders_free_at: List<Int>,
  // The stops that have been put off, with the minute from which each may start.
  stops_allowed_at: Map<Stop, Int> = Map(),
  // What it was begun from.
  pub readonly day: ProofOnly<Day>,
  pub readonly now: ProofOnly<Minute>,
}
  // Every leg follows open gates, takes the map's minutes, and ends at water before dark.
  claim every leg in @legs { is_sound(@day, leg) and leg.start >= @now }
  // Legs that share a lane or a pasture don't overlap in time.
  claim every later in 0..@legs.size {
    every earlier in 0..later {
      every place in @legs[later].route {
        if @legs[earlier].route.has(place) { @legs[earlier].end <= @legs[later].start }
      }
    }
  }
  // A leg that starts now has its route clear, and a rider, or waits for this minute's reports.
  claim every leg in @legs {
    if leg.start == @now { is_clear_or_due(@day, leg, @now) }
  }
  claim @legs.count(leg => leg.start == @now) + @riders_free_at.count(minute => minute == @now)
    <= riders_at_hand(@day, @now)
  // The rest say what the fields hold.
  claim @farm == @day.farm and are_neighbors(@day, @neighbors)
  claim @places_free_at.size == @farm.places.size and @occupants.size == @farm.places.size
  claim @positions.size == @day.positions.size and @positions.size == @farm.herds.size
  claim every herd, pasture in @positions {
    @occupants.get(pasture) is some(some(found)) and found == herd
  }
  claim every minute in @riders_free_at { minute >= @now }
  claim every leg in @legs {
    every place in leg.route { is_busy_after(@places_free_at, place, leg.end - 1) }
  }
  claim every move in @day.moves {
    every place in move.order.route {
      if move.confirmed is none { is_in_use(@day, @places_free_at, place, @now) }
    }
  }
  claim every herd, pasture in @day.positions {
    @positions.get(herd) is some(planned)
      and (planned == pasture
        or (is_in_use(@day, @places_free_at, pasture, @now)
          and is_in_use(@day, @places_free_at, planned, @now)))
  }

pub spec fn is_sound(day: Day, leg: Leg) -> Bool {
  is_way_to_water(day, leg.route)
    and leg.start < leg.end < day.farm.dark
    and leg.end == leg.start + total_minutes(day.farm, leg.route)
}

pub spec fn is_way_to_water(day: Day, route: [PlaceId]) -> Bool {
  leads_to_water(day.farm, route) and is_open_along(day.farm, day.closures, route)
}

spec fn follows_open_gates(day: Day, route: [PlaceId]) -> Bool {
  follows_gates(day.farm, route) and is_open_along(day.farm, day.closures, route)
}

spec fn is_busy_after(free_at: [Int], place: Int, minute: Int) -> Bool {
  0 <= place < free_at.size and free_at[place] > minute
}

spec fn is_in_use(day: Day, free_at: [Int], place: Int, now: Int) -> Bool {
  is_busy_after(free_at, place, now) or is_due_to_be_freed(day, place, now)
}

pub spec fn is_clear_or_due(day: Day, leg: Leg, now: Int) -> Bool {
  is_clear_for(day, leg.herd, leg.route)
    or any place in leg.route { is_due_to_be_freed(day, place, now) }
}

// The riders who are in, or due in this minute.
pub spec fn riders_at_hand(day: Day, now: Int) -> Int {
  range_list(0, day.farm.riders.size).count(rider => is_at_hand(day.farm, day.moves, rider, now))
}

spec fn is_at_hand(farm: Farm, moves: [Move], rider: Int, now: Int) -> Bool {
  every move in moves {
    move.confirmed is not none or move.order.rider != rider or is_due_in(farm, move, now)
  }
}

spec fn are_neighbors(day: Day, neighbors: [List<PlaceId>]) -> Bool {
  every place, others in neighbors {
    every other in others {
      other < day.farm.places.size and has_open_gate(day.farm, day.closures, place, other)
    }
  }
}

// From `start` on, a rider and the whole route are free for the herd, which is at its first place.
pub spec fn is_free_from(timetable: Timetable, herd: Int, route: [PlaceId], start: Int) -> Bool {
  0 <= herd < timetable.positions.size
    and route.size > 0
    and route[0] == timetable.positions[herd]
    and (any minute in timetable.riders_free_at { minute <= start })
    and every i, place in route {
      place < timetable.occupants.size
        and timetable.places_free_at[place] <= start
        and (i == 0 or timetable.occupants[place] is none)
    }
}

pub spec fn can_add(timetable: Timetable, leg: Leg) -> Bool {
  is_sound(timetable.day, leg) and is_free_from(timetable, leg.herd, leg.route, leg.start)
}

pub spec fn have_same_outset(a: Timetable, b: Timetable) -> Bool {
  identical(a.day, b.day) and a.now == b.now
}

pub fn Timetable.new(day: Day, now: Minute) -> Timetable {
  claim identical(result.day, day) and result.now == now

  farm = day.farm
  var positions = copy day.positions
  var places_free_at = List<Int>.filled(farm.places.size, now)
  var riders_free_at = List<Int>.filled(farm.riders.size, now)
  for id, move in day.moves {
    invariant every rider, minute in riders_free_at {
      minute >= now and (minute == now) == is_at_hand(farm, day.moves[..id], rider, now)
    }

    invariant every herd, pasture in positions {
      pasture == day.positions[herd] or any earlier in day.moves[..id] {
        earlier.confirmed is none
          and earlier.order.herd == herd
          and earlier.order.route.has(pasture)
      }
    }

    if not move.is_open() { continue }
    free_at = expected_confirmation(farm, move, now)
    positions[move.order.herd] = move.order.target()
    riders_free_at[move.order.rider] = free_at
    for place in move.order.route { places_free_at[place] = free_at }
  }

  var occupants = List<HerdId?>.filled(farm.places.size, none)
  for herd, pasture in positions { occupants[pasture] = herd }

  neighbors = neighbors_of(day)
  Timetable {
    farm: Frozen.of(farm),
    land: Frozen.of(land_of(neighbors)),
    neighbors: Frozen.of(neighbors),
    positions,
    occupants,
    places_free_at,
    riders_free_at,
    day: proof_only(day),
    now: proof_only(now),
  }
}

// A silence is expected to last as long again, so the longer it goes on, the longer a detour is
// worth taking.
fn expected_confirmation(farm: Farm, move: Move, now: Minute) -> Int {
  proved require move.confirmed is none
  claim result >= now and (result == now) == is_due_in(farm, move, now)

  due = move.due(farm)
  if move.is_overdue(farm, now) { now + (now - due) + 1 } else { due }
}

fn neighbors_of(day: Day) -> List<List<PlaceId>> {
  claim are_neighbors(day, result)

  var neighbors = List<List<PlaceId>>.filled(day.farm.places.size, [])
  for id, gate in day.farm.gates {
    if not day.closures.lets_through(day.farm, id) { continue }
    neighbors[gate.one_side].push(gate.other_side)
    neighbors[gate.other_side].push(gate.one_side)
  }

  neighbors
}

fn land_of(neighbors: [List<PlaceId>]) -> graph.Graph {
  graph.Graph.of(neighbors, (edit land, places) => for place in places { land.add(place) })
}

pub fn Timetable.destination(self, herd: HerdId) -> PlaceId { @farm.herds[herd].destination }

pub fn Timetable.is_home(self, herd: HerdId) -> Bool { @positions[herd] == @destination(herd) }

// The herds that aren't at their destinations after the last leg.
pub fn Timetable.away(self) -> List<HerdId> {
  var away = List<HerdId>()
  for herd in 0..@positions.size {
    if not @is_home(herd) { away.push(herd) }
  }

  away
}

// The herds that are away and have no water after the last leg.
pub fn Timetable.thirsty(self) -> List<HerdId> {
  @away().filter(herd => not @farm.has_water(@positions[herd]))
}

// The herds that a leg takes from their destinations, and that no later leg brings back.
pub fn Timetable.evicted(self) -> List<HerdId> {
  @away().filter(herd => {
    @legs.any(leg => leg.herd == herd and leg.route[0] == @destination(herd))
  })
}

fn Timetable.next_rider(self) -> Size {
  @riders_free_at.find_min_by(minute => minute) else panic("a map has a rider")
}

// The stop that the leg makes, or none if it starts without water.
pub fn Timetable.stop_of(self, leg: Leg) -> Stop? {
  if @farm.has_water(leg.route[0]) { Stop { herd: leg.herd, pasture: leg.target() } } else { none }
}

// No leg that's added from now on makes this stop before that minute.
pub fn Timetable.put_off(edit self, stop: Stop, until: Int) {
  claim have_same_outset(self, old self)

  @stops_allowed_at[stop] = until
}

// The minute that the leg's stop has been put off to, if any.
fn Timetable.allowed_at(self, leg: Leg) -> Int? { @stops_allowed_at.get(try @stop_of(leg)) }

// The same leg, or a later one if its stop has been put off, so long as that ends before dark.
fn Timetable.when_allowed(self, take leg: Leg) -> Leg? {
  claim if result is some(later) and can_add(self, old leg) { can_add(self, later) }

  start = max(leg.start, @allowed_at(leg) else return leg)
  end = start + (leg.end - leg.start)
  if end < @farm.dark { Leg { ..leg, start, end } } else { none }
}

// Of the riders who are in by then, the one who has waited least.
fn Timetable.last_rider_in_by(self, minute: Int) -> Size {
  var last = @next_rider()
  for rider, free_at in @riders_free_at {
    if @riders_free_at[last] < free_at <= minute { last = rider }
  }

  last
}

// Adds a leg that was worked out from this timetable as it is now.
pub fn Timetable.add(edit self, take leg: Leg) {
  proved require can_add(self, leg)
  claim have_same_outset(self, old self)

  @add_with(@next_rider(), leg)
}

fn Timetable.add_with(edit self, rider: Size, take leg: Leg) {
  proved require can_add(self, leg)
  proved require rider < @riders_free_at.size and @riders_free_at[rider] <= leg.start
  claim have_same_outset(self, old self)

  @riders_free_at[rider] = leg.end
  for place in leg.route { @places_free_at[place] = leg.end }
  @occupants[@positions[leg.herd]] = none
  @occupants[leg.target()] = leg.herd
  @positions[leg.herd] = leg.target()
  @legs.push(leg)
}

// Adds legs from another timetable, in order, each as early as it can go here. Returns none if one
// of them can't be made any more.
pub fn Timetable.followed_by(self, legs: [Leg]) -> Timetable? {
  proved require every leg in legs { is_way_to_water(@day, leg.route) }
  claim if result is some(longer) { have_same_outset(longer, self) }

  var longer = copy self
  for leg in legs {
    longer.add(try longer.allowed_leg_along(leg.herd, leg.route))
  }

  longer
}

// The herd's soonest leg along the route, if it starts where the herd is, passes no other and ends
// before dark.
fn Timetable.leg_along(self, herd: HerdId, route: [PlaceId]) -> Leg? {
  claim if result is some(leg) and is_way_to_water(@day, route) { can_add(self, leg) }

  if @positions[herd] != route[0] { return none }
  if route[1..].any(place => @occupants[place] is not none) { return none }

  var start = @riders_free_at[@next_rider()]
  for place in route { start = max(start, @places_free_at[place]) }
  end = start + @farm.minutes_along(route)
  if end < @farm.dark { Leg { herd, route, start, end } } else { none }
}

fn Timetable.allowed_leg_along(self, herd: HerdId, route: [PlaceId]) -> Leg? {
  claim if result is some(leg) and is_way_to_water(@day, route) { can_add(self, leg) }

  @when_allowed(try @leg_along(herd, route))
}

// Adds legs that can all be made at the times that they give, each as early as it can go without
// delaying another, even if that's ahead of it. As few riders as possible are kept busy.
pub fn Timetable.packed_with(self, legs: [Leg]) -> Timetable {
  proved require every leg in legs { is_way_to_water(@day, leg.route) }
  claim have_same_outset(result, self)

  // The time that a leg gives up is too late for those before it, so one pass is enough.
  var moved_up = List<Leg>()
  for leg in legs.sorted_by(leg => leg.start) {
    invariant every other in moved_up { is_way_to_water(@day, other.route) }

    start = @first_gap(moved_up, leg)
    moved_up.push(Leg { ..leg, start, end: start + (leg.end - leg.start) })
  }

  var packed = copy self
  for Leg { herd, route, .. } in moved_up.sorted_by(leg => leg.start) {
    invariant have_same_outset(packed, self)

    leg = packed.allowed_leg_along(herd, route)
      else panic("a leg that's moved up can still be made")
    packed.add_with(packed.last_rider_in_by(leg.start), leg)
  }

  packed
}

// The first minute from which the leg has a rider and its whole route, with `others` as they are.
fn Timetable.first_gap(self, others: [Leg], leg: Leg) -> Int {
  rider_returns = (@riders_free_at + others.map(other => other.end)).sorted()
  var start = rider_returns[0]
  if @allowed_at(leg) is some(minute) { start = max(start, minute) }
  for place in leg.route { start = max(start, @places_free_at[place]) }

  // The spans in which all riders are out, and those in which another herd is on the route.
  var taken = List<(Int, Int)>()
  for at, departure in others.map(other => other.start).sorted() {
    if departure < rider_returns[at + 1] { taken.push((departure, rider_returns[at + 1])) }
  }

  var standing_since = List<Int>.filled(@positions.size, start)
  for other in others {
    if other.herd == leg.herd or other.route.has(leg.target()) {
      start = max(start, other.end)
    } else if leg.route.has(other.route[0]) {
      taken.push((standing_since[other.herd], other.end))
    } else if other.route.any(place => leg.route.has(place)) {
      taken.push((other.start, other.end))
    }

    standing_since[other.herd] = other.end
  }

  for (from, until) in taken.sorted() {
    if from < start + (leg.end - leg.start) { start = max(start, until) }
  }

  start
}

// The first minute at which the herd could set out again.
pub fn Timetable.ready_at(self, herd: HerdId) -> Int {
  max(@riders_free_at[@next_rider()], @places_free_at[@positions[herd]])
}

// When each rider, soonest first, and each place could next be used, by a leg that starts no sooner
// than those before it. Any plan can be put in that order.
pub fn Timetable.free_times(self) -> List<Int> {
  riders = @riders_free_at.sorted()
  var soonest = riders[0]
  for leg in @legs { soonest = max(soonest, leg.start) }
  (riders + @places_free_at).map(minute => max(minute, soonest))
}

// Legs that take the herd to water by any route, since a slower one may leave a lane to another
// herd. It stops at about `limit` routes, and tries those with the fewest places first. Each
// counts in `routes_tried`, whether or not it reaches water.
pub fn Timetable.legs_by_any_route(
  self,
  herd: HerdId,
  limit: Int,
  edit routes_tried: Int,
) -> List<Leg> {
  claim every leg in result { can_add(self, leg) }

  var routes: List<List<PlaceId>> = [[@positions[herd]]], legs = List<Leg>(), at = 0
  while at < routes.size < limit {
    invariant every route in routes { route.size > 0 and follows_open_gates(@day, route) }
    invariant every leg in legs { can_add(self, leg) }

    so_far = copy routes[at]
    at += 1
    for next in @neighbors[so_far[so_far.size - 1]] {
      // If an earlier place has a gate to this one too, the places between are used for nothing.
      if so_far[..so_far.size - 1].any(place => @neighbors[place].has(next)) { continue }
      if so_far.has(next) { continue }

      route = so_far + [next]
      leg = @leg_along(herd, route) else continue
      if @farm.has_water(next) and @when_allowed(leg) is some(allowed) { legs.push(allowed) }
      routes.push(route)
    }
  }

  routes_tried += routes.size
  legs
}

// Legs that take the herd to water before dark, past no other herd, for each pasture that
// `is_wanted`. The soonest to end come first, and there are at most `limit`.
pub fn Timetable.legs_for(
  self,
  herd: HerdId,
  limit: Int,
  is_wanted: fn(PlaceId) -> Bool,
  not_before: Int? = none,
) -> List<Leg> {
  claim every leg in result { can_add(self, leg) }

  from = @positions[herd]
  ready = if not_before is some(minute) { max(@ready_at(herd), minute) } else { @ready_at(herd) }
  gathered = ready + @farm.places[from].minutes

  // `search` only says which place to go on from. The routes and their times come from `steps`,
  // and `best` has the last step of the best route to each place so far.
  var steps: List<Step> = [
    Step { place: from, previous: 0, start: ready, end: gathered, route: proof_only([from]) },
  ]
  steps.reserve(@farm.places.size)
  var best = List<Size>.filled(@farm.places.size, 0), legs = List<Leg>()
  var search = graph.Search.new(@land.node_count)
  search.start([graph.Step { to: from, cost: 0 }])
  while legs.size < limit and search.next() is some((place, _)) {
    at = best[place]
    step = copy steps[at]
    if at > 0 and @farm.has_water(step.place) and is_wanted(step.place) {
      leg = Leg { herd, route: route_of(steps, at), start: step.start, end: step.end }
      if @when_allowed(leg) is some(allowed) { legs.push(allowed) }
    }

    for next in @neighbors[step.place] {
      invariant are_linked(steps) and at < steps.size and steps[at] == step
      invariant every i, other in steps {
        is_open_step(self, herd, other) and (i == 0 or other.end < @farm.dark)
      }

      // A move waits until its whole route is free, so a busy place delays its start.
      start = max(step.start, @places_free_at[next])
      end = step.end + (start - step.start) + @farm.places[next].minutes
      if @occupants[next] is not none or end >= @farm.dark { continue }
      if search.relax(graph.Step { to: next, cost: u32(end - step.end) }) {
        best[next] = steps.size
        steps.push(Step {
          place: next,
          previous: at,
          start,
          end,
          route: proof_only(step.route + [next]),
        })
      }
    }
  }

  legs
}

// The leg that gets the herd to a wanted pasture soonest, by the shortest route that does so.
// `legs_for` can keep a detour that's no help once the leg has to wait for a later place, so this
// searches from each minute when a move ends.
pub fn Timetable.quickest_leg(self, herd: HerdId, is_wanted: fn(PlaceId) -> Bool) -> Leg? {
  claim if result is some(leg) { can_add(self, leg) }

  var quickest: Leg? = none, end = @farm.dark
  for minute in Set.of(@riders_free_at.sorted()) {
    if minute >= end { break }
    if @legs_for(herd, 1, is_wanted, minute) is [leg] and leg.end <= end {
      end = leg.end
      quickest = leg
    }
  }

  quickest
}

// The last place of a route, and when a move along that route would start and end. `previous` is
// the position of the step before it, in a list whose first step is where the herd is.
data Step { place: PlaceId, previous: Size, start: Int, end: Int, route: ProofOnly<List<PlaceId>> }

spec fn are_linked(steps: [Step]) -> Bool {
  every i, step in steps {
    if i == 0 {
      step.route == [step.place]
    } else {
      step.previous < i and step.route == steps[step.previous].route + [step.place]
    }
  }
}

spec fn is_open_step(timetable: Timetable, herd: Int, step: Step) -> Bool {
  is_free_from(timetable, herd, step.route, step.start)
    and step.route.last() == step.place
    and follows_open_gates(timetable.day, step.route)
    and step.start < step.end
    and step.end == step.start + total_minutes(timetable.farm, step.route)
}

fn route_of(steps: [Step], last: Size) -> List<PlaceId> {
  proved require are_linked(steps), last < steps.size
  claim result == steps[last].route

  var backward = List<PlaceId>(), at = last
  while at > 0 {
    invariant at <= last and steps[at].route + backward.reversed() == steps[last].route

    backward.push(steps[at].place)
    at = steps[at].previous
  }

  backward.push(steps[0].place)
  backward.reversed()  // The copy has no spare room, and a search may hold millions of routes.
}

// The leg that takes the herd straight to its destination, if there's one.
pub fn Timetable.leg_home(self, herd: HerdId) -> Leg? {
  claim if result is some(leg) { can_add(self, leg) }

  destination = @destination(herd)
  if @occupants[destination] is not none { return none }
  var legs = @legs_for(herd, 1, place => place == destination)
  legs.pop()
}

// The quickest ways from the herd's destination to each place, as if no herd were in the way.
pub fn Timetable.ways_from_destination(self, herd: HerdId) -> graph.ShortestPaths {
  var search = graph.Search.new(@land.node_count)
  search.start([graph.Step { to: @destination(herd), cost: 0 }])
  while search.next() is some((place, _)) {
    for next in @land.successors(place) {
      _ = search.relax(graph.Step { to: next, cost: u32(@farm.places[next].minutes) })
    }
  }

  search.paths
}
