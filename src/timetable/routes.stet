// Searches the land for the legs that a herd could take next.
part of timetable

// Legs that take the herd to water by any route, since a slower one may leave a lane to another
// herd. It stops at about `limit` routes, and tries those with the fewest places first. Each
// counts in `routes_tried`, whether or not it reaches water.
pub fn Timetable.legs_by_any_route(
  self,
  herd: HerdId,
  limit: Int,
  edit routes_tried: Int,
) -> List<Leg> {
  claim every leg in result { can_add(self, leg) }

  var routes: List<List<PlaceId>> = [[@positions[herd]]], legs = List<Leg>(), at = 0
  while at < routes.size < limit {
    invariant every route in routes { route.size > 0 and follows_open_gates(@day, route) }
    invariant every leg in legs { can_add(self, leg) }

    so_far = copy routes[at]
    at += 1
    for next in @neighbors[so_far[so_far.size - 1]] {
      // If an earlier place has a gate to this one too, the places between are used for nothing.
      if so_far[..so_far.size - 1].any(place => @neighbors[place].has(next)) { continue }
      if so_far.has(next) or @occupants[next] is not none { continue }

      route = so_far + [next]
      if @free_at(route) + @farm.minutes_along(route) >= @farm.dark { continue }
      if @farm.has_water(next) and @leg_along(herd, route) is some(leg) { legs.push(leg) }
      routes.push(route)
    }
  }

  routes_tried += routes.size
  legs
}

// Legs that take the herd to water before dark, past no other herd, for each pasture that
// `is_wanted`. The soonest to end come first, and there are at most `limit`.
pub fn Timetable.legs_for(
  self,
  herd: HerdId,
  limit: Int,
  is_wanted: fn(PlaceId) -> Bool,
  not_before: Int? = none,
) -> List<Leg> {
  claim every leg in result { can_add(self, leg) }

  from = @positions[herd]
  ready = if not_before is some(minute) { max(@ready_at(herd), minute) } else { @ready_at(herd) }
  gathered = ready + @farm.places[from].minutes

  // `search` only says which place to go on from. The routes and their times come from `steps`,
  // and `best` has the last step of the best route to each place so far.
  var steps: List<Step> = [
    Step { place: from, previous: 0, start: ready, end: gathered, route: proof_only([from]) },
  ]
  steps.reserve(@farm.places.size)
  var best = List<Size>.filled(@farm.places.size, 0), legs = List<Leg>()
  var search = search_from(@land, from)
  while legs.size < limit and search.next() is some((place, _)) {
    at = best[place]
    step = copy steps[at]
    if at > 0 and @farm.has_water(step.place) and is_wanted(step.place) {
      if @leg_along(herd, route_of(steps, at), not_before) is some(leg) { legs.push(leg) }
    }

    came_from = steps[step.previous].place
    for next in @neighbors[step.place] {
      invariant are_linked(steps) and at < steps.size and steps[at] == step
      invariant every i, other in steps {
        is_open_step(@day, other) and (i == 0 or other.route.size > 1)
      }

      if next == came_from or @occupants[next] is not none { continue }

      // A move waits until its whole route is free, so a busy place delays its start.
      start = max(step.start, @places_free_at[next])
      end = step.end + (start - step.start) + @farm.places[next].minutes
      if end >= @farm.dark { continue }
      if search.relax(graph.Step { to: next, cost: u32(end - step.end) }) {
        best[next] = steps.size
        steps.push(Step {
          place: next,
          previous: at,
          start,
          end,
          route: proof_only(step.route + [next]),
        })
      }
    }
  }

  legs
}

// The leg that gets the herd to a wanted pasture soonest, by the shortest route that does so.
// `legs_for` can keep a detour that's no help once the leg has to wait for a later place, so this
// searches from each minute when a move ends.
pub fn Timetable.quickest_leg(self, herd: HerdId, is_wanted: fn(PlaceId) -> Bool) -> Leg? {
  claim if result is some(leg) { can_add(self, leg) }

  var quickest: Leg? = none, end = @farm.dark
  for minute in Set.of(@riders_free_at.sorted()) {
    if minute >= end { break }
    if @legs_for(herd, 1, is_wanted, minute) is [leg] and leg.end <= end {
      end = leg.end
      quickest = leg
    }
  }

  quickest
}

// The last place of a route, and when a move along that route would start and end. `previous` is
// the position of the step before it, in a list whose first step is where the herd is.
data Step { place: PlaceId, previous: Size, start: Int, end: Int, route: ProofOnly<List<PlaceId>> }

spec fn follows_open_gates(day: Day, route: [PlaceId]) -> Bool {
  follows_gates(day.farm, route) and is_open_along(day.farm, day.closures, route)
}

spec fn are_linked(steps: [Step]) -> Bool {
  every i, step in steps {
    if i == 0 {
      step.route == [step.place]
    } else {
      step.previous < i and step.route == steps[step.previous].route + [step.place]
    }
  }
}

spec fn is_open_step(day: Day, step: Step) -> Bool {
  step.route.last() == step.place and follows_open_gates(day, step.route)
}

fn route_of(steps: [Step], last: Size) -> List<PlaceId> {
  proved require are_linked(steps), last < steps.size
  claim result == steps[last].route

  var backward = List<PlaceId>(), at = last
  while at > 0 {
    invariant at <= last and steps[at].route + backward.reversed() == steps[last].route

    backward.push(steps[at].place)
    at = steps[at].previous
  }

  backward.push(steps[0].place)
  backward.reversed()  // The copy has no spare room, and a search may hold millions of routes.
}

// The leg that takes the herd straight to its destination, if there's one.
pub fn Timetable.leg_home(self, herd: HerdId) -> Leg? {
  claim if result is some(leg) { can_add(self, leg) }

  destination = @destination(herd)
  if @occupants[destination] is not none { return none }
  var legs = @legs_for(herd, 1, place => place == destination)
  legs.pop()
}

// The quickest ways from the herd's destination to each place, as if no herd were in the way.
pub fn Timetable.ways_from_destination(self, herd: HerdId) -> graph.ShortestPaths {
  var search = search_from(@land, @destination(herd))
  while search.next() is some((place, _)) {
    for next in @land.successors(place) {
      _ = search.relax(graph.Step { to: next, cost: u32(@farm.places[next].minutes) })
    }
  }

  search.paths
}

fn search_from(land: graph.Graph, place: PlaceId) -> graph.Search {
  require place < land.node_count

  var search = graph.Search.new(land.node_count)
  search.start([graph.Step { to: place, cost: 0 }])
  search
}
