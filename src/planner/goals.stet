// What a plan is for, and how two plans are compared.
part of planner

type Goals {
  // For each herd, the ways between its destination and every place.
  ways_home: List<graph.ShortestPaths>,
  destinations: Set<PlaceId>,
  // The herds that have been sent from their destinations today, and so were expected back.
  stepped_aside: Set<HerdId>,
}

fn Goals.new(day: Day, blank: Timetable) -> Goals {
  Goals {
    ways_home: List.filled_by(day.farm.herds.size, herd => blank.ways_from_destination(herd)),
    destinations: Set.of(day.farm.herds.map(herd => herd.destination)),
    stepped_aside: Set.of(day.moves.filter_map(move => {
      Order { herd, route, .. } = move.order
      if route[0] == blank.destination(herd) { herd } else { none }
    })),
  }
}

// Whether the herd could go home on an empty farm, with all the time that it needs.
fn Goals.has_way_home(self, timetable: Timetable, herd: HerdId) -> Bool {
  timetable.farm.has_water(timetable.destination(herd))
    and @ways_home[herd].cost(timetable.positions[herd]) is not none
}

// The places on the quickest such way, if there's one.
fn Goals.way_home(self, timetable: Timetable, herd: HerdId) -> List<PlaceId>? {
  if not @has_way_home(timetable, herd) { return none }
  path = @ways_home[herd].path(timetable.positions[herd]) else panic("the herd has a way home")
  path.nodes.map(node => PlaceId(node))
}

// About when the herd would be home, if it went on straight after this leg.
fn Goals.earliest_home(self, leg: Leg) -> Int {
  leg.end + (@ways_home[leg.herd].cost(leg.target()) else panic("the herd has a way home"))
}

// Whether the herd is home, or could get there before dark if no other were in its way.
fn Goals.has_time(self, timetable: Timetable, herd: HerdId) -> Bool {
  if timetable.is_home(herd) { return true }
  destination = timetable.destination(herd)
  minutes_to_gate = @ways_home[herd].cost(timetable.positions[herd]) else return false
  end = timetable.ready_at(herd) + minutes_to_gate + timetable.farm.places[destination].minutes
  timetable.farm.has_water(destination) and end < timetable.farm.dark
}

// What it costs to leave these herds away. Those that have stepped aside count first, and then all.
fn Goals.loss(self, away: [HerdId]) -> (Int, Int) {
  (away.count(herd => @stepped_aside.has(herd)), away.size)
}

// A plan is judged by the herds that it leaves away, and then by how few moves it takes.
fn Goals.beats(self, plan: Timetable, other: Timetable) -> Bool {
  (@loss(plan.away()), plan.legs.size) < (@loss(other.away()), other.legs.size)
}

// More herds that have stepped aside end at home, or else more in all, whichever are given up for
// them. No herd is ever taken from its destination for good.
fn Goals.is_progress(self, before: Timetable, after: Timetable) -> Bool {
  after.evicted().is_empty() and @loss(after.away()) < @loss(before.away())
}

// Whether it would be progress on `plan` if every herd that still has the time got home.
fn Goals.could_lead_to_progress(self, plan: Timetable, timetable: Timetable) -> Bool {
  too_late = timetable.away().filter(herd => not @has_time(timetable, herd))
  @loss(too_late) < @loss(plan.away()) and not timetable.evicted().any(herd => too_late.has(herd))
}

// Whether every herd that's home in `other` is home in `plan` too.
fn keeps_homes(plan: Timetable, other: Timetable) -> Bool {
  plan.away().all(herd => not other.is_home(herd))
}
