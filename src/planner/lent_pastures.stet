// A herd that steps aside lends its pasture to others. If one of them is then stuck there, waiting
// on a silent rider, the lender can't come back. This finds where a plan runs that risk.
part of planner

// The visits to the pasture of a herd that has stepped aside, from which the plan only goes on by
// an overdue move's land. Each comes with the minute when that land is expected to be free.
fn Planner.rash_visits(self, day: Day, now: Minute, plan: Timetable) -> Map<Visit, Int> {
  waits = @waits_for_overdue_moves(day, now, plan)
  var lent = Set.of(@goals.stepped_aside.map(herd => plan.destination(herd)))
  var rash = Map<Visit, Int>()
  for leg in plan.legs {
    if leg.route[0] == plan.destination(leg.herd) { lent.add(leg.route[0]) }
    visit = plan.visit_by(leg.herd, leg.route) else continue
    is_borrowed = lent.has(visit.pasture) and visit.pasture != plan.destination(leg.herd)
    if is_borrowed and leg.start < waits[leg.herd] { rash[visit] = waits[leg.herd] }
  }

  rash
}

// For each herd, when the last overdue move that it needs to get home is expected to end, or `now`
// if there's none. It needs the moves whose land it crosses, and those that a herd in its way
// needs.
fn Planner.waits_for_overdue_moves(self, day: Day, now: Minute, plan: Timetable) -> List<Int> {
  var waits = List<Int>.filled(day.farm.places.size, now)
  for move in day.moves {
    if not move.is_overdue(day.farm, now) { continue }
    for place in move.order.route { waits[place] = @blank.places_free_at[place] }
  }

  for leg in plan.legs {
    wait = highest_along(leg.route, waits)
    waits[leg.route[0]] = wait
    waits[leg.target()] = wait
  }

  List.filled_by(plan.positions.size, herd => {
    way_on = @goals.way_home(plan, herd) else [plan.positions[herd]]
    highest_along(way_on, waits)
  })
}

fn highest_along(route: [PlaceId], by_place: [Int]) -> Int {
  route.map(place => by_place[place]).max() else panic("a route has a place")
}
