// The legs that take no search: a herd goes home when it can, and is parked in a spare pasture if
// it's in a circular wait. On most farms these are the whole plan.
part of planner

// Adds the obvious legs for as long as there are any. The first `legs_to_keep` aren't taken out.
fn Planner.finish(self, take timetable: Timetable, legs_to_keep: Size = 0) -> Timetable {
  proved require have_same_outset(timetable, @blank)
  claim have_same_outset(result, @blank)

  while @next_leg(timetable) is some(leg) { timetable.add(leg) }
  @without_needless_parking(timetable, legs_to_keep)
}

// Taking the leg that can start soonest keeps riders from waiting while there's a move to make.
fn Planner.next_leg(self, timetable: Timetable) -> Leg? {
  claim if result is some(leg) { can_add(timetable, leg) }

  var choices = timetable.away().flat_map(herd => @obvious_legs(timetable, herd))
  choices.sort_by(leg => (leg.start, @goals.earliest_home(leg)))
  before = regions(timetable, also_occupied: none)
  choices.first_where(leg => not shuts_a_herd_out(timetable, before, leg.target()))
}

// Whether a herd in this pasture would cut off another herd's last way home. Only herds that are
// home count as obstacles beside it, since the others are going to move. `before` is the regions
// without it.
fn shuts_a_herd_out(timetable: Timetable, before: [u32], pasture: PlaceId) -> Bool {
  after = regions(timetable, also_occupied: pasture)
  timetable.away().any(herd => {
    (from, to) = (timetable.positions[herd], timetable.destination(herd))
    to != pasture
      and timetable.farm.has_water(to)
      and before[from] == before[to]
      and after[from] != after[to]
  })
}

// Gives places the same label if open gates lead between them, past no herd that's home and not
// through `also_occupied`.
fn regions(timetable: Timetable, also_occupied: PlaceId?) -> List<u32> {
  is_passable = List.filled_by(timetable.occupants.size, place => {
    place != also_occupied
      and not (timetable.occupants[place] is some(herd) and timetable.is_home(herd))
  })

  timetable.land
    .filter_edges((from, edge) => is_passable[from] and is_passable[edge.target])
    .connected_components().labels
}

// A herd goes home if it can, and to a spare pasture if it's in a circular wait.
fn Planner.obvious_legs(self, timetable: Timetable, herd: HerdId) -> List<Leg> {
  claim every leg in result { can_add(timetable, leg) }

  if timetable.leg_home(herd) is some(leg) { return [leg] }
  if not is_in_circular_wait(timetable, herd) or not @goals.has_way_home(timetable, herd) {
    return []
  }

  timetable.legs_for(herd, spares_considered, place => not @goals.destinations.has(place))
}

// Whether the herd waits for another to leave its destination, which waits for another, and so on
// back to this one. The chain has an end, because no two herds have the same destination.
fn is_in_circular_wait(timetable: Timetable, herd: HerdId) -> Bool {
  var waiting = herd
  while timetable.occupants[timetable.destination(waiting)] is some(occupant) {
    if occupant == herd { return true }
    waiting = occupant
  }

  false
}

// A herd may have been parked for another that then had no time to move. This takes out such legs.
fn Planner.without_needless_parking(
  self,
  take timetable: Timetable,
  legs_to_keep: Size,
) -> Timetable {
  proved require have_same_outset(timetable, @blank)
  claim have_same_outset(result, @blank)

  for index in reverse legs_to_keep..timetable.legs.size {
    if timetable.is_home(timetable.legs[index].herd) { continue }
    others = timetable.legs[..index] + timetable.legs[index + 1..]
    if @blank.followed_by(others) is some(shorter) { timetable = shorter }
  }

  timetable
}
