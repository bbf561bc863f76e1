// Chooses the moves. Nothing here has to be right for the herds to be safe, since `Day.send` tests
// every order.
import graph
import ./day { Day }
import ./farm { HerdId, PlaceId }
import ./minutes { Minute }
import ./timetable { Leg, Timetable }

// The nearest spare isn't always the one that's most on the way, but that's seldom far off.
const spares_considered = 8

// What stays the same while one plan is made.
type Planner {
  // The timetable before any leg is added.
  blank: Timetable,
  // For each herd, the ways between its destination and every place.
  ways_home: List<graph.ShortestPaths>,
  destinations: Set<PlaceId>,
}

// Plans the rest of the day.
pub fn plan(day: Day, now: Minute) -> Timetable {
  blank = Timetable.new(day, now)
  planner = Planner {
    blank,
    ways_home: List.filled_by(day.farm.herds.size, herd => blank.ways_from_destination(herd)),
    destinations: Set.of(day.farm.herds.map(herd => herd.destination)),
  }

  planner.finish(blank)
}

// Adds the obvious legs for as long as there are any.
fn Planner.finish(self, take timetable: Timetable) -> Timetable {
  while @next_leg(timetable) is some(leg) { timetable.add(leg) }
  @without_needless_parking(timetable)
}

// Taking the leg that can start soonest keeps riders from waiting while there's a move to make.
fn Planner.next_leg(self, timetable: Timetable) -> Leg? {
  choices = timetable.away().flat_map(herd => @obvious_legs(timetable, herd))
  choices.min_by(leg => (leg.start, @earliest_home(leg)))
}

// A herd goes home if it can, and to a spare pasture if it's in a circular wait.
fn Planner.obvious_legs(self, timetable: Timetable, herd: HerdId) -> List<Leg> {
  if timetable.leg_home(herd) is some(leg) { return [leg] }
  if not is_in_circular_wait(timetable, herd) or not @has_way_home(herd) { return [] }
  timetable.legs_for(herd, spares_considered, place => not @destinations.has(place))
}

// Whether the herd could go home on an empty farm, with all the time that it needs.
fn Planner.has_way_home(self, herd: HerdId) -> Bool {
  @blank.farm.has_water(@blank.destination(herd))
    and @ways_home[herd].cost(@blank.positions[herd]) is not none
}

// About when the herd would be home, if it went on straight after this leg.
fn Planner.earliest_home(self, leg: Leg) -> Int {
  leg.end + (@ways_home[leg.herd].cost(leg.target()) else panic("the herd has a way home"))
}

// Whether the herd waits for another to leave its destination, which waits for another, and so on
// back to this one. The chain has an end, because no two herds have the same destination.
fn is_in_circular_wait(timetable: Timetable, herd: HerdId) -> Bool {
  var waiting = herd
  while timetable.occupants[timetable.destination(waiting)] is some(occupant) {
    if occupant == herd { return true }
    waiting = occupant
  }

  false
}

// A herd may have been parked for another that then had no time to move. This takes out such legs.
fn Planner.without_needless_parking(self, take timetable: Timetable) -> Timetable {
  for index in reverse 0..timetable.legs.size {
    if timetable.is_home(timetable.legs[index].herd) { continue }
    others = timetable.legs[..index] + timetable.legs[index + 1..]
    if @blank.followed_by(others) is some(shorter) { timetable = shorter }
  }

  timetable
}
