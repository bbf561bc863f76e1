// Chooses the moves. Nothing here has to be right for the herds to be safe, since `Day.send` tests
// every order.
part planner/goals
part planner/obvious_legs
part planner/more_homes
part planner/watering
part planner/lent_pastures

import graph
import ./day { Day, Order }
import ./farm { HerdId, PlaceId }
import ./minutes { Minute }
import ./timetable { Leg, Timetable, Visit, can_add, have_same_outset, is_way_to_water }

// The nearest spare isn't always the one that's most on the way, but that's seldom far off.
const spares_considered = 8

// About how many places one search may visit. Finding the best plan is a hard puzzle, and this
// keeps the riders from waiting on it.
const search_effort = 10_000_000

// Makes one plan. Every timetable that it tries is `blank` with some legs added.
type Planner { blank: read Timetable, goals: read Goals }

// Plans the rest of the day. The `unsent` legs of the last plan are kept if they're still the
// better way, so that a change of mind never has a herd shuttled from one spare to another.
pub fn plan(day: Day, now: Minute, unsent: [Leg] = []) -> Timetable {
  proved require every leg in unsent { is_way_to_water(day, leg.route) }
  claim identical(result.day, day) and result.now == now

  var blank = Timetable.new(day, now)
  goals = Goals.new(day, blank)

  // This ends, since each round puts a visit off further, and never past the last overdue move.
  loop {
    planner = Planner { blank, goals }
    best = planner.best_plan(day, unsent)
    rash_visits = planner.rash_visits(day, now, best)
    if rash_visits.is_empty() { return best }
    for visit, until in rash_visits { blank.put_off(visit, until) }
  }
}

fn Planner.best_plan(self, day: Day, unsent: [Leg]) -> Timetable {
  proved require every leg in unsent { is_way_to_water(@blank.day, leg.route) }
  claim have_same_outset(result, @blank)

  var best = @finish(@blank)
  last_plan = @blank.followed_by(unsent)
  if not unsent.is_empty() and last_plan is some(kept) {
    finished = @finish(kept)
    if @goals.beats(finished, best) { best = finished }
  }

  best = @water(@with_more_homes(best))

  // A move to water was fitted around the last plan, and another might pay for it with a herd.
  is_watering = day.moves.any(move => is_to_water(@blank, move.order.herd, move.order.route))
    or unsent.any(leg => is_to_water(@blank, leg.herd, leg.route))
  if is_watering and last_plan is some(kept) and @costs_a_herd_for_nothing(best, kept) {
    return @water(kept)
  }

  best
}

// A leg is added after all that use its places or its rider, which leaves gaps. This closes them.
fn Planner.packed(self, plan: Timetable) -> Timetable {
  proved require have_same_outset(plan, @blank)
  claim have_same_outset(result, @blank)

  @blank.packed_with(plan.legs)
}

// Choosing a leg searches the land once for each herd that's away.
fn effort_between(trial: Timetable, finished: Timetable) -> Int {
  choices = 1 + max(finished.legs.size - trial.legs.size, 0)
  choices * (1 + trial.away().size) * trial.farm.places.size
}
