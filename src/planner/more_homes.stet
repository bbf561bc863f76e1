// The searches for a plan that gets more herds home than the obvious legs do.
part of planner

// In place of `search_effort` for the last search, which keeps more of what it tries in memory.
const timed_search_effort = 1_000_000

// How many routes that search may try in all. Among many lanes, most of them lead nowhere.
const timed_search_routes = 1_000_000

// Looks for a plan that gets more herds home, by the cheapest search first. The last two start
// over, since some legs can't be undone: a herd never goes back to a dry pasture, and time doesn't
// either. A `trade` gives up a herd that `plan` gets home, so it's only used if they find no other.
fn Planner.improve(self, plan: Timetable, edit has_traded: Bool) -> Timetable? {
  proved require have_same_outset(plan, @blank)
  claim if result is some(better) { have_same_outset(better, @blank) }

  if not @goals.could_lead_to_progress(plan, @blank) { return none }
  packed = @packed(plan)
  var trade: Timetable? = none

  // The third search always sees the same plans, and a trade is the best of them.
  found = @untangle(plan, packed, :likely, edit trade)
    else @untangle(plan, packed, :all, edit trade)
    else (if has_traded { none } else { @untangle(plan, @blank, :all, edit trade) })
    else @beat_the_dark(plan, edit trade)
  if found is not none { return found }

  has_traded = true
  @finish(try trade)
}

fn Planner.keep_better(self, edit best: Timetable?, plan: Timetable) {
  claim identical(best, old best) or (best is some(kept) and have_same_outset(kept, plan))

  if best is not some(other) or @goals.beats(plan, other) { best = plan }
}

spec fn Planner.is_from_blank(self, found: Timetable?) -> Bool {
  if found is some(plan) { have_same_outset(plan, @blank) }
}

// `untangle` tries each arrangement of the herds once, by the quickest routes. On a short day it
// also matters how soon the arrangement is reached, so this tries every order and every route.
fn Planner.beat_the_dark(self, plan: Timetable, edit trade: Timetable?) -> Timetable? {
  proved require @is_from_blank(trade)
  claim @is_from_blank(result) and @is_from_blank(trade)

  places = @blank.farm.places.size
  routes_each = timed_search_effort / places
  var waiting = Deque<Timetable>(), reached = Reached {}, effort = 0, routes_tried = 0
  waiting.push_back(@blank)
  while waiting.pop_front() is some(timetable) {
    invariant every other in waiting { have_same_outset(other, @blank) }

    for herd in 0..timetable.positions.size {
      if routes_tried > timed_search_routes { return none }
      for leg in timetable.legs_by_any_route(herd, routes_each, edit routes_tried) {
        effort += places
        if effort > timed_search_effort { return none }

        var trial = copy timetable
        trial.add(leg)
        if @goals.is_progress(plan, trial) {
          if keeps_homes(trial, plan) { return @finish(trial) }
          @keep_better(edit trade, trial)
        }

        if not @goals.could_lead_to_progress(plan, trial) { continue }
        if reached.add(trial, trial.free_times()) { waiting.push_back(trial) }
      }
    }
  }

  none
}

// The ways in which a search has reached each arrangement of the herds.
type Reached { ways: Map<List<PlaceId>, List<Way>> = Map() }

data Way { evicted: List<HerdId>, free_times: List<Int> }

// Returns false if the arrangement was already reached as soon, with no other herd to bring back.
fn Reached.add(edit self, timetable: Timetable, take free_times: List<Int> = []) -> Bool {
  way = Way { evicted: timetable.evicted(), free_times }
  edit ways = @ways.get_or_insert(timetable.positions, [])
  if ways.any(other => other.is_as_good_as(way)) { return false }
  ways.push(way)
  true
}

fn Way.is_as_good_as(self, other: Way) -> Bool {
  (every at, time in @free_times { time <= other.free_times[at] })
    and @evicted.all(herd => other.evicted.has(herd))
}

// Which moves a search tries.
type Breadth = likely | all

// Searches for the fewest legs to add to `start`, after which the obvious ones get more herds home
// than `plan` does. This is for herds that stand in each other's way, where pastures are crossed.
fn Planner.untangle(
  self,
  plan: Timetable,
  start: Timetable,
  breadth: Breadth,
  edit trade: Timetable?,
) -> Timetable? {
  proved require have_same_outset(start, @blank), @is_from_blank(trade)
  claim @is_from_blank(result) and @is_from_blank(trade)

  var reached = Reached {}, level: List<Timetable> = [start]
  var best: Timetable? = none, effort = 0
  _ = reached.add(start)
  while best is none and not level.is_empty() {
    invariant every other in level { have_same_outset(other, @blank) }

    var next_level = List<Timetable>()
    for timetable in level {
      for leg in @extra_legs(timetable, breadth) {
        var trial = copy timetable
        trial.add(leg)
        if not reached.add(trial) { continue }

        finished = @finish(trial)
        if @goals.is_progress(plan, finished) {
          edit found = if keeps_homes(finished, plan) { best } else { trade }
          @keep_better(edit found, finished)
        }

        effort += effort_between(trial, finished)
        if effort > search_effort { return best }
        next_level.push(trial)
      }
    }

    level = next_level
  }

  best
}

fn Planner.extra_legs(self, timetable: Timetable, breadth: Breadth) -> List<Leg> {
  claim every leg in result { can_add(timetable, leg) }

  match breadth {
    :likely => @legs_that_clear_the_way(timetable)
    :all => all_legs(timetable)
  }
}

fn all_legs(timetable: Timetable) -> List<Leg> {
  claim every leg in result { can_add(timetable, leg) }

  var legs = List<Leg>()
  for herd in 0..timetable.positions.size {
    legs.append(timetable.legs_for(herd, timetable.farm.places.size, _ => true))
  }

  legs
}

// Each herd that can go home does so, or one that's on a quickest way home steps off all of them.
fn Planner.legs_that_clear_the_way(self, timetable: Timetable) -> List<Leg> {
  claim every leg in result { can_add(timetable, leg) }

  var ways = Set<PlaceId>()
  for herd in timetable.away() {
    if @goals.way_home(timetable, herd) is some(way) { ways.extend(way) }
  }

  var legs = timetable.away().filter_map(herd => timetable.leg_home(herd))
  for herd, pasture in timetable.positions {
    if ways.has(pasture) {
      legs.append(timetable.legs_for(herd, 1, place => not ways.has(place)))
    }
  }

  legs
}
