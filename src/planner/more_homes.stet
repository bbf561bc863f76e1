// The searches for a plan that gets more herds home than the obvious legs do.
part of planner

// In place of `search_effort` for the last search, which keeps more of what it tries in memory.
const timed_search_effort = 1_000_000

// How many routes that search may try in all. Among many lanes, most of them lead nowhere.
const timed_search_routes = 1_000_000

// The cheapest comes first. The last two start over from the blank timetable, since some legs can't
// be undone: a herd never goes back to a dry pasture, and time doesn't either.
type Search = clear_the_way | add_any_legs | start_over | beat_the_dark

// A plan that's progress on the last one. It may still give up a herd that the last one got home.
data Gain { plan: Timetable, gives_up_a_herd: Bool }

fn Gain.over(last: Timetable, take plan: Timetable) -> Gain {
  Gain { gives_up_a_herd: not keeps_homes(plan, last), plan }
}

// Whether it's a gain that gives up no herd. There's then no need to search any further.
fn is_outright(found: Gain?) -> Bool { found is some(gain) and not gain.gives_up_a_herd }

// An outright gain wins, however many more herds the other gets home.
fn Planner.better_gain(self, take best: Gain?, take gain: Gain) -> Gain {
  claim identical(result, gain) or (best is some(other) and identical(result, other))

  other = best else return gain
  is_better = if gain.gives_up_a_herd == other.gives_up_a_herd {
    @goals.beats(gain.plan, other.plan)
  } else {
    other.gives_up_a_herd
  }

  if is_better { gain } else { other }
}

// Takes one gain after another, until the searches find none.
fn Planner.with_more_homes(self, take plan: Timetable) -> Timetable {
  proved require have_same_outset(plan, @blank)
  claim have_same_outset(result, @blank)

  var searches: List<Search> = copy Search.all
  while @find_gain(plan, searches) is some(gain) {
    plan = gain.plan
    if gain.gives_up_a_herd {
      plan = @finish(plan)

      // No search found an outright gain, so `start_over` went as far as it can. It sees the same
      // plans whichever it has to beat, and none of them beat this one, so it would find no more.
      searches.retain(search => search != :start_over)
    }

    // Parking is only seen to be needless if the other legs fit the day, which may take packing.
    plan = @without_needless_parking(@packed(plan), 0)
  }

  plan
}

// The first outright gain that one of the searches finds, or else the best that gives up a herd.
fn Planner.find_gain(self, plan: Timetable, searches: [Search]) -> Gain? {
  proved require have_same_outset(plan, @blank)
  claim if result is some(gain) { have_same_outset(gain.plan, @blank) }

  if not @goals.could_lead_to_progress(plan, @blank) { return none }
  packed = @packed(plan)
  var best: Gain? = none
  for search in searches {
    found = match search {
      :clear_the_way => @untangle(plan, packed, :likely)
      :add_any_legs => @untangle(plan, packed, :all)
      :start_over => @untangle(plan, @blank, :all)
      :beat_the_dark => @beat_the_dark(plan)
    }

    if found is some(gain) { best = @better_gain(best, gain) }
    if is_outright(best) { break }
  }

  best
}

// `untangle` tries each arrangement of the herds once, by the quickest routes. On a short day it
// also matters how soon the arrangement is reached, so this tries every order and every route.
fn Planner.beat_the_dark(self, plan: Timetable) -> Gain? {
  claim if result is some(gain) { have_same_outset(gain.plan, @blank) }

  places = @blank.farm.places.size
  routes_each = timed_search_effort / places
  var waiting = Deque<Timetable>(), reached = Reached { minds_the_time: true }
  var best: Gain? = none, effort = 0, routes_tried = 0
  waiting.push_back(@blank)
  while waiting.pop_front() is some(timetable) {
    invariant every other in waiting { have_same_outset(other, @blank) }

    for herd in 0..timetable.positions.size {
      if routes_tried > timed_search_routes { return best }
      for leg in timetable.legs_by_any_route(herd, routes_each, edit routes_tried) {
        effort += places
        if effort > timed_search_effort { return best }

        var trial = copy timetable
        trial.add(leg)
        if @goals.is_progress(plan, trial) {
          gain = Gain.over(plan, trial)
          if not gain.gives_up_a_herd { return Gain { ..gain, plan: @finish(trial) } }
          best = @better_gain(best, gain)
        }

        if @goals.could_lead_to_progress(plan, trial) and reached.add(trial) {
          waiting.push_back(trial)
        }
      }
    }
  }

  best
}

// The ways in which a search has reached each arrangement of the herds. Unless it `minds_the_time`,
// a later way is as good as a sooner one.
type Reached { minds_the_time: Bool, ways: Map<List<PlaceId>, List<Way>> = Map() }

data Way { evicted: List<HerdId>, free_times: List<Int> }

// Returns false if the arrangement was already reached in a way that's as good.
fn Reached.add(edit self, timetable: Timetable) -> Bool {
  free_times = if @minds_the_time { timetable.free_times() } else { [] }
  way = Way { evicted: timetable.evicted(), free_times }
  edit ways = @ways.get_or_insert(timetable.positions, [])
  if ways.any(other => other.is_as_good_as(way)) { return false }
  ways.push(way)
  true
}

// Whether it frees every rider and place as soon, and leaves no other herd to bring back.
fn Way.is_as_good_as(self, other: Way) -> Bool {
  (every at, time in @free_times { time <= other.free_times[at] })
    and @evicted.all(herd => other.evicted.has(herd))
}

// Which moves a search tries.
type Breadth = likely | all

// Searches for the fewest legs to add to `start`, after which the obvious ones get more herds home
// than `plan` does. This is for herds that stand in each other's way, where pastures are crossed.
fn Planner.untangle(self, plan: Timetable, start: Timetable, breadth: Breadth) -> Gain? {
  proved require have_same_outset(start, @blank)
  claim if result is some(gain) { have_same_outset(gain.plan, @blank) }

  var reached = Reached { minds_the_time: false }, level: List<Timetable> = [start]
  var best: Gain? = none, effort = 0
  _ = reached.add(start)
  while not is_outright(best) and not level.is_empty() {
    invariant every other in level { have_same_outset(other, @blank) }

    var next_level = List<Timetable>()
    for timetable in level {
      for leg in @extra_legs(timetable, breadth) {
        var trial = copy timetable
        trial.add(leg)
        if not reached.add(trial) { continue }

        finished = @finish(trial)
        effort += effort_between(trial, finished)
        if @goals.is_progress(plan, finished) {
          best = @better_gain(best, Gain.over(plan, finished))
        }

        if effort > search_effort { return best }
        next_level.push(trial)
      }
    }

    level = next_level
  }

  best
}

fn Planner.extra_legs(self, timetable: Timetable, breadth: Breadth) -> List<Leg> {
  claim every leg in result { can_add(timetable, leg) }

  match breadth {
    :likely => @legs_that_clear_the_way(timetable)
    :all => all_legs(timetable)
  }
}

fn all_legs(timetable: Timetable) -> List<Leg> {
  claim every leg in result { can_add(timetable, leg) }

  var legs = List<Leg>()
  for herd in 0..timetable.positions.size {
    legs.append(timetable.legs_for(herd, timetable.farm.places.size, _ => true))
  }

  legs
}

// Each herd that can go home does so, or one that's on a quickest way home steps off all of them.
fn Planner.legs_that_clear_the_way(self, timetable: Timetable) -> List<Leg> {
  claim every leg in result { can_add(timetable, leg) }

  var ways = Set<PlaceId>()
  for herd in timetable.away() {
    if @goals.way_home(timetable, herd) is some(way) { ways.extend(way) }
  }

  var legs = timetable.away().filter_map(herd => timetable.leg_home(herd))
  for herd, pasture in timetable.positions {
    if ways.has(pasture) {
      legs.append(timetable.legs_for(herd, 1, place => not ways.has(place)))
    }
  }

  legs
}
