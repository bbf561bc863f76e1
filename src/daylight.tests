// Compares the planner with an exhaustive search that keeps the time. The search works from the map
// alone, and shares no code with the planner.
import random
import ./day { Day, Move }
import ./farm { Farm, HerdId, PlaceId }
import ./farms {
  dry_farm, farm_in_halves, sketch, uneven_farm, with_a_circular_wait, with_a_herd_that_stays,
  with_dry_starts, with_minutes,
}
import ./planner
import ./rehearsal { rehearse }
import ./timetable { Leg }

data Drive { herd: HerdId, route: List<PlaceId>, minutes_left: Int }

data Scene {
  // A herd that's being driven is listed in the pasture that it's going to.
  positions: List<PlaceId>,
  drives: List<Drive> = [],
  // The herds that have been driven from their destinations. A day can't end until they're back.
  stepped_aside: List<HerdId> = [],
}

// Every route that goes on from this one through places that nobody is using, quickest or not.
fn routes_after(farm: Farm, scene: Scene, route: List<PlaceId>) -> List<List<PlaceId>> {
  var routes = List<List<PlaceId>>()
  for gate in farm.gates {
    for (from, to) in [(gate.one_side, gate.other_side), (gate.other_side, gate.one_side)] {
      if from != route.last() or route.has(to) or scene.positions.has(to) { continue }
      if scene.drives.any(drive => drive.route.has(to)) { continue }
      longer = route + [to]
      if farm.places[to].ground is :watered_pasture { routes.push(longer) }
      routes.append(routes_after(farm, scene, longer))
    }
  }

  routes
}

fn with_one_more_drive(farm: Farm, scene: Scene) -> List<Scene> {
  var scenes = List<Scene>()
  if scene.drives.size == farm.riders.size { return scenes }
  for herd, pasture in scene.positions {
    if scene.drives.any(drive => drive.herd == herd) { continue }
    for route in routes_after(farm, scene, [pasture]) {
      var next = copy scene
      next.positions[herd] = route[route.size - 1]
      next.drives.push(Drive {
        herd,
        route,
        minutes_left: route.sum(id => farm.places[id].minutes),
      })

      next.drives.sort_by(drive => drive.herd)
      destination = farm.herds[herd].destination
      if pasture == destination { next.stepped_aside.push(herd) }
      if route.last() == destination { next.stepped_aside.retain(other => other != herd) }
      scenes.push(next)
    }
  }

  scenes
}

fn after_minutes(take scene: Scene, minutes: Int) -> Scene {
  for edit drive in scene.drives { drive.minutes_left -= minutes }
  scene.drives.retain(drive => drive.minutes_left > 0)
  scene
}

// Which herds are home.
type Outcome = List<Bool>

fn outcome_of(farm: Farm, positions: [PlaceId]) -> Outcome {
  List.filled_by(positions.size, herd => positions[herd] == farm.herds[herd].destination)
}

// The first minute by which each outcome can be reached, if that's before dark. Moves start at
// midnight or as another ends, since nothing else frees a place or a rider.
fn earliest_outcomes(farm: Farm) -> Map<Outcome, Int> {
  var waiting = List<List<Scene>>.filled(farm.dark, [])
  var seen = Map<(List<PlaceId>, List<Drive>), List<List<HerdId>>>()
  var earliest = Map<Outcome, Int>()
  waiting[0].push(Scene { positions: farm.herds.map(herd => herd.start) })
  for now in 0..farm.dark {
    while waiting[now].pop() is some(scene) {
      // It's no help to come to the same scene later, with the same herds to bring back and more.
      edit before = seen.get_or_insert((scene.positions, scene.drives), [])
      if before.any(herds => herds.all(herd => scene.stepped_aside.has(herd))) { continue }
      before.push(scene.stepped_aside)

      waiting[now].append(with_one_more_drive(farm, scene))
      wait = scene.drives.map(drive => drive.minutes_left).min() else {
        if scene.stepped_aside.is_empty() {
          _ = earliest.get_or_insert(outcome_of(farm, scene.positions), now)
        }

        continue
      }

      if now + wait < farm.dark { waiting[now + wait].push(after_minutes(scene, wait)) }
    }
  }

  earliest
}

// Whether it has more herds home, whichever they are.
fn is_better(outcome: Outcome, than: Outcome) -> Bool {
  outcome.count(is_home => is_home) > than.count(is_home => is_home)
}

// Tries each day that's just long enough for some outcome, and each that's a minute too short.
fn expect_best_use_of_daylight(long_day: Farm) {
  earliest = earliest_outcomes(long_day)
  for dark in Set.of(earliest.values().flat_map(minute => [max(minute, 1), minute + 1])) {
    farm = Farm { ..long_day, dark }
    evening = rehearse(Day.new(farm), planner.plan(Day.new(farm), 0).legs)
    planned = outcome_of(farm, evening.positions)
    expect earliest.get(planned) is some(minute) and minute < dark
    expect earliest
      .filter((outcome, minute) => minute < dark and is_better(outcome, planned))
      .is_empty()

    // A herd that's home only steps aside if it's back by dark.
    for Move { order, .. } in evening.moves {
      expect order.route[0] != farm.herds[order.herd].destination or planned[order.herd]
    }
  }
}

test "however short the day, no other plan gets more herds home" (seed: u32) {
  var rng = random.new(seed)
  expect_best_use_of_daylight(uneven_farm(edit rng, dark: 1439))
}

test "a circular wait is broken if there's the daylight, to the minute" (seed: u32) {
  var rng = random.new(seed)
  expect_best_use_of_daylight(with_a_circular_wait(uneven_farm(edit rng, dark: 1439)))
}

test "a herd that's home only steps aside if it gets back, however short the day" (seed: u32) {
  var rng = random.new(seed)
  expect_best_use_of_daylight(with_a_herd_that_stays(uneven_farm(edit rng, dark: 1439)))
}

test "a farm on which the planner once left a herd behind" {
  land = sketch("xE AE yE CA By FE Dx FE", "DA BC CD", riders: 2, dark: 1439)
  farm = with_minutes(land, "x28 E30 A11 y21 C22 B28 F6 D27")
  expect_best_use_of_daylight(farm)
}

fn passes_the_check(farm: Farm, legs: [Leg]) -> Bool {
  _ = rehearse(Day.new(farm), legs) catch _ { return false }
  true
}

// Tries every route to water for each herd that the plan leaves dry, from midnight and from the end
// of each move. None may fit in beside the plan's moves.
fn expect_no_water_in_reach(farm: Farm) {
  legs = planner.plan(Day.new(farm), 0).legs
  for herd, pasture in rehearse(Day.new(farm), legs).positions {
    if farm.has_water(pasture) or pasture == farm.herds[herd].destination { continue }
    for route in routes_after(farm, Scene { positions: [] }, [pasture]) {
      for start in [0] + legs.map(leg => leg.end) {
        to_water = Leg { herd, route, start, end: start + farm.minutes_along(route) }
        expect not passes_the_check(farm, legs + [to_water])
      }
    }
  }
}

test "no herd is left dry if a move to water fits in beside the others" (seed: u32) {
  var rng = random.new(seed)
  for _ in 0..10 {
    dark = 20 + rng.below(200)
    expect_no_water_in_reach(dry_farm(edit rng, dark))
  }
}

test "however short the day, watering keeps no herd from getting home" (seed: u32) {
  var rng = random.new(seed)
  expect_best_use_of_daylight(dry_farm(edit rng, dark: 1439))
}

// Tries each move from midnight and from the end of each other move, with the others as planned.
fn expect_no_needless_wait(farm: Farm) {
  legs = planner.plan(Day.new(farm), 0).legs
  expect passes_the_check(farm, legs)
  for at, leg in legs {
    for start in ([0] + legs.map(other => other.end)).filter(minute => minute < leg.start) {
      var sooner = copy legs
      sooner[at] = Leg { ..leg, start, end: start + farm.minutes_along(leg.route) }
      expect not passes_the_check(farm, sooner)
    }
  }
}

test "no move of a plan could be made sooner without delaying another" (seed: u32) {
  set_time_limit(120s)
  var rng = random.new(seed)
  for _ in 0..3 {
    dark = 100 + rng.below(500)
    halves = farm_in_halves(edit rng, dark)
    expect_no_needless_wait(with_dry_starts(edit rng, halves))
    expect_no_needless_wait(dry_farm(edit rng, dark))
  }
}
