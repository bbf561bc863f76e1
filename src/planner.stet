// Chooses the moves. Nothing here has to be right for the herds to be safe, since `Day.send` tests
// every order.
import graph
import ./day { Day, Order }
import ./farm { HerdId, PlaceId }
import ./minutes { Minute }
import ./timetable { Leg, Stop, Timetable, can_add, have_same_outset, is_way_to_water }

// The nearest spare isn't always the one that's most on the way, but that's seldom far off.
const spares_considered = 8

// About how many places one search may visit. Finding the best plan is a hard puzzle, and this
// keeps the riders from waiting on it.
const search_effort = 10_000_000

// The same for the last search, which keeps more of what it tries in memory.
const timed_search_effort = 1_000_000

// How many routes that search may try in all. Among many lanes, most of them lead nowhere.
const timed_search_routes = 1_000_000

// What stays the same while one plan is made.
type Planner {
  // The timetable before any leg is added.
  blank: Timetable,
  // For each herd, the ways between its destination and every place.
  ways_home: List<graph.ShortestPaths>,
  destinations: Set<PlaceId>,
  // The herds that have been sent from their destinations today, and so were expected back.
  stepped_aside: Set<HerdId>,
}

// Plans the rest of the day. The `unsent` legs of the last plan are kept if they're still the
// better way, so that a change of mind never has a herd shuttled from one spare to another.
pub fn plan(day: Day, now: Minute, unsent: [Leg] = []) -> Timetable {
  proved require every leg in unsent { is_way_to_water(day, leg.route) }
  claim identical(result.day, day) and result.now == now

  blank = Timetable.new(day, now)
  var planner = Planner {
    blank,
    ways_home: List.filled_by(day.farm.herds.size, herd => blank.ways_from_destination(herd)),
    destinations: Set.of(day.farm.herds.map(herd => herd.destination)),
    stepped_aside: Set.of(day.moves.filter_map(move => {
      Order { herd, route, .. } = move.order
      if route[0] == blank.destination(herd) { herd } else { none }
    })),
  }

  // This ends, since each round puts a stop off further, and never past the last overdue move.
  loop {
    best = planner.best_plan(day, unsent)
    rash_stops = planner.rash_stops(day, now, best)
    if rash_stops.is_empty() { return best }
    for stop, until in rash_stops { planner.blank.put_off(stop, until) }
  }
}

fn Planner.best_plan(self, day: Day, unsent: [Leg]) -> Timetable {
  proved require every leg in unsent { is_way_to_water(@blank.day, leg.route) }
  claim have_same_outset(result, @blank)

  var best = @finish(@blank)
  last_plan = @blank.followed_by(unsent)
  if not unsent.is_empty() and last_plan is some(kept) {
    finished = @finish(kept)
    if @beats(finished, best) { best = finished }
  }

  // Parking is only seen to be needless if the other legs fit the day, which may take packing.
  var has_traded = false
  while @improve(best, edit has_traded) is some(better) {
    best = @without_needless_parking(@packed(better), 0)
  }

  best = @water(best)

  // A move to water was fitted around the last plan, and another might pay for it with a herd.
  is_watering = day.moves.any(move => is_to_water(@blank, move.order.herd, move.order.route))
    or unsent.any(leg => is_to_water(@blank, leg.herd, leg.route))
  if is_watering and last_plan is some(kept) and @trades_a_herd(best, kept) { return @water(kept) }

  best
}

// The stops in the pasture of a herd that has stepped aside, from which the plan only goes on by an
// overdue move's land. Each comes with the minute when that land is expected to be free.
fn Planner.rash_stops(self, day: Day, now: Minute, plan: Timetable) -> Map<Stop, Int> {
  waits = @waits_for_overdue_moves(day, now, plan)
  var lent = Set.of(@stepped_aside.map(herd => plan.destination(herd))), rash = Map<Stop, Int>()
  for leg in plan.legs {
    if leg.route[0] == plan.destination(leg.herd) { lent.add(leg.route[0]) }
    stop = plan.stop_of(leg) else continue
    is_borrowed = lent.has(stop.pasture) and stop.pasture != plan.destination(leg.herd)
    if is_borrowed and leg.start < waits[leg.herd] { rash[stop] = waits[leg.herd] }
  }

  rash
}

// For each herd, when the last overdue move that it needs to get home is expected to end, or `now`
// if there's none. It needs the moves whose land it crosses, and those that a herd in its way
// needs.
fn Planner.waits_for_overdue_moves(self, day: Day, now: Minute, plan: Timetable) -> List<Int> {
  var waits = List<Int>.filled(day.farm.places.size, now)
  for move in day.moves {
    if not move.is_overdue(day.farm, now) { continue }
    for place in move.order.route { waits[place] = @blank.places_free_at[place] }
  }

  for leg in plan.legs {
    wait = highest_along(leg.route, waits)
    waits[leg.route[0]] = wait
    waits[leg.target()] = wait
  }

  List.filled_by(plan.positions.size, herd => {
    pasture = plan.positions[herd]
    way_on = if @has_way_home(herd) { route_to(@ways_home[herd], pasture) } else { [pasture] }
    highest_along(way_on, waits)
  })
}

fn highest_along(route: [PlaceId], by_place: [Int]) -> Int {
  route.map(place => by_place[place]).max() else panic("a route has a place")
}

// What it costs to leave these herds away. Those that have stepped aside count first, and then all.
fn Planner.loss(self, away: [HerdId]) -> (Int, Int) {
  (away.count(herd => @stepped_aside.has(herd)), away.size)
}

// A plan is judged by the herds that it leaves away, and then by how few moves it takes.
fn Planner.beats(self, plan: Timetable, other: Timetable) -> Bool {
  (@loss(plan.away()), plan.legs.size) < (@loss(other.away()), other.legs.size)
}

// Adds the obvious legs for as long as there are any. The first `legs_to_keep` aren't taken out.
fn Planner.finish(self, take timetable: Timetable, legs_to_keep: Size = 0) -> Timetable {
  proved require have_same_outset(timetable, @blank)
  claim have_same_outset(result, @blank)

  while @next_leg(timetable) is some(leg) { timetable.add(leg) }
  @without_needless_parking(timetable, legs_to_keep)
}

// A leg is added after all that use its places or its rider, which leaves gaps. This closes them.
fn Planner.packed(self, plan: Timetable) -> Timetable {
  proved require have_same_outset(plan, @blank)
  claim have_same_outset(result, @blank)

  @blank.packed_with(plan.legs)
}

// Taking the leg that can start soonest keeps riders from waiting while there's a move to make.
fn Planner.next_leg(self, timetable: Timetable) -> Leg? {
  claim if result is some(leg) { can_add(timetable, leg) }

  var choices = timetable.away().flat_map(herd => @obvious_legs(timetable, herd))
  choices.sort_by(leg => (leg.start, @earliest_home(leg)))
  before = regions(timetable, none)
  choices.first_where(leg => not shuts_a_herd_out(timetable, before, leg.target()))
}

// Whether a herd in this pasture would close another herd's last way home. Only herds that are home
// count as obstacles beside it, since the others are going to move. `before` is the regions
// without it.
fn shuts_a_herd_out(timetable: Timetable, before: [u32], pasture: PlaceId) -> Bool {
  after = regions(timetable, pasture)
  timetable.away().any(herd => {
    (from, to) = (timetable.positions[herd], timetable.destination(herd))
    to != pasture
      and timetable.farm.has_water(to)
      and before[from] == before[to]
      and after[from] != after[to]
  })
}

// Gives places the same label if gates lead between them, past no herd that's home and not through
// `closed`.
fn regions(timetable: Timetable, closed: PlaceId?) -> List<u32> {
  is_open = List.filled_by(timetable.occupants.size, place => {
    place != closed and not (timetable.occupants[place] is some(herd) and timetable.is_home(herd))
  })

  open_land = timetable.land.filter_edges((from, edge) => is_open[from] and is_open[edge.target])
  open_land.connected_components().labels
}

// A herd goes home if it can, and to a spare pasture if it's in a circular wait.
fn Planner.obvious_legs(self, timetable: Timetable, herd: HerdId) -> List<Leg> {
  claim every leg in result { can_add(timetable, leg) }

  if timetable.leg_home(herd) is some(leg) { return [leg] }
  if not is_in_circular_wait(timetable, herd) or not @has_way_home(herd) { return [] }
  timetable.legs_for(herd, spares_considered, place => not @destinations.has(place))
}

// Whether the herd could go home on an empty farm, with all the time that it needs.
fn Planner.has_way_home(self, herd: HerdId) -> Bool {
  @blank.farm.has_water(@blank.destination(herd))
    and @ways_home[herd].cost(@blank.positions[herd]) is not none
}

// About when the herd would be home, if it went on straight after this leg.
fn Planner.earliest_home(self, leg: Leg) -> Int {
  leg.end + (@ways_home[leg.herd].cost(leg.target()) else panic("the herd has a way home"))
}

// Whether the herd waits for another to leave its destination, which waits for another, and so on
// back to this one. The chain has an end, because no two herds have the same destination.
fn is_in_circular_wait(timetable: Timetable, herd: HerdId) -> Bool {
  var waiting = herd
  while timetable.occupants[timetable.destination(waiting)] is some(occupant) {
    if occupant == herd { return true }
    waiting = occupant
  }

  false
}

// Looks for a plan that gets more herds home, by the cheapest search first. The last two start
// over, since some legs can't be undone: a herd never goes back to a dry pasture, and time doesn't
// either. A `trade` gives up a herd that `plan` gets home, so it's only used if they find no other.
fn Planner.improve(self, plan: Timetable, edit has_traded: Bool) -> Timetable? {
  proved require have_same_outset(plan, @blank)
  claim if result is some(better) { have_same_outset(better, @blank) }

  if not @could_lead_to_progress(plan, @blank) { return none }
  packed = @packed(plan)
  var trade: Timetable? = none

  // The third search always sees the same plans, and a trade is the best of them.
  found = @untangle(plan, packed, :likely, edit trade)
    else @untangle(plan, packed, :all, edit trade)
    else (if has_traded { none } else { @untangle(plan, @blank, :all, edit trade) })
    else @beat_the_dark(plan, edit trade)
  if found is not none { return found }

  has_traded = true
  @finish(try trade)
}

fn Planner.keep_better(self, edit best: Timetable?, plan: Timetable) {
  claim identical(best, old best) or (best is some(kept) and have_same_outset(kept, plan))

  if best is not some(other) or @beats(plan, other) { best = plan }
}

spec fn Planner.is_from_blank(self, found: Timetable?) -> Bool {
  if found is some(plan) { have_same_outset(plan, @blank) }
}

// Whether it would be progress on `plan` if every herd that still has the time got home.
fn Planner.could_lead_to_progress(self, plan: Timetable, timetable: Timetable) -> Bool {
  too_late = timetable.away().filter(herd => not @has_time(timetable, herd))
  @loss(too_late) < @loss(plan.away()) and not timetable.evicted().any(herd => too_late.has(herd))
}

// Whether the herd is home, or could get there before dark if no other were in its way.
fn Planner.has_time(self, timetable: Timetable, herd: HerdId) -> Bool {
  if timetable.is_home(herd) { return true }
  destination = timetable.destination(herd)
  minutes_to_gate = @ways_home[herd].cost(timetable.positions[herd]) else return false
  end = timetable.ready_at(herd) + minutes_to_gate + timetable.farm.places[destination].minutes
  timetable.farm.has_water(destination) and end < timetable.farm.dark
}

// `untangle` tries each arrangement of the herds once, by the quickest routes. On a short day it
// also matters how soon the arrangement is reached, so this tries every order and every route.
fn Planner.beat_the_dark(self, plan: Timetable, edit trade: Timetable?) -> Timetable? {
  proved require @is_from_blank(trade)
  claim @is_from_blank(result) and @is_from_blank(trade)

  places = @blank.farm.places.size
  routes_each = timed_search_effort / places
  var waiting = Deque<Timetable>(), reached = Reached {}, effort = 0, routes_tried = 0
  waiting.push_back(@blank)
  while waiting.pop_front() is some(timetable) {
    invariant every other in waiting { have_same_outset(other, @blank) }

    for herd in 0..timetable.positions.size {
      if routes_tried > timed_search_routes { return none }
      for leg in timetable.legs_by_any_route(herd, routes_each, edit routes_tried) {
        effort += places
        if effort > timed_search_effort { return none }

        var trial = copy timetable
        trial.add(leg)
        if @is_progress(plan, trial) {
          if keeps_homes(trial, plan) { return @finish(trial) }
          @keep_better(edit trade, trial)
        }

        if not @could_lead_to_progress(plan, trial) { continue }
        if reached.add(trial, trial.free_times()) { waiting.push_back(trial) }
      }
    }
  }

  none
}

// The ways in which a search has reached each arrangement of the herds.
type Reached { ways: Map<List<PlaceId>, List<Way>> = Map() }

data Way { evicted: List<HerdId>, free_times: List<Int> }

// Returns false if the arrangement was already reached as soon, with no other herd to bring back.
fn Reached.add(edit self, timetable: Timetable, take free_times: List<Int> = []) -> Bool {
  way = Way { evicted: timetable.evicted(), free_times }
  edit ways = @ways.get_or_insert(timetable.positions, [])
  if ways.any(other => other.is_as_good_as(way)) { return false }
  ways.push(way)
  true
}

fn Way.is_as_good_as(self, other: Way) -> Bool {
  (every at, time in @free_times { time <= other.free_times[at] })
    and @evicted.all(herd => other.evicted.has(herd))
}

// Which moves a search tries.
type Breadth = likely | all

// Searches for the fewest legs to add to `start`, after which the obvious ones get more herds home
// than `plan` does. This is for herds that stand in each other's way, where pastures are crossed.
fn Planner.untangle(
  self,
  plan: Timetable,
  start: Timetable,
  breadth: Breadth,
  edit trade: Timetable?,
) -> Timetable? {
  proved require have_same_outset(start, @blank), @is_from_blank(trade)
  claim @is_from_blank(result) and @is_from_blank(trade)

  var reached = Reached {}, level: List<Timetable> = [start]
  var best: Timetable? = none, effort = 0
  _ = reached.add(start)
  while best is none and not level.is_empty() {
    invariant every other in level { have_same_outset(other, @blank) }

    var next_level = List<Timetable>()
    for timetable in level {
      for leg in @extra_legs(timetable, breadth) {
        var trial = copy timetable
        trial.add(leg)
        if not reached.add(trial) { continue }

        finished = @finish(trial)
        if @is_progress(plan, finished) {
          edit found = if keeps_homes(finished, plan) { best } else { trade }
          @keep_better(edit found, finished)
        }

        effort += effort_between(trial, finished)
        if effort > search_effort { return best }
        next_level.push(trial)
      }
    }

    level = next_level
  }

  best
}

// Choosing a leg searches the land once for each herd that's away.
fn effort_between(trial: Timetable, finished: Timetable) -> Int {
  choices = 1 + max(finished.legs.size - trial.legs.size, 0)
  choices * (1 + trial.away().size) * trial.farm.places.size
}

// More herds that have stepped aside end at home, or else more in all, whichever are given up for
// them. No herd is ever taken from its destination for good.
fn Planner.is_progress(self, before: Timetable, after: Timetable) -> Bool {
  after.evicted().is_empty() and @loss(after.away()) < @loss(before.away())
}

fn Planner.extra_legs(self, timetable: Timetable, breadth: Breadth) -> List<Leg> {
  claim every leg in result { can_add(timetable, leg) }

  match breadth {
    :likely => @legs_that_clear_the_way(timetable)
    :all => all_legs(timetable)
  }
}

fn all_legs(timetable: Timetable) -> List<Leg> {
  claim every leg in result { can_add(timetable, leg) }

  var legs = List<Leg>()
  for herd in 0..timetable.positions.size {
    legs.append(timetable.legs_for(herd, timetable.farm.places.size, _ => true))
  }

  legs
}

// Each herd that can go home does so, or one that's on a quickest way home steps off all of them.
fn Planner.legs_that_clear_the_way(self, timetable: Timetable) -> List<Leg> {
  claim every leg in result { can_add(timetable, leg) }

  var ways = Set<PlaceId>()
  for herd in timetable.away() {
    if not @has_way_home(herd) { continue }
    ways.extend(route_to(@ways_home[herd], timetable.positions[herd]))
  }

  var legs = timetable.away().filter_map(herd => timetable.leg_home(herd))
  for herd, pasture in timetable.positions {
    if ways.has(pasture) {
      legs.append(timetable.legs_for(herd, 1, place => not ways.has(place)))
    }
  }

  legs
}

fn route_to(paths: graph.ShortestPaths, place: PlaceId) -> List<PlaceId> {
  path = paths.path(place) else panic("the search has reached this place")
  path.nodes.map(node => PlaceId(node))
}

// A herd may have been parked for another that then had no time to move. This takes out such legs.
fn Planner.without_needless_parking(
  self,
  take timetable: Timetable,
  legs_to_keep: Size,
) -> Timetable {
  proved require have_same_outset(timetable, @blank)
  claim have_same_outset(result, @blank)

  for index in reverse legs_to_keep..timetable.legs.size {
    if timetable.is_home(timetable.legs[index].herd) { continue }
    others = timetable.legs[..index] + timetable.legs[index + 1..]
    if @blank.followed_by(others) is some(shorter) { timetable = shorter }
  }

  timetable
}

// Takes the herds that `plan` leaves dry to water, where that keeps no other from getting home. The
// ways that least disturb the other legs are tried first. The result has no gaps to close.
fn Planner.water(self, take plan: Timetable) -> Timetable {
  proved require have_same_outset(plan, @blank)
  claim have_same_outset(result, @blank)

  var best = with_water_last(@packed(plan)), effort = 0
  while (@fit_in_water(@packed(best)) else @plan_around_water(best, edit effort)) is some(better) {
    best = with_water_last(better)
  }

  @packed(best)
}

// Whether a herd is left dry while a pasture with water stands empty.
fn has_water_to_spare(plan: Timetable) -> Bool {
  not plan.thirsty().is_empty()
    and any place, occupant in plan.occupants { occupant is none and plan.farm.has_water(place) }
}

// These legs come after all the others that use their places or riders, and so delay none.
fn with_water_last(take timetable: Timetable) -> Timetable {
  claim have_same_outset(result, old timetable)

  var is_any_watered = true
  while is_any_watered and has_water_to_spare(timetable) {
    is_any_watered = false
    for herd in timetable.thirsty() {
      leg = timetable.quickest_leg(herd, _ => true) else continue
      timetable.add(leg)
      is_any_watered = true
    }
  }

  timetable
}

// Looks for a plan that waters more herds, by sending each ahead of as few legs as it can. Those
// keep their routes, and may start later.
fn Planner.fit_in_water(self, plan: Timetable) -> Timetable? {
  proved require have_same_outset(plan, @blank)
  claim if result is some(better) { have_same_outset(better, @blank) }

  var best = copy plan, legs = plan.legs.sorted_by(leg => leg.start)
  for cut in reverse 0..=legs.size {
    invariant every leg in legs { is_way_to_water(@blank.day, leg.route) }

    if not has_water_to_spare(best) { break }
    before = @blank.followed_by(legs[..cut]) else continue
    needed = Set.of(legs[cut..].flat_map(leg => leg.route))
    for herd in best.thirsty() {
      leg = before.quickest_leg(herd, to => not needed.has(to) and best.occupants[to] is none)
        else continue
      best = before.followed_by([leg] + legs[cut..]) else continue
      legs.insert(cut, leg)
    }
  }

  if legs.size > plan.legs.size { best } else { none }
}

// The same, by sending one herd to water and planning the rest of the day again. That may be a herd
// that `plan` waters already, since other water for it can leave room for the next.
fn Planner.plan_around_water(self, plan: Timetable, edit effort: Int) -> Timetable? {
  proved require have_same_outset(plan, @blank)
  claim if result is some(better) { have_same_outset(better, @blank) }

  if not has_water_to_spare(plan) { return none }
  effort_per_herd = @blank.farm.places.size * @blank.farm.riders.size

  // Cutting in the order of adding, and not of time, lets a herd that was watered at once wait.
  for cut in reverse 0..=plan.legs.size {
    before = @blank.followed_by(plan.legs[..cut]) else continue
    for herd in before.thirsty().filter(herd => not plan.is_home(herd)) {
      for choice in before.legs_for(herd, spares_considered, _ => true) {
        leg = before.quickest_leg(herd, to => to == choice.target()) else choice
        var trial = copy before
        trial.add(leg)
        finished = @finish(trial, trial.legs.size)
        effort += effort_between(trial, finished) + finished.thirsty().size * effort_per_herd
        watered = with_water_last(finished)
        if keeps_homes(watered, plan) and are_fewer(watered.thirsty(), plan.thirsty()) {
          return watered
        }

        if effort > search_effort { return none }
      }

      effort += @blank.farm.places.size
      if effort > search_effort { return none }
    }
  }

  none
}

// Whether these are some of the others, and not all.
fn are_fewer(herds: [HerdId], others: [HerdId]) -> Bool {
  herds.size < others.size and herds.all(herd => others.has(herd))
}

// Whether every herd that's home in `other` is home in `plan` too.
fn keeps_homes(plan: Timetable, other: Timetable) -> Bool {
  plan.away().all(herd => not other.is_home(herd))
}

// Whether the route takes the herd out of a dry pasture, and not home.
fn is_to_water(timetable: Timetable, herd: HerdId, route: [PlaceId]) -> Bool {
  not timetable.farm.has_water(route[0]) and route.last() != timetable.destination(herd)
}

// Whether `plan` takes a herd's home or water that `other` has, and gets no more herds home for it.
fn Planner.trades_a_herd(self, plan: Timetable, other: Timetable) -> Bool {
  @loss(plan.away()) >= @loss(other.away())
    and not (keeps_homes(plan, other) and Set.of(other.thirsty()).has_all(Set.of(plan.thirsty())))
}
