// Takes herds that can't get home out of dry pastures.
part of planner

// Takes the herds that `plan` leaves dry to water, where that keeps no other from getting home. The
// ways that least disturb the other legs are tried first. The result has no gaps to close.
fn Planner.water(self, take plan: Timetable) -> Timetable {
  proved require have_same_outset(plan, @blank)
  claim have_same_outset(result, @blank)

  var best = with_water_last(@packed(plan)), effort = 0
  while (@fit_in_water(@packed(best)) else @plan_around_water(best, edit effort)) is some(better) {
    best = with_water_last(better)
  }

  @packed(best)
}

// Whether a herd is left dry while a pasture with water stands empty.
fn has_water_to_spare(plan: Timetable) -> Bool {
  not plan.thirsty().is_empty()
    and any place, occupant in plan.occupants { occupant is none and plan.farm.has_water(place) }
}

// These legs come after all the others that use their places or riders, and so delay none.
fn with_water_last(take timetable: Timetable) -> Timetable {
  claim have_same_outset(result, old timetable)

  var is_any_watered = true
  while is_any_watered and has_water_to_spare(timetable) {
    is_any_watered = false
    for herd in timetable.thirsty() {
      leg = timetable.quickest_leg(herd, _ => true) else continue
      timetable.add(leg)
      is_any_watered = true
    }
  }

  timetable
}

// Looks for a plan that waters more herds, by sending each ahead of as few legs as it can. Those
// keep their routes, and may start later.
fn Planner.fit_in_water(self, plan: Timetable) -> Timetable? {
  proved require have_same_outset(plan, @blank)
  claim if result is some(better) { have_same_outset(better, @blank) }

  var best = copy plan, legs = plan.legs.sorted_by(leg => leg.start)
  for cut in reverse 0..=legs.size {
    invariant every leg in legs { is_way_to_water(@blank.day, leg.route) }

    if not has_water_to_spare(best) { break }
    before = @blank.followed_by(legs[..cut]) else continue
    needed = Set.of(legs[cut..].flat_map(leg => leg.route))
    for herd in best.thirsty() {
      leg = before.quickest_leg(herd, to => not needed.has(to) and best.occupants[to] is none)
        else continue
      best = before.followed_by([leg] + legs[cut..]) else continue
      legs.insert(cut, leg)
    }
  }

  if legs.size > plan.legs.size { best } else { none }
}

// The same, by sending one herd to water and planning the rest of the day again. That may be a herd
// that `plan` waters already, since other water for it can leave room for the next.
fn Planner.plan_around_water(self, plan: Timetable, edit effort: Int) -> Timetable? {
  proved require have_same_outset(plan, @blank)
  claim if result is some(better) { have_same_outset(better, @blank) }

  if not has_water_to_spare(plan) { return none }
  effort_per_herd = @blank.farm.places.size * @blank.farm.riders.size

  // Cutting in the order of adding, and not of time, lets a herd that was watered at once wait.
  for cut in reverse 0..=plan.legs.size {
    before = @blank.followed_by(plan.legs[..cut]) else continue
    for herd in before.thirsty().filter(herd => not plan.is_home(herd)) {
      for choice in before.legs_for(herd, spares_considered, _ => true) {
        leg = before.quickest_leg(herd, to => to == choice.target()) else choice
        var trial = copy before
        trial.add(leg)
        finished = @finish(trial, trial.legs.size)
        effort += effort_between(trial, finished) + finished.thirsty().size * effort_per_herd
        watered = with_water_last(finished)
        if keeps_homes(watered, plan) and are_fewer(watered.thirsty(), plan.thirsty()) {
          return watered
        }

        if effort > search_effort { return none }
      }

      effort += @blank.farm.places.size
      if effort > search_effort { return none }
    }
  }

  none
}

// Whether these are some of the others, and not all.
fn are_fewer(herds: [HerdId], others: [HerdId]) -> Bool {
  herds.size < others.size and herds.all(herd => others.has(herd))
}

// Whether the route takes the herd out of a dry pasture, and not home.
fn is_to_water(timetable: Timetable, herd: HerdId, route: [PlaceId]) -> Bool {
  not timetable.farm.has_water(route[0]) and route.last() != timetable.destination(herd)
}

// Whether `plan` takes a herd's home or water that `other` has, and gets no more herds home for it.
fn Planner.costs_a_herd_for_nothing(self, plan: Timetable, other: Timetable) -> Bool {
  @goals.loss(plan.away()) >= @goals.loss(other.away())
    and not (keeps_homes(plan, other) and Set.of(other.thirsty()).has_all(Set.of(plan.thirsty())))
}
