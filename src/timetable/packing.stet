// Closes the gaps in a plan, so that no move waits if it could be made sooner.
part of timetable

// Adds legs that can all be made at the times that they give, each as early as it can go without
// delaying another, even if that's ahead of it. As few riders as possible are kept busy.
pub fn Timetable.packed_with(self, legs: [Leg]) -> Timetable {
  proved require every leg in legs { is_way_to_water(@day, leg.route) }
  claim have_same_outset(result, self)

  // The time that a leg gives up is too late for those before it, so one pass is enough.
  var moved_up = List<Leg>()
  for leg in legs.sorted_by(leg => leg.start) {
    invariant every other in moved_up { is_way_to_water(@day, other.route) }

    start = @first_gap(moved_up, leg)
    moved_up.push(Leg { ..leg, start, end: start + (leg.end - leg.start) })
  }

  var packed = copy self
  for Leg { herd, route, .. } in moved_up.sorted_by(leg => leg.start) {
    leg = packed.leg_along(herd, route) else panic("a leg that's moved up can still be made")
    packed.add_with(packed.last_rider_in_by(leg.start), leg)
  }

  packed
}

// The first minute from which the leg has a rider and its whole route, with `others` as they are.
// Those were all to start no later than it, and each herd's are in order.
fn Timetable.first_gap(self, others: [Leg], leg: Leg) -> Int {
  var start = @earliest_start(leg.herd, leg.route), taken = @spans_with_no_rider(others)
  var standing_since = List<Int>.filled(@positions.size, start)
  for other in others {
    if other.herd == leg.herd or other.route.has(leg.target()) {
      // The leg can't go ahead of its herd's earlier one, or leave the herd standing in another's
      // way.
      start = max(start, other.end)
    } else if leg.route.has(other.route[0]) {
      // The other herd blocks the route for as long as it stands there, as well as while it moves.
      taken.push((standing_since[other.herd], other.end))
    } else if other.route.any(place => leg.route.has(place)) {
      // The routes only cross, so the leg can go before the other or after it.
      taken.push((other.start, other.end))
    }

    standing_since[other.herd] = other.end
  }

  for (from, until) in taken.sorted() {
    if from < start + (leg.end - leg.start) { start = max(start, until) }
  }

  start
}

// The spans from one minute until another in which these legs leave no rider free.
fn Timetable.spans_with_no_rider(self, legs: [Leg]) -> List<(Int, Int)> {
  returns = (@riders_free_at + legs.map(leg => leg.end)).sorted()
  var spans = List<(Int, Int)>()
  for at, departure in legs.map(leg => leg.start).sorted() {
    // Each departure takes one rider who has come in. So this one and those before it have used
    // `returns[..=at]`, and another leg would have to wait for the next.
    next_return = returns[at + 1]
    if departure < next_return { spans.push((departure, next_return)) }
  }

  spans
}

// Of the riders who are in by then, the one who has waited least.
fn Timetable.last_rider_in_by(self, minute: Int) -> Size {
  var last = @next_rider
  for rider, free_at in @riders_free_at {
    if @riders_free_at[last] < free_at <= minute { last = rider }
  }

  last
}
