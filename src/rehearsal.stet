// Plays a plan through on a copy of the day, so that each of its moves meets the same check as one
// that's really sent.
import ./counts
import ./day { Day, Order, Refusal, Report, Sighting }
import ./timetable { Leg }

// The day as it would end if every move ran to time. It fails if one of the legs would be refused.
pub fn rehearse(take day: Day, legs: [Leg]) -> Day {
  for leg in legs.sorted_by(leg => leg.start) {
    confirm_arrivals(edit day, leg.start)
    rider = day.free_rider() else fail Refusal.rider_is_out
    _ = day.send(Order { herd: leg.herd, rider, route: leg.route }, leg.start)
  }

  confirm_arrivals(edit day, day.farm.dark)
  day
}

fn confirm_arrivals(edit day: Day, now: Int) {
  for id in 0..day.moves.size {
    move = day.moves[id]
    if not move.is_open() or move.due(day.farm) > now { continue }
    sighting = Sighting { pasture: move.order.target(), head: counts.head_expected(day, id) }
    _ = day.hear(Report { move: id, location: :pasture(sighting), is_stopped: false })
  }
}
