// Chooses the moves. Nothing here has to be right for the herds to be safe, since `Day.send` tests
// every order.
import ./day { Day }
import ./minutes { Minute }
import ./timetable { Leg, Timetable }

// Plans the rest of the day.
pub fn plan(day: Day, now: Minute) -> Timetable {
  var timetable = Timetable.new(day, now)
  while next_leg(timetable) is some(leg) { timetable.add(leg) }
  timetable
}

// Taking the leg that can start soonest keeps riders from waiting while there's a move to make.
fn next_leg(timetable: Timetable) -> Leg? {
  choices = timetable.away().filter_map(herd => timetable.leg_home(herd))
  choices.min_by(leg => (leg.start, leg.end))
}
