// Decides what to say on the radio, given the time and what has been heard. It uses no ports.
import ./day { Day, Order }
import ./farm { RiderId }
import ./minutes { Minute }
import ./planner
import ./radio
import ./timetable { Leg }

pub type Dispatcher {
  pub readonly day: Day,
  // The rest of the last plan.
  unsent: List<Leg> = [],
  // When that plan was made, or none if there has been news since.
  planned_at: Minute? = none,
}

pub fn Dispatcher.new(take day: Day) -> Dispatcher { Dispatcher { day } }

// Takes in a line from the radio, and returns the answer to it.
pub fn Dispatcher.hear(edit self, line: [u8]) -> Text {
  report = radio.parse_report(@day, line) catch reason { return radio.say_again_text(reason) }
  verdict = @day.hear(report.move, report.sighting)
  @planned_at = none
  radio.answer_text(@day, report, verdict)
}

// Starts every move that can start now, and returns the orders.
pub fn Dispatcher.send_moves(edit self, now: Minute) -> List<Text> {
  if @day.is_in_doubt() or @planned_at == now { return [] }

  legs = planner.plan(@day, now, @unsent).legs
  @planned_at = now
  @unsent = legs.filter(leg => leg.start > now)
  var orders = List<Text>()
  for leg in legs.filter(leg => leg.start == now) {
    order = Order { herd: leg.herd, rider: @free_rider(), route: leg.route }
    id = @day.send(order, now) catch reason {
      panic("a planned move was refused: {reason.message}")
    }

    orders.push(radio.order_text(@day, id))
  }

  orders
}

fn Dispatcher.free_rider(self) -> RiderId {
  for rider in 0..@day.farm.riders.size {
    if not @day.is_rider_out(rider) { return rider }
  }

  panic("a leg only starts when a rider is free")
}

// After `send_moves`, whether it's dark or there's nothing to wait for. A plan with legs in it
// always has one that starts now, unless it's waiting for a confirmation.
pub fn Dispatcher.is_finished(self, now: Minute) -> Bool {
  now >= @day.farm.dark or not (@day.is_in_doubt() or @day.moves.any(move => move.is_open()))
}
