// Decides what to say on the radio, given the time and what has been heard. It uses no ports.
import ./day { Day, MoveId, Order, Report, idle_riders, is_closed_on_route, is_due_in }
import ./farm { Passage }
import ./minutes { Minute }
import ./planner
import ./radio { Answers, Message, Warning }
import ./timetable { Leg, is_clear_or_due, is_way_to_water }

const minutes_between_calls = 10

pub type Dispatcher {
  pub readonly day: Day,
  // The rest of the last plan.
  unsent: List<Leg> = [],
  // When that plan was made, or none if there has been news since.
  planned_at: Minute? = none,
  // When to call each move's rider, if there's no news by then. A move that isn't listed is called
  // about at once, since the last run may have stopped between saving its order and sending it.
  next_calls: Map<MoveId, Int> = Map(),
  // The same for each warning.
  next_warnings: Map<Warning, Int> = Map(),
}
  claim every leg in @unsent { is_way_to_water(@day, leg.route) }

pub fn Dispatcher.new(take day: Day) -> Dispatcher { Dispatcher { day } }

// Takes in a line from the radio, and returns the answers to it.
pub fn Dispatcher.hear(edit self, line: [u8], now: Minute) -> List<Text> {
  message = radio.parse(@day, line) catch reason { return [radio.say_again_text(reason)] }
  @answer(message, now)
}

// The same, for a line that has been understood.
pub fn Dispatcher.answer(edit self, message: Message, now: Minute) -> List<Text> {
  answers = match message {
    :report(report) => @answer_report(report, now)
    :close(passage) => @answer_close(passage)
    :open(passage, number) => @answer_open(passage, number)
  }

  @planned_at = none

  // A warning that has just been given isn't due again for ten minutes.
  for warning in answers.warnings { @next_warnings[warning] = now + minutes_between_calls }
  answers.texts
}

fn Dispatcher.answer_report(edit self, report: Report, now: Minute) -> Answers {
  held = @day.holds.keys()
  verdict = @day.hear(report)
  if verdict is :doubted { @next_calls[report.move] = now + minutes_between_calls }
  radio.answers(@day, report, verdict, held)
}

fn Dispatcher.answer_close(edit self, passage: Passage) -> Answers {
  _ = @day.close(passage)

  // The last plan's other legs may have counted on one that's now cut off, so none is kept.
  if @unsent.any(leg => @day.closures.gates_along(@day.farm, leg.route) is none) { @unsent = [] }
  radio.passage_answers(@day, passage, was_opened: false)
}

fn Dispatcher.answer_open(edit self, passage: Passage, number: Int?) -> Answers {
  was_opened = number is some(given) and @day.open(passage, given)
  radio.passage_answers(@day, passage, was_opened)
}

// The last of these lines that would close something or wouldn't fit its move, if they were heard
// in turn from `first` on.
pub fn Dispatcher.find_last_alarm(self, lines: [List<u8>], first: Size) -> Size? {
  var day = copy @day, last: Size? = none
  for at in first..lines.size {
    message = radio.parse(day, lines[at]) catch _ { continue }
    match message {
      :report(report) => if day.hear(report) is :doubted { last = at }
      :close(passage) => if day.close(passage) { last = at }
      :open(passage, number) => if number is some(given) { _ = day.open(passage, given) }
    }
  }

  last
}

// Starts every move that can start now, and returns the orders. One that needs the land or the
// rider of a move that's due in this minute waits for its report.
pub fn Dispatcher.send_moves(edit self, now: Minute) -> List<Text> {
  // The check refuses none of the planner's moves, and each finds a rider unless one is due in.
  spec is_rider_due = any move in (old @day).moves { is_due_in((old @day).farm, move, now) }
  claim Day.send never failed
  claim every Day.free_rider(_) returned rider { rider is not none or is_rider_due }

  // Each new move gets its order, and there's no other.
  spec first = (old @day).moves.size
  claim result.size == @day.moves.size - first
  claim every at, order in result { order == radio.spelled_order(@day, first + at) }

  if @day.is_in_doubt() or @planned_at == now { return [] }

  legs = planner.plan(@day, now, @unsent).legs
  @planned_at = now
  @unsent = []
  sent_before = @day.moves.size
  for at, leg in legs {
    invariant every move in @day.moves { move.doubt is none }
    invariant every later in at..legs.size {
      if legs[later].start == now { is_clear_or_due(@day, legs[later], now) }
    }

    invariant is_rider_due or legs[at..].count(later => later.start == now) <= idle_riders(@day)

    is_ready = leg.start == now and not @day.awaits_report_for(leg.route, now)
    rider = (if is_ready { @day.free_rider() } else { none }) else {
      @unsent.push(leg)
      continue
    }

    order = Order { herd: leg.herd, rider, route: leg.route }
    id = @day.send(order, now) catch reason {
      panic("a planned move was refused: {reason.message}")
    }

    @next_calls[id] = @day.moves[id].due(@day.farm) + minutes_between_calls
  }

  List.filled_by(@day.moves.size - sent_before, at => radio.order_text(@day, sent_before + at))
}

// Repeats the warnings of holds and closures, which their riders may not have heard.
pub fn Dispatcher.warn_riders(edit self, now: Minute) -> List<Text> {
  // No hold or closure on a route is passed over unless its next warning is still to come.
  claim every id, _ in @day.holds {
    ((old @next_warnings).get(:hold(id)) is some(time) and now < time)
      or result.has(radio.warning_text(@day, :hold(id)))
  }

  claim every id in 0..@day.moves.size {
    every passage, _ in @day.closures.numbers {
      not is_closed_on_route(@day, id, passage)
        or ((old @next_warnings).get(:closure(id, passage)) is some(time) and now < time)
        or result.has(radio.warning_text(@day, :closure(id, passage)))
    }
  }

  due = radio.warnings(@day)
    .filter(warning => @next_warnings.get(warning) is not some(time) or time <= now)
  for warning in due { @next_warnings[warning] = now + minutes_between_calls }
  due.map(warning => radio.warning_text(@day, warning))
}

// Calls the riders who are overdue, or whose move is in doubt.
pub fn Dispatcher.call_riders(edit self, now: Minute) -> List<Text> {
  claim every call in result {
    any id in 0..@day.moves.size { call == radio.call_text(@day, id, now) }
  }

  var calls = List<Text>()
  for id, move in @day.moves {
    if not move.needs_report() or (@next_calls.get(id) is some(time) and now < time) { continue }
    @next_calls[id] = now + minutes_between_calls
    calls.push(radio.call_text(@day, id, now))
  }

  calls
}

// After `send_moves`, whether it's dark or there's nothing to wait for. A plan with legs in it
// always has one that starts now, unless it's waiting for a confirmation.
pub fn Dispatcher.is_finished(self, now: Minute) -> Bool {
  is_any_away = any id, herd in @day.farm.herds { @day.positions[id] != herd.destination }
  waits_for_opening = is_any_away and not @day.closures.numbers.is_empty()
  now >= @day.farm.dark or not (waits_for_opening or @day.moves.any(move => move.needs_report()))
}
