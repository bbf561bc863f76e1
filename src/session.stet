// Runs the day. One loop owns the state, and waits for the radio and the clock together, so a
// silent rider holds up nobody but those who need that route.
import io
import tasks
import ./day { Day }
import ./dispatcher { Dispatcher }
import ./journal { Journal }
import ./minutes { Minute, clock_face, format_time }

// Long enough to read what has already come in, and too short to keep a rider waiting.
const time_to_catch_up = 20ms

type Heard { lines: List<List<u8>> = [], is_closed: Bool = false }

// Returns when it's dark, when there's no move or opening left to wait for, or when the radio
// closes. It first answers the reports that have come in by then.
pub fn run(take day: Day, take journal: Journal) -> Day {
  claim never uses io.write_stdout except [save_and_transmit]

  clock = journal.clock
  var dispatcher = Dispatcher.new(day), radio = io.stdin(), patience = 0s
  loop {
    was_dark = clock.now() >= dispatcher.day.farm.dark
    heard = listen(edit radio, patience)
    answer_in_turn(edit dispatcher, edit journal, heard.lines)

    now = clock.now()
    give_orders(edit dispatcher, edit journal, now)
    is_finished = dispatcher.is_finished(now)
    if heard.is_closed or (is_finished and (was_dark or heard.lines.is_empty())) { break }
    patience = if is_finished { 0s } else { clock.time_until(now + 1) }
  }

  dispatcher.day
}

// Orders go out between the answers, unless one of the lines that are still waiting closes
// something or doesn't fit.
fn answer_in_turn(edit dispatcher: Dispatcher, edit journal: Journal, lines: [List<u8>]) {
  clock = journal.clock
  var last_alarm = dispatcher.find_last_alarm(lines, 0)
  for at, line in lines {
    is_alarm_waiting = last_alarm is some(last) and at <= last
    if not is_alarm_waiting {
      sent_before = dispatcher.day.moves.size
      give_orders(edit dispatcher, edit journal, clock.now())

      // When a day is played from a file, a line can be about a move that has only now been sent.
      if dispatcher.day.moves.size > sent_before {
        last_alarm = dispatcher.find_last_alarm(lines, at)
      }
    }

    answers = dispatcher.hear(line, clock.now())
    save_and_transmit(edit journal, dispatcher.day, answers, clock.now())
  }
}

fn give_orders(edit dispatcher: Dispatcher, edit journal: Journal, now: Minute) {
  orders = dispatcher.send_moves(now)
  warnings = dispatcher.warn_riders(now)
  calls = dispatcher.call_riders(now)
  save_and_transmit(edit journal, dispatcher.day, orders + warnings + calls, now)
}

// If an order went out before it was saved, a restart could give its route to another herd.
fn save_and_transmit(edit journal: Journal, day: Day, messages: [Text], now: Minute) {
  claim before io.write_stdout(_) {
    any Journal.save(_, saved) returned _ { saved == day }
  }

  claim if succeeds {
    io.printed() == messages.flat_map(message => clock_face(now) + " " + message + "\n")
  }

  journal.save(day)
  for message in messages { io.write_stdout("{format_time(now)} {message}\n") }
}

// Waits for a line, and takes those that came with it. It reads what's waiting even with no
// `patience` left, or a plan that takes past the minute would keep the run from ever hearing.
fn listen(edit radio: io.Reader, patience: Duration) -> Heard {
  var heard = Heard {}
  tasks.limit_waits(max(patience, time_to_catch_up), () => {
    heard.read_from(edit radio) catch e {
      if not tasks.is_canceled() { fail e }
    }
  })

  if heard.lines.is_empty() { return heard }

  // If the radio fails here, the lines before that are answered, and the next wait reports it.
  tasks.limit_waits(time_to_catch_up, () => {
    while not heard.is_closed { heard.read_from(edit radio) }
  }) catch _ {}

  heard
}

// Adds the next line that isn't blank. Part of a line stays in the reader, so it isn't lost when
// the time is up.
fn Heard.read_from(edit self, edit radio: io.Reader) {
  while radio.read_line() is some(line) {
    if line.trim().is_empty() { continue }
    @lines.push(line)
    return
  }

  @is_closed = true
}
