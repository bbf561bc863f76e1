// Runs the day. One loop owns the state, and waits for the radio and the clock together, so a
// silent rider holds up nobody but those who need that route.
import io
import tasks
import ./day { Day }
import ./dispatcher { Dispatcher }
import ./journal { Journal }
import ./minutes { Minute, clock_face, format_time }

type Heard = line(List<u8>) | silence | closed

// Returns when it's dark, when no move is left to make or confirm, or when the radio closes.
pub fn run(take day: Day, take journal: Journal) -> Day {
  claim never uses io.write_stdout except [save_and_transmit]

  clock = journal.clock
  var dispatcher = Dispatcher.new(day), radio = io.stdin(), messages = List<Text>()
  loop {
    now = clock.now()
    messages.append(dispatcher.send_moves(now))
    messages.append(dispatcher.call_riders(now))
    save_and_transmit(edit journal, dispatcher.day, messages, now)
    messages.clear()
    if dispatcher.is_finished(now) { break }

    match listen(edit radio, clock.time_until(now + 1)) {
      :line(line) => if not line.trim().is_empty() {
        messages.push(dispatcher.hear(line, clock.now()))
      }
      :silence => {}
      :closed => break
    }
  }

  dispatcher.day
}

// If an order went out before it was saved, a restart could give its route to another herd.
fn save_and_transmit(edit journal: Journal, day: Day, messages: [Text], now: Minute) {
  claim before io.write_stdout(_) {
    any Journal.save(_, saved) returned _ { saved == day }
  }

  claim if succeeds {
    io.printed() == messages.flat_map(message => clock_face(now) + " " + message + "\n")
  }

  journal.save(day)
  for message in messages { io.write_stdout("{format_time(now)} {message}\n") }
}

// Part of a line stays in the reader, so it isn't lost when the time is up.
fn listen(edit radio: io.Reader, limit: Duration) -> Heard {
  tasks.limit_waits(limit, () => {
    line = radio.read_line() catch e {
      if tasks.is_canceled() { return Heard.silence }
      fail e
    }

    if line is some(bytes) { :line(bytes) } else { :closed }
  })
}
