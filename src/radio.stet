// What's said on the radio, in both directions.
import ./counts
import ./day {
  Day, Denial, MoveId, Report, Sighting, Verdict, goes_through, is_closed_on_route,
  is_headed_for_stray,
}
import ./farm { Passage, PlaceId, is_same_name, total_minutes }
import ./map_file { parse_head }
import ./minutes { Minute, clock_face, format_time }
import ./report {
  describe_count, describe_unconfirmed_count, describe_passage, describe_route, describe_state,
  spelled_route,
}

pub table Garbled | message: Str {
  wrong_form      | "a report is MOVE HERD PASTURE HEAD [stopped] [not PASTURE]"
  wrong_lane_form | "from a lane it's MOVE HERD LANE [not PLACE]"
  unknown_move    | "there's no such move"
  wrong_herd      | "that isn't the herd of that move"
  unknown_place   | "there's no such pasture"
  bad_count       | "the head count isn't a number"
  wrong_change    | "it's close gate|lane NAME, or open gate|lane NAME NUMBER"
  unknown_gate    | "there's no such gate"
  unknown_lane    | "there's no such lane"
}

// An `open` has no number if it gave none that a closure could have.
pub type Message = report(Report) | close(Passage) | open(Passage, number: Int?)

pub fn parse(day: Day, line: [u8]) -> Message {
  claim if succeeds and result is :report(report) { report.denies is not :any_place }

  words = line.words().list()
  is_closing = words is [word, ..] and word.equals_no_case_ascii("close")
  is_opening = words is [word, ..] and word.equals_no_case_ascii("open")
  if not is_closing and not is_opening { return :report(parse_report(day, line)) }

  match words[1..] {
    [kind, name] if is_closing => :close(passage_named(day, kind, name))
    [kind, name] => :open(passage_named(day, kind, name), none)
    [kind, name, digits] if is_opening and digits.all(byte => byte.is_digit()) =>
      :open(passage_named(day, kind, name), digits.to_int())
    else => fail Garbled.wrong_change
  }
}

fn passage_named(day: Day, kind: [u8], name_bytes: [u8]) -> Passage {
  name = name_bytes.utf8() else fail Garbled.wrong_change
  if kind.equals_no_case_ascii("gate") {
    gate = day.farm.gates.find_where(gate => is_same_name(gate.name, name))
    return :gate(gate else fail Garbled.unknown_gate)
  }

  if not kind.equals_no_case_ascii("lane") { fail Garbled.wrong_change }
  lane =
    day.farm.places.find_where(place => place.ground is :lane and is_same_name(place.name, name))
  :lane(lane else fail Garbled.unknown_lane)
}

// Reads a report such as "3 Novillos Sur 118", which may go on with "stopped" and "not Norte", or
// "3 Novillos Calle", which may go on with "not Norte". It has to name both the move and its herd,
// so that one misheard digit can't free another rider's route.
fn parse_report(day: Day, line: [u8]) -> Report {
  claim if succeeds {
    result.denies is not :any_place and result.location.is_on(day.farm)
  }

  words = (line.utf8() else fail Garbled.wrong_form).words().list()
  [number_text, herd, place_name, ..] = words else fail Garbled.wrong_form
  place = place_named(day, place_name)
  if place is some(lane) and day.farm.is_lane(lane) {
    denied_name = name_after_not(words[3..], :wrong_lane_form)
    move = move_named(day, number_text, herd)
    return Report {
      move,
      location: :lane(lane),
      is_stopped: false,
      denies: denial_of(day, denied_name),
    }
  }

  head_text = words.get(3) else fail Garbled.wrong_form
  is_stopped = words[4..] is [word, ..] and word.equals_no_case_ascii("stopped")
  denied_name = name_after_not(words[if is_stopped { 5 } else { 4 }..], :wrong_form)
  move = move_named(day, number_text, herd)
  pasture = place else fail Garbled.unknown_place
  head = parse_head(head_text) else fail Garbled.bad_count
  Report {
    move,
    location: :pasture(Sighting { pasture, head }),
    is_stopped,
    denies: denial_of(day, denied_name),
  }
}

// A report's last words are "not PLACE" or nothing. Any others are `garbled`.
fn name_after_not(last_words: [Str], garbled: Garbled) -> Str? {
  match last_words {
    [] => none
    [word, name] if word.equals_no_case_ascii("not") => name
    else => fail garbled
  }
}

fn move_named(day: Day, number_text: Str, herd: Str) -> MoveId {
  number = number_text.to_int() else fail Garbled.wrong_form
  if not 1 <= number <= day.moves.size { fail Garbled.unknown_move }
  if not is_same_name(herd, herd_name(day, number - 1)) { fail Garbled.wrong_herd }
  number - 1
}

fn denial_of(day: Day, denied_name: Str?) -> Denial {
  name = denied_name else return :nothing
  :place(place_named(day, name) else fail Garbled.unknown_place)
}

fn place_named(day: Day, name: Str) -> PlaceId? {
  day.farm.places.find_where(place => is_same_name(place.name, name))
}

fn herd_name(day: Day, id: MoveId) -> Str { day.farm.herds[day.moves[id].order.herd].name }

// Every message about a move begins with who it's for.
fn address(day: Day, id: MoveId) -> Text {
  "{day.farm.riders[day.moves[id].order.rider]}, move {id + 1}"
}

// The last minute at which the move could start, and still be expected to end before dark.
fn latest_start(day: Day, id: MoveId) -> Int {
  day.farm.dark - 1 - day.farm.minutes_along(day.moves[id].order.route)
}

// An order may be heard long after it's sent, so it says when it stops being safe to start.
fn instructions(day: Day, id: MoveId) -> Text {
  claim result == spelled_instructions(day, id)

  (route, gates) = (day.moves[id].order.route, day.moves[id].gates)
  "take {herd_name(day, id)}, {counts.head_expected(day, id)} head, "
    + "{describe_route(day.farm, route, gates)}. About {day.farm.minutes_along(route)} min. "
    + "Don't start after {format_time(latest_start(day, id))}."
}

pub fn order_text(day: Day, id: MoveId) -> Text {
  claim result == spelled_order(day, id)

  "{address(day, id)}: {instructions(day, id)}"
}

// An order names the move's rider, its herd and the whole of the route that's reserved for it.
pub spec fn spelled_order(day: Day, id: Int) -> [u8] {
  spelled_address(day, id) + spelled_instructions(day, id)
}

spec fn spelled_address(day: Day, id: Int) -> [u8] {
  move = day.moves.get(id) else return []
  "{day.farm.riders.get(move.order.rider) else ""}, move {id + 1}: "
}

spec fn spelled_instructions(day: Day, id: Int) -> [u8] {
  order = day.moves.get(id)?.order else return []
  herd = day.farm.herds.get(order.herd) else return []
  minutes = total_minutes(day.farm, order.route)
  "take {herd.name}, {counts.latest_count(day, order.herd, id)} head, "
    + spelled_route(day.farm, order.route, day.moves[id].gates)
    + ". About {minutes} min. Don't start after "
    + clock_face(day.farm.dark - minutes - 1)
    + "."
}

// How to clear up the move's doubt, if it has one. This ends each call and read-back.
fn reminder(day: Day, id: MoveId) -> Text {
  doubt = day.moves[id].doubt else return ""
  place = day.farm.places[doubt.place()].name
  " No new move starts until you report it again with \"not {place}\"."
}

// Asks for news of a move. The order may have been lost, so it's repeated if it's still safe to
// follow. A rider who has said "stopped" mustn't follow it, since that word may be on its way.
pub fn call_text(day: Day, id: MoveId, now: Minute) -> Text {
  spec move = day.moves[id]
  spec is_safe = now + total_minutes(day.farm, move.order.route) < day.farm.dark
    and (every other in day.moves { other.doubt is none })
    and every passage, _ in day.closures.numbers { not goes_through(move, passage) }
  spec name = day.farm.herds[move.order.herd].name

  // It repeats the order just when the route is still reserved, and it would be safe to start.
  claim if move.confirmed is some(known) {
    result
      == spelled_address(day, id)
        + "did that move leave {name} in {day.farm.places[known.pasture].name}, and how many head?"
        + reminder(day, id)
  } else {
    result
      == spelled_address(day, id)
        + "where is {name}, and how many head? If you haven't started"
        + (if is_safe {
          ` or said "stopped", ` + spelled_instructions(day, id)
        } else {
          ", stay there."
        })
        + reminder(day, id)
  }

  herd = herd_name(day, id)
  if day.moves[id].confirmed is some(known) {
    // The herd may have gone on since, so this asks about that move and not about now.
    pasture = day.farm.places[known.pasture].name
    return "{address(day, id)}: did that move leave {herd} in {pasture}, and how many head?"
      + reminder(day, id)
  }

  may_start =
    now <= latest_start(day, id) and not day.is_in_doubt() and day.closures_on(id).is_empty()
  advice = if may_start {
    "If you haven't started or said \"stopped\", {instructions(day, id)}"
  } else {
    "If you haven't started, stay there."
  }

  "{address(day, id)}: where is {herd}, and how many head? {advice}" + reminder(day, id)
}

// Why the rider of an unconfirmed move shouldn't ride on.
pub type Warning = hold(MoveId) | closure(MoveId, Passage)

// Every warning in force, by move. A move's closures come after its hold.
pub fn warnings(day: Day) -> List<Warning> {
  claim every id, _ in day.holds { result.has(:hold(id)) }
  claim every id in 0..day.moves.size {
    every passage, _ in day.closures.numbers {
      if is_closed_on_route(day, id, passage) { result.has(:closure(id, passage)) }
    }
  }

  var all = List<Warning>()
  for id in 0..day.moves.size {
    invariant every held, _ in day.holds { held >= id or all.has(:hold(held)) }
    invariant every earlier in 0..id {
      every passage, _ in day.closures.numbers {
        if is_closed_on_route(day, earlier, passage) { all.has(:closure(earlier, passage)) }
      }
    }

    if day.holds.has(id) { all.push(:hold(id)) }
    all.append(day.closures_on(id).map(passage => Warning.closure(id, passage)))
  }

  all
}

pub fn warning_text(day: Day, warning: Warning) -> Text {
  match warning {
    :hold(id) => hold_text(day, id)
    :closure(id, passage) => closure_text(day, id, passage)
  }
}

fn hold_text(day: Day, id: MoveId) -> Text {
  stray = day.holds.get(id) else panic("only a held move is warned")
  "{address(day, id)}: hold {herd_name(day, id)}. {day.farm.herds[stray.herd].name} was reported in "
    + "{day.farm.places[stray.place].name}, on your route."
}

// A held herd isn't told to go back, since the stray may be behind it.
fn closure_text(day: Day, id: MoveId, passage: Passage) -> Text {
  closed = "{address(day, id)}: {describe_passage(day.farm, passage)} is closed, on your route."
  if day.holds.has(id) { return closed }
  closed + ` If you aren't past it, go back to a pasture and report "stopped".`
}

fn clear_text(day: Day, id: MoveId) -> Text { "{address(day, id)}: your route is clear again." }

fn is_route_clear(day: Day, id: MoveId) -> Bool {
  not day.holds.has(id) and day.closures_on(id).is_empty()
}

// What's said in answer to one line, and which warnings are among it.
pub data Answers { texts: List<Text>, warnings: List<Warning> = [] }

fn Answers.warn(edit self, day: Day, warning: Warning) {
  @texts.push(warning_text(day, warning))
  @warnings.push(warning)
}

// All that's said once the day has heard a `close` or an `open`: how things now stand, and then a
// word to the rider who's out that way.
pub fn passage_answers(day: Day, passage: Passage, was_opened: Bool) -> Answers {
  claim every id in 0..day.moves.size {
    if is_closed_on_route(day, id, passage) {
      result.texts.has(warning_text(day, :closure(id, passage)))
    }
  }

  var said = Answers { texts: [describe_state(day, passage)] }
  for id, move in day.moves {
    if not move.is_open() or not move.uses(passage) { continue }
    if day.closures.has(passage) {
      said.warn(day, :closure(id, passage))
    } else if was_opened and is_route_clear(day, id) {
      said.texts.push(clear_text(day, id))
    }
  }

  said
}

// All that's said once the day has heard a report: its read-back, and then a word to each rider
// whom it holds or lets go on. `held_before` is the moves that were held until then.
pub fn answers(day: Day, report: Report, verdict: Verdict, held_before: [MoveId]) -> Answers {
  // The rider with a stray on the route is warned, straight after the read-back.
  spec stray = day.moves[report.move].order.herd
  claim every id, move in day.moves {
    if verdict == :doubted and is_headed_for_stray(move, stray, report.location.place()) {
      result.texts.size > 1 and result.texts[1] == warning_text(day, :hold(id))
    }
  }

  var said = Answers { texts: [answer_text(day, report, verdict)] }
  if verdict is :doubted and day.move_in_the_way(report) is some(id) { said.warn(day, :hold(id)) }

  for id in held_before.sorted() {
    if not day.moves[id].is_open() or day.holds.has(id) { continue }
    if is_route_clear(day, id) { said.texts.push(clear_text(day, id)) }
    for passage in day.closures_on(id) { said.warn(day, :closure(id, passage)) }
  }

  said
}

// Reads a report back, so that the rider can tell whether it was heard right.
fn answer_text(day: Day, report: Report, verdict: Verdict) -> Text {
  id = report.move
  seen = "{herd_name(day, id)} in {day.farm.places[report.location.place()].name}"
  answer = match verdict {
    :noted => match report.location {
      :pasture(sighting) => "noted, {seen}, {describe_unconfirmed_count(day, id, sighting)}. "
        + `The route is still yours. If the herd stays there, report again and add "stopped".`
      :lane(_) => "noted, {seen}. The route is still yours."
    }
    :confirmed => "copied, {seen}, {describe_count(day, id)}."
    :recounted => "corrected, {seen}, {describe_count(day, id)}."
    :repeated => "already copied, {seen}, {describe_count(day, id)}."
    :doubted => "{seen} doesn't fit this move."
  }

  "{address(day, id)}: {answer}{reminder(day, id)}"
}

pub fn say_again_text(reason: Garbled) -> Text { "Say again: {reason.message}." }
