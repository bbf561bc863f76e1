// Whole days with simulated riders. They know only what they hear on the radio, and keep their own
// account of where the cattle are, so these tests don't take the program's word for anything.
import random
import ./counts
import ./day { Day }
import ./dispatcher { Dispatcher }
import ./farm { Farm, PlaceId }
import ./farms {
  dry_farm, passages, place, random_farm, sketch, uneven_farm, with_a_herd_that_stays,
  with_closures, with_minutes, words_for,
}
import ./minutes { parse_time }
import ./planner
import ./report { day_report }

// How often things go wrong, in percent.
pub data Luck {
  radio: Int,
  trail: Int,
  slips: Int = 0,
  strays: Int = 0,
  closures: Int = 0,
  restarts: Int = 0,
}

data Drive {
  number: Int,
  herd: Size,
  route: List<PlaceId>,
  // The order's gates and lanes, as in "gate Blanca".
  way: List<Text>,
  ends: Int,
  // What the rider says on the radio, once the drive is over.
  outcome: Text? = none,
  lost: Int = 0,
  stray: Stray? = none,
  // Whether the rider has ever said "not".
  has_denied: Bool = false,
  // Whether the rider has been told to hold the herd, and not yet that it can go on.
  is_holding: Bool = false,
  is_turning_back: Bool = false,
}

// Where a herd that has broken away really is, and when its rider will have it back.
data Stray { place: PlaceId, back_at: Int }

// The place of a move's latest report that didn't fit, and the minute of its latest report.
data Doubt { place: Text, last_heard: Int }

// What a rider whose route had a stray reported on it has to be told, and by which minute.
data Warning { text: Text, due: Int }

data Closure { words: Text, is_over: Bool = false }

pub type Range {
  farm: Farm,
  luck: Luck,
  rng: random.Rng,
  positions: List<PlaceId>,
  heads: List<Int>,
  drives: List<Drive> = [],
  // Reports that are on their way, with the minute that each arrives.
  airborne: List<(Int, Text)> = [],
  // Reports that got through, in order, and without any "not PLACE".
  arrived: List<Text> = [],
  // The moves that are in doubt, by the reports that got through.
  doubts: Map<Int, Doubt> = Map(),
  // The moves that should be held.
  warnings: Map<Int, Warning> = Map(),
  // What's been closed, by the map and the lines that got through, in order.
  closures: List<Closure>,
  // The minute by which a move's rider has to be told of each closure on the route.
  closure_warnings: Map<(Int, Text), Int> = Map(),
}

pub fn Range.happens(edit self, percent: Int) -> Bool { @rng.below(100) < percent }

fn between(text: Str, before: Str, after: Str) -> Str {
  (text.cut_text(before).1 else panic("no {before} in {text}")).cut_text(after).0
}

// A rider answers any question truthfully, whether before, during or after the drive. One who
// hasn't started obeys any order.
pub fn Range.hear(edit self, message: Str, now: Int) {
  expect @strays().is_empty() or not message.contains("take ")
  expect @doubts.is_empty() or not message.contains("take ")
  if not message.contains(", move ") { return }
  number = between(message, ", move ", ":").to_int() else panic("no number in {message}")
  if edit @warnings.get(number) is some(warning) and message.ends_with(warning.text) {
    warning.due = now + 10
  }

  @check_against_closures(number, message, now)
  if @happens(@luck.radio) { return }
  if @drives.find_where(drive => drive.number == number) is some(index) {
    if message.contains(": hold ") { @drives[index].is_holding = true }
    is_sent_back = message.contains("go back to a pasture")
    if is_sent_back and @happens(50) { @drives[index].is_turning_back = true }
    if message.contains("clear again") or message.contains("take ") or is_sent_back {
      @drives[index].is_holding = false
    }

    if not message.contains("?") { return }
    drive = copy @drives[index]
    answer = @word_of_stray(drive) else drive.outcome else @news_of(drive)
    var denial = ""
    if drive.stray is none and message.contains(`"not `) {
      denial = " not " + between(message, `"not `, `"`)
      @drives[index].has_denied = true
    }

    @say(@maybe_slip(drive, answer + denial), now)
    return
  }

  if message.contains("where is ") {
    herd = @herd_named(between(message, "where is ", ","))
    @say(@wording(number, herd, @positions[herd], @heads[herd]), now)
  }

  if message.contains("take ") { @set_out(number, message, now) }
}

// No order names what's closed, and a call that repeats one names the same gates.
fn Range.check_against_closures(edit self, number: Int, message: Str, now: Int) {
  if message.contains("take ") {
    way = @way_in(message)
    expect not way.any(words => @is_closed(words))
    for drive in @drives { expect drive.number != number or drive.way == way }
  }

  if message.contains(" is closed, on your route.") {
    key: (Int, Text) = (number, between(message, ": ", " is closed"))
    if edit @closure_warnings.get(key) is some(due) { due = now + 10 }
  }
}

fn Range.way_in(self, order: Str) -> List<Text> {
  between(order, " head, ", ". About").words().filter_map(word => {
    if word.starts_with("[") { return "gate {between(word, "[", "]")}" }
    if @farm.is_pasture(place(@farm, word)) { none } else { "lane {word}" }
  })
}

fn Range.is_closed(self, words: Str) -> Bool {
  @closures.any(closure => closure.words == words and not closure.is_over)
}

// Gates jam and lanes flood in the day's first three hours. Now and then someone says that one of
// the closures is over, even if it has been for hours, and after four hours all are.
fn Range.close_and_open(edit self, now: Int) {
  if now < 180 and @happens(@luck.closures) {
    all = passages(@farm)
    @say("close {words_for(@farm, all[@rng.below(all.size)])}", now)
  }

  for at in 0..@closures.size {
    is_over = @closures[at].is_over
    if @rng.below(if is_over { 500 } else { 100 }) < @luck.closures
        or (now >= 240 and not is_over) {
      @say("open {@closures[at].words} {at + 1}", now)
    }
  }
}

fn Range.note_closing_or_opening(edit self, line: Str, now: Int) {
  [verb, kind, name, ..] = line.words().list() else panic("no name in {line}")
  words = "{kind} {name}"
  if verb == "close" and not @is_closed(words) { @closures.push(Closure { words }) }
  for at, edit closure in @closures {
    if line == "open {closure.words} {at + 1}" { closure.is_over = true }
  }

  for drive in @drives {
    if @is_closed(words) and drive.way.has(words) and not @has_ended(drive) {
      @closure_warnings[(drive.number, words)] = now
    } else {
      _ = @closure_warnings.swap_remove((drive.number, words))
    }
  }
}

fn Range.herd_named(self, name: Str) -> Size {
  @farm.herds.find_where(herd => herd.name == name) else panic("no herd {name}")
}

fn Range.pastures_of(self, drive: Drive) -> List<PlaceId> {
  drive.route.filter(place => @farm.places[place].ground is not :lane)
}

// Nobody can count in a lane.
fn Range.wording(self, number: Int, herd: Size, here: PlaceId, head: Int) -> Text {
  words = "{number} {@farm.herds[herd].name} {@farm.places[here].name}"
  if @farm.places[here].ground is :lane { words } else { "{words} {head}" }
}

// A herd that's under way is in any place but its last, and may have stragglers.
fn Range.news_of(edit self, drive: Drive) -> Text {
  here = drive.route[@rng.below(drive.route.size - 1)]
  head = @heads[drive.herd] - @rng.below(3)
  @wording(drive.number, drive.herd, here, head)
}

fn Range.set_out(edit self, number: Int, order: Str, now: Int) {
  herd = @herd_named(between(order, "take ", ","))
  names = between(order, " head, ", ". About").words().filter(word => not word.starts_with("["))
  route = names.map(name => place(@farm, name))
  minutes = route.sum(id => @farm.places[id].minutes)

  expect route[0] == @positions[herd]
  expect @farm.places[route[route.size - 1]].ground is :watered_pasture
  expect now + minutes < @farm.dark
  expect parse_time(order.last_bytes(6).first_bytes(5)) == @farm.dark - 1 - minutes
  for other, pasture in @positions { expect other == herd or not route.has(pasture) }
  under_way = @drives.filter(drive => drive.outcome is none)
  expect under_way.size < @farm.riders.size
  for drive in under_way { expect not drive.route.any(place => route.has(place)) }

  delay = if @happens(@luck.trail) { @rng.below(60) - 15 } else { 0 }
  @drives.push(Drive {
    number,
    herd,
    route,
    way: @way_in(order),
    ends: now + max(minutes + delay, 1),
  })
}

// The places that have a stray herd in them.
fn Range.strays(self) -> List<PlaceId> { @drives.filter_map(drive => drive.stray?.place) }

fn Range.word_of_stray(self, drive: Drive) -> Text? {
  @wording(drive.number, drive.herd, try drive.stray?.place, @heads[drive.herd])
}

// Now and then a herd breaks away into a lane or an empty pasture, during its latest drive or after
// it. Its rider says so until that gets through, since no program could act on a stray that it's
// not told of.
fn Range.maybe_stray(edit self, now: Int) -> Text? {
  if @drives.is_empty() or not @happens(@luck.strays) { return none }
  (index, here) = (@rng.below(@drives.size), @rng.below(@farm.places.size))
  drive = copy @drives[index]
  if drive.stray is not none or @drives[index + 1..].any(later => later.herd == drive.herd) {
    return none
  }

  // A repeat of that "not" could clear up the new doubt, which README.md gives as a limit.
  if drive.has_denied { return none }

  is_empty = not @positions.has(here) and not @strays().has(here)
  if not is_empty or @fits(drive, here) { return none }
  @drives[index].stray = Stray { place: here, back_at: now + 1 + @rng.below(40) }
  @word_of_stray(@drives[index])
}

// Ends the drives whose time has come. Some stop short, and some lose or pick up an animal.
pub fn Range.ride(edit self, now: Int) {
  if @luck.closures > 0 { @close_and_open(now) }
  for edit drive in @drives {
    if drive.stray?.back_at == now { drive.stray = none }
    if drive.outcome is none and (drive.stray is not none or drive.is_holding) { drive.ends += 1 }
  }

  for index in 0..@drives.size {
    drive = @drives[index]
    if drive.ends != now { continue }

    // Only a warning that the radio lost can let a herd be driven in with a stray.
    if @luck.radio == 0 { expect not @strays().any(here => drive.route.has(here)) }

    pastures = @pastures_of(drive)
    is_cut_short = drive.is_turning_back or @happens(@luck.trail)
    stop = if is_cut_short { @rng.below(pastures.size) } else { pastures.size - 1 }
    lost = if @happens(@luck.trail) { @rng.below(4) - 1 } else { 0 }
    @positions[drive.herd] = pastures[stop]
    @heads[drive.herd] -= lost
    var outcome = @wording(drive.number, drive.herd, pastures[stop], @heads[drive.herd])
    if stop < pastures.size - 1 or @happens(50) { outcome.add(" stopped") }
    @drives[index] = Drive { ..drive, outcome, lost }
    @say(@maybe_slip(drive, outcome), now)
  }
}

// Now and then a rider names a pasture or a lane that isn't on the route.
fn Range.maybe_slip(edit self, drive: Drive, report: Text) -> Text {
  if not @happens(@luck.slips) { return report }
  wrong = @rng.below(@farm.places.size)
  if drive.route.has(wrong) { return report }
  (said, denied) = report.cut_text(" not ")
  var slip = @wording(drive.number, drive.herd, wrong, count_in(said) else @heads[drive.herd])
  if said.ends_with(" stopped") and @farm.is_pasture(wrong) { slip.add(" stopped") }
  if denied is some(name) { slip.add(" not {name}") }
  slip
}

// The radio loses, delays and repeats reports, and garbles their move numbers.
fn Range.say(edit self, report: Text, now: Int) {
  if @happens(@luck.radio) { @airborne.push((now + 1 + @rng.below(90), report)) }
  if @happens(@luck.radio) { @airborne.push((now + 1, "99" + report)) }
  if not @happens(@luck.radio) { @airborne.push((now, report)) }
}

// The next report that gets through by now.
pub fn Range.next_report(edit self, now: Int) -> Text? {
  if @maybe_stray(now) is some(word) { @airborne.insert(0, (now, word)) }
  at = try @airborne.find_where(((arrives, _)) => arrives <= now)
  (_, report) = @airborne.remove(at)
  @note_arrival(report, now)
  report
}

pub fn Range.note_arrival(edit self, line: Text, now: Int) {
  if line.starts_with("close ") or line.starts_with("open ") {
    @note_closing_or_opening(line, now)
    return
  }

  (report, denied) = line.cut_text(" not ")
  @arrived.push(report)
  drive = @drives.first_where(drive => report.starts_with("{drive.number} ")) else return
  name = place_in(report)
  if not @fits(drive, place(@farm, name)) {
    @doubts[drive.number] = Doubt { place: name, last_heard: now }
    for other in @drives {
      if other.herd == drive.herd or not other.route.has(place(@farm, name)) { continue }
      (held, stray) = (@farm.herds[other.herd].name, @farm.herds[drive.herd].name)
      text = ": hold {held}. {stray} was reported in {name}, on your route."
      @warnings[other.number] = Warning { text, due: now }
    }
  } else if edit @doubts.get(drive.number) is some(doubt) {
    doubt.last_heard = now
    if denied == doubt.place[..] { _ = @doubts.swap_remove(drive.number) }
  }

  for other in @drives {
    if @doubts.is_empty() or @has_ended(other) { _ = @warnings.swap_remove(other.number) }
    if @has_ended(other) { @closure_warnings.retain((key, _) => key.0 != other.number) }
  }
}

fn Range.has_ended(self, drive: Drive) -> Bool {
  drive.outcome is some(outcome) and @arrived.has(outcome)
}

// Every rider whose route had a stray or a closure reported on it was told at once, and every ten
// minutes since.
pub fn Range.expect_riders_warned(self, now: Int) {
  expect @warnings.all((_, warning) => warning.due > now)
  expect @closure_warnings.all((_, due) => due > now)
}

// Whether the drive's herd could be in that place, by the reports that have got through.
fn Range.fits(self, drive: Drive, here: PlaceId) -> Bool {
  if drive.outcome is some(outcome) and @arrived.has(outcome) {
    return @farm.places[here].name == place_in(outcome)
  }

  drive.route.has(here)
}

fn place_in(report: Str) -> Str { report.words().get(2) else panic("no place in {report}") }

fn count_in(report: Str) -> Int? { (try report.words().get(3)).to_int() }

// Whether an answer from on the way got through after the drive's outcome did. Nothing tells that
// from a correction, so the rider has to give the outcome again.
fn Range.is_contradicted(self, drive: Drive) -> Bool {
  drive.outcome is some(outcome)
    and @arrived.has(outcome)
    and @arrived.last_where(report => report.starts_with("{drive.number} ")) != outcome
}

// What the riders have to say again in the evening, once they've brought back the strays.
pub fn Range.last_words(edit self) -> List<Text> {
  for edit drive in @drives { drive.stray = none }
  @drives.filter_map(drive => {
    outcome = try drive.outcome
    if @arrived.has(outcome) and @doubts.get(drive.number) is some(doubt) {
      return "{outcome} not {doubt.place}"
    }

    if @is_contradicted(drive) { outcome } else { none }
  })
}

// The report has each herd where it is, or else says that it isn't sure. It lists each count that
// was off, against the drive that lost or found the animals.
pub fn Range.expect_true_report(self, report: Str) {
  @expect_doubts_in(report)
  @expect_closures_in(report)
  @expect_news_in(report)
  for herd, row in report.lines()[1..1 + @farm.herds.size] {
    pasture = @farm.places[@positions[herd]].name
    if row.contains("UNCONFIRMED") {
      expect between(row, ", on ", "\n").words().has(pasture)
    } else {
      words = row.replace(",", "").words().map(word => Text(word))
      expect words[..3] == [@farm.herds[herd].name, "{@heads[herd]}", pasture]
    }
  }

  for drive in @drives {
    if drive.outcome is not some(outcome) or not @arrived.has(outcome) { continue }
    line = report.lines().first_where(line => line.starts_with("Move {drive.number}, ")) else ""
    expect line.contains(" head, {drive.lost} short of ") == (drive.lost > 0)
    expect line.contains(" head, {-drive.lost} over ") == (drive.lost < 0)
  }
}

fn Range.expect_news_in(self, report: Str) {
  for row in report.lines() {
    if row.contains("UNCONFIRMED") { @expect_news_of_row(report, row) }
  }
}

// An unconfirmed move's row has the last place on its route that got through. The last count from
// there is listed if it's off, whatever has come from a lane since.
fn Range.expect_news_of_row(self, report: Str, row: Str) {
  number = between(row, "UNCONFIRMED: move ", " ")
  route = between(row, ", on ", "\n").words().list()
  news = @arrived.filter(line => line.starts_with("{number} ") and route.has(place_in(line)))
  heard = if news.last() is some(line) { ", last heard in {place_in(line)}" } else { "" }
  expect between(row, ", due ", ", on ")[5..] == heard

  listed = report.lines()
    .filter(line => line.starts_with("Move {number}, ") and line.contains(": on the way "))
  head = row.words().get(1) else panic("no count in {row}")
  if news.last_where(line => count_in(line) is not none) is some(counted)
      and count_in(counted) is some(count)
      and count != head.to_int() {
    expect listed is [line] and line.contains(" in {place_in(counted)}, {count} head, ")
  } else {
    expect listed.is_empty()
  }
}

fn Range.expect_closures_in(self, report: Str) {
  var expected = List<Text>()
  for at, closure in @closures {
    if not closure.is_over { expected.push("open {closure.words} {at + 1}") }
  }

  expect report.lines()
      .filter(line => line.contains(" is closed."))
      .map(line => Text(between(line, `"`, `"`)))
    == expected
}

pub fn Range.expect_doubts_in(self, report: Str) {
  for herd, row in report.lines()[1..1 + @farm.herds.size] {
    if @drives.any(drive => drive.herd == herd and drive.stray is not none) {
      expect row.contains("IN DOUBT")
    }

    expect row.contains("IN DOUBT")
      == @drives.any(drive => drive.herd == herd and @doubts.has(drive.number))
  }
}

pub fn Range.new(farm: Farm, luck: Luck, seed: u32) -> Range {
  Range {
    farm,
    luck,
    rng: random.new(seed),
    positions: farm.herds.map(herd => herd.start),
    heads: farm.herds.map(herd => herd.head),
    closures: farm.closed.map(passage => Closure { words: words_for(farm, passage) }),
  }
}

fn Range.herds_away(self) -> Int {
  List
    .filled_by(@positions.size, id => @positions[id] != @farm.herds[id].destination)
    .count(is_away => is_away)
}

fn live_a_day(farm: Farm, luck: Luck, seed: u32) -> (Day, Range) {
  var dispatcher = Dispatcher.new(Day.new(farm)), range = Range.new(farm, luck, seed)
  for now in 0..=farm.dark {
    // A restart keeps the day, and forgets the plan and when each rider was called.
    if range.happens(luck.restarts) { dispatcher = Dispatcher.new(dispatcher.day) }
    range.ride(now)
    while range.next_report(now) is some(report) {
      for answer in dispatcher.hear(report, now) {
        if answer.contains(": noted, ") { range.expect_news_in(day_report(dispatcher.day)) }
        range.hear(answer, now)
      }
    }

    orders = dispatcher.send_moves(now)
    for message in orders + dispatcher.warn_riders(now) + dispatcher.call_riders(now) {
      range.hear(message, now)
    }

    range.expect_riders_warned(now)

    // On a good radio, the next call brings another report.
    if luck.radio == 0 {
      expect range.doubts.all((_, doubt) => now <= doubt.last_heard + 10)
    }

    if dispatcher.is_finished(now) { break }
  }

  range.expect_doubts_in(day_report(dispatcher.day))
  for report in range.last_words() {
    _ = dispatcher.hear(report, farm.dark)
    range.note_arrival(report, farm.dark)
  }

  (dispatcher.day, range)
}

// One farm on which every place takes as long, and so with many ties, and one on which few do.
fn each_farm(seed: u32, dark: Int? = none) -> Farm {
  var rng = random.new(seed)
  dusk = dark else (60 + rng.below(400))
  if each(false, true) { uneven_farm(edit rng, dusk) } else { random_farm(edit rng, dusk) }
}

test "on a bad day, herds never meet, and the report matches the ground" (seed: u32) {
  set_time_limit(120s)
  luck = Luck { radio: 30, trail: 25, slips: each(0, 40), strays: each(0, 20) }
  (day, range) = live_a_day(each_farm(seed), luck, seed)

  for drive in range.drives {
    id = drive.number - 1
    if not day.moves[id].is_open() { expect counts.difference(day, id) == -drive.lost }
  }

  range.expect_true_report(day_report(day))
}

test "on a bad day with closures, no herd is sent that way, and riders who are out are told" (
  seed: u32,
) {
  set_time_limit(120s)
  var rng = random.new(seed)
  uneven = uneven_farm(edit rng, dark: 60 + rng.below(300))
  farm = with_closures(edit rng, uneven)
  luck = Luck { radio: 30, trail: 25, strays: rng.below(2) * 5, closures: 5, restarts: 2 }
  (day, range) = live_a_day(farm, luck, seed)
  range.expect_true_report(day_report(day))
}

// A herd can't go back to a dry pasture, so with one of those a closure may cost more than time.
test "on a long day with water everywhere, closures that are opened again only cost time" (
  seed: u32,
) {
  set_time_limit(120s)
  var rng = random.new(seed)
  var farm = each_farm(seed, dark: 1439)
  for edit each_place in farm.places {
    if each_place.ground is :dry_pasture { each_place.ground = :watered_pasture }
  }

  (day, range) =
    live_a_day(with_closures(edit rng, farm), Luck { radio: 0, trail: 0, closures: 5 }, seed)
  range.expect_true_report(day_report(day))
  expect range.herds_away() == 0 or not planner.plan(Day.new(farm), 0).away().is_empty()
}

test "on a good day, the riders do at least as well as the morning's plan" (seed: u32) {
  farm = each_farm(seed)
  (day, range) = live_a_day(farm, Luck { radio: 0, trail: 0 }, seed)

  planned = planner.plan(Day.new(farm), 0)
  expect (range.herds_away(), day.moves.size) <= (planned.away().size, planned.legs.size)
}

test "on a long day, every slip is cleared up and only costs time" (seed: u32) {
  set_time_limit(120s)
  farm = each_farm(seed, dark: 1439)
  (day, range) = live_a_day(farm, Luck { radio: 0, trail: 0, slips: 60 }, seed)

  range.expect_true_report(day_report(day))
  expect range.doubts.is_empty()
  expect range.herds_away() <= planner.plan(Day.new(farm), 0).away().size
}

test "on a good radio, no herd is driven in with a stray, and every held one goes on" (seed: u32) {
  set_time_limit(120s)
  farm = each_farm(seed, dark: 1439)
  (day, range) = live_a_day(farm, Luck { radio: 0, trail: 0, strays: 20 }, seed)

  range.expect_true_report(day_report(day))
  expect range.drives.all(drive => drive.outcome is not none)
}

test "restarts don't cost the daylight that gets every herd home" (seed: u32) {
  set_time_limit(120s)
  long_day = each_farm(seed, dark: 1439)
  planned = planner.plan(Day.new(long_day), 0)
  farm = Farm { ..long_day, dark: 1 + (planned.legs.map(leg => leg.end).max() else 0) }
  (day, range) = live_a_day(farm, Luck { radio: 0, trail: 0, restarts: each(5, 100) }, seed)

  range.expect_true_report(day_report(day))
  expect range.herds_away() == 0 or not planned.away().is_empty()
}

// EF has to cross BD's pasture, and BD can only leave it through CC's.
test "a herd that steps aside for another is brought back" {
  farm = sketch("EBF BCDG", "CC EF BD", riders: 1, dark: each(151, 600))
  (_, range) = live_a_day(farm, Luck { radio: 0, trail: 0 }, 0)
  expect range.positions[0] == place(farm, "C")
}

test "on a good day, no herd is driven from its destination and left elsewhere" (seed: u32) {
  set_time_limit(120s)
  var rng = random.new(seed)
  for _ in 0..20 {
    farm = with_a_herd_that_stays(uneven_farm(edit rng, dark: 60 + rng.below(400)))
    luck = Luck { radio: 0, trail: 0, restarts: rng.below(2) * 100 }
    (_, range) = live_a_day(farm, luck, seed)
    for drive in range.drives {
      destination = farm.herds[drive.herd].destination
      expect drive.route[0] != destination or range.positions[drive.herd] == destination
    }
  }
}

fn plan_waters_a_herd(farm: Farm) -> Bool {
  planned = planner.plan(Day.new(farm), 0)
  planned.legs.any(leg => not planned.is_home(leg.herd) and not farm.has_water(leg.route[0]))
}

// Lives a day that runs to time.
fn expect_homes_and_water_as_planned(farm: Farm) {
  planned = planner.plan(Day.new(farm), 0)

  // A later plan may get more herds home, and that comes first.
  (_, range) = live_a_day(farm, Luck { radio: 0, trail: 0 }, 0)
  if range.herds_away() < planned.away().size { return }
  for herd, pasture in planned.positions {
    if planned.is_home(herd) { expect range.positions[herd] == pasture }
    if farm.has_water(pasture) { expect farm.has_water(range.positions[herd]) }
  }
}

test "on a good day with a herd to water, none loses its planned home or water" (seed: u32) {
  set_time_limit(120s)
  var rng = random.new(seed)
  for _ in 0..10 {
    farm = dry_farm(edit rng, dark: 20 + rng.below(200))
    if plan_waters_a_herd(farm) { expect_homes_and_water_as_planned(farm) }
  }
}

test "farms on which a fresh plan would take one herd's water, and another's home" {
  first = sketch("BD FB yF EB xD Ax CA Dx", "CA AF ED DC", riders: 3, dark: 202, dry: "ACDE")
  second = sketch("yD By AD EA FD Cy xE Fy Bx", "AD BF FC CA", riders: 2, dark: 179, dry: "BF")
  farm = each(
    with_minutes(first, "B9 D25 F17 y7 E16 x1 A2 C9"),
    with_minutes(second, "y27 D15 B3 A25 E11 F18 C12 x9"),
  )
  expect plan_waters_a_herd(farm)
  expect_homes_and_water_as_planned(farm)
}
