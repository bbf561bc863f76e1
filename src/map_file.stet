// Reads a map. README.md describes the format.
import unicode
import ./farm { CrossingMinutes, Farm, Gate, GateId, Ground, Head, Herd, Passage, Place, PlaceId }
import ./minutes { Minute, parse_time }

// `line` is none if the mistake is something that the whole map lacks.
pub data MapError { line: Int?, message: Text }

pub fn MapError.describe(self) -> Text {
  if @line is some(line) { "line {line} of the map: {@message}" } else { "the map: {@message}" }
}

type Mistake { message: Text }

table Entry | form: Str {
  dark      | "dark HH:MM"
  rider     | "rider NAME"
  pasture   | "pasture NAME water|dry MINUTES"
  lane      | "lane NAME MINUTES"
  gate      | "gate NAME PLACE PLACE"
  herd      | "herd NAME HEAD FROM TO"
  closed    | "closed gate|lane NAME"
}

// The part of the map that has been read so far.
type Draft {
  dark: Minute? = none,
  riders: List<Text> = [],
  places: List<Place> = [],
  gates: List<Gate> = [],
  herds: List<Herd> = [],
  closed: Set<Passage> = Set(),
  // Each name's position in its list, by the kind of thing that it names and its `name_key`.
  names: Map<(Text, Text), Size> = Map(),
}

pub fn parse(text: Str) -> Farm {
  var draft = Draft {}
  for index, line in text.trim_prefix("\u{feff}").lines() {
    (content, _) = line.cut('#')
    draft.add_line(content) catch mistake {
      fail MapError { line: index + 1, message: mistake.message }
    }
  }

  dark = draft.dark else fail MapError { line: none, message: "it doesn't say when it's dark" }
  if draft.riders.is_empty() { fail MapError { line: none, message: "it has no rider" } }
  Farm {
    dark,
    riders: draft.riders,
    places: draft.places,
    gates: draft.gates,
    herds: draft.herds,
    closed: draft.closed.keys(),
  }
}

fn mistake(take message: Text) -> Mistake { Mistake { message } }

fn Draft.add_line(edit self, line: Str) {
  words = line.words().list()
  if words.any(word => word.chars.any(char => char.is_unsafe_to_print())) {
    fail mistake("it has a control character")
  }

  keyword = words.first() else return
  entry = Entry.from_name(keyword)
    else fail mistake("a line begins with dark, rider, pasture, lane, gate, herd or closed")
  match (entry, words[1..]) {
    (:dark, [time]) => @set_dark(time)
    (:rider, [name]) => @add_rider(name)
    (:pasture, [name, "water", minutes]) => @add_place(name, :watered_pasture, minutes)
    (:pasture, [name, "dry", minutes]) => @add_place(name, :dry_pasture, minutes)
    (:lane, [name, minutes]) => @add_place(name, :lane, minutes)
    (:gate, [name, one_side, other_side]) => @add_gate(name, one_side, other_side)
    (:herd, [name, head, from, to]) => @add_herd(name, head, from, to)
    (:closed, ["gate", name]) => @add_closed(:gate(@gate(name)), name)
    (:closed, ["lane", name]) => @add_closed(:lane(@lane(name)), name)
    else => fail mistake("expected: {entry.form}")
  }
}

fn Draft.set_dark(edit self, time: Str) {
  if @dark is not none { fail mistake("dark is given twice") }
  @dark = parse_time(time) else fail mistake("{time} isn't a time such as 19:30")
}

fn Draft.add_rider(edit self, name: Str) {
  @add_name("rider", name, @riders.size)
  @riders.push(name)
}

fn Draft.add_place(edit self, name: Str, ground: Ground, minutes_text: Str) {
  minutes = parse_minutes(minutes_text) else fail mistake("the minutes have to be 1 to 1440")
  @add_name("place", name, @places.size)
  @places.push(Place { name, ground, minutes })
}

fn parse_minutes(text: Str) -> CrossingMinutes? { CrossingMinutes.of(try text.parse_digits(10)) }

pub fn parse_head(text: Str) -> Head? { Head.of(try text.parse_digits(10)) }

fn Draft.add_gate(edit self, name: Str, one_side: Str, other_side: Str) {
  gate = Gate { name, one_side: @place(one_side), other_side: @place(other_side) }
  if gate.one_side == gate.other_side { fail mistake("a gate joins two different places") }
  @add_name("gate", name, @gates.size)
  @gates.push(gate)
}

fn Draft.add_herd(edit self, name: Str, head_text: Str, from: Str, to: Str) {
  head = parse_head(head_text) else fail mistake("{head_text} isn't a head count")
  herd = Herd { name, head, start: @pasture(from), destination: @pasture(to) }
  @add_name("herd", name, @herds.size)
  for other in @herds {
    if other.start == herd.start { fail mistake("{other.name} is already in {from}") }
    if other.destination == herd.destination {
      fail mistake("{other.name} is already going to {to}")
    }
  }

  @herds.push(herd)
}

fn Draft.add_closed(edit self, passage: Passage, name: Str) {
  if @closed.has(passage) { fail mistake("{name} is already closed") }
  @closed.add(passage)
}

fn Draft.add_name(edit self, kind: Str, name: Str, position: Size) {
  key: (Text, Text) = (kind, unicode.name_key(name))
  if @names.has(key) { fail mistake("there's already a {kind} called {name}") }
  @names[key] = position
}

fn Draft.place(self, name: Str) -> PlaceId {
  key: (Text, Text) = ("place", unicode.name_key(name))
  @names.get(key) else fail mistake("no pasture or lane above is called {name}")
}

fn Draft.pasture(self, name: Str) -> PlaceId {
  place = @place(name)
  if @places[place].ground is :lane { fail mistake("{name} is a lane, and not a pasture") }
  place
}

fn Draft.lane(self, name: Str) -> PlaceId {
  place = @place(name)
  if @places[place].ground is not :lane { fail mistake("{name} is a pasture, and not a lane") }
  place
}

fn Draft.gate(self, name: Str) -> GateId {
  key: (Text, Text) = ("gate", unicode.name_key(name))
  @names.get(key) else fail mistake("no gate above is called {name}")
}
