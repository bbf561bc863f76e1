// Maps that several modules' tests use.
import random
import ./farm { Farm, Gate, Herd, Passage, Place, PlaceId }
import ./map_file
import ./minutes { format_time }

const estancia_file: [u8] = embed "../examples/estancia.txt"
pub const estancia_map: Text = estancia_file.utf8_lossy()

pub fn estancia() -> Farm { map_file.parse(estancia_map) }

pub fn place(farm: Farm, name: Str) -> PlaceId {
  farm.places.find_where(each_place => each_place.name == name) else panic("no place {name}")
}

pub fn route(farm: Farm, names: Str) -> List<PlaceId> {
  names.words().map(name => place(farm, name))
}

// A farm in shorthand. Capitals are pastures and small letters are lanes, and each takes 10 minutes
// to cross. In `paths`, a gate joins each letter to the next. In `herds`, AB is a herd of 100 that
// goes from A to B.
pub fn sketch(paths: Str, herds: Str, riders: Int = 3, dark: Int = 600, dry: Str = "") -> Farm {
  var map = "dark {format_time(dark)}\n"
  for rider in 1..=riders { map.add("rider R{rider}\n") }
  for letter in Set.of(paths.replace(" ", "").char_list()) {
    ground = if dry.contains("{letter}") { "dry" } else { "water" }
    map.add(
      if letter is 'a'..='z' { "lane {letter} 10\n" } else { "pasture {letter} {ground} 10\n" }
    )
  }

  for number, path in paths.words().list() {
    for at in 1..path.size {
      map.add("gate g{number}.{at} {path[at - 1..at]} {path[at..at + 1]}\n")
    }
  }

  for herd in herds.words() { map.add("herd {herd} 100 {herd[..1]} {herd[1..]}\n") }
  map_file.parse(map)
}

// The farm as a map file.
pub fn map_of(farm: Farm) -> Text {
  names = farm.places.map(each_place => each_place.name)
  var map = "dark {format_time(farm.dark)}\n"
  for rider in farm.riders { map.add("rider {rider}\n") }
  for Place { name, ground, minutes } in farm.places {
    map.add(match ground {
      :watered_pasture => "pasture {name} water {minutes}\n"
      :dry_pasture => "pasture {name} dry {minutes}\n"
      :lane => "lane {name} {minutes}\n"
    })
  }

  for gate in farm.gates {
    map.add("gate {gate.name} {names[gate.one_side]} {names[gate.other_side]}\n")
  }

  for herd in farm.herds {
    map.add("herd {herd.name} {herd.head} {names[herd.start]} {names[herd.destination]}\n")
  }

  for passage in farm.closed { map.add("closed {words_for(farm, passage)}\n") }
  map
}

pub fn words_for(farm: Farm, passage: Passage) -> Text {
  match passage {
    :gate(id) => "gate {farm.gates[id].name}"
    :lane(id) => "lane {farm.places[id].name}"
  }
}

// Every gate and lane.
pub fn passages(farm: Farm) -> List<Passage> {
  var all = List<Passage>.filled_by(farm.gates.size, id => :gate(id))
  for id, each_place in farm.places {
    if each_place.ground is :lane { all.push(:lane(id)) }
  }

  all
}

// The same farm with a second gate beside some, where a few gates and lanes begin the day closed.
pub fn with_closures(edit rng: random.Rng, take farm: Farm) -> Farm {
  var gates = copy farm.gates
  for gate in farm.gates {
    if rng.below(3) == 0 { gates.push(Gate { ..gate, name: "{gate.name}b" }) }
  }

  rng.shuffle(edit gates)
  var closed = passages(Farm { ..farm, gates })
  rng.shuffle(edit closed)
  closed.truncate(rng.below(4))
  Farm { ..farm, gates, closed }
}

// The same farm, where the places take the minutes that are listed, as in "A20 x7". All have to be.
pub fn with_minutes(farm: Farm, minutes: Str) -> Farm {
  by_name = Map<Text, Int?>.of(minutes.words().list(), word => (word[..1], word[1..].to_int()))
  places = farm.places.map(each_place => {
    some(some(listed)) = by_name.get(each_place.name) else panic("no minutes for {each_place.name}")
    Place { ..each_place, minutes: listed }
  })

  Farm { ..farm, places }
}

// The same farm, where each place takes from 1 to 30 minutes.
pub fn with_uneven_minutes(edit rng: random.Rng, farm: Farm) -> Farm {
  places = farm.places.map(each_place => Place { ..each_place, minutes: 1 + rng.below(30) })
  Farm { ..farm, places }
}

// The same farm, where each herd waits for the next to leave, and the last for the first.
pub fn with_a_circular_wait(farm: Farm) -> Farm {
  herds = List.filled_by(farm.herds.size, id => {
    Herd { ..farm.herds[id], destination: farm.herds[(id + 1) % farm.herds.size].start }
  })

  Farm { ..farm, herds }
}

// The same farm, where the first herd is to stay where it is.
pub fn with_a_herd_that_stays(farm: Farm) -> Farm {
  Herd { start, destination, .. } = farm.herds[0]
  var herds = copy farm.herds
  for edit herd in herds {
    if herd.destination == start { herd.destination = destination }
  }

  herds[0].destination = start
  Farm { ..farm, herds }
}

// The same farm, where about half of the herds start in a dry pasture.
pub fn with_dry_starts(edit rng: random.Rng, take farm: Farm) -> Farm {
  var places = copy farm.places
  for herd in farm.herds {
    if rng.below(2) == 0 { places[herd.start].ground = :dry_pasture }
  }

  Farm { ..farm, places }
}

// Six pastures and two lanes, joined as a tree with up to two more gates, and up to four herds. One
// pasture may be dry.
pub fn random_farm(edit rng: random.Rng, dark: Int) -> Farm {
  var places = "ABCDEFxy".char_list(), paths = ""
  rng.shuffle(edit places)
  for at in 1..places.size { paths.add("{places[at]}{places[rng.below(at)]} ") }
  for _ in 0..rng.below(3) {
    rng.shuffle(edit places)
    paths.add("{places[0]}{places[1]} ")
  }

  var starts = "ABCDEF".char_list(), destinations = "ABCDEF".char_list(), herds = ""
  rng.shuffle(edit starts)
  rng.shuffle(edit destinations)
  for herd in 0..=rng.below(4) { herds.add("{starts[herd]}{destinations[herd]} ") }
  sketch(
    paths,
    herds,
    riders: 1 + rng.below(3),
    dark: dark,
    dry: if rng.below(2) == 0 { "A" } else { "" },
  )
}

pub fn uneven_farm(edit rng: random.Rng, dark: Int) -> Farm {
  even = random_farm(edit rng, dark)
  with_uneven_minutes(edit rng, even)
}

pub fn dry_farm(edit rng: random.Rng, dark: Int) -> Farm {
  uneven = uneven_farm(edit rng, dark)
  with_dry_starts(edit rng, uneven)
}

// Two random farms with uneven minutes and up to two herds each, which share only their riders.
pub fn farm_in_halves(edit rng: random.Rng, dark: Int) -> Farm {
  west = random_farm(edit rng, dark)
  east = random_farm(edit rng, dark)
  shift = west.places.size
  places = east.places.map(each_place => Place { ..each_place, name: "{each_place.name}2" })
  gates = east.gates.map(gate => Gate {
    name: "{gate.name}e",
    one_side: gate.one_side + shift,
    other_side: gate.other_side + shift,
  })

  herds = east.herds.first_items(2).map(herd => Herd {
    ..herd,
    name: "{herd.name}2",
    start: herd.start + shift,
    destination: herd.destination + shift,
  })

  with_uneven_minutes(edit rng, Farm {
    ..west,
    places: west.places + places,
    gates: west.gates + gates,
    herds: west.herds.first_items(2) + herds,
  })
}
