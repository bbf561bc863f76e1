// What the map says: the land, the riders and the herds as the day begins.
import unicode
import ./minutes { Minute, minutes_per_day }

// Each of these is a position in one of the farm's lists.
pub type PlaceId = Size
pub type GateId = Size
pub type HerdId = Size
pub type RiderId = Size

pub type Head = Int where 0 <= it
pub type CrossingMinutes = Int where 1 <= it <= minutes_per_day
pub type Ground = watered_pasture | dry_pasture | lane

pub data Place { name: Text, ground: Ground, minutes: CrossingMinutes }

// A herd can pass a gate in either direction.
pub data Gate { name: Text, one_side: PlaceId, other_side: PlaceId }

// What can be closed.
pub type Passage = gate(GateId) | lane(PlaceId)

pub data Herd { name: Text, head: Head, start: PlaceId, destination: PlaceId }

pub data Farm {
  dark: Minute,
  riders: List<Text>,
  places: List<Place>,
  gates: List<Gate>,
  herds: List<Herd>,
  closed: List<Passage> = [],
} where start_apart(herds)

fn start_apart(herds: [Herd]) -> Bool {
  every a in 0..herds.size {
    every b in 0..herds.size { a == b or herds[a].start != herds[b].start }
  }
}

// Whoever types a name needn't match its capitals.
pub fn is_same_name(a: Str, b: Str) -> Bool { unicode.name_key(a) == unicode.name_key(b) }

pub fn Farm.has_water(self, place: PlaceId) -> Bool {
  @places.get(place) is some(found) and found.ground is :watered_pasture
}

pub fn Farm.is_pasture(self, place: PlaceId) -> Bool {
  @places.get(place) is some(found) and found.ground is not :lane
}

pub fn Farm.is_lane(self, place: PlaceId) -> Bool {
  @places.get(place) is some(found) and found.ground is :lane
}

pub fn Farm.has_passage(self, passage: Passage) -> Bool {
  match passage {
    :gate(id) => id < @gates.size
    :lane(id) => @is_lane(id)
  }
}

pub fn Gate.is_between(self, a: PlaceId, b: PlaceId) -> Bool {
  claim result == joins(self, a, b)

  (@one_side == a and @other_side == b) or (@one_side == b and @other_side == a)
}

// Whether a herd could walk these places in order, with nothing closed.
pub fn Farm.is_route(self, route: [PlaceId]) -> Bool {
  claim result == (route.size >= 2 and follows_gates(self, route))

  route.size >= 2
    and route.all(place => place < @places.size)
    and every i in 1..route.size { @gates.any(gate => gate.is_between(route[i - 1], route[i])) }
}

// A move takes the time to cross every place on its route. That includes the first, where the herd
// is gathered, and the last, where it's walked to the water.
pub fn Farm.minutes_along(self, route: [PlaceId]) -> Int {
  claim result == total_minutes(self, route)

  route.sum(place => @places[place].minutes)
}

pub spec fn joins(gate: Gate, a: Int, b: Int) -> Bool {
  (gate.one_side == a and gate.other_side == b) or (gate.one_side == b and gate.other_side == a)
}

pub spec fn has_gate(farm: Farm, a: Int, b: Int) -> Bool {
  any gate in farm.gates { joins(gate, a, b) }
}

pub spec fn follows_gates(farm: Farm, route: [PlaceId]) -> Bool {
  (every place in route { place < farm.places.size })
    and every i in 1..route.size { has_gate(farm, route[i - 1], route[i]) }
}

pub spec fn total_minutes(farm: Farm, route: [PlaceId]) -> Int {
  claim result >= 0

  route.sum(id => if farm.places.get(id) is some(place) { place.minutes } else { 0 })
}

pub spec fn leads_to_water(farm: Farm, route: [PlaceId]) -> Bool {
  route.size >= 2
    and follows_gates(farm, route)
    and farm.places[route[route.size - 1]].ground == :watered_pasture
}
