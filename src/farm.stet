// What the map says: the land, the riders and the herds as the day begins.
import unicode
import ./minutes { Minute, minutes_per_day }

// Each of these is a position in one of the farm's lists.
pub type PlaceId = Size
pub type HerdId = Size
pub type RiderId = Size

pub type Head = Int where 0 <= it
pub type CrossingMinutes = Int where 1 <= it <= minutes_per_day
pub type Ground = watered_pasture | dry_pasture | lane

pub data Place { name: Text, ground: Ground, minutes: CrossingMinutes }

// A herd can pass a gate in either direction.
pub data Gate { name: Text, one_side: PlaceId, other_side: PlaceId }

pub data Herd { name: Text, head: Head, start: PlaceId, destination: PlaceId }

pub data Farm {
  dark: Minute,
  riders: List<Text>,
  places: List<Place>,
  gates: List<Gate>,
  herds: List<Herd>,
}

// Whoever types a name needn't match its capitals.
pub fn is_same_name(a: Str, b: Str) -> Bool { unicode.name_key(a) == unicode.name_key(b) }

pub fn Farm.has_water(self, place: PlaceId) -> Bool {
  @places.get(place) is some(found) and found.ground is :watered_pasture
}

pub fn Farm.is_pasture(self, place: PlaceId) -> Bool {
  @places.get(place) is some(found) and found.ground is not :lane
}
