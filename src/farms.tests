// Maps that several modules' tests use.
import ./farm { Farm, PlaceId }
import ./map_file

pub const estancia_map: [u8] = embed "../examples/estancia.txt"

pub fn estancia() -> Farm { map_file.parse(estancia_map.utf8_lossy()) }

pub fn place(farm: Farm, name: Str) -> PlaceId {
  farm.places.find_where(each_place => each_place.name == name) else panic("no place {name}")
}

pub fn route(farm: Farm, names: Str) -> List<PlaceId> {
  names.words().map(name => place(farm, name))
}
