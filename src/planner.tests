import ./farm { Farm }
import ./farms { sketch }

// Plans a day that starts at midnight, and lists its legs as "start-end herd route".
fn legs_of(farm: Farm) -> List<Text> {
  plan(Day.new(farm), 0).legs.map(leg => {
    route = leg.route.map(place => farm.places[place].name).join("")
    "{leg.start}-{leg.end} {farm.herds[leg.herd].name} {route}"
  })
}

test "separate moves run together, as far as there are riders" {
  expect legs_of(sketch("AxB CyD", "AB CD", riders: 2)) == ["0-30 AB AxB", "0-30 CD CyD"]
  expect legs_of(sketch("AxB CyD", "AB CD", riders: 1)) == ["0-30 AB AxB", "30-60 CD CyD"]
}

test "herds take turns in a shared lane, unless a detour is quicker" {
  expect legs_of(sketch("AxB CxD", "AB CD")) == ["0-30 AB AxB", "30-60 CD CxD"]
  expect legs_of(sketch("AxB CxD CyzD", "AB CD")) == ["0-30 AB AxB", "0-40 CD CyzD"]
  expect legs_of(sketch("AxB CxD CtuvwyzD", "AB CD")) == ["0-30 AB AxB", "30-60 CD CxD"]
}

test "a herd waits for its destination to be left" {
  expect legs_of(sketch("AxByC", "AB BC")) == ["0-30 BC ByC", "30-60 AB AxB"]
}

test "a route may cross an empty pasture, and goes around a full one" {
  expect legs_of(sketch("ABC AxyC", "AC")) == ["0-30 AC ABC"]
  expect legs_of(sketch("ABC AxyC", "AC BB")) == ["0-40 AC AxyC"]
}

test "no leg ends in the dark or without water" {
  expect legs_of(sketch("AxB", "AB", dark: 31)) == ["0-30 AB AxB"]
  expect legs_of(sketch("AxB", "AB", dark: 30)).is_empty()
  expect legs_of(sketch("AxB", "AB", dry: "B")).is_empty()
}
