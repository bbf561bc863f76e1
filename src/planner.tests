import ./farm { Farm }
import ./farms { sketch }

// Plans a day that starts at midnight, and lists its legs as "start-end herd route".
fn legs_of(farm: Farm) -> List<Text> {
  plan(Day.new(farm), 0).legs.map(leg => {
    route = leg.route.map(place => farm.places[place].name).join("")
    "{leg.start}-{leg.end} {farm.herds[leg.herd].name} {route}"
  })
}

test "separate moves run together, as far as there are riders" {
  expect legs_of(sketch("AxB CyD", "AB CD", riders: 2)) == ["0-30 AB AxB", "0-30 CD CyD"]
  expect legs_of(sketch("AxB CyD", "AB CD", riders: 1)) == ["0-30 AB AxB", "30-60 CD CyD"]
}

test "herds take turns in a shared lane, unless a detour is quicker" {
  expect legs_of(sketch("AxB CxD", "AB CD")) == ["0-30 AB AxB", "30-60 CD CxD"]
  expect legs_of(sketch("AxB CxD CyzD", "AB CD")) == ["0-30 AB AxB", "0-40 CD CyzD"]
  expect legs_of(sketch("AxB CxD CtuvwyzD", "AB CD")) == ["0-30 AB AxB", "30-60 CD CxD"]
}

test "a herd waits for its destination to be left" {
  expect legs_of(sketch("AxByC", "AB BC")) == ["0-30 BC ByC", "30-60 AB AxB"]
}

test "a route may cross an empty pasture, and goes around a full one" {
  expect legs_of(sketch("ABC AxyC", "AC")) == ["0-30 AC ABC"]
  expect legs_of(sketch("ABC AxyC", "AC BB")) == ["0-40 AC AxyC"]
}

test "no leg ends in the dark or without water" {
  expect legs_of(sketch("AxB", "AB", dark: 31)) == ["0-30 AB AxB"]
  expect legs_of(sketch("AxB", "AB", dark: 30)).is_empty()
  expect legs_of(sketch("AxB", "AB", dry: "B")).is_empty()
}

test "a swap parks one herd in a spare pasture" {
  expect legs_of(sketch("AxB xS", "AB BA")) == ["0-30 AB AxS", "30-60 BA BxA", "60-90 AB SxB"]
}

test "a circle of three needs only one extra move" {
  expect legs_of(sketch("AxB CxS", "AB BC CA"))
    == ["0-30 AB AxS", "30-60 CA CxA", "60-90 BC BxC", "90-120 AB SxB"]
}

test "separate swaps run together, and swaps with one spare take turns" {
  expect legs_of(sketch("AxB xS CyD yT xzy", "AB BA CD DC"))[..2] == ["0-30 AB AxS", "0-30 CD CyT"]
  expect plan(Day.new(sketch("AxB CxD xS", "AB BA CD DC")), 0).away().is_empty()
}

test "a pasture that a herd has left can be the spare" {
  expect legs_of(sketch("AxB xCD", "AB BA CD"))
    == ["0-20 CD CD", "20-50 AB AxC", "50-80 BA BxA", "80-110 AB CxB"]
}

test "a dry pasture is no spare" {
  expect legs_of(sketch("AxB xS", "AB BA", dry: "S")).is_empty()
  expect legs_of(sketch("AxB xS xyT", "AB BA", dry: "S"))[0] == "0-40 AB AxyT"
}

test "a herd is only parked if another gets home by it" {
  expect legs_of(sketch("AxB xS", "AB BA", dark: 60)).is_empty()
  expect legs_of(sketch("AxB xS", "AB BA", dark: 61)) == ["0-30 AB AxS", "30-60 BA BxA"]
}
