import random
import ./farm { Farm, Gate, Passage }
import ./farms { dry_farm, random_farm, sketch, uneven_farm, with_closures, with_minutes }
import ./rehearsal { rehearse }
import ./report { plan_report }

// Plans a day that starts at midnight, and lists its legs as "start-end herd route".
fn legs_of(farm: Farm) -> List<Text> {
  plan(Day.new(farm), 0).legs.map(leg => {
    route = leg.route.map(place => farm.places[place].name).join("")
    "{leg.start}-{leg.end} {farm.herds[leg.herd].name} {route}"
  })
}

test "separate moves run together, as far as there are riders" {
  expect legs_of(sketch("AxB CyD", "AB CD", riders: 2)) == ["0-30 AB AxB", "0-30 CD CyD"]
  expect legs_of(sketch("AxB CyD", "AB CD", riders: 1)) == ["0-30 AB AxB", "30-60 CD CyD"]
}

test "herds take turns in a shared lane, unless a detour is quicker" {
  expect legs_of(sketch("AxB CxD", "AB CD")) == ["0-30 AB AxB", "30-60 CD CxD"]
  expect legs_of(sketch("AxB CxD CyzD", "AB CD")) == ["0-30 AB AxB", "0-40 CD CyzD"]
  expect legs_of(sketch("AxB CxD CtuvwyzD", "AB CD")) == ["0-30 AB AxB", "30-60 CD CxD"]
}

test "a herd waits for its destination to be left" {
  expect legs_of(sketch("AxByC", "AB BC")) == ["0-30 BC ByC", "30-60 AB AxB"]
}

test "a route may cross an empty pasture, and goes around a full one" {
  expect legs_of(sketch("ABC AxyC", "AC")) == ["0-30 AC ABC"]
  expect legs_of(sketch("ABC AxyC", "AC BB")) == ["0-40 AC AxyC"]
}

test "no leg ends in the dark or without water" {
  expect legs_of(sketch("AxB", "AB", dark: 31)) == ["0-30 AB AxB"]
  expect legs_of(sketch("AxB", "AB", dark: 30)).is_empty()
  expect legs_of(sketch("AxB", "AB", dry: "B")).is_empty()
}

test "a swap parks one herd in a spare pasture" {
  expect legs_of(sketch("AxB xS", "AB BA")) == ["0-30 AB AxS", "30-60 BA BxA", "60-90 AB SxB"]
}

test "a circle of three needs only one extra move" {
  expect legs_of(sketch("AxB CxS", "AB BC CA"))
    == ["0-30 AB AxS", "30-60 CA CxA", "60-90 BC BxC", "90-120 AB SxB"]
}

test "separate swaps run together, and swaps with one spare take turns" {
  expect legs_of(sketch("AxB xS CyD yT xzy", "AB BA CD DC"))[..2] == ["0-30 AB AxS", "0-30 CD CyT"]
  expect plan(Day.new(sketch("AxB CxD xS", "AB BA CD DC")), 0).away().is_empty()
}

test "a pasture that a herd has left can be the spare" {
  expect legs_of(sketch("AxB xCD", "AB BA CD"))
    == ["0-20 CD CD", "20-50 AB AxC", "50-80 BA BxA", "80-110 AB CxB"]
}

test "a dry pasture is no spare" {
  expect legs_of(sketch("AxB xS", "AB BA", dry: "S")).is_empty()
  expect legs_of(sketch("AxB xS xyT", "AB BA", dry: "S"))[0] == "0-40 AB AxyT"
}

test "a herd is only parked if another gets home by it" {
  expect legs_of(sketch("AxB xS", "AB BA", dark: 60)).is_empty()
  expect legs_of(sketch("AxB xS", "AB BA", dark: 61)) == ["0-30 AB AxS", "30-60 BA BxA"]
}

test "on a short day, a parked herd moves on while it waits for its destination" {
  expect legs_of(with_minutes(sketch("ASTBA", "AB BA", dark: 102), "A20 S7 T16 B19"))
    == ["0-27 AB AS", "27-50 AB ST", "27-66 BA BA", "66-101 AB TB"]
}

test "a herd doesn't settle across another's only way" {
  expect legs_of(sketch("AxBC xyD", "AB DC")) == ["0-50 DC DyxBC", "50-80 AB AxB"]
}

test "a herd that's home steps aside and comes back, if there's the time" {
  expect legs_of(sketch("ABC BS", "AC BB")) == ["0-20 BB BS", "20-50 AC ABC", "50-70 BB SB"]
  expect legs_of(sketch("ABC BS", "AC BB", dark: 70)).is_empty()
}

test "a herd that can't go home still makes room" {
  expect legs_of(sketch("AxB xC xS", "AB BC", dry: "C")) == ["0-30 BC BxS", "30-60 AB AxB"]
}

test "a swap between an inner and an outer pasture takes two spares" {
  expect legs_of(sketch("ABxS xT", "AB BA")).size == 4
  expect plan(Day.new(sketch("ABxS xT", "AB BA")), 0).away().is_empty()
}

// Each swap takes one rider 140 minutes.
test "separate tangles are undone side by side" {
  paths = "ABxC xD EFyG yH IJzK zL" + each("", " xyz")
  timetable = plan(Day.new(sketch(paths, "AB BA EF FE IJ JI", dark: each(141, 600))), 0)
  expect timetable.away().is_empty()
  expect timetable.legs.map(leg => leg.end).max() == 140
}

test "no herd is parked in a tangle that the riders have no time left for" {
  farm = sketch("ABxC xD EFyG yH IJzK zL", "AB BA EF FE IJ JI", riders: 2, dark: 171)
  timetable = plan(Day.new(farm), 0)
  expect timetable.away().size == 2 and timetable.legs.size == 8
}

test "of two herds that can't pass each other, one gets home if there's room to back into" {
  expect legs_of(sketch("AB", "AB BA")).is_empty()
  expect legs_of(sketch("SABT", "AB BA")) == ["0-20 AB AS", "20-40 BA BA"]
}

// EA could get home in place of FD, and in fewer moves.
test "no herd is given up for a plan that gets no more home" {
  farm = sketch("CAxD EBA xF", "FD EA CE BC", riders: 2, dry: "BF")
  expect plan(Day.new(farm), 0).away() == [1, 2]
}

test "every leg of a plan passes the check, and the day goes as the plan says" (seed: u32) {
  var rng = random.new(seed)
  farm = uneven_farm(edit rng, dark: 20 + rng.below(300))
  timetable = plan(Day.new(farm), 0)
  evening = rehearse(Day.new(farm), timetable.legs)
  expect evening.positions == timetable.positions
  expect evening.moves.map(move => move.due(farm))
    == timetable.legs.sorted_by(leg => leg.start).map(leg => leg.end)
}

// A model that tries every move from every arrangement, and ignores the time.
fn can_all_get_home(farm: Farm) -> Bool {
  arrangements = graph.reachable([farm.herds.map(herd => herd.start)], positions => {
    var next = List<List<PlaceId>>()
    for herd, from in positions {
      for to in graph.reachable([from], place => free_neighbors(farm, positions, place)) {
        var moved = copy positions
        moved[herd] = to
        if farm.places[to].ground is :watered_pasture { next.push(moved) }
      }
    }

    next
  })

  arrangements.has(farm.herds.map(herd => herd.destination))
}

fn free_neighbors(farm: Farm, positions: [PlaceId], place: PlaceId) -> List<PlaceId> {
  farm.gates
    .flat_map(gate => [(gate.one_side, gate.other_side), (gate.other_side, gate.one_side)])
    .filter(((from, to)) => from == place and not positions.has(to))
    .map(((_, to)) => to)
}

test "on a small farm, every herd gets home if there's any way to do it" (seed: u32) {
  var rng = random.new(seed)
  farm = random_farm(edit rng, dark: 1439)
  expect plan(Day.new(farm), -10_000).away().is_empty() == can_all_get_home(farm)
}

test "a herd stays in a dry pasture while its place at water is needed as a spare" {
  farm = sketch("BED FxEAD Cxy", "FE AC BF CD", dry: "A")
  expect plan(Day.new(farm), 0).away().is_empty()
}

test "a dry herd goes to the nearest free water, if it's there before dark" {
  expect legs_of(sketch("AxyT xS yzwD", "AD", dark: 60, dry: "A")) == ["0-30 AD AxS"]
  expect legs_of(sketch("AxyT xS yzwD", "AD SS", dark: 41, dry: "A")) == ["0-40 AD AxyT"]
  expect legs_of(sketch("AxyT xS yzwD", "AD SS", dark: 40, dry: "A")).is_empty()
}

test "a herd stays in a dry destination, but doesn't stay dry for one" {
  expect legs_of(sketch("AxS xD", "AA", dry: "AD")).is_empty()
  expect legs_of(sketch("AxS xD", "AD", dry: "AD")) == ["0-30 AD AxS"]
}

test "a dry herd gets no rider, lane or pasture that another needs to get home" {
  expect legs_of(sketch("AS CD AZ", "AZ CD", riders: 1, dark: 40, dry: "AZ")) == ["0-20 CD CD"]
  expect legs_of(sketch("AxS CxD AZ", "AZ CD", dark: 60, dry: "AZ")) == ["0-30 CD CxD"]
  expect legs_of(sketch("ZAD CD", "AZ CD", dry: "AZ")) == ["0-20 CD CD"]
}

test "a dry herd goes first if another's destination is on its way" {
  expect legs_of(sketch("ZADS CD", "AZ CD", dry: "AZC")) == ["0-30 AZ ADS", "30-50 CD CD"]
}

test "a herd goes home the long way, to leave the water to a dry one" {
  expect legs_of(sketch("ZAS CSD CxyD", "AZ CD", dark: 41, dry: "AZC"))
    == ["0-20 AZ AS", "0-40 CD CxyD"]
}

test "dry herds share out the water so that more of them get some" {
  expect legs_of(sketch("YZABST", "AZ BY", dry: "ABYZ")) == ["0-30 BY BST", "30-60 AZ ABS"]
  expect legs_of(sketch("YZABS", "AZ BY", dry: "ABYZ")) == ["0-20 BY BS"]
}

// The way to y is through x, which is free at 30, or else through the two other lanes.
test "a dry herd that has to wait for a lane anyway takes no detour" {
  farm = sketch("ZAxyS Atuy CxD EpqryF", "AZ CD EF", dry: "AZCE")
  expect legs_of(farm).last() == "60-100 AZ AxyS"
}

test "a dry herd goes to farther water with an idle rider, if that's sooner than a lane is free" {
  farm = sketch("AxB CxD ZExS EtuvwyF", "AB CD EZ", riders: 2, dry: "EZ")
  expect legs_of(farm) == ["0-30 AB AxB", "0-70 EZ EtuvwyF", "30-60 CD CxD"]
}

test "a dry herd leaves the nearest water to another, though a rider could take it there at once" {
  farm = sketch("YZFECBAG", "AG BA EZ FY", riders: 2, dry: "EFYZ")
  expect legs_of(farm) == ["0-20 AG AG", "20-40 BA BA", "40-70 EZ ECB", "70-100 FY FEC"]
}

// The farm as it would be mapped if its closed gates, and the gates into its closed lanes, were
// fence.
fn fenced_off(farm: Farm) -> Farm {
  var gates = List<Gate>()
  for id, gate in farm.gates {
    needed: List<Passage> = [:gate(id), :lane(gate.one_side), :lane(gate.other_side)]
    if not needed.any(passage => farm.closed.has(passage)) { gates.push(gate) }
  }

  Farm { ..farm, gates, closed: [] }
}

test "a plan with closures is the plan for the land that's open, gate for gate" (seed: u32) {
  var rng = random.new(seed)
  dark = 20 + rng.below(300)
  farm = if each(false, true) { dry_farm(edit rng, dark) } else { uneven_farm(edit rng, dark) }
  day = Day.new(with_closures(edit rng, farm))
  timetable = plan(day, 0)
  expect rehearse(day, timetable.legs).positions == timetable.positions

  fenced = Day.new(fenced_off(day.farm))
  expect plan_report(day, timetable).starts_with(plan_report(fenced, plan(fenced, 0)))
}
