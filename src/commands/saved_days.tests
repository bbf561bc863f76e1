// Days that earlier versions saved, and files that are damaged. The JSON here is literal, so that
// it stays as those versions wrote it.
import server/scenarios { read_file, run_command, write_file }
import ../farms { estancia_map }
import ../main { with_farm }
import ./scenes {
  calle_day, calle_map, calle_report, costa_day, costa_map, day_with_a_stray_count, refused,
  swap_day, swap_map, unsettled,
}

fn saved_day(map: Str, events: [Str]) -> Text {
  `{"map":"MAP","midnight":"2027-01-08T03:00:00.000Z","events":[EVENTS]}`
    .replace("MAP", map.replace("\n", `\n`))
    .replace("EVENTS", events.join(","))
}

// A day that was begun with version 1 reports. Terneros are home, and Beto has move 2, with Vacas.
fn version_1_day(later_events: [Str]) -> Text {
  var events: List<Str> = [
    `{"sent":{"order":{"herd":0,"rider":0,"route":[4,5]},"minute":420}}`,
    `{"sent":{"order":{"herd":1,"rider":1,"route":[0,6,1,2]},"minute":420}}`,
    `{"heard":{"move":0,"sighting":{"pasture":5,"head":85}}}`,
  ]
  events.extend(later_events)
  saved_day(calle_map, events)
}

// A report of 200 head on Beto's move, as version 2 saved it.
fn version_2_report(pasture: Int) -> Text {
  `{"heard":{"stet_version":2,"move":1,"sighting":{"pasture":ID,"head":200},"is_stopped":false}}`.replace(
    "ID",
    "{pasture}",
  )
}

// Ana has move 1, with Vacas by Costa, and Beto has move 2, with Toros by Calle.
const vacas_by_costa = `{"sent":{"order":{"herd":0,"rider":0,"route":[0,6,2,1]},"minute":420}}`
const toros_by_calle = `{"sent":{"order":{"herd":1,"rider":1,"route":[3,5,4]},"minute":420}}`

test "a move that a version 1 report ended stays ended, even once it's saved again" with scenarios {
  later_events: List<Str> = [
    `{"heard":{"move":1,"sighting":{"pasture":0,"head":200}}}`,
    `{"sent":{"order":{"herd":2,"rider":0,"route":[3,6,4]},"minute":480}}`,
  ]
  with_farm(calle_map, version_1_day(later_events), () => {
    expected = calle_report(
      "200  Sur, NOT in Norte",
      "20  UNCONFIRMED: move 3 with Ana, due 08:40, on Cerro [Piedra] Calle [Molino] Isla",
    )
    expect run_command("report day") == unsettled(expected)
    expect run_command("confirm day 2 Vacas Sur 200")
      == unsettled("Beto, move 2: already copied, Vacas in Sur, 200 head.\n\n" + expected)
    expect run_command("report day") == unsettled(expected)
  })
}

test "a doubt that a version 2 report cleared up stays so, even once it's saved again"
    with scenarios {
  (cerro, norte) = (version_2_report(3), version_2_report(2))
  toros_sent = `{"sent":{"order":{"herd":2,"rider":0,"route":[3,6,4]},"minute":480}}`
  with_farm(calle_map, version_1_day([cerro, norte, toros_sent]), () => {
    expected = calle_report(
      "200  Norte, its destination",
      "20  UNCONFIRMED: move 3 with Ana, due 08:40, on Cerro [Piedra] Calle [Molino] Isla",
    )
    expect run_command("report day") == unsettled(expected)
    expect run_command("confirm day 2 Vacas Norte 200").stdout.ends_with(expected)
    expect run_command("report day") == unsettled(expected)
  })
}

test "a version 3 report clears up just the doubt that it did, even once it's saved again"
    with scenarios {
  denied = each(0, 2)
  events: List<Text> = [
    vacas_by_costa,
    toros_by_calle,
    `{"heard":{"stet_version":3,"move":1,"sighting":{"pasture":2,"head":20},"is_stopped":false,"denies":"nothing"}}`,
    `{"heard":{"stet_version":3,"move":1,"sighting":{"pasture":3,"head":20},"is_stopped":true,"denies":{"pasture":ID}}}`.replace(
      "ID",
      "{denied}",
    ),
  ]
  with_farm(costa_map, saved_day(costa_map, events.map(event => event[..])), () => {
    before = run_command("report day").stdout
    expect before.contains("Cerro, NOT in Isla") and before.contains("IN DOUBT") == (denied != 2)
    expect run_command("confirm day 2 Toros Cerro 20").stdout.contains("already copied")
    expect run_command("report day").stdout == before
  })
}

// The day that an earlier version saved is reported on, and goes on, just as the one saved now
// does.
fn expect_same_day(map: Str, earlier: Str, saved_now: Str) {
  with_farm(map, earlier, () => {
    write_file("now/day.json", saved_now)
    expect run_command("report day") == run_command("report now")
    expect run_command("report day").exit_code == 1
    expect run_command("run map day", input: "") == run_command("run map now", input: "")
  })
}

test "a doubt that a version 1 or 2 report left is still there, and is about the same place"
    with scenarios {
  in_cerro = `{"heard":{"move":1,"sighting":{"pasture":3,"head":200}}}`
  expect_same_day(calle_map, version_1_day([in_cerro]), calle_day("2 Vacas Cerro 200"))

  (isla, cerro) = (version_2_report(4), version_2_report(3))
  expect_same_day(
    calle_map,
    version_1_day([isla, cerro]),
    calle_day("2 Vacas Isla 200\n2 Vacas Cerro 200"),
  )
}

test "a version 3 report is still news, or still holds another move" with scenarios {
  (event, line) = each(
    (
      `{"heard":{"stet_version":3,"move":0,"sighting":{"pasture":0,"head":200},"is_stopped":false,"denies":"nothing"}}`,
      "1 Vacas Sur 200",
    ),
    (
      `{"heard":{"stet_version":3,"move":1,"sighting":{"pasture":2,"head":20},"is_stopped":false,"denies":"nothing"}}`,
      "2 Toros Bajo 20",
    ),
  )
  earlier = saved_day(costa_map, [vacas_by_costa, toros_by_calle, event])
  expect_same_day(costa_map, earlier, costa_day(line))
}

test "version 4 reports keep their counts from off the route, and what they deny" with scenarios {
  earlier = saved_day(estancia_map, [
    `{"sent":{"order":{"herd":2,"rider":0,"route":[4,5]},"minute":420}}`,
    `{"sent":{"order":{"herd":0,"rider":1,"route":[0,6,2]},"minute":420}}`,
    `{"heard":{"stet_version":4,"move":1,"location":{"pasture":{"pasture":3,"head":100}},"is_stopped":false,"denies":"nothing"}}`,
    `{"heard":{"stet_version":4,"move":0,"location":{"pasture":{"pasture":5,"head":84}},"is_stopped":false,"denies":"nothing"}}`,
    `{"heard":{"stet_version":4,"move":0,"location":{"pasture":{"pasture":4,"head":87}},"is_stopped":false,"denies":"nothing"}}`,
    `{"heard":{"stet_version":4,"move":1,"location":{"pasture":{"pasture":0,"head":120}},"is_stopped":false,"denies":{"pasture":3}}}`,
  ])
  later = "1 Terneros Monte 84\n1 Terneros Bañado 87\n2 Novillos Norte 120 not Cerro"
  expect_same_day(estancia_map, earlier, day_with_a_stray_count(later))
}

test "a day can't go on with another map, or from a damaged file" with scenarios {
  with_farm(estancia_map, () => {
    expect run_command("report day") == refused("no move has been sent from that folder")
    _ = run_command("run map day", input: "1 Terneros Monte 85\n")
    write_file("other", estancia_map.replace("20:00", "21:00"))
    expect run_command("run other day")
      == refused("the day in that folder was begun with a different map")

    saved = read_file("day/day.json") else panic("the day was saved")
    for (was, now) in [(`"events"`, ""), (`"move":0`, `"move":9`), (`"rider":1`, `"rider":0`)] {
      write_file("day/day.json", saved.replace(was, now))
      expect run_command("run map day") == refused("day.json is damaged")
    }
  })
}

test "a finished day can't go on with a later dark" with scenarios {
  with_farm(swap_map.replace("20:00", "21:00"), swap_day(), () => {
    expect run_command("run map day", input: "")
      == refused("the day in that folder was begun with a different map")
  })
}

test "a saved day is damaged if a move was sent before the last one had freed its route"
    with scenarios {
  saved = saved_day(swap_map, [
    `{"sent":{"order":{"herd":0,"rider":0,"route":[0,4,2]},"minute":420}}`,
    `{"sent":{"order":{"herd":1,"rider":0,"route":[1,4,0]},"minute":455}}`,
  ])
  with_farm(swap_map, saved, () => {
    expect run_command("report day") == refused("day.json is damaged")
  })
}

test "a saved day is damaged if its closures couldn't have happened" with scenarios {
  closed = `{"closed":{"gate":3}}`
  events: List<Str> = match each(0..5) {
    0 => [`{"closed":{"gate":6}}`]
    1 => [`{"closed":{"lane":0}}`]
    2 => [closed, closed]
    3 => [closed, `{"opened":{"passage":{"gate":3},"number":2}}`]
    else => [
      closed,
      `{"heard":{"move":1,"sighting":{"pasture":2,"head":200}}}`,
      `{"sent":{"order":{"herd":2,"rider":0,"route":[3,6,4]},"minute":480}}`,
    ]
  }

  with_farm(calle_map, version_1_day(events), () => {
    expect run_command("report day") == refused("day.json is damaged")
  })

  with_farm(calle_map, version_1_day([closed]), () => {
    expect run_command("report day").stdout.ends_with("open gate Piedra 1\".\n")
  })
}

test "a saved day is damaged if a report has a lane for a pasture, or the reverse" with scenarios {
  report =
    `{"heard":{"stet_version":4,"move":0,"location":PLACE,"is_stopped":false,"denies":"nothing"}}`
  wrong = each(`{"lane":1}`, `{"lane":7}`, `{"pasture":{"pasture":6,"head":200}}`)
  damaged = saved_day(costa_map, [vacas_by_costa, report.replace("PLACE", wrong)])
  with_farm(costa_map, damaged, () => {
    expect run_command("report day") == refused("day.json is damaged")
  })

  sound = saved_day(costa_map, [vacas_by_costa, report.replace("PLACE", `{"lane":6}`)])
  with_farm(costa_map, sound, () => {
    expect run_command("report day").stdout.contains("last heard in Costa")
  })
}
