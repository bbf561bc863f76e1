// Runs that are killed, lose power or can't save, and are started again.
import random
import server/scenarios {
  HostProcess, power_loss, read_file, run_command, set_disk_fault, start_command, wait,
}
import ../farm { Farm }
import ../farms { estancia_map, map_of, random_farm, uneven_farm, with_closures }
import ../main { with_farm }
import ../riders { Luck, Range }
import ./scenes { first_orders, radio_after }

test "after a power cut, routes are still reserved and counts are still there" with scenarios {
  with_farm(estancia_map, () => {
    radio_after(start_command("run map day"), 35m, "1 Terneros Monte 84\n")
    power_loss()
    result = run_command("run map day", input: "")
    expect result.stderr == "herds: going on with the day of 2027-03-01\n"
    expect result.stdout.lines()[..3].map(line => Text(line.cut('?').0)) == [
      "09:35 Beto, move 2: where is Novillos, and how many head",
      "09:35 Ana, move 3: where is Vaquillonas, and how many head",
      "",
    ]
    expect result.stdout.ends_with("to Monte with Ana: 84 head, 1 short of 85.\n")
  })
}

test "a restart the next morning doesn't bring back the daylight" with scenarios {
  with_farm(estancia_map, () => {
    _ = run_command("run map day", input: "")
    wait(23h)
    result = run_command("run map day", input: "1 Terneros Monte 85\n")
    stay = "and how many head? If you haven't started, stay there."
    expect result.stdout
      == "08:00 Ana, move 1: where is Terneros, {stay}\n08:00 Beto, move 2: where is Novillos, {stay}\n"
        + "08:00 Ana, move 1: copied, Terneros in Monte, 85 head.\n\n"
        + run_command("report day").stdout
    expect result.stdout.count("UNCONFIRMED") == 1
  })
}

test "whatever fails, an order that was heard is never forgotten" with scenarios {
  with_farm(estancia_map, () => {
    reports = "1 Terneros Monte 84\n2 Novillos Tajamar 120\n"
    var heard = ""
    simulate(() => { heard = run_command("run map day", input: reports).stdout })
    power_loss()

    saved = run_command("report day").stdout
    expect not heard.contains("move 1: copied") or saved.contains("1 short of 85")
    expect not heard.contains("move 1: take")
      or saved.contains("UNCONFIRMED: move 1")
      or saved.contains("1 short")
    expect not heard.contains("move 3: take") or saved.contains("UNCONFIRMED: move 3")
    expect not heard.contains("move 4: take") or saved.contains("UNCONFIRMED: move 4")
    expect run_command("run map day", input: reports).stdout.contains("UNCONFIRMED: move 4")
  })
}

test "an order that can't be saved isn't sent" with scenarios {
  with_farm(estancia_map, () => {
    process = start_command("run map day")
    wait(1m)
    set_disk_fault(:full)
    process.type_text("1 Terneros Monte 85\n")
    expect process.wait_for_exit(1m) == 2 and process.stdout() == first_orders
  })
}

// Gives the run a moment, and then lets the riders hear the lines that are new since `lines_heard`.
fn relay(process: HostProcess, edit lines_heard: Size, edit range: Range, now: Int) {
  wait(100ms)
  for line in process.stdout().cut_text("Herd  ").0.lines()[lines_heard..] {
    range.hear(line, now)
    lines_heard += 1
  }
}

// Runs the day from midnight, and returns the report that it ends with. Now and then the run is
// killed or the power fails, and the reports of the next few minutes wait until it's run again.
// With `in_bursts`, all of a minute's reports come in before the run can answer any.
fn run_with_restarts(farm: Farm, edit range: Range, in_bursts: Bool) -> Text {
  midnight = Clock.now()
  var process = start_command("run map day"), lines_heard: Size = 0, restart_at = -1
  for now in 0..=farm.dark + 10 {
    wait(midnight + 1m * now - Clock.now())
    range.ride(now)
    if now < restart_at { continue }
    if now == restart_at { (process, lines_heard) = (start_command("run map day"), 0) }

    if not in_bursts or now != restart_at { relay(process, edit lines_heard, edit range, now) }
    while process.exit_code() is none and range.next_report(now) is some(line) {
      process.type_text("{line}\n")
      if not in_bursts { relay(process, edit lines_heard, edit range, now) }
    }

    relay(process, edit lines_heard, edit range, now)
    range.expect_riders_warned(now)
    if process.exit_code() is not none { break }
    if range.happens(4) {
      if range.happens(50) { power_loss() } else { process.signal(:kill) }
      restart_at = now + 1 + now % 10
    }
  }

  expect process.exit_code() is some(code) and code <= 1
  process.stdout().cut_text("\nHerd  ").1.map(rest => "Herd  {rest}") else panic("no report")
}

fn expect_true_day_with_restarts(farm: Farm, luck: Luck, seed: u32) {
  map = map_of(farm)
  in_bursts = each(false, true)
  with_farm(map, settings: ["TZ=UYT9"], () => {
    var range = Range.new(farm, luck, seed)
    var dusk_report = run_with_restarts(farm, edit range, in_bursts)
    range.expect_doubts_in(dusk_report)
    if read_file("day/day.json") is not none {
      expect run_command("report day").stdout == dusk_report
    }

    for line in range.last_words() {
      dusk_report = run_command("confirm day {line}").stdout.cut_text("\n\n").1 else ""
      range.note_arrival(line, farm.dark)
    }

    range.expect_true_report(dusk_report)
  })
}

test "on a bad day with restarts, herds never meet, and the report matches the ground" (seed: u32)
    with scenarios {
  set_time_limit(120s)
  var rng = random.new(seed)
  farm = uneven_farm(edit rng, dark: 60 + rng.below(300))
  expect_true_day_with_restarts(
    farm,
    Luck { radio: 30, trail: 25, slips: 40, strays: each(0, 20) },
    seed,
  )
}

test "on a bad day with restarts and closures, no herd is sent that way" (seed: u32)
    with scenarios {
  set_time_limit(120s)
  var rng = random.new(seed)
  even = random_farm(edit rng, dark: 60 + rng.below(300))
  farm = with_closures(edit rng, even)
  expect_true_day_with_restarts(farm, Luck { radio: 30, trail: 25, strays: 2, closures: 8 }, seed)
}
