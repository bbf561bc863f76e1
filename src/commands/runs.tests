// A run from its first orders to its report, and what comes after it.
import server/scenarios { check_concurrent, run_command, start_command, wait }
import ../farms { estancia_map, map_of, sketch }
import ../main { with_farm }
import ./scenes { first_orders, radio_after, refused, swap_day, swap_map, unsettled }

const readme: [u8] = embed "../../README.md"
const example_reports: [u8] = embed "../../examples/reports.txt"

test "the first example in README.md prints what it shows" with scenarios {
  with_farm(estancia_map, () => {
    result = run_command("run map day", input: example_reports.utf8_lossy())
    indented = result.stdout.lines().map(line => if line.is_empty() { "" } else { "    {line}" })
    expect result.exit_code == 1
    expect readme.contains("the day's report:\n\n{indented.join("\n")}\n\n")
  })
}

test "a whole day, with a swap and a short count" with scenarios {
  with_farm(estancia_map, () => {
    process = start_command("run map day")
    radio_after(process, 35m, "1 Terneros Monte 85\n")
    radio_after(process, 20m, "2 Novillos Taj\n\n2 Novillos Tajamar 118\n")
    radio_after(process, 40m, "4 Vacas Norte 200\n3 Vaquillonas Bañado 60\n4 Vacas Norte 200\n")
    radio_after(process, 50m, "5 Novillos Sur 118\n")
    expect process.wait_for_exit(1s) == 1
    expect process.stdout() == first_orders + """
      09:35 Ana, move 1: copied, Terneros in Monte, 85 head.
      09:35 Ana, move 3: take Vaquillonas, 60 head, Cerro [Piedra] Costa [Paso] Bañado. About 60 min. Don't start after 18:59.
      09:55 Say again: a report is MOVE HERD PASTURE HEAD [stopped] [not PASTURE].
      09:55 Beto, move 2: copied, Novillos in Tajamar, 118 head, 2 short of 120.
      09:55 Beto, move 4: take Vacas, 200 head, Sur [Vieja] Callejón [Blanca] Norte. About 60 min. Don't start after 18:59.
      10:35 Beto, move 4: copied, Vacas in Norte, 200 head.
      10:35 Beto, move 5: take Novillos, 118 head, Tajamar [Molino] Callejón [Vieja] Sur. About 55 min. Don't start after 19:04.
      10:35 Ana, move 3: copied, Vaquillonas in Bañado, 60 head.
      10:35 Beto, move 4: already copied, Vacas in Norte, 200 head.
      11:25 Beto, move 5: copied, Novillos in Sur, 118 head.

      Herd         Head  Where
      Novillos      118  Sur, its destination
      Vacas         200  Norte, its destination
      Terneros       85  Monte, its destination
      Vaquillonas    60  Bañado, its destination

      Move 2, Novillos from Norte to Tajamar with Beto: 118 head, 2 short of 120.

      """
  })
}

test "the report comes at dark, though a rider is still silent" with scenarios {
  with_farm(estancia_map, () => {
    process = start_command("run map day")
    radio_after(process, 1m, "1 Terneros Mon")
    radio_after(process, 5m, "te 85\n3 Vaquillonas Bañado 60\n")
    wait(10h + 53m)
    expect process.exit_code() is none
    expect process.wait_for_exit(1m) == 1
    expect process.stdout().ends_with("""
      Herd         Head  Where
      Novillos      120  UNCONFIRMED: move 2 with Beto, due 09:55, on Norte [Blanca] Callejón [Molino] Tajamar
      Vacas         200  Sur, NOT in Norte
      Terneros       85  Monte, its destination
      Vaquillonas    60  Bañado, its destination

      No confirmed count differs.

      """)
  })
}

test "the report comes early if the radio closes" with scenarios {
  with_farm(estancia_map, () => {
    result = run_command("run map day", input: "")
    expect result.exit_code == 1 and result.stdout.starts_with(first_orders + "\nHerd ")
    expect result.stdout.count("UNCONFIRMED") == 2
  })
}

test "a correction that comes with the day's last report is recorded" with scenarios {
  map = map_of(sketch("AB", "AB", dark: 1200))
  with_farm(map, () => {
    process = start_command("run map day")
    radio_after(process, 20m, "1 AB B 100\n1 AB B 90\n")
    expect process.exit_code() == 1
    expect process.stdout().ends_with("90 head, 10 short of 100 (earlier counts: 100).\n")
  })
}

test "reports that are waiting at dark are in the day's report" with scenarios {
  with_farm(estancia_map, () => {
    _ = run_command("run map day", input: "")
    wait(11h)
    dusk = run_command("run map day", input: "1 Terneros Monte 80\n2 Novillos Tajamar 120\n").stdout
    expect dusk.ends_with("80 head, 5 short of 85.\n") and not dusk.contains("UNCONFIRMED")
  })
}

test "a report that comes after dark can still be recorded" with scenarios {
  with_farm(estancia_map, () => {
    _ = run_command("run map day", input: "")
    wait(12h)
    expect run_command("confirm day 1 Vacas Monte 80")
      == refused("that isn't the herd of that move")
    expect run_command("confirm day 1 Terneros Monte 80").stdout
      == "Ana, move 1: copied, Terneros in Monte, 80 head, 5 short of 85.\n\n"
        + run_command("report day").stdout
    expect run_command("report day").stdout.ends_with("with Ana: 80 head, 5 short of 85.\n")
  })
}

test "a finished day is only reported on again, and a correction changes the next move's difference"
    with scenarios {
  with_farm(swap_map, swap_day(), () => {
    herds = """

      Herd      Head  Where
      Novillos   120  Sur, its destination
      Vacas      200  Norte, its destination

      """
    again = run_command("run map day", input: "")
    expect again.exit_code == 0 and again.stderr.contains("going on with the day")
    expect again.stdout == "{herds}\nNo confirmed count differs.\n"
    expect run_command("confirm day 1 Novillos Tajamar 117") == unsettled("""
      Ana, move 1: corrected, Novillos in Tajamar, 117 head, 3 short of 120.
      {herds}
      Move 1, Novillos from Norte to Tajamar with Ana: 117 head, 3 short of 120 (earlier counts: 120).
      Move 3, Novillos from Tajamar to Sur with Ana: 120 head, 3 over 117.

      """)
  })
}

test "a second run is kept out, but the report can be read meanwhile" with scenarios {
  with_farm(estancia_map, () => {
    process = start_command("run map day")
    wait(1s)
    expect run_command("run map day") == refused("another herds command is using that folder")
    expect run_command("report day").stdout.count("UNCONFIRMED") == 2
    process.close_input()
    expect process.wait_for_exit(1s) == 1
  })
}

table Concurrent | arguments: Str {
  first_move     | "confirm day 1 Terneros Monte 80"
  second_move    | "confirm day 2 Novillos Tajamar 120"
  report         | "report day"
  from_lane      | "confirm day 2 Novillos Callejón"
  stray_in_lane  | "confirm day 1 Terneros Callejón"
  close_gate     | "confirm day close gate Blanca"
  close_lane     | "confirm day close lane Costa"
  open_gate      | "confirm day open gate Blanca 1"
}

test "two commands at once act as if one ran after the other" (
  first: Concurrent,
  second: Concurrent,
) with scenarios {
  with_farm(estancia_map, () => {
    _ = run_command("run map day", input: "")
    check_concurrent(first.arguments, second.arguments, reads: ["report day"], busy: [
      "is using that folder",
    ])
  })
}
