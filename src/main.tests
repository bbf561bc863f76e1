// These tests run the real main on a simulated machine, whose clock starts just after 09:00.
import server/scenarios { CommandResult, HostProcess, run_command, start_command, wait, write_file }
import ./farms { estancia_map }

fn with_estancia(scene: fn()) {
  scenarios.run(main, autostart: false, files: [("map", estancia_map)], scene)
}

test "plan shows the day's moves" with scenarios {
  with_estancia(() => {
    expect run_command("plan map --start 07:00") == CommandResult {
      stdout: """
        Start  End    Herd         Route
        07:00  07:35  Terneros     Bañado [Cimbra] Monte
        07:00  07:55  Novillos     Norte [Blanca] Callejón [Molino] Tajamar
        07:35  08:35  Vaquillonas  Cerro [Piedra] Costa [Paso] Bañado
        07:55  08:55  Vacas        Sur [Vieja] Callejón [Blanca] Norte
        08:55  09:50  Novillos     Tajamar [Molino] Callejón [Vieja] Sur

        """,
    }
  })
}

test "plan says which herds won't get home, and why" with scenarios {
  with_estancia(() => {
    write_file("map", estancia_map.utf8_lossy().replace("Monte   water", "Monte dry"))
    expect run_command("plan map --start 19:30") == CommandResult {
      exit_code: 1,
      stdout: """
        No moves.
        Novillos ends the day in Norte: no way to Sur was found before dark.
        Vacas ends the day in Sur: no way to Norte was found before dark.
        Terneros ends the day in Bañado: Monte has no water.
        Vaquillonas ends the day in Cerro: no way to Bañado was found before dark.

        """,
    }
  })
}

test "plan starts now, by the local clock" with scenarios {
  scenarios.run(
    main,
    autostart: false,
    settings: ["TZ=UYT3"],
    files: [("map", estancia_map)],
    () => {
      expect run_command("plan map").stdout
        .contains("06:00  06:35  Terneros     Bañado [Cimbra] Monte")
    },
  )
}

test "a map that's missing or wrong is refused" with scenarios {
  with_estancia(() => {
    expect run_command("plan x")
      == CommandResult { exit_code: 2, stderr: "herds: \"x\": no such file or folder\n" }
    write_file("map", "dark 20:00\nrider")
    expect run_command("plan map")
      == CommandResult { exit_code: 2, stderr: "herds: line 2 of the map: expected: rider NAME\n" }
  })
}

const first_orders = """
  09:00 Ana, move 1: take Terneros, 85 head, Bañado [Cimbra] Monte. About 35 min. Don't start after 19:24.
  09:00 Beto, move 2: take Novillos, 120 head, Norte [Blanca] Callejón [Molino] Tajamar. About 55 min. Don't start after 19:04.

  """

// Lets time pass, says something on the radio, and gives the program a moment to answer.
fn radio_after(process: HostProcess, time: Duration, text: Str) {
  wait(time)
  process.type_text(text)
  wait(1s)
}

test "a whole day, with a swap and a short count" with scenarios {
  with_estancia(() => {
    process = start_command("run map")
    radio_after(process, 35m, "1 Terneros Monte 85\n")
    radio_after(process, 20m, "2 Novillos Taj\n\n2 Novillos Tajamar 118\n")
    radio_after(process, 40m, "4 Vacas Norte 200\n3 Vaquillonas Bañado 60\n4 Vacas Norte 200\n")
    radio_after(process, 50m, "5 Novillos Sur 118\n")
    expect process.wait_for_exit(1s) == 1
    expect process.stdout() == first_orders + """
      09:35 Ana, move 1: copied, Terneros in Monte, 85 head.
      09:35 Ana, move 3: take Vaquillonas, 60 head, Cerro [Piedra] Costa [Paso] Bañado. About 60 min. Don't start after 18:59.
      09:55 Say again: a report is MOVE HERD PASTURE HEAD.
      09:55 Beto, move 2: copied, Novillos in Tajamar, 118 head, 2 short of 120.
      09:55 Beto, move 4: take Vacas, 200 head, Sur [Vieja] Callejón [Blanca] Norte. About 60 min. Don't start after 18:59.
      10:35 Beto, move 4: copied, Vacas in Norte, 200 head.
      10:35 Beto, move 5: take Novillos, 118 head, Tajamar [Molino] Callejón [Vieja] Sur. About 55 min. Don't start after 19:04.
      10:35 Ana, move 3: copied, Vaquillonas in Bañado, 60 head.
      10:35 Beto, move 4: already copied, Vacas in Norte, 200 head.
      11:25 Beto, move 5: copied, Novillos in Sur, 118 head.

      Herd         Head  Where
      Novillos      118  Sur, its destination
      Vacas         200  Norte, its destination
      Terneros       85  Monte, its destination
      Vaquillonas    60  Bañado, its destination

      Move 2, Novillos from Norte to Tajamar with Beto: 118 head, 2 short of 120.

      """
  })
}

test "the report comes at dark, though a rider is still silent" with scenarios {
  with_estancia(() => {
    process = start_command("run map")
    radio_after(process, 1m, "1 Terneros Mon")
    radio_after(process, 5m, "te 85\n3 Vaquillonas Bañado 60\n")
    wait(10h + 53m)
    expect process.exit_code() is none
    expect process.wait_for_exit(1m) == 1
    expect process.stdout().ends_with("""
      Herd         Head  Where
      Novillos      120  UNCONFIRMED: move 2 with Beto, due 09:55, on Norte [Blanca] Callejón [Molino] Tajamar
      Vacas         200  Sur, NOT in Norte
      Terneros       85  Monte, its destination
      Vaquillonas    60  Bañado, its destination

      No confirmed count differs.

      """)
  })
}

test "the report comes early if the radio closes" with scenarios {
  with_estancia(() => {
    result = run_command("run map", input: "")
    expect result.exit_code == 1 and result.stdout.starts_with(first_orders + "\nHerd ")
    expect result.stdout.count("UNCONFIRMED") == 2
  })
}
