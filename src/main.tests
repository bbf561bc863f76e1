// These tests run the real main on a simulated machine, whose clock starts just after 09:00.
import server/scenarios { CommandResult, run_command, write_file }
import ./farms { estancia_map }

fn with_estancia(scene: fn()) {
  scenarios.run(main, autostart: false, files: [("map", estancia_map)], scene)
}

test "plan shows the day's moves" with scenarios {
  with_estancia(() => {
    expect run_command("plan map --start 07:00") == CommandResult {
      stdout: """
        Start  End    Herd         Route
        07:00  07:35  Terneros     Bañado [Cimbra] Monte
        07:00  07:55  Novillos     Norte [Blanca] Callejón [Molino] Tajamar
        07:35  08:35  Vaquillonas  Cerro [Piedra] Costa [Paso] Bañado
        07:55  08:55  Vacas        Sur [Vieja] Callejón [Blanca] Norte
        08:55  09:50  Novillos     Tajamar [Molino] Callejón [Vieja] Sur

        """,
    }
  })
}

test "plan says which herds won't get home, and why" with scenarios {
  with_estancia(() => {
    write_file("map", estancia_map.utf8_lossy().replace("Monte   water", "Monte dry"))
    expect run_command("plan map --start 19:30") == CommandResult {
      exit_code: 1,
      stdout: """
        No moves.
        Novillos ends the day in Norte: no way to Sur was found before dark.
        Vacas ends the day in Sur: no way to Norte was found before dark.
        Terneros ends the day in Bañado: Monte has no water.
        Vaquillonas ends the day in Cerro: no way to Bañado was found before dark.

        """,
    }
  })
}

test "plan starts now, by the local clock" with scenarios {
  scenarios.run(
    main,
    autostart: false,
    settings: ["TZ=UYT3"],
    files: [("map", estancia_map)],
    () => {
      expect run_command("plan map").stdout
        .contains("06:00  06:35  Terneros     Bañado [Cimbra] Monte")
    },
  )
}

test "a map that's missing or wrong is refused" with scenarios {
  with_estancia(() => {
    expect run_command("plan x")
      == CommandResult { exit_code: 2, stderr: "herds: \"x\": no such file or folder\n" }
    write_file("map", "dark 20:00\nrider")
    expect run_command("plan map")
      == CommandResult { exit_code: 2, stderr: "herds: line 2 of the map: expected: rider NAME\n" }
  })
}
