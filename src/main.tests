// These tests run the real main on a simulated machine, whose clock starts just after 09:00.
import server/scenarios { CommandResult, run_command, write_file }
import ./farms { estancia_map }

fn with_estancia(scene: fn()) {
  scenarios.run(main, autostart: false, files: [("map", estancia_map)], scene)
}

test "plan lists the herds" with scenarios {
  with_estancia(() => {
    expect run_command("plan map").stdout.contains("Vacas: Sur to Norte\n")
  })
}

test "a map that's missing or wrong is refused" with scenarios {
  with_estancia(() => {
    expect run_command("plan x")
      == CommandResult { exit_code: 2, stderr: "herds: \"x\": no such file or folder\n" }
    write_file("map", "dark 20:00\nrider")
    expect run_command("plan map")
      == CommandResult { exit_code: 2, stderr: "herds: line 2 of the map: expected: rider NAME\n" }
  })
}
