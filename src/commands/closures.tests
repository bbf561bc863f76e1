// Gates and lanes that are closed, by the map or on the radio.
import server/scenarios { power_loss, run_command, start_command, wait }
import ../farms { estancia_map }
import ../journal { saved_after }
import ../main { with_farm }
import ./scenes { costa_day, costa_map, radio_after, refused, unsettled }

test "plan goes around what the map closes, and ends with how to open it" with scenarios {
  with_farm(costa_map + "closed lane Calle\nclosed gate Paso\n", () => {
    expect run_command("plan map --start 07:00") == unsettled("""
      Start  End    Herd   Route
      07:00  08:15  Vacas  Sur [Nueva] Costa [Puente] Bajo [Cimbra] Norte
      Toros ends the day in Cerro: no way to Isla was found before dark.
      Lane Calle is closed. To open it, say "open lane Calle 1".
      Gate Paso is closed. To open it, say "open gate Paso 2".

      """)
  })
}

test "a closure is in the day's report, and alone is nothing to look into" with scenarios {
  with_farm(costa_map + "closed gate Paso\n", () => {
    expect run_command("plan map").exit_code == 0
    result = run_command("run map day", input: "1 Vacas Norte 200\n2 Toros Isla 20\n")
    expect result.exit_code == 0
    expect result.stdout.ends_with(
      "differs.\nGate Paso is closed. To open it, say \"open gate Paso 1\".\n"
    )
  })
}

test "closures, their numbers and a move's gates survive a power cut" with scenarios {
  with_farm(costa_map + "closed lane Calle\nclosed gate Paso\n", () => {
    _ = run_command("run map day", input: "")
    _ = run_command("run map day", input: "open gate Paso 2\nclose gate Molino\n")
    _ = run_command("confirm day close gate Paso")
    power_loss()
    expect run_command("confirm day open gate Paso 2").stdout.starts_with("Gate Paso is closed.")
    expect run_command("confirm day open lane Calle 1").stdout.starts_with("Lane Calle is open.")
    expect not run_command("run map day", input: "").stdout.contains("take Toros")
    expect run_command("report day") == unsettled("""
      Herd   Head  Where
      Vacas   200  UNCONFIRMED: move 1 with Ana, due 10:15, on Sur [Nueva] Costa [Puente] Bajo [Cimbra] Norte
      Toros    20  Cerro, NOT in Isla

      No confirmed count differs.
      Gate Molino is closed. To open it, say "open gate Molino 3".
      Gate Paso is closed. To open it, say "open gate Paso 4".

      """)
  })
}

test "a gate that's closed the evening before is still closed when the day begins" with scenarios {
  with_farm(costa_map, () => {
    wait(12h)
    _ = run_command("run map day", input: "close gate Blanca\n")
    wait(12h)
    morning = run_command("run map day", input: "")
    expect morning.stderr == "herds: going on with the day of 2027-03-02\n"
    expect morning.stdout.contains("take Vacas, 200 head, Sur [Paso]")
    wait(24h)
    expect run_command("run map day", input: "").stderr == morning.stderr
  })
}

const go_back = ` If you aren't past it, go back to a pasture and report "stopped".`

test "confirm warns a rider of a closed gate, and a repeated open doesn't open it again"
    with scenarios {
  saved = saved_after(costa_map, "07:00 Ana takes Vacas: Sur Calle Norte")
  with_farm(costa_map, saved, () => {
    herds = """
      Herd   Head  Where
      Vacas   200  UNCONFIRMED: move 1 with Ana, due 07:40, on Sur [Vieja] Calle [Blanca] Norte
      Toros    20  Cerro, NOT in Isla

      No confirmed count differs.

      """
    warning = "Ana, move 1: gate Blanca is closed, on your route.{go_back}\n\n"
    first = "Gate Blanca is closed. To open it, say \"open gate Blanca 1\".\n"
    second = "Gate Blanca is closed. To open it, say \"open gate Blanca 2\".\n"
    expect run_command("confirm day close gate blanca")
      == unsettled(first + warning + herds + first)
    expect run_command("confirm day OPEN Gate Blanca 1")
      == unsettled("Gate Blanca is open.\nAna, move 1: your route is clear again.\n\n" + herds)
    for line in ["close gate Blanca", "open gate Blanca 1"] {
      expect run_command("confirm day {line}") == unsettled(second + warning + herds + second)
    }

    expect run_command("confirm day close lane Bajo") == refused("there's no such lane")
  })
}

test "confirm sends a held rider back from a closed gate only when the hold ends" with scenarios {
  with_farm(costa_map, costa_day("2 Toros Bajo 20"), () => {
    expect run_command("confirm day close gate Paso") == unsettled("""
      Gate Paso is closed. To open it, say "open gate Paso 1".
      Ana, move 1: gate Paso is closed, on your route.

      Herd   Head  Where
      Vacas   200  UNCONFIRMED: move 1 with Ana, due 08:15, on Sur [Paso] Costa [Puente] Bajo [Cimbra] Norte
      Toros    20  IN DOUBT: UNCONFIRMED: move 2 with Beto, due 07:40, on Cerro [Piedra] Calle [Molino] Isla

      No confirmed count differs.
      Move 2, Toros from Cerro to Isla with Beto: last reported in Bajo with 20 head, which doesn't fit.
      Gate Paso is closed. To open it, say "open gate Paso 1".

      """)
    expect run_command("confirm day 2 Toros Isla 20 not Bajo") == unsettled("""
      Beto, move 2: copied, Toros in Isla, 20 head.
      Ana, move 1: gate Paso is closed, on your route.{go_back}

      Herd   Head  Where
      Vacas   200  UNCONFIRMED: move 1 with Ana, due 08:15, on Sur [Paso] Costa [Puente] Bajo [Cimbra] Norte
      Toros    20  Isla, its destination

      No confirmed count differs.
      Gate Paso is closed. To open it, say "open gate Paso 1".

      """)
  })
}

test "a rider who says close and then stopped is warned, even after a restart, and sent another way"
    with scenarios {
  with_farm(costa_map, () => {
    warning = "Ana, move 1: gate Blanca is closed, on your route.{go_back}\n"
    first = start_command("run map day")
    radio_after(first, 5m, "close gate Blanca\n")
    wait(12m)
    expect first.stdout().ends_with("09:05 {warning}09:15 {warning}")
    power_loss()
    again = run_command("run map day", input: "1 Vacas Sur 200 stopped\n").stdout
    expect again.starts_with("09:17 {warning}")
    expect again.contains("take Vacas, 200 head, Sur [Paso] Costa [Puente] Bajo [Cimbra] Norte.")
  })
}

test "a close that's waiting behind other lines keeps every order from going that way"
    with scenarios {
  with_farm(estancia_map, () => {
    _ = run_command("run map day", input: "")
    wait(1h)
    ahead = each("", "close gate Paso\nopen gate Paso 1\n")
    backlog = "{ahead}what?\n1 Terneros Monte 85\n2 Novillos Norte 120\nclose gate Paso\nclose gate Molino\n"
    said = run_command("run map day", input: backlog).stdout
    expect said.contains("move 1: copied") and not said.contains("take ")
  })
}

test "a close that's waiting counts for the day's first orders, and after the open that's ahead of it"
    with scenarios {
  with_farm(costa_map + "closed gate Blanca\n", () => {
    backlog = "open gate Blanca 1\nwhat?\nclose gate Blanca\n"
    said = run_command("run map day", input: backlog).stdout
    expect said.contains("take Vacas, 200 head, Sur [Paso]") and not said.contains("[Blanca]")
  })
}

test "the run waits for an opening, until dark or until its input closes" with scenarios {
  with_farm(costa_map + "closed lane Calle\nclosed lane Costa\n", () => {
    expect run_command("run map day", input: "").exit_code == 1
    process = start_command("run map day")
    radio_after(process, 2h, "open lane Costa 2\n")
    expect process.stdout().starts_with("11:00 Lane Costa is open.\n11:00 Ana, move 1: take Vacas")
    radio_after(process, 1h, "1 Vacas Norte 200\n")
    wait(7h + 59m)
    expect process.exit_code() is none
    expect process.wait_for_exit(1m) == 1
  })
}

test "the run doesn't wait for an opening once every herd is home" with scenarios {
  with_farm(costa_map + "closed lane Costa\n", () => {
    process = start_command("run map day")
    radio_after(process, 1h, "1 Vacas Norte 200\n2 Toros Isla 20\n")
    expect process.exit_code() == 0
  })
}

test "a day whose closures have let no move start can be reported on, and opened by confirm"
    with scenarios {
  with_farm(costa_map + "closed lane Calle\nclosed lane Costa\n", () => {
    expect run_command("run map day", input: "").stdout == "\n" + run_command("report day").stdout
    expect run_command("confirm day open lane Calle 1").stdout.starts_with("Lane Calle is open.\n")
    expect run_command("run map day", input: "").stdout.contains("take Vacas")
  })
}
