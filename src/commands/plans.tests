// What `plan` shows, and that a run follows it.
import server/scenarios { CommandResult, run_command, start_command, wait, write_file }
import ../farms { estancia_map }
import ../main { with_farm }
import ./scenes { radio_after, refused, swap_map, unsettled }

test "plan shows the day's moves" with scenarios {
  with_farm(estancia_map, () => {
    expect run_command("plan map --start 07:00") == CommandResult {
      stdout: """
        Start  End    Herd         Route
        07:00  07:35  Terneros     Bañado [Cimbra] Monte
        07:00  07:55  Novillos     Norte [Blanca] Callejón [Molino] Tajamar
        07:35  08:35  Vaquillonas  Cerro [Piedra] Costa [Paso] Bañado
        07:55  08:55  Vacas        Sur [Vieja] Callejón [Blanca] Norte
        08:55  09:50  Novillos     Tajamar [Molino] Callejón [Vieja] Sur

        """,
    }
  })
}

test "plan says which herds won't get home, and why" with scenarios {
  with_farm(estancia_map, () => {
    write_file("map", estancia_map.replace("Monte   water", "Monte dry"))
    expect run_command("plan map --start 19:30") == CommandResult {
      exit_code: 1,
      stdout: """
        No moves.
        Novillos ends the day in Norte: no way to Sur was found before dark.
        Vacas ends the day in Sur: no way to Norte was found before dark.
        Terneros ends the day in Bañado: Monte has no water.
        Vaquillonas ends the day in Cerro: no way to Bañado was found before dark.

        """,
    }
  })
}

test "plan starts now, by the local clock" with scenarios {
  with_farm(estancia_map, settings: ["TZ=UYT3"], () => {
    expect run_command("plan map").stdout
      .contains("06:00  06:35  Terneros     Bañado [Cimbra] Monte")
  })
}

test "a map that's missing or wrong is refused" with scenarios {
  with_farm(estancia_map, () => {
    expect run_command("plan x")
      == CommandResult { exit_code: 2, stderr: "herds: \"x\": no such file or folder\n" }
    write_file("map", "dark 20:00\nrider")
    expect run_command("plan map")
      == CommandResult { exit_code: 2, stderr: "herds: line 2 of the map: expected: rider NAME\n" }
  })
}

test "a map that sends two herds to one pasture is refused" with scenarios {
  with_farm(swap_map + "herd Toros 20 Cerro Sur\n", () => {
    expect run_command("plan map --start 07:00")
      == refused("line 13 of the map: Novillos is already going to Sur")
  })
}

test "a move is planned only if it ends at least a minute before dark" with scenarios {
  map = """
    dark 20:00
    rider Ana
    pasture Norte water 10
    pasture Sur water 15
    gate Blanca Norte Sur
    herd Vacas 200 Norte Sur
    """
  with_farm(map, () => {
    expect run_command("plan map --start 19:34") == CommandResult {
      stdout: "Start  End    Herd   Route\n19:34  19:59  Vacas  Norte [Blanca] Sur\n",
    }

    expect run_command("plan map --start 19:35")
      == unsettled("No moves.\nVacas ends the day in Norte: no way to Sur was found before dark.\n")
  })
}

test "a herd is given up if its destination lets three others get home" with scenarios {
  map = """
    dark 20:00
    rider Ana
    lane Calle 20
    pasture Norte water 10
    pasture Sur water 10
    pasture Monte water 10
    pasture Bajo water 10
    pasture Cerro water 60
    gate Blanca Norte Calle
    gate Vieja Sur Calle
    gate Cimbra Monte Calle
    gate Paso Bajo Calle
    gate Piedra Cerro Calle
    gate Molino Norte Bajo
    gate Nueva Bajo Sur
    herd Vacas 200 Norte Sur
    herd Toros 20 Sur Monte
    herd Terneros 85 Monte Norte
    herd Novillos 120 Cerro Bajo
    """
  with_farm(map, () => {
    expect run_command("plan map --start 17:55") == unsettled("""
      Start  End    Herd      Route
      17:55  18:15  Vacas     Norte [Molino] Bajo
      18:15  18:55  Terneros  Monte [Cimbra] Calle [Blanca] Norte
      18:55  19:35  Toros     Sur [Vieja] Calle [Cimbra] Monte
      19:35  19:55  Vacas     Bajo [Nueva] Sur
      Novillos ends the day in Cerro: no way to Bajo was found before dark.

      """)
  })
}

// From 18:00, Toros can't reach Lejos by dark.
const dry_map = """
  dark 20:00
  rider Ana
  pasture Cerro dry 10
  pasture Tajamar water 10
  pasture Lejos water 10
  lane Calle 20
  lane Larga 120
  gate Piedra Cerro Calle
  gate Molino Calle Tajamar
  gate Cruce Calle Larga
  gate Fondo Larga Lejos
  herd Toros 20 Cerro Lejos

  """

test "a herd in a dry pasture that can't get home is taken to water that no other needs"
    with scenarios {
  with_farm(dry_map, () => {
    expect run_command("plan map --start 18:00") == unsettled("""
      Start  End    Herd   Route
      18:00  18:40  Toros  Cerro [Piedra] Calle [Molino] Tajamar
      Toros ends the day in Tajamar: no way to Lejos was found before dark.

      """)

    vacas = "pasture Sur water 10\ngate Vieja Sur Calle\nherd Vacas 200 Sur Tajamar\n"
    write_file("map", dry_map + vacas)
    expect run_command("plan map --start 18:00") == unsettled("""
      Start  End    Herd   Route
      18:00  18:40  Vacas  Sur [Vieja] Calle [Molino] Tajamar
      18:40  19:20  Toros  Cerro [Piedra] Calle [Vieja] Sur
      Toros ends the day in Sur: no way to Lejos was found before dark.

      """)
  })
}

// No gate joins the pastures on Calle to those around Tajamar.
const halves_map = """
  dark 20:00
  rider Ana
  rider Beto
  lane Calle 120
  pasture Norte water 15
  pasture Sur water 15
  pasture Este water 20
  pasture Oeste water 15
  gate a Norte Calle
  gate b Sur Calle
  gate c Este Calle
  gate d Oeste Calle
  pasture Cerro water 10
  pasture Tajamar water 10
  pasture Monte water 10
  pasture Bajo water 10
  gate e Cerro Tajamar
  gate f Tajamar Monte
  gate g Tajamar Bajo
  herd Novillos 100 Norte Sur
  herd Vacas 100 Este Oeste
  herd Toros 30 Cerro Monte

  """

test "a rider works one half of the farm while a herd waits for a lane in the other"
    with scenarios {
  with_farm(halves_map + "herd Terneros 30 Tajamar Tajamar\n", () => {
    expect run_command("plan map --start 07:00") == CommandResult {
      stdout: """
        Start  End    Herd      Route
        07:00  09:30  Novillos  Norte [a] Calle [b] Sur
        07:00  07:20  Terneros  Tajamar [g] Bajo
        07:20  07:50  Toros     Cerro [e] Tajamar [f] Monte
        07:50  08:10  Terneros  Bajo [g] Tajamar
        09:30  12:05  Vacas     Este [c] Calle [d] Oeste

        """,
    }

    process = start_command("run map day")
    radio_after(process, 20m, "2 Terneros Bajo 30\n")
    radio_after(process, 30m, "3 Toros Monte 30\n")
    for order in [
      "09:00 Beto, move 2: take Terneros",
      "09:20 Beto, move 3: take Toros",
      "09:50 Beto, move 4: take Terneros",
    ] {
      expect process.stdout().contains(order)
    }
  })
}

test "a dry herd doesn't wait for water while a rider is free" with scenarios {
  map = halves_map.replace("Cerro water", "Cerro dry").replace("Monte water", "Monte dry")
  with_farm(map, () => {
    expect run_command("plan map --start 07:00") == unsettled("""
      Start  End    Herd      Route
      07:00  09:30  Novillos  Norte [a] Calle [b] Sur
      07:00  07:20  Toros     Cerro [e] Tajamar
      09:30  12:05  Vacas     Este [c] Calle [d] Oeste
      Toros ends the day in Tajamar: Monte has no water.

      """)
    expect run_command("run map day", input: "").stdout.contains("09:00 Beto, move 2: take Toros")
  })
}

// The swap has no minute to spare, and needs D as soon as Novillos have left Calle.
const tight_map = """
  dark 07:37
  rider Ana
  rider Beto
  lane Calle 4
  pasture A water 1
  pasture B water 2
  pasture C water 2
  pasture D water 4
  pasture E water 3
  gate a A Calle
  gate d D Calle
  gate b B A
  gate c C A
  gate e E Calle
  herd Vacas 100 B A
  herd Toros 100 A B
  herd Novillos 100 D E
  """

test "a report late in the minute that it's due is on time" with scenarios {
  with_farm(tight_map, settings: ["TZ=UYT2"], () => {
    expect run_command("plan map --start 07:00") == CommandResult {
      stdout: """
        Start  End    Herd      Route
        07:00  07:11  Novillos  D [d] Calle [e] E
        07:00  07:03  Toros     A [c] C
        07:11  07:22  Vacas     B [b] A [a] Calle [d] D
        07:22  07:27  Toros     C [c] A [b] B
        07:27  07:36  Vacas     D [d] Calle [a] A

        """,
    }

    wait(15s)
    process = start_command("run map day")
    radio_after(process, 3m, "2 Toros C 100\n")
    wait(7m + 58s)
    expect not process.stdout().contains("move 3")
    radio_after(process, 1s, "1 Novillos E 100\n")
    radio_after(process, 11m, "3 Vacas D 100\n")
    radio_after(process, 5m, "4 Toros B 100\n")
    radio_after(process, 9m, "5 Vacas A 100\n")
    expect process.exit_code() == 0
  })
}
