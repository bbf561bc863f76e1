// Reports from on the way, and the counts that aren't confirmed.
import server/scenarios { power_loss, run_command, start_command, wait }
import ../farms { estancia_map }
import ../main { with_farm }
import ./scenes {
  calle_day, calle_map, calle_report, costa_day, costa_map, day_with_a_stray_count, noted,
  radio_after, refused, swap_day, swap_map, unsettled, until_not, vacas_heard_in,
}

test "a report may end with stopped, and with no other single word" with scenarios {
  with_farm(calle_map, calle_day(), () => {
    expect run_command("confirm day 2 Vacas Sur 200 going")
      == refused("a report is MOVE HERD PASTURE HEAD [stopped] [not PASTURE]")
    expect run_command("confirm day 2 Vacas Norte 200 stopped") == unsettled(
      "Beto, move 2: copied, Vacas in Norte, 200 head.\n\n"
        + calle_report("200  Norte, its destination")
    )
  })
}

test "a rider who answers a call and rides on keeps the lane" with scenarios {
  with_farm(calle_map, () => {
    process = start_command("run map day")
    radio_after(process, 20m, "1 Terneros Monte 85\n")
    wait(40m)
    expect process.stdout().contains("10:00 Beto, move 2: where is Vacas, and how many head?")

    radio_after(process, 1m, "2 Vacas {each("Sur", "Bajo")} 200\n")
    wait(10m)
    expect not process.stdout().contains("move 3")
    expect process.stdout().contains("10:10 Beto, move 2: where is Vacas, and how many head?")

    radio_after(process, 1m, "2 Vacas Norte 200\n")
    expect process.stdout().contains("10:12 Ana, move 3: take Toros")
  })
}

test "news is kept and listed, until the report that ends the move replaces it" with scenarios {
  with_farm(calle_map, calle_day(), () => {
    expect run_command("confirm day 2 Vacas Sur 200")
      == unsettled(noted("Vacas in Sur, 200 head") + calle_report(vacas_heard_in("Sur")))

    on_the_way = calle_report(
      vacas_heard_in("Bajo"),
      counts: "Move 2, Vacas from Sur to Norte with Beto: on the way in Bajo, 198 head, 2 short of 200.",
    )
    expect run_command("confirm day 2 Vacas Bajo 198")
      == unsettled(noted("Vacas in Bajo, 198 head, 2 short of 200") + on_the_way)
    power_loss()
    expect run_command("report day") == unsettled(on_the_way)

    stopped = calle_report(
      "199  Bajo, NOT in Norte",
      counts: "Move 2, Vacas from Sur to Bajo with Beto: 199 head, 1 short of 200.",
    )
    expect run_command("confirm day 2 vacas bajo 199 STOPPED")
      == unsettled("Beto, move 2: copied, Vacas in Bajo, 199 head, 1 short of 200.\n\n" + stopped)
    expect run_command("report day") == unsettled(stopped)
  })
}

test "after a restart, news still holds the lane, and stopped frees it" with scenarios {
  with_farm(calle_map, () => {
    _ = run_command("run map day", input: "1 Terneros Monte 85\n2 Vacas Bajo 198\n")
    power_loss()
    waiting = run_command("run map day", input: "").stdout
    expect waiting.starts_with("09:00 Beto, move 2: where is Vacas")
    expect not waiting.contains("move 3")
    expect waiting.ends_with("on the way in Bajo, 198 head, 2 short of 200.\n")
    expect run_command("run map day", input: "2 Vacas Bajo 198 stopped\n").stdout
      .contains("take Toros")
  })
}

// What's printed for a day with both those moves.
fn costa_report(vacas_heard: Str, toros: Str, counts: Str = "No confirmed count differs.") -> Text {
  """
    Herd   Head  Where
    Vacas   200  UNCONFIRMED: move 1 with Ana, due 08:15, last heard in {vacas_heard}, on Sur [Paso] Costa [Puente] Bajo [Cimbra] Norte
    Toros    20  {toros}

    {counts}

    """
}

fn toros_seen_in(lane: Str) -> Text {
  "Move 2, Toros from Cerro to Isla with Beto: last reported in {lane}, which doesn't fit.\n"
}

test "confirm takes a lane on the route as news, and doubts any other" with scenarios {
  with_farm(costa_map, costa_day("1 Vacas Sur 200"), () => {
    out = "UNCONFIRMED: move 2 with Beto, due 07:40, on Cerro [Piedra] Calle [Molino] Isla"
    expect run_command("confirm day 1 vacas COSTA") == unsettled(
      "Ana, move 1: noted, Vacas in Costa. The route is still yours.\n\n"
        + costa_report("Costa", out)
    )
    expect run_command("confirm day 1 Vacas Costa 200 stopped")
      == refused("from a lane it's MOVE HERD LANE [not PLACE]")
    expect run_command("confirm day 2 Toros Costa") == unsettled(
      "Beto, move 2: Toros in Costa doesn't fit this move.{until_not("Costa")}\n"
        + "Ana, move 1: hold Vacas. Toros was reported in Costa, on your route.\n\n"
        + costa_report("Costa", "IN DOUBT: {out}")
        + toros_seen_in("Costa")
    )
    expect run_command("confirm day 2 Toros Calle NOT costa") == unsettled(
      "Beto, move 2: noted, Toros in Calle. The route is still yours.\n"
        + "Ana, move 1: your route is clear again.\n\n"
        + costa_report("Costa", out.replace("07:40, ", "07:40, last heard in Calle, "))
    )

    home = "Isla, its destination"
    expect run_command("confirm day 2 Toros Isla 20") == unsettled(
      "Beto, move 2: copied, Toros in Isla, 20 head.\n\n" + costa_report("Costa", home)
    )
    expect run_command("confirm day 2 Toros Calle") == unsettled(
      "Beto, move 2: Toros in Calle doesn't fit this move.{until_not("Calle")}\n\n"
        + costa_report("Costa", "IN DOUBT: {home}")
        + toros_seen_in("Calle")
    )
    expect run_command("confirm day 2 Toros Isla 20 not Calle") == unsettled(
      "Beto, move 2: already copied, Toros in Isla, 20 head.\n\n" + costa_report("Costa", home)
    )

    count = "198 head, 2 short of 200."
    expect run_command("confirm day 1 Vacas Bajo 198") == unsettled(
      "Ana, move 1: noted, Vacas in Bajo, {count} The route is still yours. "
        + "If the herd stays there, report again and add \"stopped\".\n\n"
        + costa_report(
          "Bajo",
          home,
          "Move 1, Vacas from Sur to Norte with Ana: on the way in Bajo, {count}",
        )
    )
  })
}

test "news from a lane, and a stray in one, survive a power cut" with scenarios {
  with_farm(estancia_map, () => {
    first = start_command("run map day")
    radio_after(
      first,
      5m,
      "2 Novillos Norte 118\n2 Novillos Callejón\n1 Terneros Monte 85\n1 Terneros Callejón\n",
    )
    power_loss()
    again = run_command("run map day", input: "1 Terneros Monte 85\n").stdout
    expect again.starts_with(
      "09:05 Beto, move 2: hold Novillos. Terneros was reported in Callejón,"
    )
    expect again.contains("due 09:55, last heard in Callejón, on Norte")
    expect again.contains("on the way in Norte, 118 head, 2 short of 120.")

    // The stray's report was waiting when the pasture for Vaquillonas came free.
    expect not first.stdout().contains("move 3") and not again.contains("take ")
    expect run_command("run map day", input: "1 Terneros Monte 85 not Callejón\n").stdout
      .contains("take Vaquillonas")
  })
}

test "a short count from off the route outlasts reports from a lane, and its doubt" with scenarios {
  with_farm(estancia_map, day_with_a_stray_count(), () => {
    expect run_command("confirm day 2 Novillos Costa") == unsettled("""
      Beto, move 2: Novillos in Costa doesn't fit this move. No new move starts until you report it again with "not Costa".

      Herd         Head  Where
      Novillos      120  IN DOUBT: UNCONFIRMED: move 2 with Beto, due 07:55, on Norte [Blanca] Callejón [Molino] Tajamar
      Vacas         200  Sur, NOT in Norte
      Terneros       85  UNCONFIRMED: move 1 with Ana, due 07:35, on Bañado [Cimbra] Monte
      Vaquillonas    60  Cerro (no water), NOT in Bañado

      Move 2, Novillos from Norte to Tajamar with Beto: counted in Cerro, 100 head, 20 short of 120.
      Move 2, Novillos from Norte to Tajamar with Beto: last reported in Costa, which doesn't fit.

      """)
    expect run_command("confirm day 2 Novillos Callejón not Costa") == unsettled("""
      Beto, move 2: noted, Novillos in Callejón. The route is still yours.

      Herd         Head  Where
      Novillos      120  UNCONFIRMED: move 2 with Beto, due 07:55, last heard in Callejón, on Norte [Blanca] Callejón [Molino] Tajamar
      Vacas         200  Sur, NOT in Norte
      Terneros       85  UNCONFIRMED: move 1 with Ana, due 07:35, on Bañado [Cimbra] Monte
      Vaquillonas    60  Cerro (no water), NOT in Bañado

      Move 2, Novillos from Norte to Tajamar with Beto: counted in Cerro, 100 head, 20 short of 120.

      """)
  })
}

test "a count that didn't fit comes after its move's other count, until a later one replaces it"
    with scenarios {
  later = "1 Terneros Monte 84\n1 Terneros Bañado 87\n2 Novillos Norte 120 not Cerro"
  with_farm(estancia_map, day_with_a_stray_count(later), () => {
    expect run_command("report day") == unsettled("""
      Herd         Head  Where
      Novillos      120  UNCONFIRMED: move 2 with Beto, due 07:55, last heard in Norte, on Norte [Blanca] Callejón [Molino] Tajamar
      Vacas         200  Sur, NOT in Norte
      Terneros       84  IN DOUBT: Monte, its destination
      Vaquillonas    60  Cerro (no water), NOT in Bañado

      Move 1, Terneros from Bañado to Monte with Ana: 84 head, 1 short of 85.
      Move 1, Terneros from Bañado to Monte with Ana: counted in Bañado, 87 head, 2 over 85.
      Move 1, Terneros from Bañado to Monte with Ana: last reported in Bañado with 87 head, which doesn't fit.

      """)
  })
}

test "a matching count that doesn't fit replaces a short one that didn't" with scenarios {
  with_farm(swap_map, swap_day("2 Vacas Cerro 190"), () => {
    expect run_command("confirm day 2 Vacas Cerro 200") == unsettled("""
      Ana, move 2: Vacas in Cerro doesn't fit this move. No new move starts until you report it again with "not Cerro".

      Herd      Head  Where
      Novillos   120  Sur, its destination
      Vacas      200  IN DOUBT: Norte, its destination

      No confirmed count differs.
      Move 2, Vacas from Sur to Norte with Ana: last reported in Cerro with 200 head, which doesn't fit.

      """)
  })
}
