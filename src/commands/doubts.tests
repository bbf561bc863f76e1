// Reports that don't fit, the moves that they hold, and how they're cleared up.
import server/scenarios { power_loss, run_command, start_command, wait }
import ../farms { estancia_map }
import ../main { with_farm }
import ./scenes {
  calle_day, calle_map, calle_report, first_orders, noted, radio_after, unsettled, until_not,
  vacas_heard_in, vacas_unconfirmed,
}

const vacas_seen_in_cerro = "last reported in Cerro with 200 head, which doesn't fit."

test "confirm takes a report on the way as news, which clears up a doubt only with not"
    with scenarios {
  with_farm(calle_map, calle_day("2 Vacas Cerro 200"), () => {
    expect run_command("report day").stdout.contains("IN DOUBT")
    expect run_command("confirm day 2 Vacas Bajo 200") == unsettled(
      noted("Vacas in Bajo, 200 head", until_not("Cerro"))
        + calle_report(vacas_heard_in("Bajo").replace("UNCONFIRMED", "IN DOUBT: UNCONFIRMED"))
        + "Move 2, Vacas from Sur to Norte with Beto: {vacas_seen_in_cerro}\n"
    )
    expect run_command("confirm day 2 Vacas Bajo 200 not Cerro")
      == unsettled(noted("Vacas in Bajo, 200 head") + calle_report(vacas_heard_in("Bajo")))
  })
}

test "a move can end in doubt, and not has to name the latest pasture that didn't fit"
    with scenarios {
  with_farm(calle_map, calle_day("2 Vacas Isla 200\n2 Vacas Cerro 200"), () => {
    count = "199 head, 1 short of 200."
    title = "Move 2, Vacas from Sur to Bajo with Beto"
    expect run_command("confirm day 2 Vacas Bajo 199 stopped not Isla") == unsettled(
      "Beto, move 2: copied, Vacas in Bajo, {count}{until_not("Cerro")}\n\n"
        + calle_report("199  IN DOUBT: Bajo, NOT in Norte", counts: "{title}: {count}")
        + "{title}: {vacas_seen_in_cerro}\n"
    )

    cleared = calle_report("199  Bajo, NOT in Norte", counts: "{title}: {count}")
    expect run_command("confirm day 2 Vacas Bajo 199 stopped not Cerro")
      == unsettled("Beto, move 2: already copied, Vacas in Bajo, {count}\n\n" + cleared)
    expect run_command("report day") == unsettled(cleared)
  })
}

// Terneros have move 1, and Vaquillonas wait for the pasture that they leave.
test "a report that's already waiting holds the next order" with scenarios {
  with_farm(estancia_map, () => {
    _ = run_command("run map day", input: "")
    backlog = "1 Terneros Monte 85\n1 Terneros Bañado 85\n"
    expect not run_command("run map day", input: backlog).stdout.contains("take ")
  })
}

test "the radio's repeat of an old report sends no herd in with a stray" with scenarios {
  with_farm(estancia_map, () => {
    is_restarted = each(true, false)
    if is_restarted { _ = run_command("run map day", input: "") }
    reports = "1 Terneros Monte 85\n1 Terneros Bañado 85\n1 Terneros Monte 85\n"
    expect not run_command("run map day", input: reports).stdout.contains("take Vaquillonas")
    power_loss()
    expect not run_command("run map day", input: "1 Terneros Monte 85\n").stdout.contains("take ")
    expect run_command("run map day", input: "1 Terneros Monte 85 not Bañado\n").stdout
      .contains("take Vaquillonas")
  })
}

const hold_novillos =
  "Beto, move 2: hold Novillos. Terneros was reported in Tajamar, on your route."

test "a rider is told of a stray on the route" with scenarios {
  with_farm(estancia_map, () => {
    process = start_command("run map day")
    radio_after(process, 5m, "1 Terneros Tajamar 85\n")
    expect process.stdout()
      == first_orders
        + "09:05 Ana, move 1: Terneros in Tajamar doesn't fit this move.{until_not("Tajamar")}\n"
        + "09:05 {hold_novillos}\n"
  })
}

test "a warning is repeated every ten minutes, and at once after a restart" with scenarios {
  with_farm(estancia_map, () => {
    first = start_command("run map day")
    radio_after(first, 5m, "1 Terneros Tajamar 85\n")
    wait(12m)
    expect first.stdout().count("hold") == 2 and first.stdout().contains("09:15 {hold_novillos}")
    power_loss()
    again = run_command("run map day", input: "1 Terneros Monte 85 not Tajamar\n").stdout
    expect again.starts_with("09:17 {hold_novillos}\n")
    expect again.contains("85 head.\n09:17 Beto, move 2: your route is clear again.\n")
  })
}

test "confirm warns a rider too, and says when the route is clear" with scenarios {
  with_farm(calle_map, calle_day(), () => {
    title = "Move 1, Terneros from Isla to Monte with Ana"
    in_doubt = calle_report(vacas_unconfirmed).replace("85  Monte", "85  IN DOUBT: Monte")
      + "{title}: last reported in Bajo with 85 head, which doesn't fit.\n"
    expect run_command("confirm day 1 Terneros Bajo 85") == unsettled(
      "Ana, move 1: Terneros in Bajo doesn't fit this move.{until_not("Bajo")}\n"
        + "Beto, move 2: hold Vacas. Terneros was reported in Bajo, on your route.\n\n{in_doubt}"
    )
    expect run_command("confirm day 1 Terneros Monte 85") == unsettled(
      "Ana, move 1: already copied, Terneros in Monte, 85 head.{until_not("Bajo")}\n\n{in_doubt}"
    )

    counts = "{title}: 84 head, 1 short of 85 (earlier counts: 85)."
    expect run_command("confirm day 1 terneros monte 84 NOT bajo") == unsettled(
      "Ana, move 1: corrected, Terneros in Monte, 84 head, 1 short of 85.\n"
        + "Beto, move 2: your route is clear again.\n\n"
        + calle_report(vacas_unconfirmed, counts: counts).replace("85  Monte", "84  Monte")
    )
  })
}
