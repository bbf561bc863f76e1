// The farms, days and wordings that the tests of several subjects use.
import server/scenarios { CommandResult, HostProcess, wait }
import ../farms { estancia_map }
import ../journal { saved_after }

// Lets time pass, says something on the radio, and gives the program a moment to answer.
pub fn radio_after(process: HostProcess, time: Duration, text: Str) {
  wait(time)
  process.type_text(text)
  wait(1s)
}

pub fn refused(message: Str) -> CommandResult {
  CommandResult { exit_code: 2, stderr: "herds: {message}\n" }
}

pub fn unsettled(stdout: Str) -> CommandResult { CommandResult { exit_code: 1, stdout } }

pub fn until_not(pasture: Str) -> Text {
  " No new move starts until you report it again with \"not {pasture}\"."
}

pub const first_orders = """
  09:00 Ana, move 1: take Terneros, 85 head, Bañado [Cimbra] Monte. About 35 min. Don't start after 19:24.
  09:00 Beto, move 2: take Novillos, 120 head, Norte [Blanca] Callejón [Molino] Tajamar. About 55 min. Don't start after 19:04.

  """

// Ana swaps two herds by way of Tajamar, and nobody needs Cerro.
pub const swap_map = """
  dark 20:00
  rider Ana
  pasture Norte water 10
  pasture Sur water 15
  pasture Tajamar water 5
  pasture Cerro water 10
  lane Calle 20
  gate Blanca Norte Calle
  gate Vieja Sur Calle
  gate Molino Tajamar Calle
  herd Novillos 120 Norte Sur
  herd Vacas 200 Sur Norte

  """

// The day on that map once the swap is done, and then `later`.
pub fn swap_day(later: Str = "") -> Text {
  saved_after(swap_map, """
    07:00 Ana takes Novillos: Norte Calle Tajamar
    1 Novillos Tajamar 120
    07:35 Ana takes Vacas: Sur Calle Norte
    2 Vacas Norte 200
    08:20 Ana takes Novillos: Tajamar Calle Sur
    3 Novillos Sur 120
    {later}
    """)
}

// Vacas and Toros both need Calle, and Vacas cross the pasture Bajo on their way.
pub const calle_map = """
  dark 20:00
  rider Ana
  rider Beto
  pasture Sur water 10
  pasture Bajo water 10
  pasture Norte water 10
  pasture Cerro water 10
  pasture Isla water 10
  pasture Monte water 10
  lane Calle 20
  gate Vieja Sur Calle
  gate Paso Calle Bajo
  gate Blanca Bajo Norte
  gate Piedra Cerro Calle
  gate Molino Calle Isla
  gate Cimbra Isla Monte
  herd Terneros 85 Isla Monte
  herd Vacas 200 Sur Norte
  herd Toros 20 Cerro Isla

  """

// The day on that map once Terneros are home and Beto has move 2, with Vacas, and then `later`.
pub fn calle_day(later: Str = "") -> Text {
  saved_after(calle_map, """
    07:00 Ana takes Terneros: Isla Monte
    07:00 Beto takes Vacas: Sur Calle Bajo Norte
    1 Terneros Monte 85
    {later}
    """)
}

// What's printed for that day, with the rest of two herds' rows.
pub fn calle_report(
  vacas: Str,
  toros: Str = "20  Cerro, NOT in Isla",
  counts: Str = "No confirmed count differs.",
) -> Text {
  """
    Herd      Head  Where
    Terneros    85  Monte, its destination
    Vacas      {vacas}
    Toros       {toros}

    {counts}

    """
}

pub const vacas_unconfirmed =
  "200  UNCONFIRMED: move 2 with Beto, due 07:50, on Sur [Vieja] Calle [Paso] Bajo [Blanca] Norte"

pub fn vacas_heard_in(place: Str) -> Text {
  vacas_unconfirmed.replace("07:50, ", "07:50, last heard in {place}, ")
}

pub fn noted(news: Str, ending: Str = "") -> Text {
  "Beto, move 2: noted, {news}. The route is still yours. "
    + "If the herd stays there, report again and add \"stopped\".{ending}\n\n"
}

// Vacas have a short way by Calle and a long one by Costa, which has two gates from Sur.
pub const costa_map = """
  dark 20:00
  rider Ana
  rider Beto
  pasture Sur water 10
  pasture Norte water 10
  pasture Bajo water 15
  pasture Cerro water 10
  pasture Isla water 10
  lane Calle 20
  lane Costa 40
  gate Vieja Sur Calle
  gate Blanca Calle Norte
  gate Paso Sur Costa
  gate Nueva Sur Costa
  gate Puente Costa Bajo
  gate Cimbra Bajo Norte
  gate Piedra Cerro Calle
  gate Molino Calle Isla
  herd Vacas 200 Sur Norte
  herd Toros 20 Cerro Isla

  """

// The day on that map once Ana has move 1, with Vacas, and Beto has move 2, and then `later`.
pub fn costa_day(later: Str) -> Text {
  saved_after(costa_map, """
    07:00 Ana takes Vacas: Sur Costa Bajo Norte
    07:00 Beto takes Toros: Cerro Calle Isla
    {later}
    """)
}

// The day on the example farm once Novillos have been counted off their route, and then `later`.
pub fn day_with_a_stray_count(later: Str = "") -> Text {
  saved_after(estancia_map, """
    07:00 Ana takes Terneros: Bañado Monte
    07:00 Beto takes Novillos: Norte Callejón Tajamar
    2 Novillos Cerro 100
    {later}
    """)
}
