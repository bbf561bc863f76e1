import ./farms { estancia, words_for }
import ./moves { ana, beto, novillos, report_on, send, terneros }

fn day_with_two_moves() -> Day {
  var day = Day.new(estancia())
  _ = send(edit day, terneros, ana, "Bañado Monte")
  _ = send(edit day, novillos, beto, "Norte Callejón Tajamar")
  day
}

test "an order names the rider, the gates and the last time to start" {
  expect order_text(day_with_two_moves(), 1)
    == "Beto, move 2: take Novillos, 120 head, Norte [Blanca] Callejón [Molino] Tajamar. "
      + "About 55 min. Don't start after 19:04."
}

test "a report may have any spacing and capitals" {
  day = day_with_two_moves()
  expect parse_report(day, " 1  terneros\tBAÑADO 85 ") == report_on(day.farm, 0, "Bañado", 85)
  expect parse_report(day, "1 Terneros Bañado 85  {each("stopped", "STOPPED", "sToPPed")} ")
    == report_on(day.farm, 0, "Bañado", 85, is_stopped: true)
  expect parse_report(day, "1 Terneros Bañado 85 {each("not Sur", "NOT  sur")}")
    == report_on(day.farm, 0, "Bañado", 85, denying: "Sur")
  expect parse_report(day, "1 Terneros Bañado 85 Stopped Not SUR")
    == report_on(day.farm, 0, "Bañado", 85, is_stopped: true, denying: "Sur")
}

test "a report from a lane may have any spacing and capitals" {
  day = day_with_two_moves()
  expect parse_report(day, " 2  novillos\tCALLEJÓN ") == report_on(day.farm, 1, "Callejón")
  expect parse_report(day, "2 Novillos Callejón NOT costa")
    == report_on(day.farm, 1, "Callejón", denying: "Costa")
}

fn garbling_of(line: Str) -> Garbled? {
  day = day_with_two_moves()
  _ = parse_report(day, line) catch reason { return reason }
  none
}

test garbling_of {
  "2 Novillos Tajamar 0"                    => none
  "2 Novillos Tajamar"                      => :wrong_form
  "2 Novillos Tajamar 1 20"                 => :wrong_form
  "2 Novillos Tajamar 120 stop"             => :wrong_form
  "2 Novillos Tajamar 120 not stopped"      => :unknown_place
  "2 Novillos Tajamar 120 not Callejón"     => none
  "2 Novillos Tajamar 120 not"              => :wrong_form
  "2 Novillos Tajamar 120 nor Sur"          => :wrong_form
  "2 Novillos Tajamar 120 not Sur stopped"  => :wrong_form
  "2 Novillos Tajamar 120 stopped not"      => :wrong_form
  "2 Novillos Tajamar 120 stopped briefly"  => :wrong_form
  "2 Novillos Tajamar stopped"              => :bad_count
  "two Novillos Tajamar 120"                => :wrong_form
  "0 Novillos Tajamar 120"                  => :unknown_move
  "3 Novillos Tajamar 120"                  => :unknown_move
  "1 Novillos Tajamar 120"                  => :wrong_herd
  "2 Novillos Taj 120"                      => :unknown_place
  "2 Novillos Tajamar -1"                   => :bad_count
  "2 Novillos Tajamar 99999999999999999999" => :bad_count
  "2 Novillos Callejón"                     => none
  "2 Novillos Callejón not Sur"             => none
  "2 Novillos Callejón 120"                 => :wrong_lane_form
  "2 Novillos Callejón stopped"             => :wrong_lane_form
  "2 Novillos Callejón 120 not Sur"         => :wrong_lane_form
  "2 Novillos Callejón stopped not Sur"     => :wrong_lane_form
  "2 Novillos Callejón not"                 => :wrong_lane_form
  "2 Novillos Callejón not Sur stopped"     => :wrong_lane_form
  "3 Novillos Callejón 120"                 => :wrong_lane_form
  "two Novillos Callejón"                   => :wrong_form
  "3 Novillos Callejón"                     => :unknown_move
  "1 Novillos Callejón"                     => :wrong_herd
  "2 Novillos Callejón not Blanca"          => :unknown_place
  "2 Novillos Tajamar not Callejón"         => :wrong_form
  "2 Novillos Calle"                        => :wrong_form
  "2 Novillos"                              => :wrong_form
}

fn answer_to(edit day: Day, line: Str) -> Text {
  report = parse_report(day, line)
  verdict = day.hear(report)
  answer_text(day, report, verdict)
}

test "each report is read back" {
  var day = day_with_two_moves()
  expect answer_to(edit day, "1 Terneros Monte 83")
    == "Ana, move 1: copied, Terneros in Monte, 83 head, 2 short of 85."
  expect answer_to(edit day, "1 Terneros Monte 86")
    == "Ana, move 1: corrected, Terneros in Monte, 86 head, 1 over 85."
  expect answer_to(edit day, "1 Terneros Monte 86")
    == "Ana, move 1: already copied, Terneros in Monte, 86 head, 1 over 85."
  expect answer_to(edit day, "2 Novillos Sur 120")
    == "Beto, move 2: Novillos in Sur doesn't fit this move. "
      + `No new move starts until you report it again with "not Sur".`
  expect answer_to(edit day, "2 Novillos Callejón")
    == "Beto, move 2: noted, Novillos in Callejón. The route is still yours. "
      + `No new move starts until you report it again with "not Sur".`
  expect answer_to(edit day, "2 Novillos Callejón not Sur")
    == "Beto, move 2: noted, Novillos in Callejón. The route is still yours."
}

// What the line is read as, with a gate or a lane by its name on the map.
fn reading_of(line: [u8]) -> Text {
  day = day_with_two_moves()
  match parse(day, line) catch reason { return reason.name } {
    :report(_) => "report"
    :close(passage) => "close {words_for(day.farm, passage)}"
    :open(passage, some(number)) => "open {words_for(day.farm, passage)} {number}"
    :open(passage, none) => "open {words_for(day.farm, passage)}"
  }
}

test reading_of {
  "2 Novillos Tajamar 120"               => "report"
  "close gate Blanca"                    => "close gate Blanca"
  " CLOSE\tLane  CALLEJÓN "              => "close lane Callejón"
  "Open GATE paso 12"                    => "open gate Paso 12"
  "open lane Costa"                      => "open lane Costa"
  "open lane Costa 99999999999999999999" => "open lane Costa"
  "close gate Costa"                     => "unknown_gate"
  "open gate Negra 1"                    => "unknown_gate"
  "close lane Blanca"                    => "unknown_lane"
  "open lane Sur 1"                      => "unknown_lane"
  "close"                                => "wrong_change"
  "open gate"                            => "wrong_change"
  "close Blanca"                         => "wrong_change"
  "close pasture Sur"                    => "wrong_change"
  "close gate Blanca 1"                  => "wrong_change"
  "open gate Blanca one"                 => "wrong_change"
  "open gate Blanca -1"                  => "wrong_change"
  "open gate Blanca 1 now"               => "wrong_change"
  "closed gate Blanca"                   => "wrong_form"
}

test "a closing that isn't UTF-8 is told the form of a closing" {
  expect reading_of(concat(["close gate Ba", [0xf1], "ado"])) == "wrong_change"
}
