import ./farms { estancia, sketch }
import ./moves { ana, hear, novillos, send, terneros }

test "the report says where each herd is, and which counts differed" {
  var day = Day.new(estancia())
  parking = send(edit day, novillos, ana, "Norte Callejón Tajamar")
  _ = hear(edit day, parking, "Tajamar", 117)
  short_hop = send(edit day, terneros, ana, "Bañado Monte")
  for head in [8, 85] { _ = hear(edit day, short_hop, "Monte", head) }
  _ = hear(edit day, short_hop, "Bañado", 84)
  expect day_report(day) == """
    Herd         Head  Where
    Novillos      117  Tajamar, NOT in Sur
    Vacas         200  Sur, NOT in Norte
    Terneros       85  IN DOUBT: Monte, its destination
    Vaquillonas    60  Cerro (no water), NOT in Bañado

    Move 1, Novillos from Norte to Tajamar with Ana: 117 head, 3 short of 120.
    Move 2, Terneros from Bañado to Monte with Ana: 85 head (earlier counts: 8).
    Move 2, Terneros from Bañado to Monte with Ana: counted in Bañado, 84 head, 1 short of 85.
    Move 2, Terneros from Bañado to Monte with Ana: last reported in Bañado with 84 head, which doesn't fit.

    """
}

test "an unconfirmed herd may be anywhere on its route" {
  var day = Day.new(sketch("AB", "AB"))
  _ = send(edit day, 0, 1, "A B")
  expect day_report(day) == """
    Herd  Head  Where
    AB     100  UNCONFIRMED: move 1 with R2, due 09:20, on A [g0.1] B

    No confirmed count differs.

    """
}

test "an unconfirmed move's row gives its latest news, even after a report that doesn't fit" {
  var day = Day.new(sketch("ABCD", "AC"))
  id = send(edit day, 0, 0, "A B C")
  for (pasture, heard) in [("B", "B"), ("A", "A"), ("D", "A")] {
    _ = hear(edit day, id, pasture, 100)
    expect whereabouts(day, 0).ends_with("due 09:30, last heard in {heard}, on A [g0.1] B [g0.2] C")
  }

  _ = hear(edit day, id, "C", 100, denying: "D")
  expect whereabouts(day, 0) == "C, its destination"
}

fn count_lines(day: Day) -> Text {
  day_report(day).cut_text("\n\n").1 else panic("no blank line")
}

test "only the latest news is listed, if its count differs, and only until the move ends" {
  var day = Day.new(sketch("ABCD", "AC"))
  id = send(edit day, 0, 0, "A B C")
  title = "Move 1, AC from A to C with R1"
  none_differs = "No confirmed count differs.\n"
  over = "{title}: on the way in B, 101 head, 1 over 100.\n"
  short = "{title}: counted in D, 90 head, 10 short of 100.\n"
  steps: List<(Text, Size, Text)> = [
    ("A", 98, "{title}: on the way in A, 98 head, 2 short of 100.\n"),
    ("B", 100, none_differs),
    ("B", 101, over),
    ("D", 90, over + short + "{title}: last reported in D with 90 head, which doesn't fit.\n"),
    ("C", 100, none_differs),
  ]
  for (pasture, head, expected) in steps {
    expect not is_all_well(day)
    _ = hear(edit day, id, pasture, head, denying: "D")
    expect count_lines(day) == expected
  }

  expect is_all_well(day)
}

test "news from a lane moves the herd's row on, but doesn't hide a count that was short" {
  var day = Day.new(sketch("AxBC Ay", "AC"))
  id = send(edit day, 0, 0, "A x B C")
  _ = hear(edit day, id, "A", 98)
  for lane in ["x", "y"] { _ = hear(edit day, id, lane) }
  expect day_report(day) == """
    Herd  Head  Where
    AC     100  IN DOUBT: UNCONFIRMED: move 1 with R1, due 09:40, last heard in x, on A [g0.1] x [g0.2] B [g0.3] C

    Move 1, AC from A to C with R1: on the way in A, 98 head, 2 short of 100.
    Move 1, AC from A to C with R1: last reported in y, which doesn't fit.

    """

  _ = hear(edit day, id, "B", 100, denying: "y")
  expect count_lines(day) == "No confirmed count differs.\n"
}

test "news is compared with the herd's count before the move, even a corrected one" {
  var day = Day.new(sketch("ABC", "AC"))
  first = send(edit day, 0, 0, "A B")
  _ = hear(edit day, first, "B", 98)
  second = send(edit day, 0, 0, "B C")
  _ = hear(edit day, second, "B", 98)
  expect not count_lines(day).contains("Move 2")
  _ = hear(edit day, first, "B", 100)
  expect count_lines(day).ends_with("on the way in B, 98 head, 2 short of 100.\n")
}

test "all is well only with every herd confirmed at home and no count off" {
  var day = Day.new(sketch("AB", "AB"))
  expect not is_all_well(day)
  id = send(edit day, 0, 0, "A B")
  expect not is_all_well(day)
  for (pasture, head, is_well) in [("B", 99, false), ("B", 100, true), ("A", 100, false)] {
    _ = hear(edit day, id, pasture, head)
    expect is_all_well(day) == is_well
  }
}

// A, x and B are the route, and C and y are off it.
type Spot = a | x | b | c | y
type Count = Int where 99 <= it <= 101
data Said { spot: Spot, head: Count, is_stopped: Bool }

test "a count that didn't fit is listed just while it's the move's latest, and differs" (
  reports: List<Said>,
) {
  var day = Day.new(sketch("AxB Cy", "AB")), expected = List<Text>()
  id = send(edit day, 0, 0, "A x B")
  for Said { spot, head, is_stopped } in reports {
    if spot is :x | :y {
      // If it fits, it clears up the move's doubt.
      denying = day.moves[id].doubt.map(doubt => day.farm.places[doubt.place()].name)
      _ = hear(edit day, id, spot.name, denying: denying)
    } else {
      name = spot.name.upper_ascii()
      fits = hear(edit day, id, name, head, is_stopped) != :doubted
      difference = if head < 100 { "1 short of" } else { "1 over" }
      expected = if fits or head == 100 { [] } else { ["{name}, {head} head, {difference} 100."] }
    }

    lines = count_lines(day)
    expect lines.lines()
        .filter_map(line => line.cut_text(": counted in ").1.map(rest => Text(rest)))
      == expected
    expect expected.is_empty() or not (lines.contains("No confirmed") or is_all_well(day))
    expect counts.head_now(day, 0) == (day.moves[id].confirmed?.head else 100)
  }
}
