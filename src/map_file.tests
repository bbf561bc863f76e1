const small_map = """
  dark 19:30  # A comment can follow an entry.
  rider Ana
  pasture Bañado water 15
  pasture Cerro dry 20
  lane Costa 25

  gate Paso BAÑADO costa
  herd Vacas 200 Cerro Bañado
  """

test "a map is read, whatever its line endings" {
  text = each(small_map, "\u{feff}" + small_map.replace("\n", "\r\n"))
  expect parse(text) == Farm {
    dark: 1170,
    riders: ["Ana"],
    places: [
      Place { name: "Bañado", ground: :watered_pasture, minutes: 15 },
      Place { name: "Cerro", ground: :dry_pasture, minutes: 20 },
      Place { name: "Costa", ground: :lane, minutes: 25 },
    ],
    gates: [Gate { name: "Paso", one_side: 0, other_side: 2 }],
    herds: [Herd { name: "Vacas", head: 200, start: 1, destination: 0 }],
  }
}

fn mistake_in(last_line: Str) -> Text {
  _ = parse("{small_map}\n{last_line}") catch e {
    expect e.line == 9
    return e.message
  }

  "none"
}

test mistake_in {
  "fence A"                    => "a line begins with dark, rider, pasture, lane, gate, herd or closed"
  "pasture Sur wet 5"          => "expected: pasture NAME water|dry MINUTES"
  "dark 20:00"                 => "dark is given twice"
  "rider ana"                  => "there's already a rider called ana"
  "rider A\u{1b}"              => "it has a control character"
  "lane Cerro 5"               => "there's already a place called Cerro"
  "lane Larga 0"               => "the minutes have to be 1 to 1440"
  "lane Larga 1441"            => "the minutes have to be 1 to 1440"
  "gate G Cerro Sur"           => "no pasture or lane above is called Sur"
  "gate G Cerro Cerro"         => "a gate joins two different places"
  "herd Toros -1 Bañado Cerro" => "-1 isn't a head count"
  "herd Toros 9 Costa Cerro"   => "Costa is a lane, and not a pasture"
  "herd Toros 9 Cerro Cerro"   => "Vacas is already in Cerro"
  "herd Toros 9 Bañado Bañado" => "Vacas is already going to Bañado"
  "herd Toros 9 Bañado Cerro"  => "none"
  "closed gate Costa"          => "no gate above is called Costa"
  "closed lane Paso"           => "no pasture or lane above is called Paso"
  "closed lane Cerro"          => "Cerro is a pasture, and not a lane"
  "closed pasture Cerro"       => "expected: closed gate|lane NAME"
  "closed gate Paso 1"         => "expected: closed gate|lane NAME"
}

test "a map lists what's closed in its own order, once each, and below what it names" {
  map = "{small_map}\nclosed lane COSTA\nclosed gate paso"
  expect parse(map).closed == [:lane(2), :gate(0)]
  expect parse("{map}\nclosed gate Paso") fails MapError {
    line: 11,
    message: "Paso is already closed",
  }

  expect parse("closed gate Paso\n{small_map}") fails MapError { line: 1, .. }
}

test "a map needs the time of dark and a rider" {
  expect parse("rider Ana") fails MapError { line: none, message: "it doesn't say when it's dark" }
  expect parse("dark 19:30") fails MapError { line: none, message: "it has no rider" }
  expect parse("dark 7pm") fails MapError { line: 1, message: "7pm isn't a time such as 19:30" }
}
