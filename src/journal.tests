// Saved days for other modules' tests.
import time
import ./minutes { parse_time }
import ./moves { send }
import ./radio

// What day.json holds after these lines. Each is an order, as in "07:00 Ana takes Vacas: Sur Calle
// Norte", or else a rider's report.
pub fn saved_after(map: Str, lines: Str) -> Text {
  var day = Day.new(map_file.parse(map))
  for line in lines.lines() {
    if line.cut_text(": ") is (who, some(route)) {
      [start, rider, "takes", herd] = who.words().list() else panic("no order in {line}")
      herd_id = day.farm.herds.find_where(other => other.name == herd) else panic("no {herd}")
      rider_id = day.farm.riders.find_where(other => other == rider) else panic("no {rider}")
      _ = send(edit day, herd_id, rider_id, route, parse_time(start) else panic("no time"))
    } else {
      :report(report) = radio.parse(day, line) else panic("no report in {line}")
      _ = day.hear(report)
    }
  }

  midnight = time.parse("2027-01-08T03:00:00.000Z") else panic("that's a time")
  json.encode(Saved { map, midnight, events: day.history })
}
