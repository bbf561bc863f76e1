// The command line. README.md describes each command.
import cli
import io
import system
import time
import zone
import ./day { Day }
import ./map_file { MapError }
import ./planner
import ./report
import ./session
import ./wall_clock { WallClock }

// Guides riders who move cattle herds through shared lanes and gates.
data Options { command: Command }

type Command =
  | plan(map: cli.File, PlanOptions)  // show the moves, supposing that all of them run to time
  | run(map: cli.File)  // send the moves, and read the riders' reports from standard input

data PlanOptions {
  start: time.TimeOfDay?,  // when the day starts, if not now
}

Options is cli.Cli { command as "COMMAND" }
PlanOptions is cli.Cli { start as "--start HH:MM" }

fn plan(map: Path, start: time.TimeOfDay?) -> u8 {
  farm = map_file.parse(io.read_text(map))
  now = if start is some(time_of_day) {
    time_of_day.hour * 60 + time_of_day.minute
  } else {
    WallClock.today().now()
  }

  timetable = planner.plan(Day.new(farm), now)
  io.write_stdout(report.plan_report(timetable))
  if timetable.away().is_empty() { 0 } else { 1 }
}

fn run(map: Path) -> u8 {
  farm = map_file.parse(io.read_text(map))
  day = session.run(Day.new(farm), WallClock.today())
  io.write_stdout("\n" + report.day_report(day))
  if report.is_all_well(day) { 0 } else { 1 }
}

fn give_up(message: Str) -> u8 { io.report(2, "herds: {system.unquoted_line(message)}") }

fn main() -> u8 {
  options = cli.read<Options>("herds") catch e { return cli.report(e) }
  match options.command {
    :plan(map, plan_options) => plan(map.path(), plan_options.start)
    :run(map) => run(map.path())
  } catch e {
    match e {
      MapError(mistake) => give_up(mistake.describe())
      io.Error(reason) => give_up("{reason}")
      zone.UnknownZone(reason) => give_up("{reason}")
    }
  }
}
