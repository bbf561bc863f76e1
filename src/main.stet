// The command line. README.md describes each command.
import cli
import io
import system
import time
import zone
import ./day { Day }
import ./dispatcher { Dispatcher }
import ./journal { JournalError }
import ./map_file { MapError }
import ./planner
import ./radio { Garbled }
import ./rehearsal { rehearse }
import ./report
import ./session
import ./wall_clock { WallClock }

// Guides riders who move cattle herds through shared lanes and gates.
data Options { command: Command }

type Command =
  | plan(map: cli.File, PlanOptions)               // show the moves, if all of them run to time
  | run(map: cli.File, folder: cli.File)           // send moves, and read reports from stdin
  | report(folder: cli.File)                       // show where the herds are, even during a run
  | confirm(folder: cli.File, report: List<Text>)  // record a report, close or open after the run

data PlanOptions {
  start: time.TimeOfDay?,  // when the day starts, if not now
}

Options is cli.Cli { command as "COMMAND" }
PlanOptions is cli.Cli { start as "--start HH:MM" }

fn plan(map: Path, start: time.TimeOfDay?) -> u8 {
  claim before io.write_stdout(_) { rehearse returned _ }

  farm = map_file.parse(io.read_text(map))
  now = if start is some(time_of_day) {
    time_of_day.hour * 60 + time_of_day.minute
  } else {
    WallClock.today().now()
  }

  day = Day.new(farm)
  timetable = planner.plan(day, now)
  _ = rehearse(day, timetable.legs) catch reason {
    panic("a planned move was refused: {reason.message}")
  }

  io.write_stdout(report.plan_report(day, timetable))
  if timetable.away().is_empty() { 0 } else { 1 }
}

fn run(map: Path, folder: Path) -> u8 {
  claim if succeeds {
    any session.run(_, _) returned evening { print_report(evening) returned _ }
  }

  map_text = io.read_text(map)
  farm = map_file.parse(map_text)
  io.make_folders(folder)
  _lock = journal.lock(folder)
  (kept, day) = journal.load_or_begin(folder, map_text, farm)
  if not day.history.is_empty() {
    io.print_error("herds: going on with the day of {kept.clock.date()}")
  }

  finished = session.run(day, kept)
  io.write_stdout("\n")
  print_report(finished)
}

// This sends no move, so it works after dark too.
fn confirm(folder: Path, words: [Text]) -> u8 {
  _lock = journal.lock(folder)
  var (kept, day) = journal.load(folder)
  message = radio.parse(day, words.join(" "))
  var dispatcher = Dispatcher.new(day)
  answers = dispatcher.answer(message, kept.clock.now())
  kept.save(dispatcher.day)
  io.write_stdout(answers.join("\n") + "\n\n")
  print_report(dispatcher.day)
}

fn print_report(day: Day) -> u8 {
  claim if succeeds { io.printed() == report.day_report(day) }

  io.write_stdout(report.day_report(day))
  if report.is_all_well(day) { 0 } else { 1 }
}

fn give_up(message: Str) -> u8 { io.report(2, "herds: {system.unquoted_line(message)}") }

fn main() -> u8 {
  options = cli.read<Options>("herds") catch e { return cli.report(e) }
  match options.command {
    :plan(map, plan_options) => plan(map.path(), plan_options.start)
    :run(map, folder) => run(map.path(), folder.path())
    :confirm(folder, words) => confirm(folder.path(), words)
    :report(folder) => print_report(journal.load(folder.path()).1)
  } catch e {
    match e {
      MapError(mistake) => give_up(mistake.describe())
      JournalError(problem) => give_up(problem.message)
      Garbled(problem) => give_up(problem.message)
      io.Error(reason) => give_up("{reason}")
      zone.UnknownZone(reason) => give_up("{reason}")
    }
  }
}
