// The command line. README.md describes each command.
import cli
import io
import system
import ./map_file { MapError }

// Guides riders who move cattle herds through shared lanes and gates.
data Options { command: Command }

type Command =
  | plan(map: cli.File)  // show the day's moves

Options is cli.Cli { command as "COMMAND" }

fn plan(map: Path) -> u8 {
  farm = map_file.parse(io.read_text(map))
  for herd in farm.herds {
    Console.print(
      "{herd.name}: {farm.places[herd.start].name} to {farm.places[herd.destination].name}"
    )
  }

  0
}

fn give_up(message: Str) -> u8 { io.report(2, "herds: {system.unquoted_line(message)}") }

fn main() -> u8 {
  options = cli.read<Options>("herds") catch e { return cli.report(e) }
  match options.command {
    :plan(map) => plan(map.path())
  } catch e {
    match e {
      MapError(mistake) => give_up(mistake.describe())
      io.Error(reason) => give_up("{reason}")
    }
  }
}
