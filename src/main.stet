// The command line.
import cli
import io
import system
import zone
import ./schedule

// Joins a radio station's player commands into one steady audio stream.
data Playout { command: Action }

Playout is cli.Cli { command as "COMMAND" }

type Action =
  | check(schedule: cli.File)  // look for mistakes in a schedule, without airing it

fn check(file: cli.File) -> u8 {
  text = io.read(file.path(), max_bytes: schedule.max_bytes)
  parsed = schedule.parse(text, zone.local(system.time_zone())) catch e {
    return io.report(1, "playout: {file}: {e}")
  }

  Console.print("{parsed.items.size.with_noun("item", "items")} for the night of {parsed.night}")
  0
}

fn main() -> u8 {
  playout = cli.read<Playout>("playout") catch e { return cli.report(e) }
  match playout.command {
    :check(file) => check(file)
  }
}
