// The command line.
import cli
import error
import io
import system
import zone
import ./audio { Rate }
import ./control
import ./daemon
import ./filler { Filler }
import ./folder { Folder }
import ./rehearsal
import ./schedule
import ./station

// Joins a radio station's player commands into one steady audio stream.
data Playout { command: Action }

Playout is cli.Cli { command as "COMMAND" }

type Action =
  | run(folder: cli.File, RunOptions)  // air the schedule in a station's folder
  | status(folder: cli.File)  // show what's on air and what's next
  | skip(folder: cli.File, name: Text?)  // drop the item on air, or a later one by its name
  | unskip(folder: cli.File, name: Text)  // put a skipped item back in the running order
  | load(folder: cli.File, schedule: cli.File)  // replace the schedule
  | check(schedule: cli.File)  // look for mistakes in a schedule, without airing it
  | tone(length: schedule.Length, ToneOptions)  // be a player for a rehearsal

data RunOptions {
  pipe: cli.File?,                  // the named pipe for the encoder, if not FOLDER/air.pcm
  rate: SampleRate = default_rate,  // frames each second
  filler: cli.File?,                // raw audio to loop in place of the built-in chimes
  patience: Patience = 10s,         // how long filler covers for a player before it's stopped
}

RunOptions is cli.Cli { rate as "--rate HERTZ", patience as "--patience DURATION" }

data ToneOptions {
  pitch: Pitch = 440,                // in hertz
  then: rehearsal.Finale = :finish,  // what to do after the tone
}

ToneOptions is cli.Cli { then as "--then" }

const default_rate = 48_000

type SampleRate = Int where 8000 <= it <= 192_000
type Pitch = Int where 20 <= it <= 3999  // Every rate can carry these.

// A live player needs two seconds of filler just to get going.
type Patience = Duration where 3s <= it <= 24h

fn read_filler(file: cli.File, rate: Rate) -> Filler {
  Filler.from_bytes(io.read(file.path()), rate) catch filler.Problem(problem) {
    fail error.other("{file} can't be the filler: {problem.message}")
  }
}

fn run(folder: Folder, options: RunOptions) -> u8 {
  rate = Rate { hertz: options.rate }
  sound = if options.filler is some(file) { read_filler(file, rate) } else { Filler.built_in(rate) }
  pipe = options.pipe?.path() else folder.pipe()
  daemon.run(folder, pipe, station.Settings { rate, patience: options.patience }, sound)
}

fn ask(top: cli.File, request: control.Request) -> u8 {
  reply = control.ask(Folder.new(top.path()).socket(), request) catch e {
    return io.report(1, "playout: no answer from the daemon in {top}: {e}")
  }

  if not reply.ok {
    return io.report(1, "playout: {system.unquoted_line(reply.message)}")
  }

  Console.print(reply.message)
  0
}

fn check(file: cli.File) -> u8 {
  text = io.read(file.path(), max_bytes: schedule.max_bytes)
  parsed = schedule.parse(text, zone.local(system.time_zone())) catch e {
    return io.report(1, "playout: {file}: {e}")
  }

  Console.print("{parsed.items.size.with_noun("item", "items")} for the night of {parsed.night}")
  0
}

fn tone(length: Duration, options: ToneOptions) -> u8 {
  hertz = if Env.get("PLAYOUT_RATE") is some(text) {
    number = text.to_int() else return io.report(2, "playout: PLAYOUT_RATE isn't a number")
    SampleRate.of(number) else return io.report(2, "playout: PLAYOUT_RATE is out of range")
  } else {
    default_rate
  }

  rehearsal.play(options.pitch, length, options.then, Rate { hertz })
}

fn perform(action: Action) -> u8 {
  match action {
    :run(top, options) => run(Folder.new(top.path()), options)
    :status(top) => ask(top, :status)
    :skip(top, name) => ask(top, :skip(name))
    :unskip(top, name) => ask(top, :unskip(name))
    :load(top, file) => ask(top, :load(io.read_text(file.path(), schedule.max_bytes)))
    :check(file) => check(file)
    :tone(length, options) => tone(length, options)
  }
}

fn main() -> u8 {
  playout = cli.read<Playout>("playout") catch e { return cli.report(e) }
  perform(playout.command) catch e { io.report(1, "playout: {e}") }
}
