// Runs a Station against imaginary players, and listens to it. A frame is a millisecond here, and
// the night starts at 22:00:00.
import json
import time
import zone
import ./aired { Entry }
import ./audio { Frame, Rate }
import ./filler { Filler }
import ./progress { Mark, Progress }
import ./schedule { ItemId }
import ./station { Settings, Station }

pub const tick = 20
pub const filler_mark = 30_000
pub const faint = Frame { left: 64, right: 64 }

// Frames that can be told apart, for the tests that need no station.
pub fn numbered(from: Int, to: Int) -> List<Frame> {
  List.filled_by(to - from, n => Frame { left: i16(from + n), right: i16(-from - n) })
}

// An imaginary player's command is its mark, which it writes in the left channel, and then its
// steps. The right channel counts its frames, in a cycle of 30,000.
// - `gives:N` writes N frames as fast as they're taken, and `silence:N` writes N silent ones.
//   `faint:N` writes N that are just above silence.
// - `slowly:P` writes forever, at P percent of the real speed, and `paced:N` writes N frames
//   at 100.
// - `sleeps:N` waits for N ms, and `dies:N` fails in the middle of a frame, and has gone N ms
//   later.
// - A `|` begins the steps for the next time that it's run. The last ones do for all later times.
type Player { mark: i16, steps: Deque<(Text, Int)>, written: Int = 0 }

// `started` has the marks of the players that have been run before.
fn Player.new(command: Str, started: [i16]) -> Player {
  (first, rest) = command.cut(' ')
  mark = i16(first.to_int() else panic("a command starts with a mark"))
  tries = (rest else "").split('|').list()
  words = tries[min(started.count(other => other == mark), tries.size - 1)].words()
  Player {
    mark,
    steps: Deque.of(words.map(word => {
      (verb, count) = word.cut(':')
      (Text(verb), count?.to_int() else panic("a step has a count"))
    })),
  }
}

fn Player.write(edit self, count: Int) -> List<u8> {
  @written += count
  audio.encode(List.filled_by(count, n => Frame {
    left: @mark,
    right: i16((@written - count + n) % 30_000),
  }))
}

pub type Bench {
  pub station: Station,
  pub heard: List<Frame> = [],
  pub log: List<Text> = [],            // Each line starts with the milliseconds since 22:00.
  pub started: List<(Int, i16)> = [],  // When each player started, and its mark.
  pub entries: List<Entry> = [],
  pub skew: Int = 0,  // How far the clock has jumped in all.
  players: Map<Int, Player> = Map(),
  saved: Progress = Progress {},
}

pub fn at(ms: Int) -> Moment {
  (time.parse("2027-03-01T22:00:00Z") else panic("it's valid")) + Duration.from_ms(ms)
}

pub fn schedule_of(lines: Str) -> schedule.Schedule {
  schedule.parse("night 2027-03-01\n{lines}", zone.Zone.new_utc()) catch e { panic("{e}") }
}

pub fn item_id(name: Str) -> ItemId { ItemId { night: schedule_of("").night, name } }

fn new_station(lines: Str, progress: Progress, now: Moment) -> Station {
  rate = Rate { hertz: 1000 }
  hum = audio.encode([Frame { left: filler_mark, right: filler_mark }])
  filler = Filler.from_bytes(hum, rate) catch _ { panic("it isn't silent") }
  var station = Station.new(Settings { rate, patience: 10s }, filler, progress, now)
  station.load(schedule_of(lines))
  station
}

pub fn Bench.new(lines: Str) -> Bench { Bench { station: new_station(lines, Progress {}, at(0)) } }

// Starts at `clock`, from a save that has that mark for the item of that name.
pub fn Bench.restarted(lines: Str, name: Str, mark: Mark, clock: Int) -> Bench {
  Bench.from_save(lines, Progress { marks: Map.of_pairs([(item_id(name), mark)]) }, clock)
}

pub fn Bench.from_save(lines: Str, saved: Progress, clock: Int) -> Bench {
  Bench { station: new_station(lines, saved, at(clock)), skew: clock, saved }
}

// Nothing is heard for `outage` ms, and then a new station starts from what was last saved.
pub fn Bench.crash(edit self, lines: Str, outage: Size) {
  @heard.grow_by(outage, Frame { left: 0, right: 0 })
  @players.clear()
  saved = json.try_decode<Progress>(json.encode(@saved)) else panic("what's saved can be read")
  @station = new_station(lines, saved, at(@heard.size + @skew))
}

// A crash after which the clock is `ms` behind the last save.
pub fn Bench.lose_power(edit self, lines: Str, ms: Int) {
  last_save = @saved.as_of else panic("a start is saved")
  @skew = (last_save - at(@heard.size)).ms() - ms
  @crash(lines, 0)
}

// The clock is put back, or forward by more than the stream catches up on.
pub fn Bench.jump(edit self, ms: Int) {
  @skew += ms
  @listen(0)
}

// The daemon gets no turn for this long, and then reads what its players wrote meanwhile.
pub fn Bench.hold_up(edit self, ms: Int) {
  @listen(ms)
  for _ in 0..ms / tick { @run_players() }
}

pub fn Bench.running(self) -> Size { @players.size }

// Returns false once the player has gone.
fn run_player(edit station: Station, number: Int, edit player: Player) -> Bool {
  loop {
    room = (station.room(number) else return false) / 4
    (verb, count) = player.steps.pop_front() else {
      station.player_ended(number, :finished("exit code 0"))
      return false
    }

    if verb == "lingers" and count <= tick { return false }

    used = match verb {
      "gives" | "silence" | "faint" => min(count, room)
      "paced" => min(min(count, tick), room)
      "sleeps" | "lingers" => min(count, tick)
      else => 0
    }

    bytes = match verb {
      "gives" | "paced" => player.write(used)
      "silence" => player.write(used).map(_ => u8(0))
      "faint" => audio.encode(audio.decode(player.write(used)).map(_ => faint))
      "slowly" => player.write(min(tick * count / 100, room))
      "dies" => copy [u8(1), 2, 3][..]
      else => List<u8>()
    }

    // The pieces don't end where frames do.
    for piece in bytes.chunks(4093) { station.feed(number, piece) }
    if verb == "dies" {
      station.player_ended(number, :died("it crashed"))
      player.steps.push_front(("lingers", count))
      return count > 0
    }

    if used < count or (verb == "paced" and used > 0) {
      player.steps.push_front((verb, count - used))
      return true
    }
  }
}

fn Bench.listen(edit self, ms: Int) {
  frames = @station.advance(at(@heard.size + @skew + ms))
  expect frames.size == ms
  @heard.append(frames)
}

fn Bench.run_players(edit self) {
  while @station.next_cue() is some(cue) {
    expect not @players.has(cue.player)
    player = Player.new(cue.command, @started.map(((_, mark)) => mark))
    @started.push((@heard.size, player.mark))
    @players[cue.player] = player
  }

  for number in @players.keys() {
    edit player = @players.get(number) else panic("it was listed")
    if not run_player(edit @station, number, edit player) {
      @players.swap_remove(number)
      @station.player_gone(number)
    }
  }
}

// Does the recorder's job.
pub fn Bench.record(edit self) {
  if @saved.as_of is some(time) and at(@heard.size + @skew) - time >= 10s {
    @saved = @station.current_progress()
  }

  for entry in @station.take_entries() {
    @saved = @station.current_progress()
    if entry.event is :daemon { continue }
    @entries.push(entry)
    @log.push("{(entry.at - at(0)).ms()} {entry.event} {entry.item} {entry.detail}")
  }
}

pub fn Bench.run(edit self, ms: Int) {
  for _ in 0..ms / tick {
    @listen(tick)
    @run_players()
    @record()
  }
}

// Returns a new bench that has run for that long.
pub fn run(lines: Str, ms: Int) -> Bench {
  var bench = Bench.new(lines)
  bench.run(ms)
  bench
}

// What was heard at that time, as the mark and the frame's number.
pub fn Bench.heard_at(self, ms: Int) -> (Int, Int) { (Int(@heard[ms].left), Int(@heard[ms].right)) }
pub fn Bench.is_filler_at(self, ms: Int) -> Bool { @heard[ms].left == filler_mark }

// When the players with that mark were started.
pub fn Bench.starts_of(self, mark: Int) -> List<Int> {
  @started.filter(((_, other)) => other == mark).map(((time, _)) => time)
}

pub fn Bench.log_of(self, name: Str) -> Text {
  @log.filter(line => line.words().get(2) == name).join("\n")
}
