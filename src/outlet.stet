// Writes the stream to the named pipe. It never waits for the encoder, since the night has to keep
// to the clock whether or not anyone is reading. One reader gets the stream, and any others wait.
import exec
import net
import tasks
import ./audio { Frame, Rate, frame_bytes }
import ./folder { Folder }
import ./pipe { Renewal }
import ./studio { Studio, ticked }

const tick = 20ms

// An encoder can fall this far behind, beyond what the pipe holds, and lose nothing.
const max_backlog = 2s

// Linux writes this much to a pipe whole or not at all (PIPE_BUF). So even if the daemon is killed,
// the next run's first byte starts a frame.
const atomic_bytes = 4096

// The bytes that the pipe hasn't had room for yet.
type Backlog { bytes: List<u8> = [], sent_of_frame: Int = 0 }
  // What has been sent and what's waiting always add up to whole frames.
  claim 0 <= @sent_of_frame < 4 and (@sent_of_frame + @bytes.size) % 4 == 0

fn Backlog.add(edit self, frames: [Frame]) { @bytes.append(audio.encode(frames)) }

fn Backlog.mark_sent(edit self, count: Size) {
  require count <= @bytes.size
  claim @bytes == (old @bytes)[count..]

  @bytes.remove_range(0, count)
  @sent_of_frame = (@sent_of_frame + count) % frame_bytes
}

fn Backlog.drop_whole_frames(edit self) { @bytes.truncate(@bytes.size % frame_bytes) }

// `number` is the one that its pipe is held under, and `has_name` is whether that pipe couldn't be
// replaced, so that the next reader would open it too.
type Connection {
  pipe: net.Conn,
  number: Int = 0,
  has_name: Bool = false,
  backlog: Backlog = Backlog {},
  is_stuck: Bool = false,
}

spec fn no_write_was_split() -> Bool {
  every Net.write_some(_, piece) returned answer {
    if answer is :sent(count) { count == 0 or count == piece.size }
  }
}

// Returns false if the encoder has closed the pipe.
fn Connection.send(edit self, frames: [Frame], max_backlog_bytes: Int) -> Bool {
  // Each write is small enough for Linux to take whole or not at all. As long as it does that, each
  // is whole frames, so there's no moment at which a kill would leave part of one in the pipe.
  claim before Net.write_some(_, piece) { piece.size <= 4096 }
  claim before Net.write_some(_, piece) {
    if old @backlog.sent_of_frame == 0 and no_write_was_split() { piece.size % 4 == 0 }
  }

  claim if old @backlog.sent_of_frame == 0 and no_write_was_split() { @backlog.sent_of_frame == 0 }

  @backlog.add(frames)
  var sent = 0
  while sent < @backlog.bytes.size {
    invariant if @backlog.sent_of_frame == 0 and no_write_was_split() { sent % 4 == 0 }

    piece = @backlog.bytes[sent..].first_items(atomic_bytes)
    :sent(count) = Net.write_some(@pipe, piece) else return false
    if count == 0 { break }
    sent += count
    @is_stuck = false
  }

  @backlog.mark_sent(sent)
  if @backlog.bytes.size > max_backlog_bytes { @is_stuck = true }

  // An encoder that comes back should get the present, and not be behind for the rest of the night.
  if @is_stuck { @backlog.drop_whole_frames() }
  true
}

type Outlet {
  path: Path,
  folder: Folder,
  line: List<Connection> = [],  // The first has the stream, and the rest are waiting their turns.
  next_number: Int = 0,
  renewal: Renewal = :held,  // What became of the last pipe that was opened by its name.
  vacancy: Text = nobody,    // Why the line is empty, when it is.
}

const nobody = "nothing is reading the pipe"

// Finds the readers that stayed connected while the daemon was down.
fn Outlet.find_held(edit self) {
  for number in pipe.list_held(@folder) catch _ { return } {
    held = pipe.open_held(@path, @folder, number) else continue
    @line.push(Connection { pipe: held, number })
    @next_number = number + 1
  }
}

// If someone has opened the pipe by its name, they join the line.
fn Outlet.admit(edit self) {
  // A newcomer can only be told apart if the name leads to a pipe that nobody has.
  if @line.any(connection => connection.has_name) { return @drop_leavers() }

  @vacancy = nobody
  match Exec.open_stream(@path, :writes) {
    :ok(opened) => {
      @drop_leavers()
      number = if @line.is_empty() { 0 } else { @next_number }
      @next_number = number + 1
      renewal = pipe.renew(@path, @folder, number, @line.map(other => other.number))
      if renewal != @renewal and renewal.warning() is some(warning) { Studio.note(warning) }
      @line.push(Connection { pipe: opened, number, has_name: renewal is :failed(_) })
      @renewal = renewal
    }
    :failed(:closed) => {}
    :failed(cause) => {
      // Someone may have removed it. If it can't be made again, the next tick tries too.
      if cause is :missing {
        pipe.prepare(@path) catch _ {}
      }

      @vacancy = "the pipe can't be opened: {cause}"
    }
  }
}

// Readers that gave up waiting would otherwise pile up, for as long as the first one stays.
fn Outlet.drop_leavers(edit self) {
  if @line.size < 2 { return }
  waiting = @line[1..].map(connection => connection.pipe.id())
  has_left = tasks.map(waiting, pipe => is_closed_within(1ms, pipe))
  for index in reverse 1..@line.size {
    if has_left[index - 1] { _ = @line.remove(index) }
  }
}

fn is_closed_within(time: Duration, pipe: net.ConnId) -> Bool {
  tasks.limit_waits(time, () => Net.wait_for_close(pipe)) is :closed
}

// Gives the frames to the first in line that's reading. Returns why nobody got them, if nobody did.
fn Outlet.send(edit self, frames: [Frame], rate: Rate) -> Text? {
  if @line.is_empty() { return @vacancy }
  for index in 0..@line.size {
    was_stuck = @line[index].is_stuck
    if not @line[index].send(frames, rate.frames(max_backlog) * frame_bytes) {
      _ = @line.remove(index)
      return "the encoder closed the pipe"
    }

    if not @line[index].is_stuck {
      for _ in 0..index { @send_to_back() }
      return none
    }

    // It has only just stopped, and the log has to say so before another takes over.
    if not was_stuck { break }
  }

  "the encoder has stopped reading, and missed the last 2s"
}

// The first in line stays connected, since one that opened its pipe to write too would never see
// that end. If the disk fails, a restart only finds it further ahead than it should be.
fn Outlet.send_to_back(edit self) {
  var first = @line.remove(0)
  if pipe.renumber(@folder, first.number, @next_number) { first.number = @next_number }
  @next_number += 1
  @line.push(first)
}

// Linux only empties a pipe once both ends are closed. So this end is closed at once, in case the
// pipe couldn't be replaced and the next encoder opens the same one.
fn Outlet.wait_for_tick(edit self) {
  if @line.is_empty() {
    _ = tasks.sleep(tick)
  } else if is_closed_within(tick, @line[0].pipe.id()) {
    _ = @line.remove(0)
    Studio.report_encoder("the encoder closed the pipe")
  }
}

fn Outlet.catch_up(edit self, rate: Rate) {
  Studio.report_encoder(@send(Studio.advance(Clock.now()), rate))
  ticked.wake_all()
}

// Paces the stream by the clock, until the task is canceled.
pub fn run(path: Path, folder: Folder, rate: Rate) {
  var outlet = Outlet { path, folder }
  outlet.find_held()
  loop {
    // Opening the pipe on a disk that had hung would hold up the stream, even inside
    // `cores.without_blocking`.
    _ = tasks.race(
      () => while tasks.sleep(tick) is :woke { outlet.catch_up(rate) },
      () => pipe.wait_for_disk(path),
    )

    if tasks.is_canceled() { return }
    outlet.admit()
    outlet.catch_up(rate)
    outlet.wait_for_tick()
  }
}
