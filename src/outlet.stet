// Writes the stream to the named pipe. It never waits for the encoder, since the night has to keep
// to the clock whether or not anyone is reading.
import exec
import net
import tasks
import ./audio { Frame, Rate, frame_bytes }
import ./folder { Folder }
import ./pipe { Renewal }
import ./studio { Studio, ticked }

const tick = 20ms

// An encoder can fall this far behind, beyond what the pipe holds, and lose nothing.
const max_backlog = 2s

// Linux writes this much to a pipe whole or not at all (PIPE_BUF). So even if the daemon is killed,
// the next run's first byte starts a frame.
const atomic_bytes = 4096

// The bytes that the pipe hasn't had room for yet.
type Backlog { bytes: List<u8> = [], sent_of_frame: Int = 0 }
  // What has been sent and what's waiting always add up to whole frames.
  claim 0 <= @sent_of_frame < 4 and (@sent_of_frame + @bytes.size) % 4 == 0

fn Backlog.add(edit self, frames: [Frame]) { @bytes.append(audio.encode(frames)) }

fn Backlog.mark_sent(edit self, count: Size) {
  require count <= @bytes.size
  claim @bytes == (old @bytes)[count..]

  @bytes.remove_range(0, count)
  @sent_of_frame = (@sent_of_frame + count) % frame_bytes
}

fn Backlog.drop_whole_frames(edit self) { @bytes.truncate(@bytes.size % frame_bytes) }

type Connection { pipe: net.Conn, backlog: Backlog = Backlog {}, is_stuck: Bool = false }

spec fn no_write_was_split() -> Bool {
  every Net.write_some(_, piece) returned answer {
    if answer is :sent(count) { count == 0 or count == piece.size }
  }
}

// Returns false if the encoder has closed the pipe.
fn Connection.send(edit self, frames: [Frame], max_backlog_bytes: Int) -> Bool {
  // Each write is small enough for Linux to take whole or not at all. As long as it does that, each
  // is whole frames, so there's no moment at which a kill would leave part of one in the pipe.
  claim before Net.write_some(_, piece) { piece.size <= 4096 }
  claim before Net.write_some(_, piece) {
    if old @backlog.sent_of_frame == 0 and no_write_was_split() { piece.size % 4 == 0 }
  }

  claim if old @backlog.sent_of_frame == 0 and no_write_was_split() { @backlog.sent_of_frame == 0 }

  @backlog.add(frames)
  var sent = 0
  while sent < @backlog.bytes.size {
    invariant if @backlog.sent_of_frame == 0 and no_write_was_split() { sent % 4 == 0 }

    piece = @backlog.bytes[sent..].first_items(atomic_bytes)
    :sent(count) = Net.write_some(@pipe, piece) else return false
    if count == 0 { break }
    sent += count
    @is_stuck = false
  }

  @backlog.mark_sent(sent)
  if @backlog.bytes.size > max_backlog_bytes { @is_stuck = true }

  // An encoder that comes back should get the present, and not be behind for the rest of the night.
  if @is_stuck { @backlog.drop_whole_frames() }
  true
}

// `renewal` is what became of the last pipe that an encoder opened by its name.
type Outlet { path: Path, folder: Folder, connection: Connection? = none, renewal: Renewal = :held }

// Looks for an encoder, unless one is reading. Returns why none is connected, if none is.
fn Outlet.connect(edit self) -> Text? {
  if @connection is some(connection) {
    // One that's stuck gives way to the next, which can only be told apart if it has its own pipe.
    if not connection.is_stuck or @renewal is :failed(_) { return none }
  } else if @renewal is :held and pipe.open_held(@path, @folder) is some(held) {
    @connection = Connection { pipe: held }
    return none
  }

  match Exec.open_stream(@path, :writes) {
    :ok(opened) => {
      renewal = pipe.renew(@path, @folder)
      if renewal != @renewal and renewal.warning() is some(warning) { Studio.note(warning) }
      (@connection, @renewal) = (Connection { pipe: opened }, renewal)
      none
    }
    :failed(_) if @connection is not none => none
    :failed(:closed) => "nothing is reading the pipe"
    :failed(cause) => {
      // Someone may have removed it. If it can't be made again, the next tick tries too.
      if cause is :missing {
        pipe.prepare(@path) catch _ {}
      }

      "the pipe can't be opened: {cause}"
    }
  }
}

// Returns why the encoder isn't getting the stream, if it isn't.
fn Outlet.send(edit self, frames: [Frame], rate: Rate) -> Text? {
  edit connection = @connection else panic("an encoder is connected")
  if not connection.send(frames, rate.frames(max_backlog) * frame_bytes) {
    @connection = none
    return "the encoder closed the pipe"
  }

  if connection.is_stuck { "the encoder has stopped reading, and missed the last 2s" } else { none }
}

// Linux only empties a pipe once both ends are closed. So this end is closed at once, in case the
// pipe couldn't be replaced and the next encoder opens the same one.
fn Outlet.wait_for_tick(edit self) {
  connection = @connection else {
    _ = tasks.sleep(tick)
    return
  }

  if tasks.limit_waits(tick, () => Net.wait_for_close(connection.pipe)) is :closed {
    @connection = none
    Studio.report_encoder("the encoder closed the pipe")
  }
}

// Paces the stream by the clock, until the task is canceled.
pub fn run(path: Path, folder: Folder, rate: Rate) {
  var outlet = Outlet { path, folder }
  while not tasks.is_canceled() {
    frames = Studio.advance(Clock.now())
    Studio.report_encoder(outlet.connect() else outlet.send(frames, rate))
    ticked.wake_all()
    outlet.wait_for_tick()
  }
}
