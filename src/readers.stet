// The line of readers that have the pipe open. The first gets the stream, and the rest wait their
// turns. Nothing here waits for a reader to read.
import net
import tasks
import ./audio { Frame, Rate, frame_bytes }
import ./folder { Folder }
import ./pipe { Renewal }

// An encoder can fall this far behind, beyond what the pipe holds, and lose nothing.
const max_backlog = 2s

// Linux writes this much to a pipe whole or not at all (PIPE_BUF). So even if the daemon is killed,
// the next run's first byte starts a frame.
const atomic_bytes = 4096

// The bytes that the pipe hasn't had room for yet.
type Backlog { bytes: List<u8> = [], sent_of_frame: Int = 0 }
  // What has been sent and what's waiting always add up to whole frames.
  claim 0 <= @sent_of_frame < 4 and (@sent_of_frame + @bytes.size) % 4 == 0

fn Backlog.add(edit self, frames: [Frame]) { @bytes.append(audio.encode(frames)) }

fn Backlog.mark_sent(edit self, count: Size) {
  require count <= @bytes.size
  claim @bytes == (old @bytes)[count..]

  @bytes.remove_range(0, count)
  @sent_of_frame = (@sent_of_frame + count) % frame_bytes
}

fn Backlog.drop_whole_frames(edit self) { @bytes.truncate(@bytes.size % frame_bytes) }

// `number` is the one that its pipe is held under, and `has_name` is whether that pipe couldn't be
// replaced, so that the next reader would open it too.
type Connection {
  pipe: net.Conn,
  number: Int = 0,
  has_name: Bool = false,
  backlog: Backlog = Backlog {},
  is_stuck: Bool = false,
}

spec fn no_write_was_split() -> Bool {
  every Net.write_some(_, piece) returned answer {
    if answer is :sent(count) { count == 0 or count == piece.size }
  }
}

// Returns false if the encoder has closed the pipe.
fn Connection.send(edit self, frames: [Frame], max_backlog_bytes: Int) -> Bool {
  // Each write is small enough for Linux to take whole or not at all. As long as it does that, each
  // is whole frames, so there's no moment at which a kill would leave part of one in the pipe.
  claim before Net.write_some(_, piece) { piece.size <= 4096 }
  claim before Net.write_some(_, piece) {
    if old @backlog.sent_of_frame == 0 and no_write_was_split() { piece.size % 4 == 0 }
  }

  claim if old @backlog.sent_of_frame == 0 and no_write_was_split() { @backlog.sent_of_frame == 0 }

  @backlog.add(frames)
  var sent = 0
  while sent < @backlog.bytes.size {
    invariant if @backlog.sent_of_frame == 0 and no_write_was_split() { sent % 4 == 0 }

    piece = @backlog.bytes[sent..].first_items(atomic_bytes)
    :sent(count) = Net.write_some(@pipe, piece) else return false
    if count == 0 { break }
    sent += count
    @is_stuck = false
  }

  @backlog.mark_sent(sent)
  if @backlog.bytes.size > max_backlog_bytes { @is_stuck = true }

  // An encoder that comes back should get the present, and not be behind for the rest of the night.
  if @is_stuck { @backlog.drop_whole_frames() }
  true
}

pub const closed_pipe = "the encoder closed the pipe"

pub type Line { folder: Folder, connections: List<Connection> = [], next_number: Int = 0 }

// The line begins with the readers that stayed connected while the daemon was down.
pub fn Line.new(path: Path, folder: Folder) -> Line {
  var line = Line { folder }
  for number in pipe.list_held(folder) catch _ { return line } {
    held = pipe.open_held(path, folder, number) else continue
    line.connections.push(Connection { pipe: held, number })
    line.next_number = number + 1
  }

  line
}

pub fn Line.is_empty(self) -> Bool { @connections.is_empty() }

// Whether the pipe's name still leads to a pipe that one of the readers has.
pub fn Line.has_named_pipe(self) -> Bool { @connections.any(connection => connection.has_name) }

// Adds the reader that has opened the pipe at `path` to the back, and puts a new pipe there.
pub fn Line.join(edit self, path: Path, take opened: net.Conn) -> Renewal {
  number = if @is_empty() { 0 } else { @next_number }
  @next_number = number + 1
  renewal = pipe.renew(path, @folder, number, @connections.map(other => other.number))
  @connections.push(Connection { pipe: opened, number, has_name: renewal is :failed(_) })
  renewal
}

// This is the only way out of the line, for a reader that a write or a watch has found gone. It
// closes this end at once. Linux only empties a pipe when both ends are closed, and if the pipe
// couldn't be replaced, the next reader opens the same one.
fn Line.leave(edit self, index: Size) { _ = @connections.remove(index) }

// Waits up to `time` for the readers in that part of the line to close their pipes, and lets go of
// those that do. Returns whether there were any.
fn Line.watch(edit self, from: Size, to: Size, time: Duration) -> Bool {
  pipes = @connections[from..to].map(connection => connection.pipe.id())
  has_left =
    tasks.map(pipes, id => tasks.limit_waits(time, () => Net.wait_for_close(id)) is :closed)
  for index in reverse from..to {
    if has_left[index - from] { @leave(index) }
  }

  has_left.has(true)
}

// Waits for `time`, unless the first reader leaves sooner. Returns whether it did.
pub fn Line.watch_first(edit self, time: Duration) -> Bool { @watch(0, 1, time) }

// Readers that gave up waiting would otherwise pile up, for as long as the first one stays.
pub fn Line.check_waiting(edit self) {
  if @connections.size > 1 { _ = @watch(1, @connections.size, 1ms) }
}

// Gives the frames to the first in line that's reading. Returns why nobody got them, if nobody did.
pub fn Line.send(edit self, frames: [Frame], rate: Rate) -> Text? {
  for index in 0..@connections.size {
    was_stuck = @connections[index].is_stuck
    if not @connections[index].send(frames, rate.frames(max_backlog) * frame_bytes) {
      @leave(index)
      return closed_pipe
    }

    if not @connections[index].is_stuck {
      for _ in 0..index { @send_to_back() }
      return none
    }

    // It has only just stopped, and the log has to say so before another takes over.
    if not was_stuck { break }
  }

  "the encoder has stopped reading, and missed the last 2s"
}

// The first in line stays connected, since one that opened its pipe to write too would never see
// that end. If the disk fails, a restart only finds it further ahead than it should be.
fn Line.send_to_back(edit self) {
  var first = @connections.remove(0)
  if pipe.renumber(@folder, first.number, @next_number) { first.number = @next_number }
  @next_number += 1
  @connections.push(first)
}
