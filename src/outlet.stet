// Paces the stream onto the named pipe, and lets in the readers that open it. It never waits for
// the encoder, since the night has to keep to the clock whether or not anyone is reading.
import exec
import net
import system
import tasks
import ./audio { Rate }
import ./folder { Folder }
import ./pipe { Renewal }
import ./readers { Line }
import ./studio { Studio, ticked }

const tick = 20ms

const nobody = "nothing is reading the pipe"

type Outlet {
  path: Path,
  line: Line,
  renewal: Renewal = :held,  // What became of the last pipe that was opened by its name.
  vacancy: Text = nobody,    // Why the line is empty, when it is.
}

// If someone has opened the pipe by its name, they join the line.
fn Outlet.look_for_reader(edit self) {
  // A newcomer can only be told apart if the name leads to a pipe that nobody has.
  if @line.has_named_pipe() { return @line.check_waiting() }

  @vacancy = nobody
  match Exec.open_stream(@path, :writes) {
    :ok(opened) => @admit(opened)
    :failed(:closed) => {}
    :failed(cause) => @mend_pipe(cause)
  }
}

// The log is only warned of a trouble with replacing the pipe when that first comes up.
fn Outlet.admit(edit self, take opened: net.Conn) {
  @line.check_waiting()
  renewal = @line.join(@path, opened)
  if renewal != @renewal and renewal.warning() is some(warning) { Studio.note(warning) }
  @renewal = renewal
}

fn Outlet.mend_pipe(edit self, cause: system.FsError) {
  @vacancy = "the pipe can't be opened: {cause}"

  // Someone may have removed it. If it can't be made again, the next tick tries too.
  if cause is :missing {
    pipe.prepare(@path) catch _ {}
  }
}

// Makes the stream up to now, and sends it.
fn Outlet.catch_up(edit self, rate: Rate) {
  frames = Studio.advance(Clock.now())
  Studio.report_encoder(if @line.is_empty() { @vacancy } else { @line.send(frames, rate) })
  ticked.wake_all()
}

fn Outlet.wait_for_tick(edit self) {
  if @line.is_empty() {
    _ = tasks.sleep(tick)
  } else if @line.watch_first(tick) {
    Studio.report_encoder(readers.closed_pipe)
  }
}

// Keeps the stream going until the pipe's disk has answered.
//
// Opening the pipe on a disk that had hung would hold up every task, even inside
// `cores.without_blocking`. Asking about its name doesn't, so that's raced against a loop that goes
// on ticking. A sound disk answers before the first tick, which ends the loop. One that has hung
// leaves the loop to feed the readers that are already in line, and nothing is opened meanwhile.
// That still leaves a disk that hangs between its answer and the opening, as README.md says.
fn Outlet.stream_until_disk_answers(edit self, rate: Rate) {
  path = @path
  _ = tasks.race(
    () => while tasks.sleep(tick) is :woke { @catch_up(rate) },
    () => pipe.wait_for_disk(path),
  )
}

// Paces the stream by the clock, until the task is canceled.
pub fn run(path: Path, folder: Folder, rate: Rate) {
  var outlet = Outlet { path, line: Line.new(path, folder) }
  loop {
    outlet.stream_until_disk_answers(rate)
    if tasks.is_canceled() { return }
    outlet.look_for_reader()
    outlet.catch_up(rate)
    outlet.wait_for_tick()
  }
}
