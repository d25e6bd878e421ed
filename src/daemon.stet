// Starts the daemon's tasks, and stops them at a signal.
import error
import io
import json
import net
import sockets
import system
import tasks
import zone
import ./aired
import ./control
import ./filler { Filler }
import ./folder { Folder }
import ./outlet
import ./pipe
import ./players
import ./progress { Progress }
import ./recorder { Changes, Recorder, Saves }
import ./schedule
import ./station { Settings, Station }
import ./studio { Studio }

// How long it may take to stop the players and save the records.
const shutdown_time = 10s

// Nobody may be there to mend a bad schedule, and filler is better than refusing to start.
fn load_schedule(edit station: Station, folder: Folder, local: zone.Zone) {
  parsed = schedule.parse(io.read(folder.schedule(), schedule.max_bytes), local) catch e {
    Log.line("playout: starting with no schedule: {e}")
    return station.note("starting with no schedule: {e}")
  }

  station.load(parsed)
}

// Returns none if the file is damaged or can't be read. Saves are atomic, so a crash can't cause
// that.
fn read_progress(folder: Folder) -> Progress? {
  saved = io.read(folder.progress()) catch e {
    if e.reason is :missing { return Progress {} }
    Log.line("playout: {e}")
    return none
  }

  json.try_decode<Progress>(try saved.utf8())
}

// The night can go on without volunteers.
fn open_socket(edit station: Station, folder: Folder) -> net.Conn? {
  control.listen(folder.socket()) catch e {
    Log.line("playout: starting with no socket: {e}")
    station.note("starting with no socket: {e}")
    none
  }
}

fn report_loss() -> u8 {
  io.report(1, "playout: records were lost, since they couldn't be saved before stopping")
}

// A save on a disk that has hung never returns, so the loss has to be reported from another task.
fn quit_if_saving_hangs() {
  _ = tasks.sleep(forever)  // This ends at the signal.
  if not recorder.wait_until_closed(shutdown_time) { tasks.quit(report_loss()) }
}

// Returns the exit code.
pub fn run(folder: Folder, pipe_path: Path, settings: Settings, take filler: Filler) -> u8 {
  local = zone.local(system.time_zone())

  // On a disk that can't sync, this fails even if the folder is there.
  io.make_folders(folder.top) catch e {
    if not io.exists(folder.top) { fail e }
  }

  // The system releases the lock however this process ends, so it's never left stale.
  _lock = io.lock(folder.lock(), 0s) catch io.Error { reason: :busy, .. } {
    fail error.other("another playout is using {folder.top.display()}")
  }

  pipe.prepare(pipe_path) catch pipe.NotAPipe(_) {
    fail error.other("{pipe_path.display()} isn't a named pipe")
  }

  progress = read_progress(folder)
  is_damaged = progress is none
  last_seen = progress?.as_of
  now = Clock.now()
  var station = Station.new(settings, filler, progress else Progress {}, now)
  station.note("started")
  if last_seen is some(time) {
    station.note("the last run is known to have aired until {aired.stamp(time, local)}")
    if now < time {
      station.note("the clock was behind the last save by {aired.show(time - now)}")
    }
  }

  if is_damaged {
    station.note("progress.json is damaged, so going by the clock alone")
  }

  listener = open_socket(edit station, folder)
  load_schedule(edit station, folder, local)

  var recorder = Recorder.new(folder, local)
  with Studio = take station, Saves = Changes.new() {
    (is_saved, _) = sockets.until_signal([:int, :term, :hup], shutdown_time + 1s, () => {
      tasks.cancel_when(
        () => {
          _ = tasks.all(
            () => recorder.run(),
            () => outlet.run(pipe_path, folder, settings.rate),
            () => players.run(folder.top, settings.rate),
            () => if listener is some(socket) { control.serve(socket, local) },
          )
          Studio.note("stopped")
          recorder.close()
        },
        () => quit_if_saving_hangs(),
      )
    })

    if is_saved { 0 } else { report_loss() }
  }
}
