// Writes the log, and saves the progress whenever there's something to log. This has a task of its
// own, so a disk that's slow, full or hung can't hold up the stream.
import cores
import io
import json
import tasks
import zone
import ./folder { Folder }
import ./progress { heartbeat }
import ./studio { Studio, ticked }

const retry_interval = 1s

// How long a volunteer waits to hear that a change is saved.
const confirm_time = 5s

// Volunteers' changes are numbered, and the first `saved` of them are on the disk.
pub type Changes {
  count: Int = 0,
  saved: Int = 0,
  schedule: Text? = none,
  is_failing: Bool = false,
  saving_since: MonotonicTime? = none,
  is_closed: Bool = false,
}

pub shared port Saves = Changes {
  add,
  begin_save,
  report,
  is_saved,
  has_failed,
  is_stuck,
  close,
  has_closed,
}

const closed = tasks.Notify.new()

pub fn Changes.new() -> Changes { Changes {} }

fn Changes.add(edit self, take new_schedule: Text?) -> Int {
  if new_schedule is not none { @schedule = new_schedule }
  @count += 1
  @count
}

// Returns how many changes this save covers, and the schedule if there's a new one.
fn Changes.begin_save(edit self, now: MonotonicTime) -> (Int, Text?) {
  @saving_since = now
  (@count, @schedule.take())
}

// `saved` is none if the save failed.
fn Changes.report(edit self, saved: Int?) {
  (@saved, @is_failing) = (saved else @saved, saved is none)
  @saving_since = none
}

fn Changes.close(edit self) {
  @is_closed = true
  closed.wake_all()
}

fn Changes.has_closed(self) -> Bool { @is_closed }
fn Changes.is_saved(self, change: Int) -> Bool { change <= @saved }
fn Changes.has_failed(self) -> Bool { @is_failing }

fn Changes.is_stuck(self, now: MonotonicTime) -> Bool {
  @saving_since is some(start) and now - start > confirm_time
}

// Call this straight after a change to the station, with no wait in between, so that schedules are
// saved in the order they were loaded. If it returns false, the save is still tried again.
pub fn wait_until_saved(take new_schedule: Text?) -> Bool {
  change = Saves.add(new_schedule)
  ticked.wait_until(confirm_time, () => Saves.is_saved(change))
}

pub fn status() -> Text {
  if Saves.has_failed() or Saves.is_stuck(Clock.monotonic()) {
    "\nrecords: NOT BEING SAVED"
  } else {
    ""
  }
}

// `lines` and `schedule` are waiting to be written.
pub type Recorder {
  folder: Folder,
  local: zone.Zone,
  lines: Text = "",
  schedule: Text? = none,
  last_save: MonotonicTime = MonotonicTime.distant_past(),
}

pub fn Recorder.new(folder: Folder, take local: zone.Zone) -> Recorder {
  Recorder { folder, local }
}

// Returns why the new schedule couldn't be saved, if all the rest was.
fn Recorder.write(self, progress: Str) -> io.Error? {
  // The log comes last, so that an item that it shows to have ended is never replayed.
  claim before io.append_lines(_, _, _, _) {
    any io.save(path, saved, durable) returned _ {
      identical(path, @folder.progress()) and saved == progress.bytes and durable
    }
  }

  // Nothing else holds the log back.
  claim after io.save(path, _, _) returned _ {
    @lines.is_empty() or not identical(path, @folder.progress()) or io.append_lines called
  }

  claim if succeeds and result is none and @schedule is some(text) {
    any io.save(path, saved, durable) returned _ {
      identical(path, @folder.schedule()) and saved == text.bytes and durable
    }
  }

  io.save(@folder.progress(), progress)
  var trouble: io.Error? = none
  if @schedule is some(text) {
    io.save(@folder.schedule(), text) catch e { trouble = e }
  }

  if not @lines.is_empty() { io.append_lines(@folder.log(), @lines) }
  trouble
}

fn report_failure(reason: Str) {
  if not Saves.has_failed() { Studio.note("records can't be saved for now: {reason}") }
  Saves.report(none)
}

// What can't be written is kept for the next call.
pub fn Recorder.flush(edit self) {
  // The progress that's saved is no older than the entries that are logged with it.
  claim before Studio.take_entries() { not Studio.current_progress called }

  // A change only counts as saved once the write has succeeded.
  claim before Saves.report(saved) { saved is none or Recorder.write returned none }

  for entry in Studio.take_entries() { @lines.add(entry.line(@local)) }
  now = Clock.monotonic()
  if @lines.is_empty() and @schedule is none and now - @last_save < heartbeat { return }
  (change_count, new_schedule) = Saves.begin_save(now)
  if new_schedule is not none { @schedule = new_schedule }
  progress = json.encode(Studio.current_progress())

  // A write that was abandoned at a cancel might still happen, and would then be repeated.
  trouble = tasks.uncanceled(
    forever,
    () => cores.without_blocking(() => @write(progress)),
  ) catch e {
    return report_failure("{e}")
  }

  (@lines, @last_save) = ("", now)
  if trouble is some(reason) { return report_failure("{reason}") }
  @schedule = none
  Saves.report(change_count)
}

// Runs until the task is canceled.
pub fn Recorder.run(edit self) {
  while (if Saves.has_failed() { tasks.sleep(retry_interval) } else { ticked.wait() }) is :woke {
    @flush()
  }
}

// Makes the last save, and returns whether all the records are on the disk.
pub fn Recorder.close(edit self) -> Bool {
  @flush()
  Saves.close()
  not Saves.has_failed()
}

// Returns false if the last save isn't over in that time. It waits even in a canceled task.
pub fn wait_until_closed(limit: Duration) -> Bool {
  tasks.uncanceled(limit, () => closed.wait_until(forever, () => Saves.has_closed()))
}
