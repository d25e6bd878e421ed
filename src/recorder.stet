// Writes the log, and saves the progress whenever there's something to log. This has a task of its
// own, so a disk that's slow, full or hung can't hold up the stream.
import cores
import io
import json
import tasks
import zone
import ./folder { Folder }
import ./studio { Studio, ticked }

const retry_interval = 1s

pub type Recorder { folder: Folder, local: zone.Zone, lines: Text = "", is_failing: Bool = false }

pub fn Recorder.new(folder: Folder, take local: zone.Zone) -> Recorder {
  Recorder { folder, local }
}

// What can't be written is kept for the next call.
pub fn Recorder.flush(edit self) {
  for entry in Studio.take_entries() { @lines.add(entry.line(@local)) }
  if @lines.is_empty() { return }

  saved = json.encode(Studio.current_progress())

  // A write that was abandoned at a cancel might still happen, and would then be repeated.
  tasks.uncanceled(forever, () => cores.without_blocking(() => {
    // This comes first, so that an item that the log shows to have ended is never replayed.
    io.save(@folder.progress(), saved)
    io.append_lines(@folder.log(), @lines)
  })) catch e {
    if not @is_failing { Studio.note("records can't be saved for now: {e}") }
    @is_failing = true
    return
  }

  (@lines, @is_failing) = ("", false)
}

// Runs until the task is canceled.
pub fn Recorder.run(edit self) {
  while (if @is_failing { tasks.sleep(retry_interval) } else { ticked.wait() }) is :woke {
    @flush()
  }
}
