// The one station that the daemon's tasks share.
import tasks
import ./station { Station }

// This is woken each time the stream advances.
pub const ticked = tasks.Notify.new()

pub shared port Studio = Station {
  advance,
  note,
  report_encoder,
  take_entries,
  current_progress,
  next_cue,
  room,
  feed,
  player_ended,
  player_gone,
  load,
  skip,
  unskip,
  status,
}
