// Finds a player's place. A command always starts from its beginning, so seeking means throwing its
// audio away up to the place that's wanted. A player that paces itself can't be hurried, and may
// never get there.
import ./audio { Rate }

// A player that's seeking is judged this often.
const window_time = 2s

// A player that paces itself may start with a burst, but it never gets this far ahead of the clock.
const max_paced_lead = 1m

// How much audio has come since the player was last judged, and how long that has taken.
data Window { received: Size = 0, time: Size = 0 }

pub type Seek {
  rate: Rate,
  pub readonly to_discard: Size = 0,
  already_aired: Size = 0,  // How much of `to_discard` listeners have heard.
  window: Window? = none,   // It's none unless a seek is under way.
  pub readonly was_needed: Bool = false,
  // How far the player is ahead of the clock, and whether that has ever been over `max_paced_lead`.
  lead: Int = 0,
  has_run_ahead: Bool = false,
  // Whether it was judged to pace itself, and is still seeking since stopping would mean a repeat.
  is_stuck: Bool = false,
  // Whether it was judged to pace itself, and so stopped seeking before it got to its place.
  pub readonly fell_short: Bool = false,
}
  // What has already aired is among the frames to throw away.
  claim @already_aired <= @to_discard

pub fn Seek.new(rate: Rate) -> Seek { Seek { rate } }

// The player's command is being run now.
pub fn Seek.reset_lead(edit self) { @lead = 0 }

pub fn Seek.pass_time(edit self, count: Size) { @lead -= count }

// Starts a seek through `count` frames that have yet to come, or adds them to the one under way.
pub fn Seek.extend(edit self, count: Size) {
  @to_discard += count
  @was_needed = true
  if @window is none { @window = Window {} }
}

// All that's left to throw away has aired, so the player mustn't go on air from among it.
pub fn Seek.mark_as_aired(edit self) { @already_aired = @to_discard }

// The player has written `count` frames. Returns how many of the first of them to throw away.
pub fn Seek.receive(edit self, count: Size) -> Size {
  @lead += count
  if @lead > @rate.frames(max_paced_lead) { @has_run_ahead = true }
  if edit @window is some(window) { window.received += count }
  discarded = min(@to_discard, count)
  @to_discard -= discarded
  @already_aired -= min(@already_aired, discarded)
  discarded
}

// A seek is under way until the player goes on air, or is judged to pace itself.
pub fn Seek.is_under_way(self) -> Bool { @window is not none }

pub fn Seek.finish(edit self) { @window = none }

// Filler has covered for the seek for `count` frames. At the end of each window, a player that's
// under twice the real speed is judged too slow. Returns how much time counts as a stall for that.
pub fn Seek.judge(edit self, count: Size) -> Size {
  edit window = @window else panic("a seek is under way")
  window.time += count
  (received, time) = (window.received, window.time)
  if time < @rate.frames(window_time) { return 0 }
  @window = Window {}
  if received >= 2 * time { return 0 }

  // One that has run ahead before doesn't pace itself, so it has only stalled.
  if @has_run_ahead or @already_aired > 0 {
    @is_stuck = not @has_run_ahead
    return time
  }

  // Waiting wouldn't help, so it's taken from wherever it is.
  (@window, @fell_short, @to_discard) = (none, @to_discard > 0, 0)
  0
}

// Whether the player can't be hurried past what has already aired.
pub fn Seek.has_failed(self) -> Bool { @is_stuck and @already_aired > 0 }
