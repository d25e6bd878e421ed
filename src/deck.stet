// A deck holds one player's audio until it airs, and judges whether the player is keeping up.
import ./audio { Decoder, Frame, Rate, frame_bytes }
import ./seek { Seek }

// How much audio is held ready. After that the player waits for its pipe.
const held = 5s

// How much a player needs in hand to go on air, so that a trickle doesn't stutter.
const cushion = 2s

// A player earns back a second of stalling for this many seconds of playing.
const repayment = 10

// A command is run again this long after a try fails.
const retry_delay = 1s

// A player is expected to be ready this long after it's started.
const start_time = 5s

pub type Ending = finished(how: Text) | died(how: Text)

// The wait between two tries, and whether all that the first one started has gone.
data Retry { waited: Size = 0, is_gone: Bool = false }

pub type Deck {
  rate: Rate,
  pub readonly command: Text,
  // Whether its show is marked live, so that only the newest audio is kept while it's off air.
  is_live: Bool,

  // Its audio.
  decoder: Decoder = Decoder.new(),
  frames: Deque<Frame> = Deque(),
  // What a relay had in hand when it failed on air. It airs first, and isn't joined to `frames`.
  remains: Deque<Frame> = Deque(),
  seek: Seek,

  // Its tries.
  age: Size = 0,               // How long ago the latest try was started.
  has_received: Bool = false,  // Whether that has written a whole frame.
  // Why the last try to fail did, until a later one has gone on air.
  pub readonly failure: Text? = none,
  retry: Retry? = none,
  // How the player ended, once there will be no more tries.
  pub readonly ending: Ending? = none,

  // Its stalls.
  pub readonly has_played: Bool = false,
  is_flowing: Bool = false,  // Whether it has been on air since it last ran dry.
  // The time that filler has covered for it and that it hasn't earned back, times `repayment`.
  debt: Size = 0,
}
  // No frame is kept until those that a seek has to throw away have gone.
  claim @seek.to_discard == 0 or @frames.is_empty()

  // Only the end of a try can lead to another.
  claim every pub method except [end] { old @retry is not none or @retry is none }

pub fn Deck.new(rate: Rate, command: Str, is_live: Bool = false) -> Deck {
  Deck { rate, command, is_live, seek: Seek.new(rate) }
}

// Its command is being run now.
pub fn Deck.start(edit self) {
  @age = 0
  @seek.reset_lead()
}

pub fn Deck.size(self) -> Size { @remains.size + @frames.size }

// How many more bytes the deck has room for, or none if it has no more use for its player.
pub fn Deck.room(self) -> Int? {
  if @ending is not none { return none }
  max(@rate.frames(held) + @seek.to_discard - @frames.size, 0) * frame_bytes
}

pub fn Deck.feed(edit self, piece: [u8]) {
  if @ending is not none { return }
  frames = @decoder.push(piece)
  if not frames.is_empty() { @has_received = true }
  discarded = @seek.receive(frames.size)
  for frame in frames[discarded..] { @frames.push_back(frame) }
  @drop_stale_audio()
}

fn Deck.drop_stale_audio(edit self) {
  if not @is_live or @is_flowing { return }
  for _ in @rate.frames(cushion)..@frames.size { @frames.pop_front() }
}

// Another show has taken its place for now. A player that has ended has nothing newer to wait for.
pub fn Deck.pause(edit self) {
  if not @is_live or @ending is not none { return }
  @remains.clear()
  @is_flowing = false
  @drop_stale_audio()
}

// The stream has moved on by `count` frames, whatever was on air.
pub fn Deck.pass_time(edit self, count: Size) {
  @age += count
  @seek.pass_time(count)
  if edit @retry is some(retry) { retry.waited += count }
}

// Returns why a try that ended in that way has failed, if it has.
fn Deck.why_failed(self, ending: Ending, is_before_turn: Bool) -> Text? {
  match ending {
    :died(how) if not @has_received or @is_live => how
    :finished(how) if not @has_received => "it wrote no audio: {how}"
    :finished(how) if @is_live and is_before_turn => "it ended before its turn: {how}"
    else => none
  }
}

// The try has written all that it will. Any part of a frame that it left never airs. Returns why it
// failed, if that's the first of its player's failures in a row.
pub fn Deck.end(edit self, ending: Ending, is_before_turn: Bool) -> ignorable Text? {
  // A recording that has given a frame is never run again, since that would repeat its audio.
  claim if old @has_received and not @is_live { @retry == old @retry and @ending is not none }

  // Any other try that's over is followed by another, unless it's a relay that finished in its
  // turn. The next one starts on a whole frame.
  claim if old @ending is none
      and (not old @has_received or (@is_live and (is_before_turn or ending is :died(_)))) {
    @retry == Retry {} and @ending is none and @decoder == Decoder.new() and @frames.is_empty()
  }

  if @ending is not none { return none }
  reason = @why_failed(ending, is_before_turn) else {
    @ending = ending
    return none
  }

  in_hand = replace(edit @frames, Deque())
  if @is_flowing { @remains = in_hand }
  (@decoder, @has_received, @is_flowing) = (Decoder.new(), false, false)
  is_first = @failure is none
  (@failure, @retry) = (reason, Retry {})
  if is_first { reason } else { none }
}

// All that the last try started has gone.
pub fn Deck.note_gone(edit self) {
  if edit @retry is some(retry) { retry.is_gone = true }
}

// Returns whether the command has to be run again now. It only says so once for each failure.
pub fn Deck.try_again(edit self) -> Bool {
  claim result == (old @retry is some(wait) and wait.is_gone and wait.waited > @rate.hertz)
  claim if result { @retry is none }

  retry = @retry else return false
  if not retry.is_gone or retry.waited <= @rate.frames(retry_delay) { return false }
  @retry = none
  true
}

// If the player has failed, it's taken to have died, and any try that's under way is dropped.
pub fn Deck.stop_trying(edit self) {
  reason = @failure else return
  (@ending, @retry) = (:died(reason), none)
  @frames.clear()
}

// Throws away the next `count` frames, including any that haven't come yet.
pub fn Deck.seek_ahead(edit self, count: Size) {
  if count == 0 { return }
  in_hand = min(count, @frames.size)
  for _ in 0..in_hand { @frames.pop_front() }
  @seek.extend(count - in_hand)
}

// Like `seek_ahead`, for frames that have aired, so that it never goes on air from among them.
pub fn Deck.seek_past_aired(edit self, count: Size) {
  @seek_ahead(count)
  @seek.mark_as_aired()
}

pub fn Deck.is_seeking(self) -> Bool { @seek.is_under_way() }

// Whether it could only go on air by repeating what has already aired.
pub fn Deck.cannot_seek(self) -> Bool { @seek.has_failed() }

// Whether it paces itself, and so airs from before the place that it was told to seek to.
pub fn Deck.fell_short(self) -> Bool { @seek.fell_short }

// Whether a seek is what it's waiting for, so that it isn't just slow to start. One that paces
// itself has thrown its first audio away, so it still has `start_time` of stalls to get ready in.
pub fn Deck.is_delayed_by_seek(self) -> Bool {
  is_refilling = @seek.was_needed and not @has_played and not @has_outlasted(start_time)
  @has_received and (@is_seeking() or is_refilling)
}

// Whether the latest try has enough in hand to air, for an item that still has `left`.
pub fn Deck.is_ready(self, left: Size) -> Bool {
  needed = if @is_flowing or @ending is not none { 1 } else { @rate.frames(cushion) }
  @frames.size >= min(needed, left)
}

// Whether the player has failed, or was started at least five seconds ago.
pub spec fn Deck.is_overdue(self) -> Bool { @failure is not none or @age >= 5 * @rate.hertz }

// Returns why the player isn't ready, if it has failed or has had time to be.
pub fn Deck.trouble(self, left: Size) -> Text? {
  claim (result is not none) == (@is_overdue() and not @is_ready(left))

  if @is_ready(left) or (@failure is none and @age < @rate.frames(start_time)) { return none }
  if @ending is some(:died(how)) { return how }
  if @is_delayed_by_seek() { return "it's still skipping ahead" }
  if @failure is some(reason) { return reason }
  if @has_played { return "it has stalled" }
  if @has_received { "it has written too little" } else { "it has written no audio" }
}

// How many frames can air now, of the `left` that its item still has.
pub fn Deck.playable(self, left: Size) -> Size {
  claim result <= left and result <= @size()

  if not @remains.is_empty() { return min(@remains.size, left) }
  if @is_ready(left) { min(@frames.size, left) } else { 0 }
}

// Whether its next frame follows on from the last one that aired, with no break.
pub fn Deck.is_unbroken(self) -> Bool { @is_flowing or not @remains.is_empty() }

pub fn Deck.play(edit self, count: Size) -> List<Frame> {
  require count <= @playable(count)
  claim result.size == count

  @debt = max(@debt - count, 0)
  if not @remains.is_empty() { return take_first(edit @remains, count) }
  (@has_played, @is_flowing, @failure) = (true, true, none)
  @seek.finish()
  take_first(edit @frames, count)
}

// Returns up to `count` of the frames that are next to air.
pub fn Deck.peek(self, count: Int) -> List<Frame> {
  next = if @remains.is_empty() { @frames } else { @remains }
  List.filled_by(min(count, next.size), index => next[index])
}

fn take_first(edit frames: Deque<Frame>, count: Size) -> List<Frame> {
  claim result.size == count

  var played = List<Frame>()
  for done in 0..count {
    invariant played.size == done

    played.push(frames.pop_front() else panic("there are at least `count` frames"))
  }

  played
}

// Filler has covered for the player for `count` frames. Once a player that's seeking has written
// something, only the time in which it was too slow counts against it.
pub fn Deck.stall(edit self, count: Size) {
  @is_flowing = false
  lost = if @has_received and @is_seeking() { @seek.judge(count) } else { count }
  @debt += lost * repayment
}

// Stalls add up, so a player that trickles runs out of patience as well as one that hangs.
pub fn Deck.has_outlasted(self, patience: Duration) -> Bool {
  @debt >= @rate.frames(patience) * repayment
}
