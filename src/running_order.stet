// Decides what airs when. A running order lists the slots that haven't finished, and the first one
// is on air unless it has to wait. All times here are in frames.
import ./schedule { Item }

pub type Turn = waiting | on_air | paused

// An item, and how far it has got.
pub data Slot {
  item: Item,
  due: Int?,  // When a fixed show has to start. It's none once it has, and for the other kinds.
  left: Size,
  deadline: Int? = none,  // When a live show is over, however much it has left.
  turn: Turn = :waiting,
  position: Size = 0,  // How far into its audio it is.
  aired: Size = 0,     // How much of that went out in this run of the daemon.
  player: Int? = none,
  standby: Int? = none,  // Its backup's player, until that takes over.
  has_aired: Bool = false,
  // Once its backup has taken over, the `position` at which that recording begins.
  backup_start: Size? = none,
  backup_aired: Size = 0,  // How much of `aired` was the backup.
  bridged: Size = 0,       // How long filler has waited for the backup since its player died.
  // Whether it's a `keep` item that a restart found stalled, or follows on and was put back, and
  // hasn't aired since. Its `position` stays put while the new player gets there.
  waits_for_player: Bool = false,
  // The `position` that it was due to reach before an item was put back. Up to there, it only gives
  // way to a fixed show's turn.
  promised: Size = 0,
}

// Why there's no time for an expendable slot. The fixed show at the index `fixed` is due in
// `available`, and the slots before it that can't be cut need `needed`.
pub data Shortfall { fixed: Size, available: Int, needed: Int }

pub type Step =
  | finish                    // The first slot has nothing left.
  | start_fixed(index: Size)  // That fixed show's time has come.
  | cut(Shortfall)            // The first slot has to go.
  | play(airtime: Int)        // The first slot may air for up to this long.
  | wait(time: Int, Size)     // Nothing can air until the fixed show at that index.
  | idle                      // Nothing is left.

pub fn Slot.is_expendable(self) -> Bool { @item.kind is :expendable }

pub fn Slot.is_on_backup(self) -> Bool { @backup_start is not none }

pub fn Slot.command(self) -> Text {
  if not @is_on_backup() { return @item.command }
  @item.backup else panic("only an item that has a backup goes over to it")
}

// How far it is into the audio of the player that it has now.
pub fn Slot.place(self) -> Size { @position - (@backup_start else 0) }

fn Slot.time_promised(self) -> Int { @promised - @position }

// How much more of it can air, if it goes on from `now`.
pub fn Slot.left_at(self, now: Int) -> Size {
  deadline = @deadline else return @left
  min(@left, max(deadline - now, 0))
}

// Returns the index and the time of the fixed show that's due first.
fn next_fixed(slots: [Slot]) -> (Size, Int)? {
  claim if result is some((index, due)) { index < slots.size and slots[index].due == due }
  claim every slot in slots {
    if slot.due is some(other) { result is some((_, due)) and due <= other }
  }

  index = try slots.find_min_by(slot => (slot.due is none, slot.due else 0))
  (index, try slots[index].due)
}

fn time_to_keep(slots: [Slot]) -> Int {
  slots.sum(slot => if slot.is_expendable() { 0 } else { Int(slot.left) })
}

pub spec fn protected_time(slots: [Slot]) -> Int {
  slots.sum(slot => if slot.item.kind is :expendable { 0 } else { Int(slot.left) })
}

// A slot isn't put on air only to be taken off again in less than `scrap`.
//
// An expendable slot gets whatever time the protected slots before the next fixed show don't need.
// Later expendable slots aren't counted, so those nearest the fixed show lose their time first.
// That puts off each cut until it's sure to be needed.
pub fn next_step(slots: [Slot], now: Int, scrap: Size) -> Step {
  // Nothing airs past a fixed show's time, and no fixed show starts before it.
  claim if result is :play(time) | :wait(time, _) {
    time > 0 and every slot in slots {
      if slot.due is some(due) { now + time <= due }
    }
  }

  claim if result is :play(time) { slots[0].due is none and time <= slots[0].left }
  claim if result is :play(time) and slots[0].deadline is some(deadline) { now + time <= deadline }
  claim if result is :start_fixed(index) { slots[index].due is some(due) and due <= now }
  claim (result is :idle) == slots.is_empty()

  // Once a protected slot is on air, it plays until it's over or another fixed show is due.
  claim if slots.first() is some(slot) and slot.turn is :on_air and slot.due is none {
    slot.item.kind is :expendable or result is :play(_) | :finish | :start_fixed(_)
  }

  // So does any slot, for the time that it was promised.
  claim if slots.first() is some(slot) and slot.turn is :on_air and slot.due is none {
    owed = min(slot.promised - slot.position, slot.left_at(now))
    owed <= 0
      or result is :start_fixed(_)
      or (result is :play(time)
        and (time >= owed or any other in slots { other.due == now + time }))
  }

  // A slot that has time left only goes if it's expendable and doesn't fit, and the figures that
  // explain that are true.
  claim if result is :finish {
    slots[0].left == 0 or (slots[0].deadline is some(deadline) and deadline <= now)
  }

  claim if result is :cut(why) {
    slots[0].item.kind is :expendable
      and slots[why.fixed].due == now + why.available
      and why.needed == protected_time(slots[..why.fixed])
      and why.needed + slots[0].left > why.available
  }

  // An expendable slot never takes time that a protected one needs before the next fixed show,
  // beyond what it was promised when an item was put back.
  claim if result is :play(time) and slots[0].item.kind is :expendable {
    if next_fixed(slots) is some((index, due)) {
      now + time + protected_time(slots[..index]) <= due
        or slots[0].position + time <= slots[0].promised
    }
  }

  first = slots.first() else return :idle
  left = first.left_at(now)
  if first.due is none and left == 0 { return :finish }
  (index, due) = next_fixed(slots) else return :play(left)
  if due <= now { return :start_fixed(index) }

  available = due - now
  if first.due is not none { return :wait(available, index) }

  needed = time_to_keep(slots[..index])
  share = min(max(available - needed, first.time_promised()), available)
  airtime = min(left, if first.is_expendable() { share } else { available })
  is_scrap = first.turn is not :on_air and airtime < min(left, scrap)
  if airtime > 0 and not is_scrap { return :play(airtime) }
  if not first.is_expendable() { return :wait(available, index) }
  :cut(Shortfall { fixed: index, available, needed })
}

pub spec fn are_distinct(slots: [Slot]) -> Bool { slots.all_distinct(slot => slot.item.id) }

// Whether no item is in both lists.
pub spec fn are_apart(slots: [Slot], others: [Slot]) -> Bool {
  every slot in slots {
    every other in others { slot.item.id != other.item.id }
  }
}

// Puts the fixed show at `index` on air. The protected slots that were before it now come after it.
// The expendable ones have lost their place, and are returned.
pub fn start_fixed(edit slots: List<Slot>, index: Size) -> List<Slot> {
  require index < slots.size
  claim slots[0].item == (old slots)[index].item
    and slots[0].turn is :on_air
    and slots[0].due is none
  claim every slot in result { slot.item.kind is :expendable }
  claim slots[1..]
    == (old slots)[..index].filter(slot => slot.item.kind is not :expendable)
      + (old slots)[index + 1..]
  claim if are_distinct(old slots) { are_distinct(slots) and are_apart(result, slots) }

  show = Slot { ..slots[index], due: none, turn: :on_air }
  cut = slots[..index].filter(slot => slot.item.kind is :expendable)
  postponed = slots[..index].filter(slot => slot.item.kind is not :expendable)
  slots = [show] + postponed + slots[index + 1..]
  cut
}

// Returns the indexes of the slots that are expected to start within `lead`. It lists no more than
// `max_count` that follow on, and as many fixed shows, however short they are.
pub fn starting_soon(slots: [Slot], now: Int, lead: Size, max_count: Size) -> List<Size> {
  var followers = List<Size>(), fixed = List<Size>()
  var start = now, spare = spare_time(slots, now)
  for index, slot in slots {
    if slot.due is some(due) {
      if due > now + lead or fixed.size == max_count { break }
      fixed.push(index)
      start = max(start, due) + slot.left
      spare = spare_time(slots[index + 1..], start)
    } else if start <= now + lead and followers.size < max_count {
      var airtime = Int(slot.left_at(start))
      if slot.is_expendable() and spare is some(time) {
        share = max(time, slot.time_promised())
        if share <= 0 { continue }
        airtime = min(airtime, share)
        spare = time - airtime
      }

      followers.push(index)
      start += airtime
    }
  }

  (fixed + followers).sorted()
}

// The time that the expendable slots before the next fixed show have between them, if it's limited.
fn spare_time(slots: [Slot], now: Int) -> Int? {
  (index, due) = try next_fixed(slots)
  due - now - time_to_keep(slots[..index])
}
