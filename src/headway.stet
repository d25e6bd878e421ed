// Carries how far an item has got between its slot, which counts frames, and the saved progress. It
// goes as one `Headway`, out by `headway_of` and back by `slot_for`.
part of station

fn Station.headway_of(self, slot: Slot) -> Headway {
  Headway {
    position: @to_position(slot.position),
    has_aired: slot.has_aired,
    backup_start: slot.backup_start.map(start => @to_position(start)),
    waits_for_player: slot.waits_for_player,
  }
}

fn Station.to_position(self, frames: Size) -> Position {
  Position(@settings.rate.duration(frames).micros())
}

// Returns a waiting slot for an item that goes on from `from`, with what's recorded of it.
fn Station.slot_for(self, item: Item, from: Duration) -> Slot {
  claim result.item == item and result.turn is :waiting and is_timed(result, @settings.rate)

  headway = @progress.headway(item, from)

  // Saved times are rounded, so one can be just short of its frame. That one frame would then
  // overrun the next fixed show, and be kept until after it.
  position = @frames(1us * headway.position + 1us)
  length = @frames(item.length)
  due: Int? = if item.kind is :fixed(start) { @settings.rate.frame_at(start) } else { none }
  Slot {
    item,
    due,
    deadline: if item.is_live and due is some(frame) { frame + length } else { none },
    position,
    left: length - position,
    has_aired: headway.has_aired,
    backup_start: headway.backup_start.map(start => @frames(1us * start)),
    waits_for_player: headway.waits_for_player,
  }
}

// Returns what has to be saved, for a later run to rejoin from.
pub fn Station.current_progress(self) -> Progress {
  claim every id: ItemId { result.is_finished(id) == @progress.is_finished(id) }
  claim every id: ItemId { result.is_skipped(id) == @progress.is_skipped(id) }
  claim identical(result.skipped_at, @progress.skipped_at)
  claim every slot in @slots {
    result.has_begun(slot.item.id) == (slot.turn is not :waiting)
  }

  var progress = Progress { ..@progress, as_of: @time() }
  for done, slot in @slots {
    invariant every index, other in @slots {
      progress.has_begun(other.item.id)
        == if index < done {
          other.turn is not :waiting
        } else {
          @progress.has_begun(other.item.id)
        }
    }

    if slot.turn is :waiting { continue }
    headway = @headway_of(slot)
    progress.note_turn(slot.item.id, @mark_for(slot, headway), headway)
  }

  progress
}

// The mark that tells a restart whether a slot that has begun was moving on with the clock.
fn Station.mark_for(self, slot: Slot, headway: Headway) -> Mark {
  is_stalled = if slot.turn is :on_air {
    @announced() is some(:filler(:stalled | :not_ready, _))
  } else {
    headway.waits_for_player
  }

  if is_stalled { return :stalled(headway.position, @time()) }

  // An expendable item is never paused for a show, so it's only waiting to be joined.
  if slot.turn is :on_air or slot.is_expendable() { return :on_air(headway.position, @time()) }
  :paused(headway.position)
}
