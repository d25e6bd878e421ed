// What volunteers can see and do, apart from loading a schedule and taking back a skip.
part of station

const max_listed = 10

// Drops the item of that name, or the one on air. Returns its name, or none if there's no such
// item.
pub fn Station.skip(edit self, name: Text?) -> Text? {
  claim if result is some(dropped) {
    any at, slot in old @slots {
      @slots == (old @slots).without(at)
        and slot.item.id.name == dropped
        and @progress.is_skipped(slot.item.id)
        and (name == dropped or (name is none and slot.turn is :on_air))
    }
  } else {
    @slots == old @slots and every slot in @slots { name != slot.item.id.name }
  }

  index = try @slots.find_where(slot => {
    if name is some(wanted) { slot.item.id.name == wanted } else { slot.turn is :on_air }
  })

  slot = @slots[index]
  skipped = slot.item.id.name
  if slot.turn is not :waiting { @progress.note_skip(slot.item.id, @headway_of(slot)) }
  @remove(index, :skip, "a volunteer skipped it")
  skipped
}

pub fn Station.status(self) -> Text {
  playing: Text = match @announced() {
    none => "nothing yet"
    some(:item(id, is_backup)) => if is_backup { "{id.name} (backup)" } else { id.name }
    some(:filler(:idle, _)) => "filler ({Gap.idle.reason})"
    some(:filler(gap, name)) => "filler ({name}: {gap.reason})"
  }

  var lines: List<Text> = [
    "playing: {playing}",
    "encoder: {if @is_heard { "reading" } else { "NOT READING" }}",
  ]
  var unlisted = 0
  for index, slot in @slots {
    // The news may be in trouble behind any number of items that will be cut.
    if index < max_listed or @trouble(slot) is not none {
      lines.push("  {@describe(slot)}")
    } else {
      unlisted += 1
    }
  }

  if unlisted > 0 { lines.push("  and {unlisted} more") }
  lines.join("\n")
}

fn Station.trouble(self, slot: Slot) -> Text? { @deck_of(slot.player)?.trouble(slot.left_at(@now)) }

fn Station.describe(self, slot: Slot) -> Text {
  state: Text = match slot.turn {
    :on_air => "on now"
    :paused => "paused"
    :waiting => if slot.due is some(due) {
      "due in {@show(max(due - @now, 0))}"
    } else if slot.is_expendable() {
      "expendable"
    } else {
      "keep"
    }
  }

  var line = "{slot.item.id.name}: {@show(slot.left_at(@now))}, {state}"
  if @deck_of(if slot.is_on_backup() { slot.player } else { slot.standby }) is some(deck) {
    line.add(
      if deck.is_ready(slot.left_at(@now)) { ", backup ready" } else { ", backup not ready" }
    )
  }

  // The reason may quote a player, which mustn't be able to control a volunteer's terminal.
  if @trouble(slot) is some(reason) {
    line.add(", NOT READY: {printf.replace_control_chars(reason)}")
  }

  line
}
