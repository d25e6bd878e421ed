// The entries in the log of what aired.
import printf
import time
import zone

pub type Event =
  | play     // An item's audio is on air from now.
  | filler   // Filler is on air from now.
  | pause    // An item makes way for a fixed show, and will go on afterward.
  | retry    // A player has failed, and its command will be run again.
  | backup   // An item's backup has taken the place of its own player.
  | end      // An item or its player came to an end.
  | cut      // An expendable item was dropped or shortened.
  | skip     // A volunteer dropped an item.
  | unskip   // A volunteer put it back.
  | missed   // An item's time passed before the daemon could air it.
  | off_air  // The encoder isn't getting the stream.
  | on_air   // It is again.
  | daemon   // The daemon started, stopped, loaded a schedule or had trouble.

// `item` is an item's name, or "-" if the entry isn't about one.
pub data Entry { at: Moment, event: Event, item: Text = "-", detail: Text }

// A detail may quote a player, which mustn't be able to forge a line.
pub fn Entry.line(self, local: zone.Zone) -> Text {
  "{stamp(@at, local)} {@event.name.pad_end(7)} {@item} {printf.replace_control_chars(@detail)}\n"
}

pub fn stamp(at: Moment, local: zone.Zone) -> Text { local.format("%FT%T%.3f%:z", at) }
pub fn show(length: Duration) -> Text { time.format_duration(length.round_down(1ms)) }

test "an entry is one line" {
  entry = Entry { at: Moment.from_ms(1500), event: :end, item: "news", detail: "a\nb" }
  expect entry.line(zone.Zone.new_utc())
    == "1970-01-01T00:00:01.500+00:00 end     news a\u{fffd}b\n"
}
