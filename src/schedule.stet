// Reads a schedule, whose format README.md describes.
import time
import zone

// These are far above what a night needs. They keep a wrong file from holding up the stream.
pub const max_bytes = 1 << 20
const max_items = 5000

pub type Length = Duration where 1ms <= it <= 24h

// An item is the same show in every schedule that gives it this night and this name.
pub data ItemId { night: time.Date, name: Text }

pub type Kind =
  | fixed(Moment)  // It starts at this time.
  | keep           // It follows the item above it, and is never cut.
  | expendable     // It follows the item above it, as far as there's time.

// A fixed show `is_live` if its player relays something as it happens.
pub data Item {
  id: ItemId,
  kind: Kind,
  length: Length,
  command: Text,
  is_live: Bool = false,
  backup: Text? = none,  // The command for a recording that can take its place.
}

// Whether each fixed show is due to end before any below it starts.
spec fn shows_are_apart(items: [Item]) -> Bool {
  every index, item in items {
    if item.kind is :fixed(start) {
      every earlier in 0..index { ends_by(items[earlier], start) }
    }
  }
}

spec fn ends_by(item: Item, limit: Moment?) -> Bool {
  if item.kind is :fixed(start) { limit is some(end) and start + item.length <= end } else { true }
}

pub type Schedule { pub readonly night: time.Date, pub readonly items: List<Item> }
  claim @items.all_distinct(item => item.id) and shows_are_apart(@items)

pub table Problem | message: LogLine {
  too_large       | "a schedule can have at most 5,000 items and 1 MiB"
  not_text        | "it isn't plain UTF-8 text"
  no_night        | "a schedule has to begin with a line such as: night 2027-01-06"
  incomplete      | "expected a start, a length, a name and a command"
  bad_start       | "the start has to be a time such as 23:00, or keep, or expendable"
  untimed_live    | "live has to be followed by a time such as 23:00"
  repeated_time   | "the clocks show that time twice, so write it as in 2027-10-31T01:30+01:00"
  skipped_time    | "the clocks skip that time on this night"
  bad_length      | "the length has to be from 1ms to 24h, as in 3m20s"
  bad_name        | "the name has a control character"
  repeated_name   | "an earlier item has the same name"
  overlap         | "it starts before the fixed show above it has ended"
  stray_backup    | "a backup has to follow the item that it's for"
  empty_backup    | "backup has to be followed by a command"
  second_backup   | "the item above already has a backup"
}

pub data Invalid { line_number: Int, problem: Problem }

pub Invalid is Shown {
  fn text(self) -> LogLine { "line {@line_number}: {@problem.message}" }
}

const blank = ascii_set(" \t")

// Returns the first word of `text`, and what follows it.
fn cut_word(text: Str) -> (Str, Str) {
  (word, some(rest)) = text.cut_in(blank) else fail Problem.incomplete
  (word, rest.trim_start())
}

// A night runs from noon to noon, so 02:00 is on the morning after its date.
fn parse_local_time(word: Str, night: time.Date, local: zone.Zone) -> zone.LocalResult? {
  if time.TimeOfDay.parse(word) is some(clock) {
    date = if clock.hour < 12 { try night.plus_days(1) } else { night }
    return local.to_moment(zone.LocalTime { date, time: clock })
  }

  // ISO 8601 would take a date alone, or a number such as 2300123, for a midnight.
  if not (word.has('T') and word.has(':')) { return none }
  zone.parse_iso8601(word)?.moment_in(local)
}

fn parse_kind(word: Str, is_live: Bool, night: time.Date, local: zone.Zone) -> Kind {
  time_given = parse_local_time(word, night, local) else {
    if is_live { fail Problem.untimed_live }
    if word == "keep" { return :keep }
    if word == "expendable" { return :expendable }
    fail Problem.bad_start
  }

  match time_given {
    :unique(start) => :fixed(start)
    :ambiguous(_, _) => fail Problem.repeated_time
    :skipped(_, _) => fail Problem.skipped_time
  }
}

fn parse_item(line: Str, night: time.Date, local: zone.Zone) -> Item {
  (first, after_first) = cut_word(line)
  is_live = first == "live"
  (start, after_start) = if is_live { cut_word(after_first) } else { (first, after_first) }
  (length_word, after_length) = cut_word(after_start)
  (name, command) = cut_word(after_length)
  kind = parse_kind(start, is_live, night, local)
  duration = time.parse_duration(length_word) else fail Problem.bad_length
  length = Length.of(duration) else fail Problem.bad_length
  if name.chars.any(c => c.is_unsafe_to_print()) { fail Problem.bad_name }
  Item { id: ItemId { night, name }, kind, length, command, is_live }
}

type Parser {
  night: time.Date? = none,
  items: List<Item> = [],
  names: Set<Text> = Set(),
  last_fixed_end: Moment? = none,
}
  claim @items.all_distinct(item => item.id) and shows_are_apart(@items)
  claim every item in @items { @names.has(item.id.name) and ends_by(item, @last_fixed_end) }

fn Parser.add_line(edit self, bytes: [u8], local: zone.Zone) {
  line = (bytes.utf8() else fail Problem.not_text).trim()
  if line.has(0) { fail Problem.not_text }
  if line.is_empty() or line.starts_with("#") { return }
  night = @night else {
    date = line.strip_prefix("night") else fail Problem.no_night
    @night = time.Date.parse(date.trim()) else fail Problem.no_night
    return
  }

  (word, rest) = line.cut_in(blank)
  if word == "backup" {
    return @add_backup((rest else fail Problem.empty_backup).trim_start())
  }

  if @items.size == max_items { fail Problem.too_large }
  item = parse_item(line, night, local)
  if not @names.add(item.id.name) { fail Problem.repeated_name }
  if item.kind is :fixed(start) {
    if @last_fixed_end is some(end) and start < end { fail Problem.overlap }
    @last_fixed_end = start + item.length
  }

  @items.push(item)
}

fn Parser.add_backup(edit self, command: Str) {
  edit item = @items.last() else fail Problem.stray_backup
  if item.backup is not none { fail Problem.second_backup }
  item.backup = command
}

// Times that have no offset are in the zone `local`.
pub fn parse(bytes: [u8], local: zone.Zone) -> Schedule {
  if bytes.size > max_bytes { fail Invalid { line_number: 1, problem: :too_large } }
  byte_order_mark: [u8] = [0xef, 0xbb, 0xbf]
  var parser = Parser {}, line_number = 0
  for line in (bytes.strip_prefix(byte_order_mark) else bytes).split('\n') {
    line_number += 1
    parser.add_line(line, local) catch problem { fail Invalid { line_number, problem } }
  }

  night = parser.night else fail Invalid { line_number, problem: :no_night }
  Schedule { night, items: take parser.items }
}
