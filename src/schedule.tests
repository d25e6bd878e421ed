fn london() -> zone.Zone {
  zone.parse_posix("GMT0BST,M3.5.0/1,M10.5.0") else panic("it's valid")
}

fn utc(text: Str) -> Moment { time.parse(text) else panic("it's valid") }
fn items_of(lines: Str) -> List<Item> { copy parse("night 2027-06-01\n{lines}", london()).items }

test "an item's command is the rest of its line" {
  [song, talk] = items_of(
    "# A comment\r\n\n expendable\t3m20s  song  play 'a  b' # c\r\nkeep 1h talk x"
  ) else panic("there are two")
  expect song.id.name == "song" and song.kind is :expendable and song.length == 200s
  expect song.command == "play 'a  b' # c"
  expect talk.kind is :keep and "{talk.id.night}" == "2027-06-01"
}

test "a night runs from noon to noon, in local time" {
  kinds =
    items_of("12:00 1s a x\n23:00:30 1s b x\n00:00 1s c x\n11:59 1s d x").map(item => item.kind)
  starts = ["01T11:00:00", "01T22:00:30", "01T23:00:00", "02T10:59:00"]
  expect kinds == starts.map(start => Kind.fixed(utc("2027-06-{start}Z")))
}

test "a time is refused if the clocks repeat it or skip it, unless it has an offset" {
  expect parse("night 2027-10-30\n01:30 5m news x", london()) fails Invalid {
    problem: :repeated_time,
    ..,
  }

  expect parse("night 2027-03-27\n01:30 5m news x", london()) fails Invalid {
    problem: :skipped_time,
    ..,
  }

  exact = parse("night 2027-10-30\n2027-10-31T01:30+01:00 5m news x", london())
  expect exact.items[0].kind == :fixed(utc("2027-10-31T00:30:00Z"))
}

test "a mistake is reported with its line" {
  cases: [(Str, Problem)] = [
    ("keep 5m talk", :incomplete),
    ("soon 5m talk x", :bad_start),
    ("2027-06-02 5m talk x", :bad_start),
    ("keep 0s talk x", :bad_length),
    ("keep 25h talk x", :bad_length),
    ("keep 5 talk x", :bad_length),
    ("keep 5m a\u{1b}b x", :bad_name),
    ("keep 5m talk x\u{0}", :not_text),
    ("keep 5m news x", :repeated_name),
    ("23:04:59 5m talk x", :overlap),
    ("22:00 5m talk x", :overlap),
  ]
  for (line, problem) in cases {
    expect items_of("23:00 5m news x\n{line}") fails e and e == Invalid { line_number: 3, problem }
  }
}

test "a backup belongs to the item above it, of any kind" {
  start = each("23:00", "live 23:00", "keep", "expendable")
  items =
    items_of("keep 1s a x\n{start} 5m b x\n# A comment\n\n backup\t cat  b \nkeep 1s backup x")
  expect items.map(item => item.backup else "none") == ["none", "cat  b", "none"]
  expect items[1].command == "x" and items[2].id.name == "backup"
}

expect items_of("23:00 5m news x\n23:05 5m talk x").size == 2
expect parse("", london()) fails Invalid { problem: :no_night, .. }
expect parse("keep 5m talk x", london()) fails Invalid { problem: :no_night, .. }
expect parse("\u{feff}night 2027-06-01", london()).items.is_empty()

test "a schedule can have 5,000 items, with or without backups" {
  backup = each("", "\nbackup y")
  lines = List.filled_by(5000, n => "keep 1s item{n} x{backup}").join("\n")
  expect items_of(lines).size == 5000
  expect items_of("{lines}\nkeep 1s more x") fails Invalid { problem: :too_large, .. }
}

test "no line makes it panic" (line: Text) {
  _ = items_of(line) catch _ { [] }
}
