import ./bench { Bench, run, schedule_of }

const night = """
  22:00:01 20s talk 100 gives:20000
  keep 2s notice 200 gives:2000
  expendable 3s song 300 gives:3000
  22:01 5s news 400 gives:5000
  """

test "skipping the item on air stops its player, and the next one follows" {
  var bench = run(night, 5000)
  expect bench.station.skip(none) == "talk"
  bench.run(1000)
  expect bench.log.has("5000 skip talk aired 4s of 20s: a volunteer skipped it")
  expect bench.heard_at(5500).0 == 200 and bench.running() == 0
}

test "a later item can be skipped by name, and stays skipped" {
  var bench = run(night, 5000)
  expect bench.station.skip("notice") == "notice" and bench.station.skip("notice") is none
  bench.run(20)
  bench.crash(night, 1000)
  bench.run(20_000)
  expect bench.log.has("21000 play song from 0s")
}

test "skipping while waiting for the news doesn't skip the news" {
  var bench = run(night, 30_000)
  expect bench.station.skip(none) is none
}

test "a load says what it left out" {
  var bench = run(night, 22_000)
  expect bench.station.load(
    schedule_of(
      "{night}\n22:02 1s late x\n22:03 1s later x".replace("22:00:01", "21:00 1s early x\n22:00:01")
    )
  ) == "loaded the night of 2027-03-01: 4 to come, 1 under way, 1 already finished, 1 missed"
}

expect run(night, 5000).station.status() == """
  playing: talk
  encoder: reading
    talk: 16s, on now
    notice: 2s, keep
    song: 3s, expendable
    news: 5s, due in 55s
  """

// The last line of the status, at that time.
fn last_status(lines: Str, ms: Int) -> Text {
  run(lines, ms).station.status().lines().last()?.trim() else panic("a status has lines")
}

test "the status warns of a player that has failed, until it's ready" {
  lines = "22:00:06 2s news 100 dies:0 | dies:0 | dies:0 | gives:2000"
  expect last_status(lines, 2000) == "news: 2s, due in 4s, NOT READY: it crashed"
  expect last_status(lines, 5000) == "news: 2s, due in 1s"
}

test "it warns of any other that isn't ready once it has had five seconds" {
  (start, steps, reason) = each(
    ("22:00:09", "sleeps:99000", "it has written no audio"),
    ("22:00:09", "gives:1999 sleeps:99000", "it has written too little"),
    ("keep", "gives:2000 sleeps:99000", "it has stalled"),
    ("keep", "gives:4000 dies:0", "it crashed"),
    ("21:30", "slowly:300", "it's still skipping ahead"),
  )
  lines = "{start} 1h news 100 {steps}"
  expect not last_status(lines, 5000).contains("NOT READY")
  expect last_status(lines, 5020).ends_with(", NOT READY: {reason}")
}

test "it never warns of a player that keeps up, even as its item ends" {
  var bench = Bench.new("keep 7s a 100 gives:7000\nlive 22:00:09 7s b 200 slowly:100")
  for _ in 0..900 {
    bench.run(20)
    expect not bench.station.status().contains("NOT READY")
  }
}

test "an item that isn't ready is listed, however many are ahead of it" {
  songs = List.filled_by(12, n => "expendable 1m song{n} 200 gives:60000").join("\n")
  var bench = Bench.new("{songs}\n22:00:09 2s news 100 dies:0")
  bench.run(1000)
  expect bench.station.status().lines()[11..]
    == ["  song9: 1m0s, expendable", "  news: 2s, due in 8s, NOT READY: it crashed", "  and 2 more"]
}

test "a player can't put control characters in the status" {
  var bench = Bench.new("22:00:09 2s news 100 sleeps:99000")
  bench.run(20)
  bench.station.player_ended(0, :died("a\u{1b}[2J\rb"))
  expect bench.station.status().ends_with("NOT READY: a\u{fffd}[2J\u{fffd}b")
}
