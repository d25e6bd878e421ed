import ./bench { Bench, schedule_of }

const night = """
  22:00:01 20s talk 100 gives:20000
  keep 2s notice 200 gives:2000
  expendable 3s song 300 gives:3000
  22:01 5s news 400 gives:5000
  """

fn run(ms: Int) -> Bench {
  var bench = Bench.new(night)
  bench.run(ms)
  bench
}

test "skipping the item on air stops its player, and the next one follows" {
  var bench = run(5000)
  expect bench.station.skip(none) == "talk"
  bench.run(1000)
  expect bench.log.has("5000 skip talk aired 4s of 20s: a volunteer skipped it")
  expect bench.heard_at(5500).0 == 200 and bench.running() == 0
}

test "a later item can be skipped by name, and stays skipped" {
  var bench = run(5000)
  expect bench.station.skip("notice") == "notice" and bench.station.skip("notice") is none
  bench.run(20)
  bench.crash(night, 1000)
  bench.run(20_000)
  expect bench.log.has("21000 play song from 0s")
}

test "skipping while waiting for the news doesn't skip the news" {
  var bench = run(30_000)
  expect bench.station.skip(none) is none
}

test "a load says what it left out" {
  var bench = run(22_000)
  expect bench.station.load(
    schedule_of(
      "{night}\n22:02 1s late x\n22:03 1s later x".replace("22:00:01", "21:00 1s early x\n22:00:01")
    )
  ) == "loaded the night of 2027-03-01: 4 to come, 1 under way, 1 already finished, 1 missed"
}

expect run(5000).station.status() == """
  playing: talk
  encoder: reading
    talk: 16s, on now
    notice: 2s, keep
    song: 3s, expendable
    news: 5s, due in 55s
  """
