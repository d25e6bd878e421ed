import ./bench { Bench, run, schedule_of }

test "a player that ends with no audio is tried each second, and its show airs whole and on time" {
  (fault, reason) = each(("dies:0", "it crashed"), ("gives:0", "it wrote no audio: exit code 0"))
  bench = run("22:00:06 2s news 100 {fault} | {fault} | {fault} | gives:2000", 9000)
  expect bench.starts_of(100) == [20, 1040, 2060, 3080]
  expect every ms in 10..2000 { bench.heard_at(6000 + ms) == (100, ms) }
  expect bench.log[1..4] == [
    "20 retry news its player failed: {reason}",
    "6000 play news from 0s",
    "8000 end news aired 2s of 2s: complete",
  ]
}

test "the next try waits until all that the last one started has gone" {
  (lingers, next) = each((500, 1040), (2500, 2540))
  expect run("22:00:06 2s news 100 dies:{lingers} | gives:2000", 9000).starts_of(100) == [20, next]
}

test "a recording that has written one frame isn't run again" {
  bench = run("22:00:06 2s news 100 gives:1 {each("", "dies:0")}", 9000)
  expect bench.starts_of(100) == [20] and not bench.log_of("news").contains("retry")
}

test "stalls add up across tries, until the station's patience runs out" {
  fault = each("dies:0", "gives:0", "sleeps:3000 dies:0")
  bench = run("keep 6s a 100 {fault}\nkeep 2s b 200 gives:2000", 15_000)
  expect bench.log.has("10000 end a aired 0s of 6s: its player didn't recover, and was stopped")
  expect bench.is_filler_at(9999) and bench.heard_at(10_010) == (200, 10)
  expect bench.starts_of(100).size >= 3 and bench.starts_of(100).all(time => time <= 10_000)
  expect bench.starts_of(200).size == 1 and bench.running() == 0
}

test "an item whose player works after its turn has come airs whole" {
  bench = run("22:00:01 3s a 100 dies:0 | dies:0 | gives:3000", 6000)
  expect bench.log[2..5] == [
    "1000 filler a its player isn't ready",
    "2060 play a from 0s",
    "5060 end a aired 3s of 3s: complete",
  ]
}

test "an expendable item whose player has failed gets two seconds of filler, and ends" {
  later = each("dies:0", "sleeps:99000", "sleeps:1000 gives:6000", "slowly:100")
  bench = run(
    "22:00:01 1s a 100 gives:1000\nexpendable 6s song 200 dies:0 | {later}\nkeep 2s b 300 gives:2000",
    7000,
  )
  expect bench.log_of("song") == """
    20 retry song its player failed: it crashed
    2000 filler song its player has died
    4000 end song aired 0s of 6s: its player died: it crashed
    """
  expect bench.starts_of(200) == [20, 1040] and bench.heard_at(4010) == (300, 10)
}

test "one that works in time airs, and is waited for if it stalls later" {
  steps = "dies:0 | gives:2000 sleeps:6000 gives:2000"
  bench = run("22:00:01 1s a 100 gives:1000\nexpendable 4s song 200 {steps}", 10_000)
  expect bench.log_of("song").ends_with("aired 4s of 4s: complete")
}

test "cuts allow for all of an item that's being retried" {
  bench = run(
    """
      expendable 9s song 100 gives:9000
      keep 6s talk 200 dies:0 | dies:0 | dies:0 | gives:6000
      22:00:10 2s news 300 gives:2000
      """,
    11_000,
  )
  expect bench.log.has("10000 end talk aired 6s of 6s: complete")
}

test "tries stop when the item is skipped, replaced or cut" {
  song = "expendable 1h song 100 dies:0"
  var bench = run("keep 5s talk 200 gives:5000\n{song}", 2500)
  match each("skip", "replace", "cut") {
    "skip" => { _ = bench.station.skip("song") }
    "replace" => bench.station.load(schedule_of("expendable 1h song 300 gives:1000"))
    else => bench.station.load(schedule_of("{song}\n22:00:03 1s news 400 gives:1000"))
  }

  bench.run(9000)
  expect bench.starts_of(100) == [20, 1040, 2060]
}

test "loading the same schedule leaves the tries as they were" {
  lines = "22:00:09 2s news 100 dies:0"
  var bench = run(lines, 1500)
  bench.station.load(schedule_of(lines))
  bench.run(1000)
  expect bench.starts_of(100) == [20, 1040, 2060] and bench.log_of("news").count("retry") == 1
}

test "after a restart, the try that works is joined at the right place" {
  lines = "22:00:01 20s talk 100 gives:20000 | dies:0 | gives:0 | gives:20000"
  var bench = run(lines, 5000)
  bench.crash(lines, 0)
  bench.run(3000)
  expect bench.heard_at(7500) == (100, 6500)
}

test "a relay that dies on air has what it wrote aired, and comes back with its newest two seconds" {
  bench = run(
    "live 22:00:03 7s news 100 paced:4000 dies:0 | slowly:100\nkeep 2s b 200 gives:2000",
    11_000,
  )
  expect bench.heard_at(5999) == (100, 3999) and bench.is_filler_at(6500)
  expect every ms in 7030..10_000 { bench.heard_at(ms) == (100, ms - 7020) }
  expect bench.log[1..].join("\n") == """
    3000 play news from 0s
    4020 retry news its player failed: it crashed
    6000 filler news its player has stalled
    7020 play news from 4.02s
    10000 end news aired 5.98s of 7s: its time was up, though its player had more
    10000 play b from 0s
    """
}

test "if the next try is ready before that has aired, it's blended in, and the log says so" {
  bench = run("live 22:00:03 7s news 100 paced:4000 dies:0 | gives:2000 slowly:100", 7000)
  expect bench.log[3..] == ["6000 play news from 3s"]
  expect bench.heard_at(5999) == (100, 3999) and bench.heard_at(6010) == (100, 990)
  expect 990 < bench.heard_at(6004).1 < 3999
}

test "a try that fails meanwhile doesn't cut it short" {
  bench = run("live 22:00:03 7s news 100 paced:4000 dies:0 | gives:500 dies:0", 11_000)
  expect bench.heard_at(5999) == (100, 3999) and bench.is_filler_at(6500)
  expect bench.log_of("news").ends_with("10000 end news aired 3s of 7s: its time was up")
  expect bench.log_of("news").count("retry") == 1
}

test "a relay that ends before its turn has its audio dropped, and is tried again" {
  (ending, reason) = each(("dies:0", "it crashed"), ("", "it ended before its turn: exit code 0"))
  bench = run("live 22:00:05 4s news 100 paced:3000 {ending} | slowly:100", 7000)
  expect bench.log[1..] == [
    "3020 retry news its player failed: {reason}",
    "5000 filler news its player isn't ready",
    "6020 play news from 1.02s",
  ]
  expect bench.heard_at(6030) == (100, 10)
}

test "a relay's failures are in a row until it has been back on air" {
  bench = run("live 22:00:03 30s news 100 dies:0 | paced:500 dies:0 | paced:5000 dies:0", 17_000)
  retries = bench.log.filter(line => line.contains(" retry "))
  expect retries.map(line => line.words().first() else "") == ["20", "7560", "13580"]
}

test "a relay that keeps dropping runs out of patience" {
  bench = run("live 22:00:03 1h news 100 paced:2500 dies:0", 60_000)
  expect bench.log_of("news").ends_with("didn't recover, and was stopped") and bench.running() == 0
}

test "what a failed relay left is dropped if its show is paused" {
  var bench = run("live 22:00:03 9s news 100 paced:4000 dies:0 | slowly:100", 4500)
  bench.station.load(schedule_of("22:00:05 3s flash 300 gives:3000"))
  bench.run(4000)
  expect bench.heard_at(8010) == (100, 990)
}

test "a show whose player is still failing when the clock reaches its end isn't logged as complete" {
  expect run("21:59:58 5s news 100 dies:0", 4000).log
    .has("3000 end news aired 0s of 5s: its time was up")
}

test "but it's kept if the next try has finished, so that there's nothing newer to come" {
  var bench = run("live 22:00:03 9s news 100 paced:4000 dies:0 | gives:500", 5200)
  bench.station.load(schedule_of("22:00:05 3s flash 300 gives:3000"))
  bench.run(5000)
  expect bench.heard_at(8100) == (100, 3300)
  expect bench.log.has("9300 end news aired 3.5s of 9s: complete")
}
