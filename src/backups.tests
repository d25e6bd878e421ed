import json
import ./bench { Bench, item_id, run, schedule_of }

// A recording of ten seconds.
const spare = "backup 900 gives:10000"

fn status_of(bench: Bench, name: Str) -> Text {
  line = bench.station.status().lines().first_where(line => line.starts_with("  {name}: "))
  line?.trim() else panic("the status lists it")
}

test "a backup starts with its item's player, and is stopped with the item if it isn't used" {
  var bench = run("22:00:16 3s news 100 sleeps:4000 gives:3000\n{spare}", 1000)
  expect status_of(bench, "news") == "news: 3s, due in 15s"
  bench.run(6000)
  expect status_of(bench, "news") == "news: 3s, due in 9s, backup ready"
  bench.run(12_020)
  expect bench.started == [(6000, 100), (6000, 900)] and bench.running() == 0
  expect every ms in 10..3000 { bench.heard_at(16_000 + ms) == (100, ms) }
  expect bench.log[1..3] == ["16000 play news from 0s", "19000 end news aired 3s of 3s: complete"]
}

test "backups don't count toward the limit on players" {
  jingles = List.filled_by(9, n => "keep 1s jingle{n} 100 gives:1000\n{spare}").join("\n")
  bench = run(jingles, 500)
  expect bench.starts_of(100).size == 8 and bench.starts_of(900).size == 8
}

test "a backup that fails is tried again by itself" {
  var bench = run("22:00:09 3s news 100 gives:3000\nbackup 900 dies:0 | gives:0 | gives:3000", 2000)
  expect status_of(bench, "news") == "news: 3s, due in 7s, backup not ready"
  bench.run(1000)
  expect status_of(bench, "news") == "news: 3s, due in 6s, backup ready"
  expect bench.starts_of(100) == [20] and bench.starts_of(900) == [20, 1040, 2060]
  expect bench.log[1..] == ["20 retry news its backup failed: it crashed"]
}

test "it's a recording even for a live show, so it isn't run again once it has written" {
  bench =
    run("live 22:00:09 3s news 100 slowly:100\nbackup 900 gives:3000 {each("", "dies:0")}", 8000)
  expect bench.starts_of(900) == [20]
}

test "skipping an item ends its tries and stops its backup" {
  var bench = run("22:00:08 3s news 100 dies:0\n{spare}", 2500)
  expect status_of(bench, "news") == "news: 3s, due in 5.5s, backup ready, NOT READY: it crashed"
  expect bench.station.skip("news") == "news"
  bench.run(10_000)
  expect bench.starts_of(100) == [20, 1040, 2060] and bench.running() == 0
  expect every ms in 250..12_500 { bench.is_filler_at(ms) }
}

test "a load keeps a backup that's standing by, unless its item has changed" {
  news = "22:00:09 3s news 100 gives:9000"
  (backup, marks, running) = each(
    (spare, "100 900", 2),
    ("backup 800 gives:10000", "100 900 100 800", 2),
    ("", "100 900 100", 1),
  )
  var bench = run("{news}\n{spare}", 1000)
  bench.station.load(schedule_of("{news}\n{backup}"))
  bench.run(1000)
  expect bench.started.map(((_, mark)) => "{mark}").join(" ") == marks
  expect bench.running() == running
}

test "the backup airs from exactly the show's time, if its own player hangs or has failed" {
  (steps, reason) = each(("sleeps:99000", "it has written no audio"), ("dies:0", "it crashed"))
  var bench = run("{each("", "live")} 22:00:06 3s news 100 {steps}\n{spare}", 6020)
  expect bench.station.status().starts_with("playing: news (backup)\n") and bench.running() == 1
  bench.run(4000)
  expect every ms in 10..3000 { bench.heard_at(6000 + ms) == (900, ms) }
  expect bench.starts_of(100).all(time => time < 6000) and bench.running() == 0
  expect bench.log_of("news").ends_with("""
    6000 backup news took over 0s in: its player wasn't ready: {reason}
    6000 play news from 0s of its backup
    9000 end news aired 3s of 3s, of which 3s was the backup: its time was up, though its player had more
    """)
}

test "a player that's slow to start gets five seconds, and the backup gets as long as it needs" {
  (own, backup, line) = each(
    (5000, 0, "5000 play a from 0s"),
    (5020, 0, "5020 play a from 0s"),
    (5040, 0, "5020 play a from 0s of its backup"),
    (99_000, 7000, "7000 play a from 0s of its backup"),
    (7000, 7000, "7000 play a from 0s"),
  )
  bench = run("keep 9s a 100 sleeps:{own} gives:9000\nbackup 900 sleeps:{backup} gives:9000", 8000)
  expect bench.log.last() == line
}

test "a player that has failed, but is ready in time, isn't displaced" {
  bench = run("22:00:06 3s news 100 dies:0 | gives:3000\n{spare}", 10_000)
  expect bench.log.has("9000 end news aired 3s of 3s: complete")
}

test "nor is one that has aired and comes back from a stall, or one that's silent" {
  steps = each("gives:3000 sleeps:9000 gives:17000", "silence:20000", "gives:3000")
  expect not run("keep 20s a 100 {steps}\n{spare}", 30_000).log_of("a").contains("backup")
}

test "a player that's seeking is waited for, but not one that never starts to" {
  (steps, line) = each(
    ("slowly:300", "11000 play talk from 31s"),
    ("sleeps:99000", "5020 play talk from 0s of its backup"),
    (
      "sleeps:2000 slowly:100",
      "5980 play talk from 24s by the clock, but its player couldn't skip there",
    ),
    ("gives:100 sleeps:99000", "7000 play talk from 0s of its backup"),
  )
  expect run("21:59:40 1m talk 100 {steps}\n{spare}", 12_000).log.last() == line
}

test "when a player dies, the backup follows what it wrote, for what's left of the length" {
  bench = run("keep 6s a 100 gives:2000 dies:0\n{spare}", 7000)
  expect bench.heard_at(2019) == (100, 1999) and bench.starts_of(100) == [20]
  expect every ms in 10..4000 { bench.heard_at(2020 + ms) == (900, ms) }
  expect bench.log[1..5].join("\n") == """
    20 play a from 0s
    2020 backup a took over 2s in: its player died: it crashed
    2020 play a from 0s of its backup
    6020 end a aired 6s of 6s, of which 4s was the backup: its time was up, though its player had more
    """
}

test "after a death, the backup has until the item would have ended to get ready" {
  (length, ready_at, line) = each(
    (6, 4980, "8980 end a aired 6s of 6s, of which 4s was the backup: complete"),
    (6, 5000, "5000 end a aired 2s of 6s: its player died: it crashed"),
    (3, 3980, "4980 end a aired 3s of 3s, of which 1s was the backup: complete"),
    (3, 4000, "4000 end a aired 2s of 3s: its player died: it crashed"),
  )
  backup = "backup 900 sleeps:{ready_at} gives:{length * 1000 - 2000}"
  bench = run("22:00:01 {length}s a 100 gives:2000 dies:0\n{backup}", 10_000)
  expect bench.log.has("3000 filler a its player has died") and bench.log.has(line)
  expect bench.running() == 0
}

test "when the station's patience runs out, the backup takes over if it's ready" {
  (backup, line) = each(
    (spare, "13000 play a from 0s of its backup"),
    ("backup 900 dies:0", "13000 end a aired 2s of 6s: its player didn't recover, and was stopped"),
  )
  bench = run("22:00:01 6s a 100 gives:2000 sleeps:99000\n{backup}", 17_020)
  expect bench.is_filler_at(12_999) and bench.log.has(line) and bench.running() == 0
}

test "the backup's stalls count from zero, and the item ends if it fails too" {
  (steps, time, reason) = each(
    ("sleeps:99000", 26_000, "its player didn't recover, and was stopped"),
    ("dies:0", 18_000, "its player died: it crashed"),
    ("", 16_000, "complete"),
  )
  bench = run("22:00:01 1h a 100 gives:2000 sleeps:99000\nbackup 900 gives:3000 {steps}", 30_000)
  expect bench.log.has("{time} end a aired 5s of 1h0m0s, of which 3s was the backup: {reason}")
  expect bench.started.size == 2 and bench.running() == 0
}

test "an expendable item that has a backup waits for it" {
  bench = run("expendable 3s song 100 dies:0\nbackup 900 sleeps:4000 gives:3000", 5000)
  expect bench.log.last() == "4000 play song from 0s of its backup"
}

test "a live show's backup loses nothing in a stall, and still ends at the show's end" {
  bench = run(
    "live 22:00:03 9s news 100 dies:0\nbackup 900 gives:3000 sleeps:8000 gives:9000\nkeep 2s b 200 gives:2000",
    13_000,
  )
  expect bench.log.has("8000 play news from 3s of its backup")
  expect bench.heard_at(8010) == (900, 3010) and bench.log.has("12000 play b from 0s")
}

test "a relay that has aired is tried again until the station's patience runs out" {
  bench = run("live 22:00:03 20s news 100 paced:4000 dies:0 | dies:0\n{spare}", 24_000)
  expect bench.log.has(
    "16000 backup news took over 13s in: its player didn't recover, and was stopped"
  )
  expect bench.heard_at(22_999) == (900, 6999) and bench.is_filler_at(23_500)
}

test "an item on its backup is paused or cut for the news, as its kind says" {
  (kind, line) = each(
    ("keep", "8000 play a from 5.98s of its backup"),
    ("expendable", "6000 cut a aired 5.98s of 9s, of which 5.98s was the backup: it's expendable"),
  )
  bench = run("{kind} 9s a 100 dies:0\n{spare}\n22:00:06 2s news 200 gives:2000", 9000)
  expect bench.log.has("6000 play news from 0s") and bench.log_of("a").contains(line)
}

test "cuts allow for all of an item, until it's known to be shorter" {
  (own, backup, needed) = each(
    ("gives:1000 dies:0", "gives:99000", 9000),
    ("gives:1000 dies:0", "dies:0", 9000),
    ("gives:99000", "gives:3000", 9000),
    ("gives:1000 dies:0", "gives:3000", 4000),
    ("gives:1000 dies:0", "sleeps:100 gives:3000 dies:0", 6000),
    ("gives:1000", "gives:99000", 1000),
  )
  bench = run(
    "expendable 1m song 200 gives:60000\nkeep 9s a 100 {own}\nbackup 900 {backup}\n22:00:15 1s news 300 gives:1000",
    15_000,
  )
  expect bench.log_of("song").contains("\n{15_000 - needed} cut song ")
}

test "the backup's share leaves out what the encoder never got" {
  var bench = run("22:00:01 6s a 100 gives:2000 dies:0\n{spare}", 4000)
  bench.station.report_encoder("nothing is reading the pipe")
  bench.run(1000)
  expect bench.station.skip(none) == "a"
  bench.run(20)
  expect bench.log.has(
    "5000 skip a aired 3s of 6s, of which 1s was the backup: a volunteer skipped it"
  )
}

// Its own command would work if it were run again.
const dying = "22:00:01 8s a 100 gives:2000 dies:0 | gives:8000"

test "after a restart the backup is joined at its own place, and a load changes nothing" {
  lines = "{dying}\n{spare}"
  var bench = run(lines, 4000)
  bench.station.load(schedule_of(lines))
  bench.run(1000)
  for _ in 0..each(1, 2) {
    bench.crash(lines, 0)
    bench.run(500)
    bench.station.load(schedule_of(lines))
  }

  bench.run(5000)
  expect bench.heard_at(4500) == (900, 1500) and bench.starts_of(100) == [20]
  expect bench.log.has("5020 play a from 2.02s of its backup")
  expect every ms in 5600..9000 { bench.heard_at(ms) == (900, ms - 3000) }
  expect bench.is_filler_at(9250)
}

test "so is a live show's, which has fallen behind the show in a stall" {
  lines =
    "live 22:00:03 20s news 100 dies:0\nbackup 900 gives:3000 sleeps:8000 gives:9000 | gives:20000"
  var bench = run(lines, 9000)
  bench.crash(lines, 1000)
  bench.run(14_000)
  expect bench.heard_at(8999) == (900, 3999) and bench.heard_at(11_000) == (900, 6000)
  expect bench.heard_at(22_999) == (900, 17_999) and bench.is_filler_at(23_250)
}

test "a keep item's backup that was stalled or paused goes on from where it stopped" {
  (steps, news) = each(("sleeps:99000", ""), ("gives:9000", "22:00:06 3s news 200 gives:3000"))
  backup = "backup 900 gives:3000 {steps} | gives:9000"
  lines = "22:00 980ms pip 300 gives:980\nkeep 9s a 100 gives:2000 dies:0\n{backup}\n{news}"
  var bench = run(lines, 7000)
  bench.crash(lines, 60_000)
  bench.run(1000)

  // A paused item keeps to the clock while its player takes a tick to start.
  from = if news.is_empty() { "3s" } else { "3.02s" }
  expect bench.log.last() == "67020 play a from {from} of its backup"
  expect bench.starts_of(100) == [20]
}

test "a backup that fails after a restart is tried again, and the item's own command isn't" {
  lines = "{dying}\n{spare} | dies:0 | gives:10000"
  var bench = run(lines, 5000)
  bench.crash(lines, 0)
  bench.run(2000)
  expect bench.log.has("5020 retry a its backup failed: it crashed")
  expect bench.heard_at(6500) == (900, 3500) and bench.starts_of(100) == [20]
}

test "an item doesn't go back from its backup, even if the schedule has lost that" {
  var bench = run("{dying}\n{spare}", 4000)
  bench.station.load(schedule_of(dying))
  bench.run(1000)
  expect bench.heard_at(4999) == (900, 1999)
  bench.crash(dying, 0)
  bench.run(1000)
  expect bench.log.has(
    "5000 end a its backup had taken over when the daemon went down, and can't be joined"
  )
  expect bench.starts_of(100) == [20]
}

test "nor if it's left out of the schedule at the restart, and loaded again" {
  var bench = run("{dying}\n{spare}", 5000)
  bench.crash("", 0)
  bench.run(1000)
  bench.crash("", 0)
  bench.station.load(schedule_of("{dying}\n{spare}"))
  bench.run(1000)
  expect bench.heard_at(6500) == (900, 3500) and bench.starts_of(100) == [20]
}

test "whether any of an item has aired is remembered through a restart" {
  (first_try, time) = each(("sleeps:99000", 4020), ("slowly:100", 14_000))
  lines = "{each("", "live")} 22:00:03 1m a 100 {first_try} | dies:0\n{spare}"
  var bench = run(lines, 4000)
  bench.crash(lines, 0)
  bench.run(11_000)
  expect bench.log.has("{time} play a from 0s of its backup")
}

test "a save from before there were backups still opens" {
  saved = json.decode_saved<Progress>(
    `{"marks":[[{"night":"2027-03-01","name":"a"},{"on_air":[1000000,"2027-03-01T22:00:00Z"]}]]}`
  )
  var bench = Bench.from_save("keep 9s a 100 gives:9000\n{spare}", saved, 1000)
  bench.run(1000)
  expect bench.log.last() == "1020 play a from 2.02s"
}

test "a save that has a backup begin in the future doesn't stop the daemon" {
  saved = Progress {
    marks: Map.of_pairs([(item_id("a"), :paused(1_000_000))]),
    backups: Map.of_pairs([(item_id("a"), 2_000_000)]),
  }

  var bench = Bench.from_save("keep 9s a 100 gives:9000\n{spare}", saved, 0)
  bench.run(1000)
  expect bench.log_of("a").ends_with("can't be joined") and bench.started.is_empty()
}
