import ./bench { Bench, at, run }

test "players start ten seconds early, and items join with no gap" {
  bench = run("22:00:15 20s a 100 gives:20000\nkeep 3s b 200 gives:3000", 40_000)
  expect bench.started == [(5000, 100), (25_000, 200)]
  expect bench.heard_at(34_999) == (100, 19_999) and bench.heard_at(35_010) == (200, 10)
  expect bench.log.join("\n") == """
    0 filler a waiting for its start time
    15000 play a from 0s
    35000 end a aired 20s of 20s: complete
    35000 play b from 0s
    38000 end b aired 3s of 3s: complete
    38000 filler - nothing is left in the schedule
    """
}

test "a player behind short jingles starts ten seconds early, unless eight are ahead of it" {
  (count, started) = each((3, 8000), (7, 12_000), (8, 16_020))
  jingles = List.filled_by(count, n => "keep 1s jingle{n} 200 gives:1000").join("\n")
  bench = run("22:00:14 1s pips 100 gives:1000\n{jingles}\nkeep 5s talk 300 gives:5000", 17_000)
  expect bench.started.last() == (started, 300)
}

test "so does the news behind short fixed shows" {
  (count, started) = each((3, 8000), (7, 12_000), (8, 15_020))
  jingles = List.filled_by(count, n => "22:00:{15 + n} 1s jingle{n} 200 gives:1000").join("\n")
  bench = run("{jingles}\n22:00:{15 + count} 5s news 300 gives:5000", 17_000)
  expect bench.started.last() == (started, 300)
}

test "an item ends with its player or its length, whichever is first" {
  bench = run("22:00:01 1h a 100 gives:2000\nkeep 2s b 200 gives:99000", 6000)
  expect bench.log.has("3000 end a aired 2s of 1h0m0s: complete")
  expect bench.log.has("5000 end b aired 2s of 2s: its time was up, though its player had more")
  expect bench.running() == 0
}

test "filler covers a stall, and the item goes on from where it stopped" {
  bench = run("22:00:01 6s a 100 gives:3000 sleeps:7000 gives:3000", 12_000)
  expect bench.is_filler_at(5000) and bench.heard_at(7100) == (100, 3100)
  expect bench.log[2..5] == [
    "4000 filler a its player has stalled",
    "7000 play a from 3s",
    "10000 end a aired 6s of 6s: complete",
  ]
}

test "a player that hangs is stopped, and the next item takes over" {
  bench = run("22:00:01 1h a 100 gives:3000 sleeps:999000\nkeep 2s b 200 gives:2000", 17_000)
  expect bench.log.has("14000 end a aired 3s of 1h0m0s: its player didn't recover, and was stopped")
  expect bench.is_filler_at(13_999) and bench.heard_at(15_000).0 == 200 and bench.running() == 0
}

test "a player that trickles is stopped, and doesn't stutter meanwhile" {
  bench = run("keep 1h a 100 slowly:{each(5, 50, 75)}", 60_000)
  expect bench.log_of("a").ends_with("didn't recover, and was stopped") and bench.running() == 0
  expect bench.log.count(line => line.contains(" play ")) <= 5
}

test "a player that paces itself keeps up" {
  expect run("22:00:10 1m a 100 slowly:100", 71_000).log_of("a").lines().size == 3
}

// The feed starts with the daemon, so the number of each frame is when it was written.
test "a live show begins with its feed's newest two seconds, and any other with its first" {
  (mark, first) = each(("live", 3000), ("", 0))
  bench = run("{mark} 22:00:05 4s news 100 slowly:100", 10_000)
  expect bench.heard_at(5010) == (100, first + 10) and bench.heard_at(8999) == (100, first + 3999)
  expect bench.log[1..3] == [
    "5000 play news from 0s",
    "9000 end news aired 4s of 4s: its time was up, though its player had more",
  ]
}

test "a live show's stall makes nothing late" {
  bench = run(
    "live 22:00:05 9s news 100 paced:5000 sleeps:3020 slowly:100\nkeep 2s talk 200 gives:2000",
    15_000,
  )
  expect bench.heard_at(10_010) == (100, 5010)
  expect bench.log[1..].join("\n") == """
    5000 play news from 0s
    7000 filler news its player has stalled
    10000 play news from 5s
    14000 end news aired 6s of 9s: its time was up, though its player had more
    14000 play talk from 0s
    """
}

test "a live show comes back from a stall without its feed's backlog" {
  bench = run("live 22:00:05 9s news 100 paced:5000 sleeps:4020 gives:4000 slowly:100", 10_000)
  expect bench.heard_at(9030) == (100, 7030)
}

test "a live show ends with its time or its player, whichever is first" {
  (steps, line) = each(
    ("sleeps:99000", "14000 end news aired 3s of 9s: its time was up"),
    ("", "8000 end news aired 3s of 9s: complete"),
    ("dies:0 | dies:0", "14000 end news aired 3s of 9s: its time was up"),
  )
  expect run("live 22:00:05 9s news 100 paced:6000 {steps}", 15_000).log.has(line)
}

test "when a player dies, what it wrote airs and then filler takes over" {
  bench = run("22:00:01 1h a 100 gives:3000 dies:0\nkeep 2s b 200 gives:2000", 9000)
  expect bench.heard_at(3999) == (100, 2999) and bench.heard_at(6010) == (200, 10)
  expect bench.log[2..4] == [
    "4000 filler a its player has died",
    "6000 end a aired 3s of 1h0m0s: its player died: it crashed",
  ]
}

test "filler covers a long silence, until the sound is back" {
  bench = run("22:00:01 17s a 100 gives:1000 silence:15000 gives:1000", 19_000)
  expect bench.log[2..5] == [
    "12000 filler a its player is silent",
    "17000 play a from 16s",
    "18000 end a aired 12s of 17s: complete",
  ]
}

test "an item that ends while filler covers for it isn't complete" {
  (start, steps, line) = each(
    ("", "silence:16000", "19000 end a aired 12s of 18s: it ended in silence, under filler"),
    (
      "",
      "sleeps:7000",
      "7000 end a aired 2s of 18s: its player stalled, and then ended with no more audio",
    ),
    (
      "live",
      "sleeps:7000",
      "7000 end a aired 2s of 18s: its player stalled, and then ended with no more audio",
    ),
  )
  expect run("{start} 22:00:01 18s a 100 gives:2000 {steps}", 20_000).log.has(line)
}

test "filler covers a dead line that clicks, through the clicks" {
  clicks = "{"faint:1 silence:7999 ".repeat(3)}faint:1 silence:5999"
  bench = run("22:00:01 35s z 100 {clicks} gives:5000", 37_000)
  expect bench.log[1..5] == [
    "1000 play z from 0s",
    "11000 filler z its player is silent",
    "31000 play z from 30s",
    "36000 end z aired 15s of 35s: complete",
  ]
  expect every ms in 11_250..31_000 { bench.is_filler_at(ms) }
}

test "but not one that has a pip of a tenth of a second in place of each" {
  pips = "{"gives:100 silence:7900 ".repeat(3)}gives:100 silence:5900"
  bench = run("22:00:01 35s z 100 {pips} gives:5000", 37_000)
  expect bench.log[1..3] == ["1000 play z from 0s", "36000 end z aired 35s of 35s: complete"]
}

test "the news is heard from its first frame, though it follows a dead line between two ticks" {
  bench = run("keep 1m dead 100 silence:60000\n{at(15_013)} 3s news 500 gives:3000", 16_000)
  expect bench.log.last() == "15013 play news from 0s" and bench.heard_at(15_023) == (500, 10)
}

test "a pause at the start of the news isn't added to a silence from before the filler" {
  bench = run(
    "22:00:01 10s a 100 gives:500 silence:9500\n22:00:20 3s news 500 silence:1000 gives:2000",
    24_000,
  )
  expect bench.log.has("23000 end news aired 3s of 3s: complete")
}

test "a show with sound only on the right isn't taken for silence" {
  bench = run("22:00:01 15s a 0 gives:15000", 17_000)
  expect bench.heard_at(15_999) == (0, 14_999)
  expect bench.log.has("16000 end a aired 15s of 15s: complete")
}

test "time lost in a stall comes out of the expendable items nearest the news" {
  bench = run(
    """
      22:00:01 6s talk 100 gives:3000 sleeps:10000 gives:3000
      expendable 10s song1 200 gives:10000
      expendable 4s song2 300 gives:4000
      keep 5s notice 400 gives:5000
      22:00:26 2s news 500 gives:2000
      """,
    29_000,
  )
  expect bench.log_of("song1") == """
    13000 play song1 from 0s
    21000 cut song1 aired 8s of 10s: it's expendable, and the nearest to a fixed show give way first: news is due in 5s, items that can't be cut need 5s before then, and this one had 2s to go
    """
  expect bench.log_of("song2").starts_with("21000 cut song2 aired 0s of 4s: it's expendable")
  expect bench.log.has("26000 end notice aired 5s of 5s: complete")
  expect bench.heard_at(26_010) == (500, 10)
}

test "each figure that explains a cut is the right one" {
  bench = run(
    """
      22:00:01 1s jingle 100 gives:1000
      expendable 7s song 200 gives:7000
      keep 11s talk 300 gives:11000
      expendable 4s encore 400 gives:4000
      keep 2s notice 500 gives:2000
      22:00:11 3s news 600 gives:3000
      keep 6s weather 700 gives:6000
      """,
    3000,
  )
  expect bench.log_of("song") == """
    2000 cut song aired 0s of 7s: it's expendable, and the nearest to a fixed show give way first: news is due in 9s, items that can't be cut need 13s before then, and this one had 7s to go
    """
}

test "protected items that don't fit go on after the news, with nothing lost" {
  bench = run(
    """
      keep 20s talk 100 gives:20000
      expendable 5s song 200 gives:5000
      keep 2s notice 300 gives:2000
      22:00:12 2s news 500 gives:2000
      """,
    26_000,
  )
  expect bench.heard_at(12_010) == (500, 10) and bench.heard_at(14_020) == (100, 12_000)
  expect bench.log[2..].join("\n") == """
    12000 cut song aired 0s of 5s: it's expendable, and was still ahead of news when that was due
    12000 pause talk 8.02s of it will follow news
    12000 play news from 0s
    14000 end news aired 2s of 2s: complete
    14000 play talk from 11.98s
    22020 end talk aired 20s of 20s: complete
    22020 play notice from 0s
    24020 end notice aired 2s of 2s: complete
    24020 filler - nothing is left in the schedule
    """
}

test "there's no step in the wave where filler, an item or the news takes over" {
  bench = run("keep 9s talk 10000 gives:9000\n22:00:05 2s news 20020 gives:2000", 12_000)
  levels = [4500, 4750, 4999, 5004, 5009, 7004, 11_019, 11_144].map(ms => bench.heard_at(ms).0)
  expect levels == [10_000, 5000, 20, 10_020, 20_020, 15_010, 10_000, 20_000]
}

test "the log says that a paused item went on, even if the news had no audio" {
  bench = run("keep 9s talk 100 gives:9000\n22:00:05 2s news 500 gives:0", 16_000)
  expect bench.log[3..] == [
    "5000 pause talk 4.02s of it will follow news",
    "5000 filler news its player isn't ready",
    "15000 end news aired 0s of 2s: its player didn't recover, and was stopped",
    "15000 play talk from 4.98s",
  ]
}

test "the log doesn't count what the encoder never got" {
  var bench = Bench.new("22:00:01 5s a 100 gives:5000")
  bench.station.report_encoder("nothing is reading the pipe")
  bench.run(4000)
  bench.station.report_encoder(none)
  bench.run(3000)
  expect bench.log[..5] == [
    "0 off_air - nothing is reading the pipe",
    "0 filler a waiting for its start time (off air)",
    "1000 play a from 0s (off air)",
    "4000 on_air - the encoder is reading",
    "6000 end a aired 2s of 5s: complete",
  ]
}

test "the stream catches up on a short delay, but has no burst or gap when the clock jumps" {
  var station = copy Bench.new("").station
  sizes = [2000, 2000, 60_000, 60_020, -5000, -4980].map(ms => station.advance(at(ms)).size)
  expect sizes == [2000, 0, 0, 20, 0, 20]
}
