import zone
import ./bench { Bench, at, item_id, run, schedule_of }

const night = """
  22:00:01 2s jingle 100 gives:2000
  keep 20s talk 200 gives:20000
  keep 2s notice 300 gives:2000
  22:00:25 5s news 400 gives:5000
  """

test "after a crash, the show on air is joined where it would have been" {
  var bench = run(night, 10_000)
  bench.crash(night, 4000)
  bench.run(17_000)
  expect bench.heard_at(15_000) == (200, 12_000)
  expect bench.started.count(((_, mark)) => mark == 100) == 1
  expect bench.log.has("25000 end notice aired 2s of 2s: complete")
    and bench.log.has("25000 play news from 0s")
}

test "a show that would have ended during the outage isn't started again" {
  var bench = run(night, 10_000)
  bench.crash(night, 17_000)
  bench.run(6000)
  expect bench.log.has("27000 end talk it was on air when the daemon went down")
  expect bench.heard_at(28_000) == (400, 3000) and bench.heard_at(31_000).0 == 300
}

test "a show that the news would have paused during the outage still airs the rest" {
  lines =
    "22:00:01 1s a 100 gives:1000\nkeep 9s talk 200 gives:9000\n22:00:06 9s news 400 gives:9000"
  var bench = run(lines, 4000)
  bench.crash(lines, 9000)
  bench.run(8000)
  expect bench.log.has("15000 play talk from 4s") and bench.heard_at(19_999) == (200, 8999)
}

test "an expendable item that the news would have cut during the outage doesn't come back" {
  lines = "expendable 1h music 100 gives:99000\n22:00:06 2s news 400 gives:2000\nkeep 9s talk 200 gives:9000"
  var bench = run(lines, 4000)
  bench.crash(lines, 5000)
  bench.run(1000)
  expect bench.heard_at(9500).0 == 200
  expect bench.log.has(
    "9000 cut music aired 0s of 1h0m0s: it's expendable, and was still ahead of news when that was due"
  )
}

test "an item doesn't move on in any of an outage's fixed shows, and the first is what cuts it" {
  kind = each("keep", "expendable")
  lines = """
    {kind} 60s talk 200 gives:60000
    22:00:01 1s pips 300 gives:1000
    22:00:03 2s news 400 gives:2000
    """
  var bench = Bench.restarted(lines, "talk", :on_air(1_000_000, at(0)), 6000)
  bench.run(1000)

  // Its player takes a tick to start.
  expect bench.log_of("talk").lines().last()
    == if kind == "keep" {
      "6020 play talk from 4.02s"
    } else {
      "6000 cut talk aired 0s of 1m0s: it's expendable, and was still ahead of pips when that was due"
    }
}

test "if the clock is behind the last save, the show on air goes on from ten seconds past it" {
  (saved, line) = each(
    (10_000, "-29980 play talk from 20.02s"),  // Its player takes a tick to start.
    (30_000, "-30000 end talk it was on air when the daemon went down"),
    (31_000, "-30000 end talk it was on air when the daemon went down"),
  )
  lines = "keep 40s talk 200 gives:40000"
  var bench = Bench.restarted(lines, "talk", :on_air(Position(saved * 1000), at(0)), -30_000)
  bench.run(1000)
  expect bench.log_of("talk").lines().last() == line
  expect bench.is_filler_at(500) == (saved > 10_000)
}

test "a keep item that was stalled goes on from where it stopped, whatever the clock says" {
  (outage, start_up) = (each(-30_000, 1400, 100_000), each(0, 3000))
  var bench = run("keep 20s talk 200 gives:3000 sleeps:99000", 5020)
  lines = "keep 20s talk 200 sleeps:{start_up} gives:20000"
  if outage < 0 { bench.lose_power(lines, -outage) } else { bench.crash(lines, Size(outage)) }
  bench.run(21_000)
  expect bench.log_of("talk").contains(" play talk from 3s\n")
  expect bench.log_of("talk").ends_with(" end talk aired 17s of 20s: complete")
}

test "it still does after a second crash, which comes before it has had its turn again" {
  var bench = run("keep 20s talk 200 gives:3000 sleeps:99000", 5020)
  lines = "22:00:05 2s news 400 gives:2000\nkeep 20s talk 200 sleeps:3000 gives:20000"
  bench.crash(lines, 0)
  bench.run(each(0, 500))
  bench.record()
  bench.crash(lines, 0)
  bench.run(5000)
  expect bench.heard_at(6000) == (400, 1000)
  expect bench.log.last() is some(line) and line.ends_with(" play talk from 3s")
}

test "a keep item whose player wasn't ready airs whole after a crash" {
  var bench = run("keep 2s talk 200 sleeps:99000", 3000)
  bench.crash("keep 2s talk 200 gives:2000", 1000)
  bench.run(3000)
  expect bench.log_of("talk").ends_with("play talk from 0s\n6020 end talk aired 2s of 2s: complete")
}

test "a fixed show or an expendable item that was stalled keeps to the clock" {
  start = each("22:00", "expendable")
  var bench = run("{start} 20s talk 200 gives:3000 sleeps:99000", 5020)
  bench.crash("{start} 20s talk 200 gives:20000", 1000)
  bench.run(1000)
  expect bench.log.last() == "6040 play talk from 6s"
}

test "a keep item that has come back from a stall keeps to the clock again" {
  var bench = run("keep 20s talk 200 gives:3000 sleeps:4000 gives:17000", 6000)
  bench.crash("keep 20s talk 200 gives:20000", 1000)
  bench.run(1000)
  expect bench.log[3..] == [
    "4000 play talk from 3s",
    "7000 filler talk its player isn't ready",
    "7020 play talk from 6.02s",
  ]
}

test "a paused show loses nothing in a crash" {
  lines =
    "22:00:01 1s a 100 gives:1000\nkeep 9s talk 200 gives:9000\n22:00:06 5s news 400 gives:5000"
  var bench = run(lines, 7000)
  bench.crash(lines, 1000)
  bench.run(9000)
  expect bench.heard_at(9000) == (400, 3000) and bench.log.has("11000 play talk from 4s")
}

test "a paused show is over if the schedule at the restart gives it no more than has aired" {
  lines = "keep 9s talk 200 gives:9000\n22:00:06 5s news 400 gives:5000"
  var bench = run(lines, 7000)
  bench.crash(lines.replace("9s", each("2s", "5.98s")), 1000)
  bench.run(20)
  expect bench.log.has("8000 end talk it was on air when the daemon went down")
}

test "another night may use the same names, and doesn't wipe the record of this one for a week" {
  lines = "keep 1s jingle 100 gives:1000"
  (days, airings) = each((0, 2), (7, 2), (8, 3))
  var bench = run(lines, 2000)
  bench.jump((24h * days).ms())
  for date in ["2027-03-02", "2027-03-01"] {
    bench.station.load(schedule.parse("night {date}\n{lines}", zone.Zone.new_utc()))
    bench.run(2000)
  }

  expect bench.log_of("jingle").count(" play ") == airings
}

const bulletin = "live 22:00:05 9s news 100 slowly:100\nkeep 2s talk 200 gives:2000"

test "a show that's marked live is back two seconds after a crash, and ends on time" {
  var bench = run(bulletin, 6000)
  bench.crash(bulletin, 0)
  bench.run(9000)
  expect bench.heard_at(8010) == (100, 10)
  expect bench.log[2..].join("\n") == """
    6000 filler news its player isn't ready
    8000 play news from 3s
    14000 end news aired 6s of 9s: its time was up, though its player had more
    14000 play talk from 0s
    """
}

test "one that's found already due doesn't seek either" {
  expect run("live 21:30 1h news 100 slowly:100", 3000).log.last() == "2000 play news from 30m2s"
}

test "if the clock jumps, it outlasts neither its time nor its length" {
  (jump, end) = each((3000, 14_000), (60_000, 66_000), (-60_000, -46_000))
  var bench = run(bulletin, 6000)
  bench.jump(jump)
  bench.run(9000)
  expect bench.log.has("{end} play talk from 0s")
}

test "it isn't complete if a jump cuts off the last of what its player left" {
  var bench = run("live 22:00:05 9s news 100 paced:6000", 7000)
  bench.jump(60_000)
  bench.run(20)
  expect bench.log.has("67000 end news aired 2s of 9s: its time was up")
}

test "if a new schedule interrupts it, it comes back to the present or not at all" {
  var bench = run(bulletin, 6000)
  is_short = each(true, false)
  flash = "22:00:07 {if is_short { 4 } else { 8 }}s flash 300 gives:9000"
  bench.station.load(schedule_of("{flash}\nkeep 2s talk 200 gives:2000"))
  bench.run(10_000)
  expect bench.log.has("7000 pause news it's live, so it only follows flash if its time isn't up")
  if is_short {
    expect bench.heard_at(11_010) == (100, 9010) and bench.log.has("14000 play talk from 0s")
  } else {
    expect bench.log.has("15000 play talk from 0s")
  }
}

test "a player that paces itself is rejoined after a few seconds" {
  lines = "21:30 1h relay 100 slowly:100"
  expect run(lines, 6000).heard_at(5000).0 == 100
}

test "the log says when a player couldn't seek to the place that it gives" {
  bench = run("21:30 1h talk 100 slowly:100", 6000)
  expect bench.heard_at(5000) == (100, 3000)
  expect bench.log.last()
    == "4000 play talk from 30m2.02s by the clock, but its player couldn't skip there"
}

test "it's still judged to pace itself if the news interrupts joining it" {
  lines = "keep 1h relay 100 slowly:100\n22:03:22 90s news 400 gives:90000"
  var bench = run(lines, 200_000)
  bench.crash(lines, 500)
  bench.run(105_000)
  expect bench.heard_at(305_000).0 == 100
}

test "a recording that stalls while it's being joined isn't judged to pace itself" {
  bench = run("21:58 1h talk 100 gives:90000 sleeps:5000 gives:999000", 8000)
  expect bench.heard_at(7000) == (100, 127_000 % 30_000)
}

test "a show that's joined late, and never gets on air, isn't logged as complete" {
  (show, line) = each(
    ("21:59:58 8s news 100 sleeps:60000", "6000 end news aired 0s of 8s"),
    ("21:59 80s news 100 slowly:300", "20000 end news aired 0s of 1m20s"),
  )
  expect run(show, 21_000).log.has("{line}: its time was up, and its player was never ready")
}

test "nor is one whose recording ended during an outage" {
  var bench = run("keep 1m a 100 gives:6000", 4000)
  bench.crash("keep 1m a 100 gives:6000", 5000)
  bench.run(1000)
  expect bench.log_of("a").ends_with(
    "end a aired 0s of 1m0s: its recording ended before the place where it would have been rejoined"
  )
}

test "a new schedule lets the show on air finish, and leaves out what has aired" {
  var bench = run(night, 10_000)
  bench.station.load(schedule_of("keep 2s jingle 100 gives:2000\nkeep 3s extra 500 gives:3000"))
  bench.run(20_000)
  expect bench.started.map(((_, mark)) => mark) == [100, 200, 500]
  expect bench.log.has("23000 end talk aired 20s of 20s: complete")
    and bench.log.has("23000 play extra from 0s")
}

test "an item that's only brought back by a later load doesn't displace the one on air" {
  var bench = run("keep 20s talk 200 gives:20000", 2000)
  bench.crash("keep 3s extra 500 gives:3000", 0)
  bench.run(1000)
  bench.station.load(schedule_of("keep 20s talk 200 gives:20000\nkeep 3s extra 500 gives:3000"))
  expect bench.station.slots.map(slot => slot.item.id.name) == ["extra", "talk"]
}

test "it does go back ahead of a paused item, if that load has already ended all that was listed" {
  (paused, talk, late) = (item_id("paused"), item_id("talk"), item_id("late"))
  saved = Progress {
    marks: Map.of_pairs([(paused, :paused(0)), (talk, :on_air(0, at(0))), (late, :postponed)]),
    skipped_at: Map.of_pairs([(late, 2_000_000)]),
  }

  (lines, order) = each(
    ("keep 1s late x\nkeep 9s paused x\nkeep 9s talk x", "talk paused"),
    ("keep 9s paused x\nkeep 9s talk x\nkeep 1s late x", "paused talk"),
  )
  var bench = Bench.from_save("keep 9s late x", saved, 0)
  bench.station.load(schedule_of(lines))
  expect bench.station.slots.map(slot => slot.item.id.name).join(" ") == order
}

test "one that's under way and past its new length carries on, and also counts as finished" {
  var bench = run("keep 20s talk 200 gives:20000", 5000)
  expect bench.station.load(schedule_of("keep 2s talk 200 gives:20000"))
    == "loaded the night of 2027-03-01: 0 to come, 1 under way, 1 already finished, 0 missed"
  bench.run(16_000)
  expect bench.log.has("20020 end talk aired 20s of 20s: complete")
}

test "a new schedule keeps the players that are standing by, unless their items changed" {
  var bench = run(night, 22_000)
  bench.station.load(schedule_of(night.replace("notice 300", "notice 350")))
  bench.run(4000)
  expect bench.started.map(((_, mark)) => mark) == [100, 200, 300, 400, 350]
  expect bench.log.has("25000 play news from 0s")
}

test "a new schedule stops a player that's no longer wanted" {
  var bench = run("22:00:05 1m a 100 slowly:100", 1000)
  bench.station.load(schedule_of("23:00 1m a 100 slowly:100"))
  expect bench.running() == 1
  bench.run(20)
  expect bench.running() == 0
}

test "so does a clock that's put back, unless the item is still due soon" {
  (jump, running) = each((-60_000, 0), (-1000, 1))
  var bench = run("22:00:05 1m a 100 slowly:100", 1000)
  bench.jump(jump)
  bench.run(20)
  expect bench.running() == running and bench.started.size == 1
}

test "an item that the news went ahead of isn't missed at the next load" {
  lines = "keep 9s talk 200 gives:9000\n22:00:02 2s news 400 gives:2000"
  var bench = run(lines, 3000)
  bench.station.load(schedule_of(lines))
  bench.run(2000)
  expect bench.log.has("4000 play talk from 0s")
}

test "a fixed show that's passed over by the clock is missed, and airs if the clock is put right" {
  var station = copy Bench.new("23:00 5m news 400 gives:5000").station
  for ms in [9_000_000, 9_900_000, 3_595_000, 3_595_020] { _ = station.advance(at(ms)) }
  expect station.take_entries().count(entry => entry.event is :missed) == 1
  expect station.next_cue() is not none
}

test "the item on air carries on when the clock jumps, and the news keeps to the new time" {
  var bench = run(night, 10_000)
  jump = each(-20, -60_000, 2020, 9000)
  bench.jump(jump)
  bench.run(16_000 - jump)
  expect bench.heard_at(10_000) == (200, 7000) and bench.heard_at(25_010 - jump) == (400, 10)
}

test "the news starts on its frame, even in a delay that's caught up" {
  var bench = run(night, 24_000)
  bench.hold_up(2000)
  expect bench.heard_at(24_999) == (300, 1999) and bench.heard_at(25_010) == (400, 10)
}

test "a rejoined show ends on the same frame, though its times were saved in microseconds" {
  rate = Rate { hertz: 44_100 }
  lines = schedule_of("22:00 1m a x")
  (played, saved_at, restarted_at) = (each(0..5), each(1..6), each(10..15))
  position = Position(rate.duration(played).micros())
  marks =
    Map.of_pairs([(lines.items[0].id, Mark.on_air(position, at(0) + rate.duration(saved_at)))])
  filler = Filler.from_bytes("AAAA", rate)
  var station = Station.new(
    Settings { rate, patience: 10s },
    filler,
    Progress { marks },
    at(0) + rate.duration(restarted_at),
  )
  station.load(lines)
  expect station.slots[0].position == played + restarted_at - saved_at
}

// The jingles' recordings are much shorter than their lengths.
const jingles = """
  expendable 1m song 100 gives:60000
  keep 15s j1 200 gives:3000
  keep 15s j2 300 gives:3000
  22:00:45 2s news 400 gives:2000
  """

test "an unchanged schedule or a hold-up doesn't cut the song for jingles that need no time" {
  (upset, ms) = each(("load", 31_000), ("load", 25_000), ("hold-up", 28_000))
  var bench = run(jingles, ms)
  if upset == "load" { bench.station.load(schedule_of(jingles)) } else { bench.jump(3000) }
  bench.run(16_000 + 31_000 - ms)
  expect bench.log_of("song").contains("\n39000 cut song ")
  expect bench.log.filter(line => line.contains(" play ") or line.contains(" filler "))[1..5] == [
    "20 play song from 0s",
    "39000 play j1 from 0s",
    "42000 play j2 from 0s",
    "45000 play news from 0s",
  ]
  expect bench.started.size == 4
}

test "an unchanged schedule or an unskip doesn't restart a ready player behind a short recording" {
  lines = """
    keep 12s a 100 gives:12000
    keep 30s j 200 gives:2000
    keep 5s b 300 sleeps:7000 gives:5000
    backup 900 gives:5000
    keep 2s c 400 gives:2000
    """
  var bench = run(lines, 1000)
  expect bench.station.skip("c") == "c"
  bench.run(10_500)
  if each(true, false) {
    bench.station.load(schedule_of(lines))
  } else {
    expect bench.station.unskip("c") is none
  }

  bench.run(10_000)
  expect bench.starts_of(300).size == 1
  expect bench.log_of("b") == "14020 play b from 0s\n19020 end b aired 5s of 5s: complete"
}
