import json
import ./bench { Bench, at, run, schedule_of }

// Runs the night until `ms`, and then skips that item.
fn skipping(lines: Str, name: Str, ms: Int) -> Bench {
  var bench = run(lines, ms)
  expect bench.station.skip(name) == name
  bench.record()
  bench
}

// Runs on until `ms`, and then puts that item back.
fn put_back(edit bench: Bench, name: Str, ms: Int) {
  bench.run(ms - bench.heard.size)
  expect bench.station.unskip(name) is none
  bench.record()
}

fn expect_refusal(edit bench: Bench, name: Str, refusal: Refusal) {
  before = bench.station
  expect bench.station.unskip(name) == refusal
  expect bench.station.slots == before.slots and bench.station.progress == before.progress
  expect bench.station.entries == before.entries
}

fn order(bench: Bench) -> List<Text> { bench.station.slots.map(slot => slot.item.id.name) }

// Whether that player was heard from `start` until `end`, beginning at its frame `from`.
fn is_heard(bench: Bench, mark: Int, start: Int, end: Int, from: Int = 0) -> Bool {
  every ms in start + 10..end { bench.heard_at(ms) == (mark, from + ms - start) }
}

// In these a player takes a tick to start, so the first item airs from 20 ms.
test "a fixed show that's put back airs on time, and the items below it wait for it again" {
  lines = "keep 3s a 100 gives:3000\n22:00:05 2s news 200 gives:2000\nkeep 2s b 300 gives:2000"
  var bench = skipping(lines, "news", 1000)
  put_back(edit bench, "news", 2000)
  expect order(bench) == ["a", "news", "b"]
  bench.run(8000)
  expect is_heard(bench, 100, 20, 3020) and bench.is_filler_at(3300) and bench.is_filler_at(4999)
  expect is_heard(bench, 200, 5000, 7000) and is_heard(bench, 300, 7000, 9000)
  expect bench.starts_of(200) == [20, 2020] and bench.starts_of(300) == [20]
  expect bench.log_of("news") == """
    1000 skip news aired 0s of 2s: a volunteer skipped it
    2000 unskip news a volunteer put it back
    3020 filler news waiting for its start time
    5000 play news from 0s
    7000 end news aired 2s of 2s: complete
    """
}

const three = "keep 3s a 100 gives:3000\nkeep 3s b 200 gives:3000\nkeep 3s c 300 gives:3000"

test "an item whose place has gone by follows the one on air" {
  var bench = skipping("{three}\nkeep 1s d 400 gives:1000", "b", 1000)
  put_back(edit bench, "b", 4000)
  bench.run(7000)
  expect is_heard(bench, 300, 3020, 6020) and is_heard(bench, 200, 6020, 9020)
  expect is_heard(bench, 400, 9020, 10_020)
}

test "it follows a paused item too, and keeps its order among those that are put back" {
  var bench = skipping("{three}\nkeep 9s d 400 gives:9000\n22:00:07 3s news 500 gives:3000", "b", 0)
  expect bench.station.skip("c") == "c"
  (first, second) = each(("b", "c"), ("c", "b"))
  put_back(edit bench, first, 8000)
  put_back(edit bench, second, 8000)
  expect order(bench) == ["news", "d", "b", "c"]
}

test "a skip can be taken back after a restart and a load, and a crash doesn't undo that" {
  lines = "keep 6s a 100 gives:6000\nkeep 2s b 200 gives:2000"
  var bench = skipping(lines, "b", 1000)
  bench.run(1000)
  bench.crash(lines, 0)
  bench.station.load(schedule_of(lines))
  expect order(bench) == ["a"]
  put_back(edit bench, "b", 3000)
  bench.crash(lines, 0)
  bench.run(6000)
  expect is_heard(bench, 200, 6020, 8020)
}

test "it can be however long after, and airs as the loaded schedule has it" {
  var bench = skipping(three, "b", 1000)
  bench.run(9000)
  bench.jump((24h * 30).ms())
  bench.station.load(schedule_of("keep 1s b 250 gives:1000"))
  put_back(edit bench, "b", 11_000)
  bench.run(2000)
  expect is_heard(bench, 250, 11_020, 12_020)
}

const show = "22:00:02 5s news 100 gives:5000"

test "a fixed show that's already due is joined in progress, and pauses what's on air" {
  var bench = skipping("{show}{each("", "\nkeep 9s talk 200 gives:9000")}", "news", 1000)
  put_back(edit bench, "news", 4000)
  bench.run(4000)
  expect is_heard(bench, 100, 4020, 7000, from: 2020)
  expect bench.log.has("7000 end news aired 2.98s of 5s: complete")
  expect order(bench).is_empty() or is_heard(bench, 200, 7000, 8000, from: 3000)
}

test "a live show that's put back still ends at its time" {
  var bench = skipping("live 22:00:02 7s news 100 slowly:100", "news", 1000)
  put_back(edit bench, "news", 4000)
  bench.run(6000)
  expect bench.log.has("6000 play news from 4s") and bench.is_filler_at(9250)
}

test "a fixed show that would be over is refused, until its time is put right" {
  var bench = skipping(show, "news", 1000)
  bench.run(each(6000, 7000))
  expect_refusal(edit bench, "news", :too_late)
  bench.station.load(schedule_of(show.replace("22:00:02", "22:00:10")))
  put_back(edit bench, "news", 9000)
  bench.run(7000)
  expect is_heard(bench, 100, 10_000, 15_000)
}

test "an item that can't be put back is refused with its own reason, and nothing changes" {
  lines = """
    21:00 1s early 500 gives:1000
    keep 3s a 100 gives:3000
    expendable 3s song 200 gives:3000
    {at(3020)} 3s news 300 gives:3000
    keep 2s b 400 gives:2000
    """
  var bench = skipping(lines, "song", 1000)
  bench.run(3000)
  expect_refusal(edit bench, "song", :too_late)
  expect_refusal(edit bench, "b", :to_come)
  expect_refusal(edit bench, "nosuch", :unknown)
  expect_refusal(edit bench, "", :unknown)
  expect_refusal(edit bench, "news", :under_way)
  expect_refusal(edit bench, "a", :finished)
  expect_refusal(edit bench, "early", :missed)
  bench.run(5000)
  expect is_heard(bench, 300, 3020, 6020) and is_heard(bench, 400, 6020, 8020)
}

test "so is one that was cut, one that has aired since it was put back, and one that's not loaded" {
  var bench =
    skipping("expendable 9s song 400 gives:9000\n{three}\n22:00:10 1s news 500 gives:1000", "b", 0)
  put_back(edit bench, "b", 0)
  expect_refusal(edit bench, "b", :to_come)
  expect bench.station.skip("c") == "c"
  bench.run(12_000)
  expect_refusal(edit bench, "song", :finished)
  expect_refusal(edit bench, "b", :finished)
  bench.station.load(schedule_of(""))
  expect_refusal(edit bench, "c", :unknown)
}

test "a skip that the older program saved stays finished" {
  saved = json.decode_saved<Progress>(`{"marks":[[{"night":"2027-03-01","name":"b"},"finished"]]}`)
  var bench = Bench.from_save(three, saved, 0)
  expect_refusal(edit bench, "b", :finished)
}

test "a save that has every kind of record is gone on from" {
  saved = json.decode_saved<Progress>(
    `{"marks":[[{"night":"2027-03-01","name":"a"},{"skipped":true}],`
      + `[{"night":"2027-03-01","name":"b"},{"stalled":[0,"2027-01-01T00:00:00Z"]}],`
      + `[{"night":"2027-03-01","name":"c"},{"skipped":false}]],"as_of":"2027-01-01T00:00:00Z",`
      + `"backups":[[{"night":"2027-03-01","name":"a"},2000000]],`
      + `"unaired":[{"night":"2027-03-01","name":"b"}],`
      + `"skipped_at":[[{"night":"2027-03-01","name":"a"},5000000]]}`
  )
  lines = """
    keep 10s a 100 gives:10000
    backup 900 gives:20000
    keep 3s b 200 gives:3000
    keep 2s c 300 gives:2000
    """
  var bench = Bench.from_save(lines, saved, 0)
  put_back(edit bench, "a", 1000)
  put_back(edit bench, "c", 1000)
  bench.run(10_000)
  expect is_heard(bench, 200, 20, 3020) and is_heard(bench, 900, 3020, 8020, from: 3000)
  expect is_heard(bench, 300, 8020, 10_020) and bench.starts_of(100).is_empty()
}

test "its backup starts with it, and it can be skipped again" {
  lines = "keep 4s a 100 gives:4000\nkeep 2s b 200 dies:0\nbackup 900 gives:2000"
  var bench = skipping(lines, "b", 1000)
  put_back(edit bench, "b", 2000)
  bench.run(1000)
  is_skipped_again = each(false, true)
  if is_skipped_again { expect bench.station.skip("b") == "b" }
  bench.run(4000)
  expect bench.starts_of(900) == [20, 2020] and bench.running() == 0
  if is_skipped_again {
    expect every ms in 4270..7000 { bench.is_filler_at(ms) }
  } else {
    expect is_heard(bench, 900, 4020, 6020)
  }
}

test "an expendable item that's put back can still be cut" {
  lines =
    "keep 5s a 100 gives:5000\nexpendable 9s song 200 gives:9000\n22:00:09 1s news 300 gives:1000"
  var bench = skipping(lines, "song", 1000)
  put_back(edit bench, "song", 2000)
  bench.run(8000)
  expect bench.log_of("song").contains("\n9000 cut song aired 3.98s of 9s")
}

test "a keep item that the news would have put off follows it, even after a restart" {
  lines = "keep 9s talk 200 gives:9000\n22:00:02 2s news 400 gives:2000"
  var bench = skipping(lines, "talk", each(1000, 2500))
  bench.run(3000 - bench.heard.size)
  bench.crash(lines, 0)
  put_back(edit bench, "talk", 3500)
  bench.crash(lines, 0)
  bench.run(2000)
  expect bench.log.has("4000 play talk from 0s")
}

test "one whose whole block fell in an outage is refused, as a load would have missed it" {
  lines = """
    22:00:02 1s pips 100 gives:1000
    keep 2s talk 200 gives:2000
    22:00:06 2s news 300 gives:2000
    22:00:09 1s sport 400 gives:1000
    """
  var bench = skipping(lines, "talk", 1000)
  bench.crash(lines, 6000)
  bench.run(each(500, 5000))
  expect_refusal(edit bench, "talk", :too_late)
}

test "nothing else is missed, as it would be in a load" {
  lines = "{three}\nexpendable 2s song 400 gives:2000\n22:00:02 1s news 500 gives:1000"
  var bench = skipping(lines, "news", 1000)
  expect bench.station.skip("b") == "b"
  put_back(edit bench, "b", 2500)
  expect order(bench) == ["a", "b", "c", "song"]
}

test "a player that's no longer due soon is stopped, and starts again in its time" {
  lines = "keep 3s a 100 gives:3000\n22:00:30 1s news 200 gives:1000\nkeep 20s b 300 gives:9000 | gives:20000"
  var bench = skipping(lines.replace("gives:9000", each("gives:9000", "gives:1000")), "news", 1000)
  put_back(edit bench, "news", 2000)
  bench.run(50_000)
  expect bench.starts_of(300) == [1020, 21_000] and is_heard(bench, 300, 31_000, 51_000)
}

test "an item that was skipped on air goes on from that frame, whatever comes between" {
  (kind, start_up) = (each("keep", "expendable"), each(0, 3000))
  lines = "{kind} 6s a 100 gives:6000 | sleeps:{start_up} gives:6000\nkeep 2s b 200 gives:2000"
  var bench = skipping(lines, "a", 2020)
  upset = each("none", "crash before", "crash after", "load after")
  if upset == "crash before" { bench.crash(lines, 0) }
  put_back(edit bench, "a", 3000)
  if upset == "crash after" { bench.crash(lines.replace("gives:6000 | ", ""), 0) }
  if upset == "load after" { bench.station.load(schedule_of(lines)) }
  bench.run(9000)
  expect bench.log_of("a").lines().count(line => line.contains(" play ")) == 2
  expect bench.log_of("a").contains(" play a from 2s\n")
  expect bench.log_of("a").ends_with(" end a aired 4s of 6s: complete")
}

test "it does from its latest place if it's skipped again, on air or not" {
  var bench = skipping("keep 6s a 100 gives:6000", "a", 1020)
  put_back(edit bench, "a", 2000)
  bench.run(1020)
  for _ in 0..each(1, 2) {
    expect bench.station.skip("a") == "a"
    put_back(edit bench, "a", 4000)
  }

  bench.run(5000)
  expect is_heard(bench, 100, 2020, 3020, from: 1000)
    and is_heard(bench, 100, 4020, 8020, from: 2000)
}

test "a keep item that was skipped on air isn't missed, though it's alone above the news" {
  var bench = skipping("keep 9s talk 100 gives:9000\n22:00:04 2s news 200 gives:2000", "talk", 1020)
  bench.crash("keep 9s talk 100 gives:9000\n22:00:04 2s news 200 gives:2000", 4000)
  put_back(edit bench, "talk", 5500)
  bench.run(2000)
  expect is_heard(bench, 100, 6000, 7500, from: 1000)
}

test "a fixed show that was skipped on air is joined by the clock, and takes over again" {
  var bench = skipping("{show}\nkeep 9s talk 200 gives:9000", "news", 3000)
  put_back(edit bench, "news", 5000)
  bench.run(3000)
  expect is_heard(bench, 100, 5020, 7000, from: 3020)
  expect bench.log_of("talk").contains("\n5000 pause talk ")
}

test "none of it repeats if the clock has gone back, or it has been given a later time" {
  var bench = skipping(show, "news", 4000)
  if each(true, false) {
    bench.jump(-4000)
  } else {
    bench.station.load(schedule_of(show.replace("22:00:02", "22:00:06")))
  }

  put_back(edit bench, "news", 4000)
  bench.run(6000)
  expect is_heard(bench, 100, 6000, 9000, from: 2000) and bench.is_filler_at(9250)
}

// Its own command would work if it were run again.
const dying = "keep 8s a 100 gives:2000 dies:0 | gives:8000"
const spare = "backup 900 gives:10000"

test "an item that was skipped on its backup comes back on that, even after a restart" {
  lines = "{dying}\n{spare}"
  var bench = skipping(lines, "a", 3020)
  if each(false, true) { bench.crash(lines, 0) }
  put_back(edit bench, "a", 4000)
  if each(false, true) { bench.crash(lines, 0) }
  bench.run(6000)
  expect is_heard(bench, 900, 4020, 9020, from: 1000) and bench.starts_of(100) == [20]
  expect bench.log_of("a").contains("\n9020 end a aired 5s of 8s, of which 5s was the backup: ")
}

test "one that has aired isn't handed to its backup just because its player fails to start" {
  var bench = skipping("keep 8s a 100 gives:8000 | dies:0 | gives:8000\n{spare}", "a", 2020)
  put_back(edit bench, "a", 3000)
  bench.run(3000)
  expect is_heard(bench, 100, 4040, 6000, from: 2000)
}

test "one that hadn't aired is" {
  var bench = skipping("keep 8s a 100 sleeps:99000 | dies:0\n{spare}", "a", 2000)
  put_back(edit bench, "a", 3000)
  bench.run(3000)
  expect is_heard(bench, 900, 3020, 6000)
}

test "it's refused if the schedule leaves it nothing to go on with, and ends if a later one does" {
  lines = "{dying}\n{spare}\nkeep 9s b 200 gives:9000"
  (revised, refusal) = each(
    (lines.replace(spare, ""), Refusal.lost_backup),
    (lines.replace("8s", "3s"), Refusal.used_up),
    (lines.replace("8s", "1s"), Refusal.used_up),
  )
  var bench = skipping(lines, "a", 3020)
  bench.run(980)
  bench.station.load(schedule_of(revised))
  expect_refusal(edit bench, "a", refusal)
  bench.station.load(schedule_of(lines))
  put_back(edit bench, "a", 4000)
  expect bench.station.load(schedule_of(revised)).contains("1 already finished")
  bench.run(10_000)
  expect bench.log_of("a").ends_with("\n4000 end a it was put back, but {refusal.reason}")
  expect bench.starts_of(100) == [20]
}

test "its players are stopped if that's all that a later load changes" {
  lines = "keep 8s a 100 gives:8000 | sleeps:1500 gives:1000\nkeep 9s b 200 gives:9000"
  var bench = skipping(lines, "a", 3020)
  put_back(edit bench, "a", 4000)
  bench.run(1000)
  bench.station.load(schedule_of(lines.replace("8s", "3s")))
  bench.run(20)
  expect bench.running() == 1
  bench.run(9000)
}

const song = "expendable 8s song 100 gives:8000"

test "an expendable item on air isn't cut for one that's put back, which waits for the news" {
  lines = "{song}\nkeep 7s talk 200 gives:7000\n22:00:10 2s news 300 gives:2000"
  var bench = skipping(lines, "talk", 1000)
  put_back(edit bench, "talk", each(2000, 5000))
  if each(false, true) { bench.station.load(schedule_of(lines)) }
  bench.run(18_000)
  expect is_heard(bench, 100, 20, 8020) and is_heard(bench, 300, 10_000, 12_000)
  expect is_heard(bench, 200, 12_000, 19_000)
}

test "a fixed show that's put back only cuts it when its turn comes" {
  (start, end) = each(("06", 6000), ("09", 8020))
  lines = "{song}\nkeep 4s talk 200 gives:4000\n22:00:{start} 2s news 300 gives:2000"
  var bench = skipping(lines, "news", 0)
  put_back(edit bench, "news", 3000)
  bench.run(13_000)
  expect bench.log_of("song").lines().last() is some(line) and line.starts_with("{end} ")
  expect bench.log_of("talk").ends_with("aired 4s of 4s: complete")
}

test "it still gives way to the items that it would have, and the next gives way to them all" {
  (length, line) = each(("1m", "12000 cut song "), ("6s", "10000 cut next "))
  lines = """
    expendable {length} song 100 gives:60000
    expendable 1m next 400 gives:60000
    keep 8s talk 200 gives:8000
    keep 2s notice 500 gives:2000
    22:00:20 2s news 300 gives:2000
    """
  var bench = skipping(lines, "notice", 1000)
  put_back(edit bench, "notice", 2000)
  bench.run(23_000)
  expect bench.log.any(other => other.starts_with(line))
}

test "the player of an item that's put back behind it still starts ten seconds early" {
  lines = "expendable 30s song 100 gives:30000\nkeep 1m talk 200 gives:60000\n22:00:40 2s news 300 gives:2000"
  var bench = skipping(lines, "talk", 0)
  put_back(edit bench, "talk", 2000)
  bench.run(29_000)
  expect bench.starts_of(200) == [20_020] and is_heard(bench, 200, 30_020, 31_000)
}

test "it isn't cut for an item whose player is stopped, and that may now need all its length" {
  lines = """
    {song}
    keep 20s talk 200 gives:20000
    keep 9s notice 400 gives:1000
    22:00:12 2s news 300 gives:2000
    """
  var bench = skipping(lines, "talk", 0)
  put_back(edit bench, "talk", 2000)
  bench.run(7000)
  expect is_heard(bench, 100, 20, 8020)
}

test "the log shows its new turn, even if it's put back in the instant that it was skipped" {
  var bench = skipping("keep 8s a 100 sleeps:99000", "a", 1000)
  put_back(edit bench, "a", 1000)
  bench.run(20)
  expect bench.log.last() == "1000 filler a its player isn't ready"
}

test "a fixed show that's skipped again before its new turn keeps the place that it had aired to" {
  var bench = skipping(show, "news", 3000)
  put_back(edit bench, "news", 5000)
  expect bench.station.skip("news") == "news"
  bench.jump(-4000)
  put_back(edit bench, "news", 5000)
  bench.run(2000)
  expect is_heard(bench, 100, 6000, 7000, from: 1000)
}

test "it keeps that place even if it's missed in between" {
  var bench = skipping(show, "news", 3000)
  put_back(edit bench, "news", 3000)
  bench.jump(9000)
  bench.jump(-12_000)
  expect bench.station.skip("news") == "news"
  put_back(edit bench, "news", 3000)
  bench.station.load(schedule_of(show))
  bench.run(3000)
  expect is_heard(bench, 100, 5000, 6000, from: 1000)
}

const could_not_seek = "its player couldn't skip to where it had got to, and was stopped"

test "a recording that paces itself is given up, and none of it airs again" {
  var bench = skipping("{each("keep", "expendable", "22:00")} 20s a 100 paced:20000", "a", 10_000)
  put_back(edit bench, "a", 10_000)
  bench.run(25_000)
  expect bench.log_of("a").ends_with("\n12020 end a aired 0s of 20s: {could_not_seek}")
  expect bench.running() == 0 and every ms in 10_250..35_000 { bench.is_filler_at(ms) }
}

test "its backup takes over, and has five seconds to get ready" {
  (steps, time, event) = each(
    ("gives:10000", 12_020, "backup a took over 8s in"),
    ("sleeps:4000 gives:10000", 14_020, "backup a took over 8s in"),
    ("sleeps:99000", 15_040, "end a aired 0s of 20s"),
    ("dies:0", 12_020, "end a aired 0s of 20s"),
  )
  var bench = skipping("keep 20s a 100 paced:20000\nbackup 900 {steps}", "a", 10_000)
  put_back(edit bench, "a", 10_000)
  bench.run(25_000)
  expect bench.log.has("{time} {event}: {could_not_seek}")
  expect every ms in 10_250..35_000 { bench.heard_at(ms).0 != 100 }
}

test "it's still given up if the daemon restarts before it has aired again" {
  lines = "{each("keep", "expendable", "22:00")} 20s a 100 paced:20000"
  var bench = skipping(lines, "a", 10_000)
  put_back(edit bench, "a", 10_000)
  bench.run(each(0, 1000))
  bench.crash(lines, 0)
  bench.run(5000)
  expect bench.log_of("a").ends_with(could_not_seek)
}

test "so is a live show's backup that paces itself" {
  var bench = skipping("live 22:00 30s a 100 dies:0\nbackup 900 paced:30000", "a", 10_000)
  put_back(edit bench, "a", 10_000)
  bench.run(5000)
  expect bench.log_of("a").ends_with(could_not_seek)
}

test "one that gets there in time goes on, and after that a restart joins it wherever it is" {
  lines = "keep 1m relay 100 slowly:100\nkeep 8s b 200 gives:8000"
  var bench = skipping(lines, "relay", 7000)
  put_back(edit bench, "relay", 7020)
  bench.run(9980)
  expect is_heard(bench, 100, 15_020, 17_000, from: 5000)
  bench.crash(lines, 0)
  bench.run(5000)
  expect bench.log_of("relay").ends_with("by the clock, but its player couldn't skip there")
}

test "a fixed show that can't catch up with the clock still airs, if it's past what had aired" {
  var bench = skipping("22:00:03 20s news 100 paced:20000", "news", 4000)
  put_back(edit bench, "news", 8000)
  bench.run(6000)
  expect is_heard(bench, 100, 12_000, 14_000, from: 2000)
}
