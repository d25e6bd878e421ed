import ./bench { Bench, schedule_of }

// A recording of ten seconds.
const spare = "backup 900 gives:10000"

fn run(lines: Str, ms: Int) -> Bench {
  var bench = Bench.new(lines)
  bench.run(ms)
  bench
}

fn status_of(bench: Bench, name: Str) -> Text {
  line = bench.station.status().lines().first_where(line => line.starts_with("  {name}: "))
  line?.trim() else panic("the status lists it")
}

test "a backup starts with its item's player, and is stopped with the item if it isn't used" {
  var bench = run("22:00:16 3s news 100 sleeps:4000 gives:3000\n{spare}", 1000)
  expect status_of(bench, "news") == "news: 3s, due in 15s"
  bench.run(6000)
  expect status_of(bench, "news") == "news: 3s, due in 9s, backup ready"
  bench.run(12_020)
  expect bench.started == [(6000, 100), (6000, 900)] and bench.running() == 0
  expect every ms in 10..3000 { bench.heard_at(16_000 + ms) == (100, ms) }
  expect bench.log[1..3] == ["16000 play news from 0s", "19000 end news aired 3s of 3s: complete"]
}

test "backups don't count toward the limit on players" {
  jingles = List.filled_by(9, n => "keep 1s jingle{n} 100 gives:1000\n{spare}").join("\n")
  bench = run(jingles, 500)
  expect bench.starts_of(100).size == 8 and bench.starts_of(900).size == 8
}

test "a backup that fails is tried again by itself" {
  var bench = run("22:00:09 3s news 100 gives:3000\nbackup 900 dies:0 | gives:0 | gives:3000", 2000)
  expect status_of(bench, "news") == "news: 3s, due in 7s, backup not ready"
  bench.run(1000)
  expect status_of(bench, "news") == "news: 3s, due in 6s, backup ready"
  expect bench.starts_of(100) == [20] and bench.starts_of(900) == [20, 1040, 2060]
  expect bench.log[1..] == ["20 retry news its backup failed: it crashed"]
}

test "it's a recording even for a live show, so it isn't run again once it has written" {
  bench =
    run("live 22:00:09 3s news 100 slowly:100\nbackup 900 gives:3000 {each("", "dies:0")}", 8000)
  expect bench.starts_of(900) == [20]
}

test "skipping an item ends its tries and stops its backup" {
  var bench = run("22:00:08 3s news 100 dies:0\n{spare}", 2500)
  expect status_of(bench, "news") == "news: 3s, due in 5.5s, backup ready, NOT READY: it crashed"
  expect bench.station.skip("news") == "news"
  bench.run(10_000)
  expect bench.starts_of(100) == [20, 1040, 2060] and bench.running() == 0
  expect every ms in 250..12_500 { bench.is_filler_at(ms) }
}

test "a load keeps a backup that's standing by, unless its item has changed" {
  news = "22:00:09 3s news 100 gives:9000"
  (backup, marks, running) = each(
    (spare, "100 900", 2),
    ("backup 800 gives:10000", "100 900 100 800", 2),
    ("", "100 900 100", 1),
  )
  var bench = run("{news}\n{spare}", 1000)
  bench.station.load(schedule_of("{news}\n{backup}"))
  bench.run(1000)
  expect bench.started.map(((_, mark)) => "{mark}").join(" ") == marks
  expect bench.running() == running
}
