import ./bench { at, schedule_of }

const night = """
  22:00 5m news1 x
  keep 50m talk1 x
  expendable 5m song1 x
  23:00 5m news2 x
  keep 50m talk2 x
  00:00 5m news3 x
  keep 50m talk3 x
  expendable 5m song3 x
  """

fn progress_of(marks: [(Str, Mark)]) -> Progress {
  date = schedule_of("").night
  Progress { marks: Map.of(marks, ((name, mark)) => (ItemId { night: date, name }, mark)) }
}

fn standings_at(minutes: Int, marks: [(Str, Mark)]) -> List<Standing> {
  progress_of(marks).standings(schedule_of(night).items, at(minutes * 60_000))
}

const whole = Standing.start(0s)

expect standings_at(-60, []).all(standing => standing == whole)

test "a late start joins the block that's due" {
  expect standings_at(62, []) == [:missed, :missed, :missed, :start(2m), whole, whole, whole, whole]
  expect standings_at(65, [])[3..5] == [:missed, whole]
}

test "a long outage misses whole blocks, but not the protected items of the one under way" {
  standings = standings_at(130, [("news1", :on_air(0, at(0)))])
  expect standings == [:ran_out, whole, :missed, :missed, :missed, :missed, whole, whole]
}

test "the item on air moves on with the clock, and a paused one doesn't" {
  standings =
    standings_at(62, [("talk1", :paused(60_000_000)), ("news2", :on_air(1_000_000, at(3_660_000)))])
  expect standings[1] == :resume(1m) and standings[3] == :resume(61s)
}

test "an item isn't repeated when the clock has gone back" {
  expect standings_at(-5, [("news1", :on_air(0, at(0)))])[0] == :resume(10s)
  expect standings_at(-5, [("news1", :on_air(290_000_000, at(0)))])[0] is :ran_out
}

test "a missed item gets another chance, and a finished one doesn't" {
  expect standings_at(-5, [("news1", :missed), ("talk1", :finished)])[..2] == [whole, :done]
}

test "a night is forgotten after a week, unless it's the current one" {
  var progress = progress_of([("a", :finished)])
  id = progress.marks.keys()[0]
  (progress.backups, progress.unaired) = (Map.of_pairs([(id, 0)]), Set.of([id]))
  progress.skipped_at[id] = 0
  other = time.date(Moment.epoch())
  progress.forget_old_nights(other, at(0) + 24h * 7)
  progress.forget_old_nights(schedule_of("").night, at(0) + 24h * 999)
  expect progress.marks.has(id) and progress.backups.has(id) and progress.unaired.has(id)
  expect progress.skipped_at.has(id)
  progress.forget_old_nights(other, at(0) + 24h * 8)
  expect progress == Progress {}
}
