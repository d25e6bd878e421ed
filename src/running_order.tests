import time
import ./schedule { ItemId, Kind }

fn slot_of(kind: Kind, due: Int?, left: Size) -> Slot {
  id = ItemId { night: time.date(Moment.epoch()), name: "item" }
  Slot { item: Item { id, kind, length: 1s, command: "" }, due, left }
}

fn keep(left: Size) -> Slot { slot_of(:keep, none, left) }
fn song(left: Size) -> Slot { slot_of(:expendable, none, left) }
fn news(due: Int) -> Slot { slot_of(:fixed(Moment.epoch()), due, 5) }
fn on_air(slot: Slot) -> Slot { Slot { ..slot, turn: :on_air } }
fn step(slots: [Slot]) -> Step { next_step(slots, 0, scrap: 3) }

expect step([]) is :idle
expect step([news(10)]) == :wait(10, 0)
expect step([song(50)]) == :play(50)
expect step([keep(50), news(0)]) == :start_fixed(1)
expect step([keep(50), news(-7), news(0)]) == :start_fixed(1)

test "an item that ends just as the news is due isn't interrupted" {
  expect step([on_air(keep(0)), news(0)]) is :finish
  expect step([song(4), keep(6), news(10)]) == :play(4)
}

test "the expendable items nearest the news lose their time first" {
  expect step([song(30), song(30), keep(60), news(100)]) == :play(30)
  expect step([song(30), keep(60), news(70)]) == :play(10)
  expect step([song(30), keep(60), news(50)])
    == :cut(Shortfall { fixed: 2, available: 50, needed: 60 })
}

test "nothing starts for a scrap of time, but what's on air uses it" {
  expect step([song(30), news(2)]) is :cut(_)
  expect step([keep(30), news(2)]) == :wait(2, 1)
  expect step([song(2), news(2)]) == :play(2)
  expect step([on_air(keep(30)), news(2)]) == :play(2)
}

test "the news goes ahead of protected items, and expendable ones lose their place" {
  var slots = [keep(1), song(2), keep(3), news(0), song(4)].map(slot => slot)
  expect start_fixed(edit slots, 3) == [song(2)]
  expect slots.map(slot => slot.left) == [5, 1, 3, 4] and slots[0].due is none
}

fn soon(slots: [Slot]) -> List<Size> { starting_soon(slots, 0, lead: 10, max_count: 3) }

expect soon([keep(8), keep(3), keep(1)]) == [0, 1]
expect soon([keep(1), keep(1), keep(1), keep(1), news(9)]) == [0, 1, 2, 4]
expect soon([keep(99), keep(1), news(10), keep(1), news(20)]) == [0, 2]
expect soon([news(2), keep(9), keep(1)]) == [0, 1]

test "cuts are allowed for in what starts soon" {
  expect soon([song(50), song(50), keep(95), news(100)]) == [0, 2]
}
