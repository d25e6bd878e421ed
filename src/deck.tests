import ./audio
import ./bench { numbered }

// At this rate a frame is a millisecond.
fn new_deck() -> Deck { Deck.new(Rate { hertz: 1000 }, "play") }

fn Deck.feed_numbered(edit self, from: Int, to: Int) { @feed(audio.encode(numbered(from, to))) }

fn Deck.room_in_frames(self) -> Int { (@room() else panic("it hasn't ended")) / frame_bytes }

test "it holds five seconds" {
  var deck = new_deck()
  expect deck.room() == 20_000
  deck.feed_numbered(0, 5000)
  expect deck.room() == 0
  expect deck.play(100) == numbered(0, 100) and deck.room() == 400
}

test "it needs two seconds in hand to start, and again after it runs dry" {
  var deck = new_deck()
  for from in [0, 2000] {
    deck.feed_numbered(from, from + 1999)
    expect deck.playable(60_000) == 0
    deck.feed_numbered(from + 1999, from + 2000)
    expect deck.play(1999) == numbered(from, from + 1999)
    expect deck.playable(60_000) == 1
    _ = deck.play(1)
    deck.stall(20)
  }
}

test "less will do if it's all there is to come, but never part of a frame" {
  var deck = new_deck()
  deck.feed_numbered(0, 300)
  deck.feed([1, 2, 3])
  expect deck.playable(300) == 300 and deck.playable(301) == 0
  deck.end(:died("it crashed"), is_before_turn: false)
  expect deck.playable(301) == 300
}

test "stalls add up, and are slowly earned back" {
  var deck = new_deck()
  deck.stall(6000)
  deck.feed_numbered(0, 5000)
  _ = deck.play(5000)
  deck.stall(4499)
  expect not deck.has_outlasted(10s)
  deck.stall(1)
  expect deck.has_outlasted(10s)
}

test "seeking lands on the right frame, and isn't held against a quick player" {
  var deck = new_deck()
  deck.feed_numbered(0, 10)
  deck.seek_ahead(28_000)
  for window in 0..6 {
    deck.feed_numbered(max(window * 5000, 10), (window + 1) * 5000)
    deck.stall(2000)
  }

  expect deck.is_seeking() and not deck.has_outlasted(3s)
  expect deck.play(5) == numbered(28_000, 28_005) and not deck.is_seeking()
}

// How much a player gives in each second, in tenths of the real speed.
type Pace = Int where 0 <= it <= 100

test "a player that has run a minute ahead only ever airs from the right place" (
  paces: List<Pace>,
) {
  var deck = new_deck(), given = 0, wanted = 100_000
  deck.seek_ahead(wanted)
  for pace in [650] + paces.map(pace => Int(pace)) + List.filled(20, each(0, 10, 15, 100)) {
    count = min(pace * 100, deck.room_in_frames())
    deck.feed(audio.encode(List.filled_by(count, n => counted(given + n))))
    given += count
    if deck.playable(60_000) > 0 {
      expect deck.play(1) == [counted(wanted)]
      return
    }

    if deck.is_seeking() { deck.seek_ahead(1000) }
    wanted += 1000
    deck.stall(1000)
    deck.pass_time(1000)
    if deck.has_outlasted(10s) { return }
  }

  panic("it neither aired nor was stopped")
}

fn counted(n: Int) -> Frame { Frame { left: i16(n / 30_000), right: i16(n % 30_000) } }

test "a player that paces itself is taken from wherever it is" {
  var deck = new_deck()
  deck.seek_ahead(600_000)
  deck.feed_numbered(0, 2000)
  deck.stall(2000)
  deck.feed_numbered(2000, 4000)
  expect not deck.is_seeking() and deck.play(1) == numbered(2000, 2001)
}

test "a player that never starts isn't excused by having to seek" {
  var deck = new_deck()
  deck.seek_ahead(600_000)
  deck.stall(3000)
  expect deck.has_outlasted(3s)
}

type Move = write(Pace) | air(Pace) | pause

test "whenever a live deck goes on air, it begins with the newest two seconds" (moves: List<Move>) {
  var deck = Deck.new(Rate { hertz: 1000 }, "relay", is_live: true)
  var given = 0, aired = 0, is_on_air = false
  for move in moves + [:pause, :write(30), :air(1)] {
    match move {
      :write(tenths) => {
        count = min(tenths * 100, deck.room_in_frames())
        deck.feed(audio.encode(List.filled_by(count, n => counted(given + n))))
        given += count
        if not is_on_air { expect deck.room_in_frames() > 0 }  // Its feed is never held back.
      }
      :air(tenths) => for _ in 0..tenths {
        if deck.playable(60_000) == 0 {
          expect given - aired < 2000
          deck.stall(100)
          is_on_air = false
          continue
        }

        if not is_on_air { (aired, is_on_air) = (given - 2000, true) }
        expect deck.play(100) == List.filled_by(100, n => counted(aired + n))
        aired += 100
      }
      :pause => {
        deck.pause()
        is_on_air = false
      }
    }
  }

  expect is_on_air
}
