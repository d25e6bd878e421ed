import fake_net { Network }
import ./bench { numbered }

with fake_net

test "audio is only dropped in whole frames, even after part of one was sent" {
  var backlog = Backlog {}
  backlog.add([Frame { left: 0x0201, right: 0x0403 }, Frame { left: 5, right: 6 }])
  backlog.mark_sent(1)
  backlog.drop_whole_frames()
  backlog.add([Frame { left: 7, right: 8 }])
  expect backlog.bytes == [2, 3, 4, 7, 0, 8, 0]
}

// Returns both ends of a pipe that holds 3,000 frames, and `extra` bytes of another.
fn new_pipe(extra: Int) -> (Connection, net.ConnId) {
  Network.set_faults(fake_net.Faults { ..fake_net.no_faults, buffer_bytes: 12_000 + extra })
  (near, far) = Network.open_pair()
  (Connection { pipe: near.into_owner() }, far)
}

fn line_of(take connection: Connection) -> Line {
  Line { folder: Folder.new("."), connections: [connection] }
}

fn drain(encoder: net.ConnId, edit got: List<u8>) { _ = Net.read_some(encoder, edit got, 1 << 16) }

// At this rate a frame is a millisecond.
fn Line.send_numbered(edit self, from: Int, to: Int) -> Text? {
  @send(numbered(from, to), Rate { hertz: 1000 })
}

test "an encoder that falls two seconds behind its pipe loses nothing" {
  (connection, encoder) = new_pipe(each(0..4))
  var line = line_of(connection), got = List<u8>()
  expect line.send_numbered(0, 5000) is none
  drain(encoder, edit got)
  expect line.send_numbered(5000, 5020) is none
  drain(encoder, edit got)
  expect got == audio.encode(numbered(0, 5020))
}

test "one that falls further behind is off air, and comes back to the present in whole frames" {
  extra = each(0..4)
  (connection, encoder) = new_pipe(extra)
  var line = line_of(connection), got = List<u8>()
  stopped = "the encoder has stopped reading, and missed the last 2s"
  expect line.send_numbered(0, 5001) == stopped and line.send_numbered(5001, 5020) == stopped
  drain(encoder, edit got)
  expect line.send_numbered(5020, 5040) is none
  drain(encoder, edit got)
  expect got == audio.encode(numbered(0, 3000 + min(extra, 1)) + numbered(5020, 5040))
}
