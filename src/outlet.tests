test "audio is only dropped in whole frames, even after part of one was sent" {
  var backlog = Backlog {}
  backlog.add([Frame { left: 0x0201, right: 0x0403 }, Frame { left: 5, right: 6 }])
  backlog.mark_sent(1)
  backlog.drop_whole_frames()
  backlog.add([Frame { left: 7, right: 8 }])
  expect backlog.bytes == [2, 3, 4, 7, 0, 8, 0]
}
