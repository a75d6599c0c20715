test "a run counts the samples up to the level, of either sign, across chunks" {
  var quiet = QuietRuns(chunk_frames, 10)
  quiet.listen([0, 11, 10, -10])
  quiet.listen([0, -11, 3, i32.min_value()])
  expect quiet.recent().last_items(8) == [endless, 0, 1, 2, 3, 0, 1, 0]
}

test "a new level counts the runs again, and later sound carries them on" {
  sound = List.filled(chunk_frames - 2, i32(0)) + [30, 20, -20, 10, 0]
  var quiet = QuietRuns(sound.size, 10)
  for chunk in sound.chunks(chunk_frames) { quiet.listen(chunk) }
  expect quiet.recent().last_items(5) == [0, 0, 0, 1, 2]
  quiet.set_level(20, sound)
  quiet.listen([20])
  expect quiet.recent().last_items(6) == [0, 1, 2, 3, 4, 5]
}
