test "a run counts the samples up to the level, of either sign, across chunks" {
  var quiet = QuietRuns(chunk_frames, 10)
  quiet.listen([0, 11, 10, -10])
  quiet.listen([0, -11, 3, i32.min_value()])
  expect quiet.recent().last_items(8) == [endless, 0, 1, 2, 3, 0, 1, 0]
}
