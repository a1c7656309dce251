fn Reels.drawing(self, drive: Drive) -> List<Text> {
  List.filled_by(picture_rows, row => @picture(drive, 0, row) + @picture(drive, 1, row))
}

test "a block takes a beat to pass the head" {
  var reels = Reels.new(8)
  reels.wind_to([1, 0, 0, 0], 1.0)
  expect reels.run(0.5) == 0.0 and reels.progress(0) == 1.0 / 16.0
  expect reels.is_moving(0) and not reels.is_moving(1) and not reels.is_rewinding(0)
  expect reels.run(2.0) == 1.5 and reels.progress(0) == 1.0 / 8.0 and not reels.is_busy()
}

test "a rewind takes longer, and stops where it is when the power goes" {
  var reels = Reels.new(8)
  reels.wind_to([8, 0, 0, 0], 1.0)
  expect reels.run(20.0) == 9.0
  reels.wind_to([0, 0, 0, 0], 1.0)
  _ = reels.run(5.5)
  expect reels.is_rewinding(0)
  reels.stop()
  expect reels.run(1.0) == 1.0 and reels.progress(0) == 0.5
}

test "only the reels of a tape that has moved are turned" {
  var reels = Reels.new(1000)
  (moving, still) = (reels.drawing(0), reels.drawing(1))
  reels.wind_to([1, 0, 0, 0], 1.0)
  _ = reels.run(0.5)
  reels.turn()
  expect reels.drawing(0) != moving and reels.drawing(1) == still
  expect moving.all(line => line.char_count() == 2 * picture_columns)
}
