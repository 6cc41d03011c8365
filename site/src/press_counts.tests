test "the count of stands includes one for a kept press" {
  expect count_stands(:puddle_lane, none, List.filled_by(200, tick => tick is 0 | 38 | 41)) == 2
}

test "the count of hammered rises includes the one that's allowed" {
  expect count_hammered_rises(Game(:puddle_lane), List.filled(10, 20)) == 1
}
