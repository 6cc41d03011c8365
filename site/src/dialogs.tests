test "the verdict compares the laps with the best and with the next star" {
  expect verdict(:puddle_lane, 7, 9) == "Your best here is 9. 3 more would earn the next star."
  expect verdict(:puddle_lane, 9, 9) == "Your best here is 9. 1 more would earn the next star."
  expect verdict(:puddle_lane, 20, 9) == "That's your best here! The whole stadium was yours."
  expect verdict(:puddle_lane, 0, none).starts_with("No wave made it round.")
}
