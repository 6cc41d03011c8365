import ./helpers { first_tie, played }

test "a single match sets a stadium's best, but the same laps in a tie don't" {
  is_tie = each(false, true)
  game = played(if is_tie { first_tie() } else { Game(:puddle_lane) }, [0, 56])
  var best_laps = Map<Text, Int>()
  best_laps["puddle_lane"] = 1
  note_result(edit best_laps, game)
  expect game.laps() == 2 and best_laps.get("puddle_lane") == if is_tie { 1 } else { 2 }
}
