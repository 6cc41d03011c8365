// The rule for best scores, which records.stet keeps in the browser.
import ./game { Game, full_time }
import ./scoring { laps_run }

// The keys are the venues' names.
pub fn note_result(edit best_laps: Map<Text, Int>, game: Game) {
  spec name = game.venue.name

  // Only a finished single match sets a record, and that's the laps which its waves ran.
  claim if game.crowd.now < full_time or game.cup is not none {
    identical(best_laps, old best_laps)
  } else {
    best_laps.get(name) == max((old best_laps).get(name) else 0, laps_run(game.crowd.waves))
  }

  // No best is ever lost or lowered, and no other stadium's changes.
  claim every venue, laps in old best_laps { best_laps.get(venue) is some(kept) and kept >= laps }
  claim every venue: Text {
    venue == name or best_laps.get(venue) == (old best_laps).get(venue)
  }

  if not game.is_over() or game.cup is not none { return }
  best_laps[game.venue.name] = max(best_laps.get(game.venue.name) else 0, game.laps())
}
