// The best score in each stadium, which is kept in the browser.
import json { Json }
import storage
import ./best_laps
import ./game { Game }
import ./venues { Venue }

// The keys are the venues' names.
data Records { best_laps: Map<Text, Int> = Map() }
Records is Json

live saved = storage.slot("records", Records {})

pub fn best(venue: Venue) -> Int? { @saved.value.best_laps.get(venue.name) }

pub fn add(game: Game) {
  @saved.change(it => best_laps.note_result(edit it.best_laps, game))
}
