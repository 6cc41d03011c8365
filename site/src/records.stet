// The best score in each stadium, which is kept in the browser.
import json { Json }
import storage
import ./best_laps
import ./game { Game }
import ./venues { Venue }

// The keys are the venues' names.
data Records { best_laps: Map<Text, Int> = Map() }
Records is Json

// In any other area, killing the browser could lose a new best.
live saved = storage.slot("bests", Records {}, area: :unsent)

// Earlier versions saved here. These aren't copied over as the page opens, since that could
// overwrite what the browser is about to put back after a crash.
live earlier = storage.slot("records", Records {})

pub fn best(venue: Venue) -> Int? {
  [@saved.value, @earlier.value].filter_map(records => records.best_laps.get(venue.name)).max()
}

pub fn add(game: Game) {
  @saved.change(it => best_laps.note_result(edit it.best_laps, game))
}
