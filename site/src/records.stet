// The best score in each stadium, which is kept in the browser.
import json { Json }
import storage
import ./venues { Venue }

// The keys are the venues' names.
data Records { best_laps: Map<Text, Int> = Map() }
Records is Json

live saved = storage.slot("records", Records {})

pub fn best(venue: Venue) -> Int? { @saved.value.best_laps.get(venue.name) }

pub fn add(venue: Venue, laps: Int) {
  @saved.change(it => it.best_laps[venue.name] = max(it.best_laps.get(venue.name) else 0, laps))
}
