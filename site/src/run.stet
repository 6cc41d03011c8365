// One run at a cup: its results so far, and what follows from them.
import json { Json }
import ./cups { Cup, Tie }
import ./venues { Venue }

pub const tie_count = 5

// A tie that's left before its final whistle is lost.
pub type Outcome = won(laps: Int) | lost(laps: Int) | left
pub Outcome is Json

pub fn is_win(outcome: Outcome) -> Bool { outcome is :won(_) }

fn winning_laps(outcome: Outcome) -> Int {
  if outcome is :won(laps) { laps } else { 0 }
}

pub data Run { cup: Cup, outcomes: List<Outcome> }
pub Run is Json

pub fn Run.wins(self) -> Int { @outcomes.count(is_win) }

pub fn Run.losses(self) -> Int { @outcomes.size - @wins() }

pub fn Run.has_just_lost(self) -> Bool { @outcomes.last() is some(last) and not is_win(last) }

pub fn Run.is_won(self) -> Bool { @wins() == tie_count }

pub fn Run.total(self) -> Int { @outcomes.sum(winning_laps) }

// It's none once the run is over.
pub fn Run.next_tie(self) -> Tie? {
  // Only a win moves a run on, and a second loss ends it.
  claim (result is none) == (@wins() >= 5 or @losses() >= 2)
  claim if result is some(tie) { tie.cup == @cup and Int(tie.venue) == @wins() }

  if @losses() >= 2 { return none }
  Tie { cup: @cup, venue: try Venue.all.get(@wins()) }
}

// Each outcome, with the tie that it was of.
pub fn Run.results(self) -> List<(Tie, Outcome)> {
  List.filled_by(@outcomes.size, at => {
    (Tie { cup: @cup, venue: Venue.all[@outcomes[..at].count(is_win)] }, @outcomes[at])
  })
}
