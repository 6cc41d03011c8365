// The rules for a player's runs and totals, which cup_records.stet keeps in the browser.
import json { Json }
import ./cups { Cup, Tie }
import ./game { Game }
import ./game_spec { has_had_final_whistle }
import ./run { Outcome, Run, is_win }
import ./scoring { laps_run }
import ./targets

pub type Career {
  // A run that's over stays until the next one starts, so that its results can be seen.
  pub readonly run: Run?,
  // Each kickoff has a number, so that a result can't be put down to any other.
  kickoffs: Int,
  is_under_way: Bool,
  pub readonly best_totals: Map<Cup, Int>,
}
  claim if @is_under_way { @run?.next_tie() is not none }
  // Nothing comes after a fifth win or a second loss.
  claim if @run is some(run) and run.outcomes.size > 0 {
    earlier_wins = run.outcomes[..run.outcomes.size - 1].count(is_win)
    earlier_wins < 5 and run.outcomes.size - 1 - earlier_wins < 2
  }
  claim every method except [start, give_up] { keeps_results(old @run, @run) }
  claim every method except [finish] {
    identical(@best_totals, old @best_totals)
      and (@run?.wins() else 0) <= ((old @run)?.wins() else 0)
  }

pub Career is Json

// No result is changed or taken back.
spec fn keeps_results(before: Run?, after: Run?) -> Bool {
  earlier = before else return after is none
  later = after else return false
  later.cup == earlier.cup
    and earlier.outcomes.size <= later.outcomes.size
    and later.outcomes[..earlier.outcomes.size] == earlier.outcomes
}

// The tie that was under way has got this outcome.
spec fn is_settled(before: Career, after: Career, outcome: Outcome) -> Bool {
  earlier = before.run else return false
  later = after.run else return false
  later.outcomes == earlier.outcomes + [outcome] and not after.is_under_way
}

pub fn Career.new() -> Career {
  Career { run: none, kickoffs: 0, is_under_way: false, best_totals: Map() }
}

pub fn Career.next_tie(self) -> Tie? { @run?.next_tie() }

// The number of the kickoff that's waiting for its result, if one is.
pub fn Career.open_kickoff(self) -> Int? {
  if @is_under_way { @kickoffs } else { none }
}

// There's one run at a time, so this does nothing while another is going.
pub fn Career.start(edit self, cup: Cup) {
  claim if (old self).next_tie() is none {
    @run == Run { cup, outcomes: [] } and @open_kickoff() is none
  } else {
    identical(self, old self)
  }

  if @next_tie() is none { @run = Run { cup, outcomes: [] } }
}

// Another tab may have played on since the player was asked, so this takes the run that they meant.
pub fn Career.give_up(edit self, meant: Run) {
  claim if old @run == meant { @run is none } else { identical(self, old self) }

  if @run != meant { return }
  @run = none
  @is_under_way = false
}

// Returns the kickoff's number, or none unless this tie is next and has yet to kick off.
pub fn Career.kick_off(edit self, tie: Tie) -> Int? {
  claim (result is not none) == ((old self).next_tie() == tie and not old @is_under_way)
  claim if result is some(number) {
    number > old @kickoffs and @open_kickoff() == number and identical(@run, old @run)
  } else {
    identical(self, old self)
  }

  if @is_under_way or @next_tie() != tie { return none }
  @kickoffs += 1
  @is_under_way = true
  @kickoffs
}

pub fn Career.forfeit(edit self, kickoff: Int) {
  claim if (old self).open_kickoff() == kickoff {
    is_settled(old self, self, :left)
  } else {
    identical(self, old self)
  }

  if @open_kickoff() != kickoff { return }
  @is_under_way = false
  if edit @run is some(run) { run.outcomes.push(:left) }
}

pub fn Career.finish(edit self, kickoff: Int, game: Game) {
  spec laps = laps_run(game.crowd.waves)

  // Only the tie that kicked off counts, once, and only when it's over. It's won just if its laps
  // reached its target.
  spec counts = (old self).open_kickoff() == kickoff
    and game.tie() == (old self).next_tie()
    and has_had_final_whistle(game)
  claim if not counts { identical(self, old self) }
  claim if counts and game.tie() is some(tie) {
    @run?.outcomes.last() is some(outcome)
      and is_settled(old self, self, outcome)
      and match outcome {
        :won(won_on) => won_on == laps and laps >= targets.of(tie)
        :lost(lost_on) => lost_on == laps and laps < targets.of(tie)
        :left => false
      }
  }

  // Only winning a cup sets a total, which is that cup's, and never falls.
  claim every cup: Cup {
    if counts and @run is some(run) and run.cup == cup and run.wins() == 5 {
      @best_totals.get(cup) == max((old @best_totals).get(cup) else 0, run.total())
    } else {
      @best_totals.get(cup) == (old @best_totals).get(cup)
    }
  }

  tie = @next_tie() else return
  if @open_kickoff() != kickoff or game.tie() != tie or not game.is_over() { return }
  @is_under_way = false
  if edit @run is some(run) {
    run.outcomes.push(
      if game.laps() >= targets.of(tie) { :won(game.laps()) } else { :lost(game.laps()) }
    )
    if run.is_won() {
      @best_totals[run.cup] = max(@best_totals.get(run.cup) else 0, run.total())
    }
  }
}
