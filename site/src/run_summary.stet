// A run's results so far, and where they leave it.
import ./cups { Tie }
import ./run { Outcome, Run, is_win }
import ./targets

pub view RunSummary(shown: Run) {
  if not shown.outcomes.is_empty() {
    <ol class="list results" aria-label="Results">
      for at, (tie, outcome) in shown.results() key at {
        <li>
          <span>"{tie.venue.title} " <small>"target {targets.of(tie)}"</small></span>
          <strong class={if is_win(outcome) { "success" } else { "danger" }}>
            {describe(outcome)}
          </strong>
        </li>
      }
    </ol>
  }
  <p id="standing">{standing(shown)}</p>
}

fn describe(outcome: Outcome) -> Text {
  match outcome {
    :won(laps) => "Won on {laps}"
    :lost(laps) => "Lost on {laps}"
    :left => "Lost by leaving"
  }
}

fn standing(shown: Run) -> Text {
  if shown.is_won() {
    replay = if shown.losses() == 0 {
      "You didn't need your replay."
    } else {
      "It took your replay."
    }

    return "You've won cup {shown.cup}, with a total of {shown.total()} laps! {replay}"
  }

  match shown.losses() {
    0 => "You still have your replay."
    1 if shown.has_just_lost() => "Your one replay is next. Another loss ends the run."
    1 => "No replay left. Another loss ends the run."
    else => "No replay left. The run is over."
  }
}
