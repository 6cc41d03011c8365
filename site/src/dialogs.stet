// The dialogs for the rules, a pause and the end of a match.
import icons { Icon }
import widgets/dialog
import ./run { Run }
import ./run_summary { RunSummary }
import ./scoreboard { Stars }
import ./session
import ./venues { Venue }

pub view Help(on.close) {
  <dialog.Dialog aria-label="How to play" on.close={on.close()}>
    // If the button took the focus, a small window would open this at its end.
    <h2 tabindex="-1" autofocus>"How to play"</h2>
    <p>
      "The button makes your twelve fans stand. Everyone else rises when enough neighbors do, and then turns "
      <b class="tired">"blue"</b>
      " until they've rested."
    </p>
    <Moves/>
    <p>
      "If you press just before “Resting…” ends, the press is kept and your twelve stand as soon as they can, though hammering never earns more than one stand."
    </p>
    <p>
      "A lap counts when one unbroken wave passes all twelve sections. There's room for three waves, and each dial shows one's energy. Watch the timeline: goals tire people and send out ripples, and snack breaks slow a wave down."
    </p>
    <h3>"The Cup"</h3>
    <p>
      "Each of the 100 cups has five ties, one in each stadium, and its own times and places for the goals and snack breaks. Reach a tie's target to win it. If you're one or two laps short at 90′ with a wave still going, you get extra time, until you reach the target or it's 105′. The last two ties have no coach."
    </p>
    <p>
      "The first tie that you lose is replayed, and a second loss ends the run. Once a tie kicks off, leaving or reloading loses it. Win all five, and your best total of laps is kept for that cup."
    </p>
    <footer><button class="primary" on.click={on.close()}>"Got it"</button></footer>
  </dialog.Dialog>
}

view Moves() {
  <dl class="moves">
    <dt class="launch">"Launch"</dt>
    <dd>
      "Ripples go both ways, meet, and wipe each other out. Stand while just one side is still blue, and a single wave gets away."
    </dd>
    <dt>"Feed"</dt>
    <dd>
      "A wave runs out of energy. Stand as its crest passes over you to top it up. Too early, and your own ripple cuts it off."
    </dd>
    <dt class="rescue">"Rescue"</dt>
    <dd>"Feed a wave that's nearly spent, even one that a goal started, and it's yours."</dd>
  </dl>
  <p>
    "A stand that feeds no wave is idle: the third in a row, and each after it, bores the crowd and costs every wave a quarter of a full load, until you feed one or sit for 5 seconds."
  </p>
}

pub view Paused() {
  live is_tie = session.game.cup is not none

  // A key that's still down from before the pause mustn't end it.
  <dialog.Dialog
    aria-label="Paused"
    on.close={session.resume()}
    on.keydown={if event.repeat and event.key is "Escape" | " " { event.prevent_default() }}
  >
    <h2>"Paused"</h2>
    <Moves/>
    if @is_tie {
      <p id="stakes" class="alert warning">
        "Leaving or reloading loses this tie, and so does opening the game in another tab."
      </p>
    }
    <footer>
      <button on.click={session.show_menu(session.game.venue)}>"Leave"</button>
      if not @is_tie {
        <button on.click={session.kick_off(session.game.venue)}>"Start over"</button>
      }
      <button class="primary" autofocus on.click={session.resume()}>"Resume"</button>
    </footer>
  </dialog.Dialog>
}

// A result's buttons appear over the crowd, so they wait until any last tap on it has come.
const time_for_last_tap = 750ms

// `buttons` is told whether they're still off. Escape waits as they do, and then needs a fresh
// press.
view ResultDialog(on.close, buttons: view(Bool), children: view()) {
  var is_too_soon = true

  task outwait_last_tap {
    await sleep(time_for_last_tap)
    @is_too_soon = false
  }

  // With no button to go to, Tab would take the focus to where Escape can't be refused.
  fn is_refused(event: KeyEvent) -> Bool {
    if @is_too_soon {
      event.key is "Escape" | "Tab"
    } else {
      event.key == "Escape" and event.repeat
    }
  }

  <dialog.AlertDialog
    class="full-time"
    aria-label="Full time"
    on.close={if not @is_too_soon { on.close() }}
    on.keydown={if is_refused(event) { event.prevent_default() }}
  >
    children()
    <footer>buttons(@is_too_soon)</footer>
  </dialog.AlertDialog>
}

pub view FullTime(venue: Venue, laps: Int, previous_best: Int?) {
  <ResultDialog on.close={session.show_menu(venue)}>
    // The heading takes the focus, so that one last press of Space doesn't dismiss the result.
    <h2 tabindex="-1" autofocus>"Full time at {venue.title}"</h2>
    <p id="result">{laps.with_noun("lap", "laps")}</p>
    <Stars count={venue.stars(laps)}/>
    <p id="verdict">{verdict(venue, laps, previous_best)}</p>
    view buttons(are_off) {
      <button disabled={are_off} on.click={session.show_menu(venue)}>"Stadiums"</button>
      if Venue.all.get(Int(venue) + 1) is some(next) {
        <button disabled={are_off} on.click={session.show_menu(next)}>"Next stadium"</button>
      }
      <button class="primary" disabled={are_off} on.click={session.kick_off(venue)}>
        <Icon name={icons.rotate_ccw}/>"Play again"
      </button>
    }
  </ResultDialog>
}

fn verdict(venue: Venue, laps: Int, previous_best: Int?) -> Text {
  if laps == 0 {
    return "No wave made it round. Stand when the button turns green."
  }

  best = previous_best else 0
  record = if laps > best { "That's your best here!" } else { "Your best here is {best}." }
  needed = venue.next_star(laps) else return "{record} The whole stadium was yours."
  "{record} {needed - laps} more would earn the next star."
}

pub view TieResult(so_far: Run) {
  live venue = session.game.venue
  live verb = if so_far.has_just_lost() { "lost" } else { "won" }

  <ResultDialog on.close={session.show_menu(@venue)}>
    <h2 tabindex="-1" autofocus>"Tie {@verb} at {@venue.title}"</h2>
    <p id="result">{session.game.laps().with_noun("lap", "laps")}</p>
    <RunSummary shown={so_far}/>
    view buttons(are_off) {
      <button class="primary" disabled={are_off} on.click={session.show_menu(@venue)}>
        "Continue"
      </button>
    }
  </ResultDialog>
}
