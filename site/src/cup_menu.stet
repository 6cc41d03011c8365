// The Cup's half of the menu: a choice of cup, or the run that's going.
import icons { Icon }
import widgets/dialog
import ./cup_records
import ./cups { Cup, Tie, cup_count }
import ./run { Run, tie_count }
import ./run_summary { RunSummary }
import ./session
import ./targets

pub view CupMenu() {
  live totals = cup_records.current.best_totals

  if cup_records.current.run is some(going) { <RunPanel shown={going}/> } else { <CupPicker/> }
  if not @totals.is_empty() {
    <h2>"Cups won"</h2>
    <ul class="list" id="cups-won">
      for (cup, total) in @totals.map((cup, total) => (cup, total)).sorted() key cup {
        <li>"Cup {cup}: best total {total} laps"</li>
      }
    </ul>
  }
}

view CupPicker() {
  var typed = ""
  var is_mistyped = false

  fn start_typed() {
    cup = cups.read(@typed)
    @is_mistyped = cup is none
    if cup is some(number) { cup_records.start(number) }
  }

  <p>
    "Five ties, each with a target to reach, and one replay. A number gives everyone the same cup."
  </p>
  <form class="cup-picker" on.submit={start_typed()}>
    <label>
      "Cup number"
      <input
        inputmode="numeric"
        autocomplete="off"
        placeholder="1 to {cup_count}"
        aria-invalid={@is_mistyped}
        aria-describedby="cup-mistake"
        value={edit @typed}
      />
    </label>
    <button class="primary">"Start the cup"</button>
    <p id="cup-mistake" class="danger" role="alert">
      if @is_mistyped {
        "Type a whole number from 1 to {cup_count}, or pick a cup at random."
      }
    </p>
  </form>
  <button on.click={cup_records.start(1 + Random.below(cup_count))}>
    <Icon name={icons.dices}/>"Pick one at random"
  </button>
}

action ask_to_give_up(meant: Run) {
  skip if running

  is_sure = await dialog.confirm(
    "Give up cup {meant.cup}?",
    detail: "This run and its results will be gone.",
    accept: "Give up the run",
    decline: "Keep going",
    is_destructive: true,
  )
  if is_sure { cup_records.give_up(meant) }
}

view RunPanel(shown: Run) {
  <h2 id="cup-title">"Cup {shown.cup}"</h2>
  <RunSummary shown={shown}/>
  if shown.next_tie() is some(tie) {
    <NextTie tie={tie} is_replay={shown.has_just_lost()}/>
    <button class="ghost" on.click={ask_to_give_up(shown)}>"Give up"</button>
  } else {
    <button class="primary" autofocus on.click={cup_records.give_up(shown)}>"Choose a cup"</button>
  }
}

view NextTie(tie: Tie, is_replay: Bool) {
  var is_out_of_room = false

  fn kick_off() {
    @is_out_of_room = cup_records.is_out_of_room()
    if not @is_out_of_room { session.kick_off_tie(tie) }
  }

  task show_its_stadium {
    restart on tie

    if session.game.venue != tie.venue { session.show_menu(tie.venue) }
  }

  <div class="next-tie">
    // The heading takes the focus, since a kickoff by one key too many couldn't be taken back.
    <h3 id="next-tie" tabindex="-1" autofocus>
      if is_replay { "Replay of tie" } else { "Tie" }
      " {Int(tie.venue) + 1} of {tie_count}: {tie.venue.title}"
    </h3>
    <p id="next-target">"Target: " <strong>{targets.of(tie).with_noun("lap", "laps")}</strong></p>
    if not tie.has_coach() {
      <p id="no-coach">
        <strong>"No coach: "</strong>
        "there are no tips, and the button says only “Stand” or “Resting…”."
      </p>
    }
    <small>"Once it kicks off, leaving or reloading loses it."</small>
  </div>
  if cup_records.current.open_kickoff() is some(kickoff) {
    <p>"This tie has kicked off in another tab."</p>
    <button on.click={cup_records.forfeit(kickoff)}>"Count it as lost"</button>
  } else {
    <button class="primary kick-off" on.click={kick_off()}>
      <Icon name={icons.play}/>"Kick off"
    </button>
  }
  if @is_out_of_room {
    <p id="no-room" class="danger" role="alert">
      "This browser has no room to save the result. Free some, and kick off again."
    </p>
  }
}
