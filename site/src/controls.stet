// The one button, and the coach's tip.
import ./advice { Advice }
import ./coach
import ./session

const settling_time = 400ms

pub view Controls() {
  live has_coach = session.game.tie()?.has_coach() else true

  // Otherwise a cue would flash up for the one tick between the rest and a kept press's stand.
  live advice = if session.game.button.has_kept_press {
    Advice.resting
  } else {
    session.game.advice()
  }

  live cue = if @has_coach { coach.cue(@advice) } else { coach.bare_cue(@advice) }
  live warning = coach.warning(session.game.crowd)
  live current_tip = coach.tip(session.game.crowd)
  var shown_tip = @current_tip

  fn settle_tip() {
    await sleep(settling_time)
    @shown_tip = @current_tip
  }

  // Two ripples start and end a moment apart, so a new tip has to last before it's shown.
  task show_new_tip {
    restart on @current_tip

    await settle_tip()
  }

  // This has a clock of its own, so that a bad tip goes even while the next keeps changing.
  task drop_bad_tip {
    run while @shown_tip.has_gone_bad(session.game.crowd)

    await settle_tip()
  }

  <footer class="controls">
    <p class="tip" role="status">
      if @has_coach { {@shown_tip.words} }
    </p>
    // A finger or a mouse counts as it goes down. Only a click from a key or a screen reader has no
    // count.
    <button
      id="stand"
      class="plain tone-{@cue.1.name}"
      aria-label="Stand"
      aria-describedby="cue warning"
      autofocus
      on.pointerdown={if event.button == 0 { session.press() }}
      on.click={if event.click_count == 0 { session.press() }}
    >
      <span id="cue">{@cue.0}</span>
      <small id="warning">{@warning}</small>
    </button>
    <p id="said" class="sr-only" aria-live="polite">
      {session.shown_captions.last_where(caption => caption.place != :mood)?.words else ""}
      // Other news doesn't replace this, and a new key has it read out again.
      if session.shown_captions.first_where(caption => caption.place == :mood) is some(mood) {
        <span key={mood.tick}>" {mood.words}"</span>
      }
    </p>
    <p id="warned" class="sr-only" aria-live="polite">{@warning}</p>
    <p class="keys">"Press " <kbd>"Space"</kbd> ", or tap the crowd"</p>
  </footer>
}
