// The score, the clock, and a timeline of what the match has in store.
import icons { Icon }
import ./game
import ./session
import ./stadium { Cause, Stadium, ticks_per_second }
import ./venues { Venue }

pub view Scoreboard(children: view()) {
  live venue = session.game.venue
  live (home, away) = (session.game.goals(:home), session.game.goals(:away))

  <header class="scoreboard">
    <div class="fixture">
      <h1>{@venue.title}</h1>
      <p>
        <span id="clock">"{session.game.minute()}′"</span>
        <span id="goals">"Home {@home}–{@away} Away"</span>
      </p>
    </div>
    <Timeline venue={@venue} plan={session.game.crowd.stadium}/>
    <div class="row">children()</div>
  </header>
}

pub table cause_name(cause: Cause) -> Str {
  :goal(_)      => "Goal"
  :near_miss(_) => "Near miss"
  :drums        => "Drums"
}

table cause_icon(cause: Cause) -> icons.Drawing {
  :goal(_)      => icons.volleyball
  :near_miss(_) => icons.zap
  :drums        => icons.drum
}

view Timeline(venue: Venue, plan: Stadium) {
  live now = session.game.minute() * ticks_per_second
  live end = if session.game.has_gone_to_extra_time() {
    game.end_of_extra_time
  } else {
    game.full_time
  }

  fn percent_of_match(tick: Int) -> F64 { F64(tick) * 100.0 / F64(@end) }

  <div class="timeline" role="group" aria-label="The match">
    <div class="played" style.width="{percent_of_match(@now)}%"></div>
    for snack in plan.snack_breaks key snack.from {
      <div
        class="snack"
        class.past={snack.until <= @now}
        role="img"
        aria-label="{venue.snack} from {snack.from / ticks_per_second}′ to {snack.until / ticks_per_second}′"
        style.left="{percent_of_match(snack.from)}%"
        style.width="{percent_of_match(snack.until - snack.from)}%"
      >
        <Icon name={icons.coffee}/>
      </div>
    }
    for cheer in plan.cheers.sorted_by(it => it.tick) key cheer.tick {
      <div
        class="cheer"
        class.drums={cheer.cause == :drums}
        class.past={cheer.tick <= @now}
        role="img"
        aria-label="{cause_name(cheer.cause)} at {cheer.tick / ticks_per_second}′"
        style.left="{percent_of_match(cheer.tick)}%"
      >
        <Icon name={cause_icon(cheer.cause)}/>
      </div>
    }
  </div>
}

pub view LapCounter() {
  live laps = session.game.laps()
  live venue = session.game.venue

  <div class="laps">
    // A new key for each lap plays the animation again.
    <p>
      <strong id="laps" key={@laps}>{@laps}</strong>if @laps == 1 { "lap" } else { "laps" }
    </p>
    if session.game.target() is some(target) {
      <span id="target" class.reached={@laps >= target} role="status">
        "Target {target}" if @laps >= target { " reached" }
      </span>
    } else {
      <Stars count={@venue.stars(@laps)}/>
      if @venue.next_star(@laps) is some(needed) {
        <small id="next-star">"Next star at {needed}"</small>
      }
    }
  </div>
}

// This has a live region to itself, so that no caption can cut it short.
pub view ExtraTime() {
  <p id="extra-time" aria-live="assertive">
    if session.game.has_gone_to_extra_time() { <strong>"Extra time"</strong> }
  </p>
}

pub view Stars(count: Int) {
  <span class="stars" role="img" aria-label="{count} of 3 stars">
    for star in 0..3 {
      <span class.won={star < count}><Icon name={icons.star}/></span>
    }
  </span>
}
