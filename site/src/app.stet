import ./close_up { CloseUp }
import ./controls { Controls }
import ./overview { Overview }
import ./scoreboard { LapCounter, Scoreboard }
import ./session

// Space is the button wherever the focus is, so that using another control doesn't take it away.
fn handle_key(event: KeyEvent) {
  if event.key != " " { return }
  event.prevent_default()
  if not event.repeat { session.press() }
}

view Page() {
  <main
    class="game dark sky-{session.game.venue.name}"
    on.keydown={handle_key(event)}
    on.keyup={if event.key == " " { event.prevent_default() }}
  >
    <Scoreboard>""</Scoreboard>
    <div class="stage" on.pointerdown={session.press()}>
      <div class="from-above">
        <Overview/>
        <LapCounter/>
      </div>
      <CloseUp/>
    </div>
    <Controls/>
  </main>
}
