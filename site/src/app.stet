import icons { Icon }
import widgets/dialog
import ./close_up { CloseUp }
import ./controls { Controls }
import ./dialogs { FullTime, Help, Paused, TieResult }
import ./menu { Menu }
import ./overview { Overview }
import ./scoreboard { ExtraTime, LapCounter, Scoreboard }
import ./session
import ./sound

// Space is the button wherever the focus is, so that using another control doesn't take it away.
fn handle_key(event: KeyEvent) {
  if session.phase != :playing or event.ctrl or event.meta or event.alt { return }
  match event.key {
    " " => if not event.repeat { session.press() }
    "Escape" | "p" | "P" => if not event.repeat { session.pause() }
    else => return
  }

  event.prevent_default()
}

view Page() {
  var shows_help = false
  live venue = session.game.venue
  live is_in_menu = session.phase == :menu

  <main
    class="game dark sky-{@venue.name}"
    class.in-menu={@is_in_menu}
    on.keydown={handle_key(event)}
    on.keyup={if event.key == " " and session.phase == :playing { event.prevent_default() }}
  >
    if @is_in_menu {
      <Menu>
        <button class="ghost" on.click={@shows_help = true}>
          <Icon name={icons.circle_question_mark}/>"How to play"
        </button>
        <SoundButton/>
      </Menu>
    } else {
      <Scoreboard>
        <SoundButton/>
        <button class="ghost icon" aria-label="Pause" on.click={session.pause()}>
          <Icon name={icons.pause}/>
        </button>
      </Scoreboard>
    }
    <div class="stage" on.pointerdown={if event.button == 0 { session.press() }}>
      <div class="from-above">
        <Overview/>
        if not @is_in_menu {
          <LapCounter/>
          <ExtraTime/>
        }
      </div>
      <CloseUp/>
    </div>
    if not @is_in_menu { <Controls/> }
    if @shows_help { <Help on.close={@shows_help = false}/> }
    match session.phase {
      :paused => <Paused/>
      :finished(best) => <FullTime venue={@venue} laps={session.game.laps()} previous_best={best}/>
      :tie_finished(so_far) => <TieResult so_far={so_far}/>
      :menu | :playing => {}
    }
    <dialog.ConfirmDialog/>
  </main>
}

view SoundButton() {
  <button
    class="ghost icon"
    aria-label="Sound"
    aria-pressed={not sound.is_muted}
    on.click={sound.toggle()}
  >
    <Icon name={if sound.is_muted { icons.volume_x } else { icons.volume_2 }}/>
  </button>
}
