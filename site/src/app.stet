import ./close_up { CloseUp }
import ./overview { Overview }
import ./session

view Page() {
  <main class="game dark">
    <p id="laps">{session.game.laps()}</p>
    <div class="stage"><Overview/></div>
    <CloseUp/>
    <button on.click={session.press()}>"Stand"</button>
  </main>
}
