// The run and the best totals, which are kept in the browser.
import storage
import ./career { Career }
import ./cups { Cup, Tie }
import ./game { Game }
import ./run { Run }

// In any other area, killing the browser could take back a loss.
live saved = storage.slot("cup", Career(), area: :unsent)

pub live current = @saved.value

pub fn start(cup: Cup) { @saved.change(it => it.start(cup)) }

pub fn give_up(meant: Run) { @saved.change(it => it.give_up(meant)) }

// Returns the kickoff's number, or none if the tie may not be played.
pub fn kick_off(tie: Tie) -> Int? { @saved.change(it => it.kick_off(tie)) }

pub fn forfeit(kickoff: Int) { @saved.change(it => it.forfeit(kickoff)) }

// Returns the run with this result in it, or none if another tab has already settled the tie.
pub fn finish(kickoff: Int, game: Game) -> Run? {
  @saved.change(it => {
    if it.open_kickoff() != kickoff { return none }
    it.finish(kickoff, game)
    it.run
  })
}

// If the browser has a run but can't save a kickoff, a reload would take back a loss.
pub fn is_out_of_room() -> Bool {
  has_room = Storage.set(:local, "room", " ".repeat(100))
  _ = Storage.set(:local, "room", none)
  not has_room and Storage.get(:unsent, "cup") is not none
}

// A page can be closed with no warning, so it's the next one to open that has to record the loss.
task forfeit_abandoned_tie {
  if @current.open_kickoff() is some(kickoff) { forfeit(kickoff) }
}
