// The run and the best totals, which are kept in the browser.
import storage
import ./career { Career }
import ./cups { Cup }
import ./run { Run }

// In any other area, killing the browser could take back a loss.
live saved = storage.slot("cup", Career(), area: :unsent)

pub live current = @saved.value

pub fn start(cup: Cup) { @saved.change(it => it.start(cup)) }

pub fn give_up(meant: Run) { @saved.change(it => it.give_up(meant)) }
