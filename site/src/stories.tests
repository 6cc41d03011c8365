// Helpers for tests of what a match tells the player, tick by tick.
import ./captions { Caption }
import ./coach
import ./game { Game, end_of_extra_time }
import ./news { News }
import ./venues { Venue }

// What the button showed as a tick began, and what then came of that tick.
pub data Scene { tick: Int, cue: Text, has_warning: Bool, did_stand: Bool, news: List<News> }

pub data Story { scenes: List<Scene>, end: Game }

// Plays as `helpers.played` does, but more slowly, since it takes notes.
pub fn story(take game: Game, presses: [Int], until: Int = end_of_extra_time) -> Story {
  var scenes = List<Scene>()
  while game.crowd.now < until and not game.is_over() {
    (tick, cue) = (game.crowd.now, coach.cue(game.advice()).0)
    has_warning = coach.warning(game.crowd) != ""
    reported = news.step(edit game, presses.has(tick))
    did_stand = game.crowd.have_fans_just_stood()
    scenes.push(Scene { tick, cue, has_warning, did_stand, news: reported })
  }

  Story { scenes, end: game }
}

// A single match, as far as the tick of its last press.
pub fn up_to_last_press(venue: Venue, presses: [Int]) -> Story {
  story(Game(venue), presses, until: (presses.last() else panic("no press")) + 1)
}

pub fn Story.ticks_when(self, holds: fn(Scene) -> Bool) -> List<Int> {
  @scenes.filter(holds).map(scene => scene.tick)
}

pub fn Story.ticks_saying(self, cue: Str) -> List<Int> { @ticks_when(scene => scene.cue == cue) }

pub fn Story.stands(self) -> List<Int> { @ticks_when(scene => scene.did_stand) }

pub fn Story.news(self) -> List<News> { @scenes.flat_map(scene => scene.news) }

// Each caption, with the tick that brought it.
pub fn Story.captions(self) -> List<Caption> {
  @scenes.flat_map(scene => {
    var shown = List<Caption>()
    captions.update(edit shown, scene.news, scene.tick)
    shown
  })
}

pub fn Story.words_at(self, tick: Int) -> List<Text> {
  @captions().filter(caption => caption.tick == tick).map(caption => caption.words)
}

pub fn Story.last_words(self) -> List<Text> { @words_at(@end.crowd.now - 1) }

pub fn from_to(first: Int, last: Int) -> List<Int> {
  List.filled_by(last - first + 1, i => first + i)
}
