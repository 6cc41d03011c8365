// Works out what just happened, for the captions and the sounds. Nothing here affects the crowd.
import ./advice { Advice }
import ./boredom
import ./button_spec { is_press_wasted }
import ./crowd { Crowd }
import ./energy_spec { has_lost_energy }
import ./fairness { have_fans_just_stood }
import ./game { Game }
import ./game_spec { has_had_final_whistle, is_played_fairly }
import ./seats { Column }
import ./stadium { Cheer, SnackBreak }
import ./trail { WaveId }
import ./waves { Wave }

pub type Ending = met_another | faded | fell_at_tunnel | met_tired_people

pub type News =
  | pressed(Advice)
  // The stand cost a wave some energy.
  | crowd_bored
  | lap(Column)
  | wave_ended(Ending, Column)
  | cheered(Cheer)
  | snacks_opened(SnackBreak)

// Moves the game on by one tick, and reports on it.
pub fn step(edit game: Game, is_pressed: Bool) -> List<News> {
  claim is_played_fairly(old game, game, is_pressed)

  // No wave pays for an idle stand unless the player was warned first, and is told.
  claim every id: WaveId {
    if has_lost_energy(id, old game.crowd, game.crowd) {
      boredom.is_at_risk(old game.crowd) and result.has(:crowd_bored)
    }
  }

  // The player hears of a press just when the twelve stand for it, or when it's thrown away.
  claim if not has_had_final_whistle(old game) {
    every offer: Advice {
      result.has(:pressed(offer))
        == (offer == (old game).advice()
          and (have_fans_just_stood(game.crowd) or is_press_wasted(old game, is_pressed)))
    }
  }

  if game.is_over() { return [] }
  var news = from_the_match(game.crowd)

  // A kept press is reported when the fans stand for it.
  response = game.button.response(game.crowd, is_pressed)
  if response is :stand | :get_flustered { news.push(:pressed(game.advice())) }

  is_risky_stand = response == :stand and boredom.is_at_risk(game.crowd)
  before = game.crowd.waves.running(game.crowd.now)
  game.step(is_pressed)
  if is_risky_stand and game.crowd.was_last_stand_idle() { news.push(:crowd_bored) }
  for (id, earlier) in before {
    wave = game.crowd.waves.all.get(id) else panic("waves stay on record")
    if wave.lead.laps() > earlier.lead.laps() { news.push(:lap(wave.front())) }
    if not wave.is_running(game.crowd.now) {
      news.push(:wave_ended(ending(game.crowd, id, wave), wave.front()))
    }
  }

  news
}

fn from_the_match(crowd: Crowd) -> List<News> {
  var news = List<News>()
  if crowd.stadium.cheer_at(crowd.now) is some(cheer) { news.push(:cheered(cheer)) }
  for snack in crowd.stadium.snack_breaks {
    if snack.from == crowd.now { news.push(:snacks_opened(snack)) }
  }

  news
}

fn ending(crowd: Crowd, id: WaveId, wave: Wave) -> Ending {
  if crowd.waves.was_stopped_by_another(wave) { return :met_another }
  if crowd.energy(id) == 0 { return :faded }

  ahead = seats.Seat { column: seats.wrap(wave.front() + id.heading.sign), row: 0 }
  if crowd.stadium.has_seat(ahead) { :met_tired_people } else { :fell_at_tunnel }
}
