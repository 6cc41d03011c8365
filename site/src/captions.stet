// The words that pop up when something happens.
import ./advice { Advice }
import ./feeding { Feed }
import ./looks
import ./news { Ending, News }
import ./seats { Column }
import ./stadium { Cause, ticks_per_second }

pub const lifetime = ticks_per_second * 3 / 2

// One stand can both launch a wave and bore the crowd, so the crowd's mood has a place of its own.
pub type Place = close_up | mood | stands(Column) | pitch

pub data Caption { words: Text, color: Text, place: Place, tick: Int, has_confetti: Bool = false }

// Adds the captions for this tick's news, and drops those that are old or would be covered up.
pub fn update(edit captions: List<Caption>, news: [News], tick: Int) {
  captions.retain(caption => tick - caption.tick < lifetime)
  for caption in news.filter_map(item => caption_for(item, tick)) {
    captions.retain(other => not overlap(other.place, caption.place))
    captions.push(caption)
  }
}

fn overlap(a: Place, b: Place) -> Bool {
  if (a, b) is (:stands(first), :stands(second)) {
    seats.offset(first, second).abs() < 12
  } else {
    a == b
  }
}

fn caption_for(item: News, tick: Int) -> Caption? {
  match item {
    :pressed(advice) => {
      (words, color) = try press_words(advice)
      Caption { words, color, place: :close_up, tick }
    }
    :crowd_bored => Caption {
      words: "The crowd's getting bored",
      color: looks.danger,
      place: :mood,
      tick,
    }
    :lap(column) => Caption {
      words: "+1 lap",
      color: looks.gold,
      place: :stands(column),
      tick,
      has_confetti: true,
    }
    :wave_ended(ending, column) => Caption {
      words: ending_words(ending),
      color: looks.danger,
      place: :stands(column),
      tick,
    }
    :cheered(cheer) => Caption {
      words: try cheer_words(cheer.cause),
      color: "#ffffff",
      place: :pitch,
      tick,
      has_confetti: cheer.cause is :goal(_),
    }
    :snacks_opened(_) => none
  }
}

fn press_words(advice: Advice) -> (Str, Str)? {
  match advice {
    :resting => ("Still resting!", "#b5c8ff")
    :feed(feed) => (feed_words(feed), if feed.timing == :scrappy { "#ffffff" } else { looks.gold })
    :wave_coming => ("Too early!", looks.danger)
    :launch(_) => ("Launched!", "#52ec94")
    :too_late | :ripple | :neighbors_tired => none
  }
}

fn feed_words(feed: Feed) -> Str {
  if feed.is_rescue { return "Rescued!" }
  match feed.timing {
    :perfect => "Perfect!"
    :good => "Good"
    :scrappy => "Only just"
  }
}

table ending_words(ending: Ending) -> Str {
  :met_another      => "Wiped out"
  :faded            => "Ran out of energy"
  :fell_at_tunnel   => "Lost at the tunnel"
  :met_tired_people => "Too tired here"
}

table cheer_words(cause: Cause) -> Str? {
  :goal(_)      => "GOAL!"
  :near_miss(_) => "Oooh!"
  :drums        => none
}
