// The five stadiums, and what happens in each one's match. Section 0 is the fans', at the top of
// the picture, so section 3 is behind the right-hand goal and section 9 is behind the left.
import ./seats { first_fan_column, last_fan_column }
import ./stadium { Cause, Cheer, SnackBreak, Span, Stadium, sections, ticks_per_second }

// A minute of the match passes in a second.
pub const match_minutes = 90

pub table Venue | title: Str     | snack: Str       | star_laps: [Int; 3] {
  puddle_lane   | "Puddle Lane"  | "Pies"           | [3, 10, 20]
  harbor_park   | "Harbor Park"  | "Fish and chips" | [4, 12, 20]
  tunnel_road   | "Tunnel Road"  | "Hot dogs"       | [4, 12, 22]
  the_cauldron  | "The Cauldron" | "Churros"        | [3, 9, 16]
  glacier_bowl  | "Glacier Bowl" | "Hot cocoa"      | [3, 7, 12]
}

pub fn Venue.stars(self, laps: Int) -> Int { @star_laps.count(needed => laps >= needed) }

pub fn Venue.next_star(self, laps: Int) -> Int? { @star_laps.first_where(needed => laps < needed) }

pub table blurb(venue: Venue) -> Str {
  :puddle_lane  => "A gentle afternoon. The old-timers on your left need a long rest, so launch while they get their breath back."
  :harbor_park  => "A goal feast. Each goal sends out ripples that can wipe out a wave, but you can rescue one that limps as far as your block."
  :tunnel_road  => "You sit over the players' tunnel. No wave gets across unless you stand for it, on every lap."
  :the_cauldron => "No old-timers here. Only the drummers tire your neighbors, so launch on their beat, and mind which side is playing."
  :glacier_bowl => "The cold drains a wave in little more than a lap, and whole stands keep leaving for cocoa. Time every feed."
}

const left_of_fans = Span { first: seats.wrap(first_fan_column - 8), width: 8 }
const right_of_fans = Span { first: last_fan_column + 1, width: 8 }

pub fn Venue.stadium(self) -> Stadium {
  match self {
    :puddle_lane => Stadium {
      stamina: 800,
      old_timers: left_of_fans,
      cheers: [
        cheer(38, :goal(:home), sections(9, 1), spreads_for: 5),
        cheer(71, :goal(:away), sections(3, 1), spreads_for: 0),
      ],
      snack_breaks: [snack_break(45, 60, sections(5, 3), rows_left: 4)],
    }
    :harbor_park => Stadium {
      stamina: 760,
      old_timers: right_of_fans,
      cheers: [
        cheer(19, :goal(:home), sections(3, 1), spreads_for: 5),
        cheer(33, :near_miss(:away), sections(9, 1), spreads_for: 0),
        cheer(42, :goal(:away), sections(8, 2), spreads_for: 7),
        cheer(63, :goal(:home), sections(2, 3), spreads_for: 4),
        cheer(78, :goal(:home), sections(3, 1), spreads_for: 5),
      ],
      snack_breaks: [snack_break(48, 58, sections(6, 2), rows_left: 3)],
    }
    :tunnel_road => Stadium {
      stamina: 640,
      old_timers: left_of_fans,
      has_tunnel: true,
      cheers: [
        cheer(27, :near_miss(:home), sections(3, 1), spreads_for: 0),
        cheer(56, :goal(:home), sections(5, 3), spreads_for: 6),
        cheer(80, :goal(:away), sections(9, 1), spreads_for: 0),
      ],
      snack_breaks: [
        snack_break(33, 48, sections(9, 2), rows_left: 2),
        snack_break(64, 76, sections(2, 2), rows_left: 2),
      ],
    }
    :the_cauldron => Stadium {
      stamina: 720,
      cheers: drum_beats(left_of_fans, [3, 13, 23, 44, 54, 73])
        + drum_beats(right_of_fans, [34, 64])
        + [
          cheer(39, :goal(:away), sections(3, 1), spreads_for: 4),
          cheer(82, :goal(:home), sections(6, 5), spreads_for: 3),
        ],
      snack_breaks: [snack_break(46, 60, sections(4, 5), rows_left: 5)],
    }
    :glacier_bowl => Stadium {
      stamina: 440,
      old_timers: right_of_fans,
      cheers: [
        cheer(36, :near_miss(:home), sections(6, 1), spreads_for: 0),
        cheer(61, :goal(:home), sections(3, 2), spreads_for: 4),
      ],
      snack_breaks: [
        snack_break(14, 30, sections(8, 3), rows_left: 2),
        snack_break(40, 56, sections(3, 7), rows_left: 3),
        snack_break(68, 84, sections(2, 4), rows_left: 2),
      ],
    }
  }
}

fn cheer(minute: Int, cause: Cause, span: Span, spreads_for: Int = 0) -> Cheer {
  Cheer { tick: minute * ticks_per_second, cause, span, lasts: spreads_for * ticks_per_second }
}

fn drum_beats(span: Span, minutes: [Int]) -> List<Cheer> {
  minutes.map(minute => cheer(minute, :drums, span))
}

fn snack_break(from: Int, until: Int, span: Span, rows_left: Int = 0) -> SnackBreak {
  SnackBreak { from: from * ticks_per_second, until: until * ticks_per_second, span, rows_left }
}
