// The colors and the shape of each stadium. Gold is kept for the fans and their wave, and blue for
// people who are tired, so no team wears either.
import ./seats { Seat }
import ./venues { Venue }

pub const gold = "#ffd23f"
pub const tired_blue = "#4f7dff"
pub const tweed = "#8a7a66"
pub const danger = "#ff6b6b"

pub data Look {
  // 2 makes an ellipse, and larger numbers make the corners tighter.
  squareness: F64,
  grass: Str,
  stripe: Str,
  track: Str,
  concrete: Str,
  wall: Str,
  home: Str,
  away: Str,
  // The away fans have this section and the next.
  away_section: Int,
}

pub fn of(venue: Venue) -> Look {
  match venue {
    :puddle_lane => Look {
      squareness: 2.9,
      grass: "#3f9b4f",
      stripe: "#48a858",
      track: "#2c7340",
      concrete: "#3a4050",
      wall: "#6e4438",
      home: "#c8453e",
      away: "#d9dde3",
      away_section: 3,
    }
    :harbor_park => Look {
      squareness: 2.4,
      grass: "#3c8c55",
      stripe: "#45985e",
      track: "#9c4f3e",
      concrete: "#3d3548",
      wall: "#54405e",
      home: "#1f9e8c",
      away: "#d9667f",
      away_section: 8,
    }
    :tunnel_road => Look {
      squareness: 4.2,
      grass: "#2f8448",
      stripe: "#379151",
      track: "#23513a",
      concrete: "#2e333d",
      wall: "#3d4654",
      home: "#a03a62",
      away: "#62a86b",
      away_section: 8,
    }
    :the_cauldron => Look {
      squareness: 3.4,
      grass: "#2c8040",
      stripe: "#348d49",
      track: "#2b2329",
      concrete: "#2f252b",
      wall: "#521d24",
      home: "#d63a2f",
      away: "#d9dde3",
      away_section: 3,
    }
    :glacier_bowl => Look {
      squareness: 2.6,
      grass: "#79ab94",
      stripe: "#88b8a2",
      track: "#7f9bb0",
      concrete: "#353f4c",
      wall: "#a9bfcf",
      home: "#c2562c",
      away: "#3f9467",
      away_section: 8,
    }
  }
}

const coats = ["#69707f", "#8b8f9b", "#565c6b"]
const skins = ["#e8b995", "#c98f68", "#f0cdb0", "#8f5e3f", "#dba67e", "#66422c"]
const hairs = ["#b5762f", "#5a3a26", "#83452b", "#1a1a1f", "#2b2220", "#1a1a1f"]

pub fn Look.shirt(self, seat: Seat) -> Str {
  quirk = seat.quirk()
  if quirk % 5 < 2 { return coats[quirk % 3] }
  if 0 <= seat.section() - @away_section <= 1 { @away } else { @home }
}

pub fn skin(seat: Seat) -> Str { skins[seat.quirk() / 7 % skins.size] }

pub fn hair(seat: Seat) -> Str { hairs[seat.quirk() / 7 % hairs.size] }
