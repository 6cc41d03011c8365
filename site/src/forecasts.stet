// The outlines and signs that say what's about to disturb the crowd, and where.
import browser
import ./bowl { Bowl }
import ./paint { Pen, Point }
import ./scoreboard { cause_name }
import ./seats { row_count }
import ./stadium { Span, Stadium, ticks_per_second }

// A cheer or a snack break is announced this long before it comes.
pub const forecast_time = 3 * ticks_per_second

pub const snack_color = "#ffd9ae"

// Red would be lost among the home shirts.
const cheer_color = "#ffffff"

pub data Forecast { name: Text, span: Span, ticks_to_go: Int, color: Text }

pub fn due(stadium: Stadium, snack_name: Str, now: Int) -> List<Forecast> {
  cheers = stadium.cheers.map(cheer => Forecast {
    name: cause_name(cheer.cause),
    span: cheer.span,
    ticks_to_go: cheer.tick - now,
    color: cheer_color,
  })

  snacks = stadium.snack_breaks.map(snack => Forecast {
    name: snack_name,
    span: snack.span,
    ticks_to_go: snack.from - now,
    color: snack_color,
  })

  (snacks + cheers).filter(forecast => 0 < forecast.ticks_to_go <= forecast_time)
}

// `pixel` is the size of a pixel of the page, in the picture's units.
pub fn draw_outline(pen: Pen, plan: Bowl, forecast: Forecast, pixel: F64) {
  outline = plan.patch(forecast.span.first, forecast.span.width, 0.0, F64(row_count))
  pulse = F64(forecast.ticks_to_go % ticks_per_second) / F64(ticks_per_second)
  pen.global_alpha = 0.05 + 0.2 * pulse
  paint.shape(pen, outline, forecast.color)
  pen.global_alpha = 1
  paint.line(pen, outline, max(5.0, 2.0 * pixel), forecast.color)
}

pub fn draw_signs(pen: Pen, plan: Bowl, forecasts: [Forecast], pixel: F64) {
  size = paint.readable(28.0, pixel)
  for sign in place_signs(plan, forecasts, size) {
    paint.label(pen, sign.words, sign.center, size, sign.color)
  }
}

data Sign { words: Text, color: Text, center: Point, width: F64 }

// A sign goes in front of its stands, where it hides nobody. If a snack break's is there already, a
// cheer's goes on the next line.
fn place_signs(plan: Bowl, forecasts: [Forecast], size: F64) -> List<Sign> {
  var signs = List<Sign>()
  for forecast in forecasts {
    words = "{forecast.name} in {forecast.ticks_to_go.ceil_div(ticks_per_second)}"
    width = 0.62 * size * F64(words.size)
    front = plan.corner(forecast.span.middle(), -1.0)
    inward = plan.inward(forecast.span.middle())
    var center =
      front.moved((2.0 * inward.x).clamp(-1.0, 1.0) * width / 2.0, inward.y * size * 0.75)

    for other in signs {
      is_in_line = (center.y - other.center.y).abs() < 1.2 * size
      if is_in_line and (center.x - other.center.x).abs() < (width + other.width) / 2.0 {
        center.y = other.center.y + size * if other.center.y < bowl.middle.y { 1.2 } else { -1.2 }
      }
    }

    signs.push(Sign { words, color: forecast.color, center, width })
  }

  signs
}
