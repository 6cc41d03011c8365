// The marks on the overview that help the player read it: their block, each wave, and what's
// coming.
import browser
import math { pi, tau }
import ./bowl { Bowl }
import ./crowd { Crowd }
import ./feeding { flagging_energy }
import ./forecasts
import ./game { Game }
import ./looks
import ./paint { Pen, Point }
import ./seats { column_count, first_fan_row, last_fan_row }
import ./stadium { fan_columns }
import ./trail { Trail }

// `pixel` is the size of a pixel of the page, in the picture's units.
pub fn draw(pen: Pen, bowl: Bowl, game: Game, pixel: F64) {
  now = game.crowd.now
  coming = forecasts.due(game.crowd.stadium, game.venue.snack, now)
  for forecast in coming { forecasts.draw_outline(pen, bowl, forecast, pixel) }

  block = bowl.patch(
    fan_columns.first,
    fan_columns.width,
    F64(first_fan_row) - 0.2,
    F64(last_fan_row) + 1.2,
  )
  paint.line(pen, block, 2.5, looks.gold)
  size = paint.readable(17.0, pixel)
  behind_fans = bowl.corner(fan_columns.middle(), F64(last_fan_row) + 2.0)
  paint.label(pen, "YOU", behind_fans.moved(0.0, -size / 2.0), size, looks.gold)

  for snack in game.crowd.stadium.snack_breaks {
    if snack.from <= now < snack.until {
      paint.label(
        pen,
        "{game.venue.snack}!",
        bowl.at(snack.span.middle(), 7.0),
        22.0,
        forecasts.snack_color,
      )
    }
  }

  // The dials go on top of all the lines and signs.
  leads = game.crowd.waves.running(now).map(((_, wave)) => wave.lead)
  for lane, lead in leads {
    draw_progress(pen, bowl, lead, game.crowd.energy(lead.wave()), lane)
  }

  forecasts.draw_signs(pen, bowl, coming, pixel)
  for lead in leads {
    draw_dial(pen, bowl, lead.seat.column, game.crowd.energy(lead.wave()), pixel)
  }
}

fn energy_color(energy: Int) -> Str {
  if energy < flagging_energy { looks.danger } else { looks.gold }
}

// A line along the track shows how much of its lap a wave has done.
fn draw_progress(pen: Pen, bowl: Bowl, lead: Trail, energy: Int, lane: Int) {
  done = lead.distance() % column_count
  first = if lead.heading() == :clockwise { lead.seat.column - done } else { lead.seat.column }
  paint.line(pen, bowl.arc(first, done, -1.1 - 0.6 * F64(lane % 4)), 3.2, energy_color(energy))
}

// In a small picture a dial grows toward the pitch, so that it doesn't hide its wave.
fn draw_dial(pen: Pen, bowl: Bowl, column: Int, energy: Int, pixel: F64) {
  size = paint.readable(14.0, pixel)
  zoom = size / 14.0
  center = bowl.corner(column, -0.4 - 2.4 * zoom)
  paint.disc(pen, center, 22.0 * zoom, "#0d1220")
  pen.stroke_style = energy_color(energy)
  pen.line_width = 4.5 * zoom
  pen.begin_path()
  pen.arc(center.x, center.y, 18.0 * zoom, -pi / 2.0, -pi / 2.0 + tau * F64(energy) / 100.0)
  pen.stroke()
  paint.label(pen, "{energy}", center, size, energy_color(energy))
}
