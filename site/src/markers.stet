// The marks on the overview that help the player read it: their block, each wave, and what's coming.
import browser
import math { pi, tau }
import ./bowl { Bowl }
import ./crowd { Crowd }
import ./feeding { flagging_energy }
import ./game { Game }
import ./looks
import ./paint { Pen }
import ./seats { column_count, first_fan_row, last_fan_row, row_count }
import ./stadium { Cheer, Span, fan_columns, ticks_per_second }
import ./trail { Trail }

// A cheer is announced this long before it comes.
pub const warning_time = 3 * ticks_per_second

pub fn draw(pen: Pen, bowl: Bowl, game: Game) {
  block = bowl.patch(fan_columns.first, fan_columns.width, F64(first_fan_row) - 0.2, F64(last_fan_row) + 1.2)
  paint.line(pen, block, 2.5, looks.gold)
  paint.label(pen, "YOU", bowl.corner(fan_columns.middle(), F64(last_fan_row) + 2.8), 17.0, looks.gold)

  now = game.crowd.now
  for snack in game.crowd.stadium.snack_breaks {
    if snack.from <= now < snack.until {
      paint.label(pen, "{game.venue.snack}!", bowl.at(snack.span.middle(), 10.5), 24.0, "#ffd9ae")
    }
  }

  for cheer in game.crowd.stadium.cheers {
    if 0 < cheer.tick - now <= warning_time { draw_warning(pen, bowl, cheer, cheer.tick - now) }
  }

  for lane, (_, wave) in game.crowd.waves.running(now) {
    draw_progress(pen, bowl, wave.lead, game.crowd.energy(wave.lead.wave()), lane)
  }
}

fn draw_warning(pen: Pen, bowl: Bowl, cheer: Cheer, ticks_to_go: Int) {
  outline = bowl.patch(cheer.span.first, cheer.span.width, 0.0, F64(row_count))
  pen.global_alpha = 0.1 + 0.25 * F64(ticks_to_go % ticks_per_second) / F64(ticks_per_second)
  paint.shape(pen, outline, looks.danger)
  pen.global_alpha = 1
  paint.line(pen, outline, 3.0, looks.danger)
  seconds = ticks_to_go.ceil_div(ticks_per_second)
  paint.label(pen, "{seconds}", bowl.corner(cheer.span.middle(), 7.0), 48.0, "#ffffff")
}

// A line along the track shows how much of its lap a wave has done, and a dial shows its energy.
fn draw_progress(pen: Pen, bowl: Bowl, lead: Trail, energy: Int, lane: Int) {
  color = if energy < flagging_energy { looks.danger } else { looks.gold }
  done = lead.distance() % column_count
  first = if lead.heading() == :clockwise { lead.seat.column - done } else { lead.seat.column }
  row = -1.1 - 0.6 * F64(lane % 4)
  paint.line(pen, bowl.arc(first, done, row), 3.2, color)

  center = bowl.corner(lead.seat.column, row - 1.3)
  paint.disc(pen, center, 21.0, "#0d1220")
  pen.line_width = 4.5
  pen.begin_path()
  pen.arc(center.x, center.y, 17.5, -pi / 2.0, -pi / 2.0 + tau * F64(energy) / 100.0)
  pen.stroke()
  paint.label(pen, "{energy}", center, 14.0, color)
}
