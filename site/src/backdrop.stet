// The parts of the stadium that never move, with the whole crowd seated. It's painted again only
// when the stadium changes, or the size of the picture does.
import browser
import math { tau }
import ./bowl { Bowl, middle }
import ./looks { Look }
import ./paint { Pen, Point }
import ./seats { Seat, row_count, section_count, section_width }
import ./stadium { Stadium, fan_columns }

pub const pitch_length = 580.0
pub const pitch_breadth = 290.0

const back = F64(row_count)
const chalk = "rgb(255 255 255 / 0.7)"

pub fn draw(pen: Pen, bowl: Bowl, look: Look, stadium: Stadium) {
  draw_structure(pen, bowl, look)
  draw_pitch(pen, look)
  if stadium.has_tunnel { draw_tunnel(pen, bowl) }
  for seat in seats.all_seats() {
    if stadium.has_seat(seat) { draw_seated(pen, bowl.seat(seat), seat, look, stadium) }
  }
}

fn draw_structure(pen: Pen, bowl: Bowl, look: Look) {
  rim = bowl.ring(back + 1.2)
  paint.shape(pen, rim.map(point => point.moved(0.0, 14.0)), "rgb(0 0 0 / 0.35)")
  paint.shape(pen, rim.map(point => point.moved(0.0, 7.0)), look.wall)
  paint.shape(pen, rim, look.wall)
  paint.line(pen, rim, 1.5, "rgb(255 255 255 / 0.3)")
  paint.shape(pen, bowl.ring(back + 0.2), look.concrete)
  paint.shape(pen, bowl.ring(-0.3), look.track)
  paint.line(pen, bowl.ring(-0.4), 3.0, "#161b29")
  for section in 0..section_count {
    edge = section * section_width
    aisle = [bowl.corner(edge, 0.0), bowl.corner(edge, back + 1.0)]
    paint.line(pen, aisle, 2.0, "rgb(255 255 255 / 0.3)")
  }
}

fn draw_pitch(pen: Pen, look: Look) {
  corner = middle.moved(-pitch_length / 2.0, -pitch_breadth / 2.0)
  pen.fill_style = look.grass
  pen.fill_rect(corner.x - 12.0, corner.y - 8.0, pitch_length + 24.0, pitch_breadth + 16.0)
  pen.fill_style = look.stripe
  for stripe in 0..14 by 2 {
    pen.fill_rect(
      corner.x + F64(stripe) * pitch_length / 14.0,
      corner.y,
      pitch_length / 14.0,
      pitch_breadth,
    )
  }

  paint.line(
    pen,
    [middle.moved(0.0, -pitch_breadth / 2.0), middle.moved(0.0, pitch_breadth / 2.0)],
    1.6,
    chalk,
  )
  pen.stroke_rect(corner.x, corner.y, pitch_length, pitch_breadth)
  pen.begin_path()
  pen.ellipse(middle.x, middle.y, 52, 44, 0, 0, tau)
  pen.stroke()
  for side in [-1.0, 1.0] {
    goal = middle.moved(side * pitch_length / 2.0, 0.0)
    pen.stroke_rect(goal.x, goal.y - 88.0, -side * 92.0, 176)
    pen.stroke_rect(goal.x, goal.y - 42.0, -side * 32.0, 84)
    pen.stroke_rect(goal.x, goal.y - 22.0, side * 14.0, 44)
    pen.fill_style = "rgb(255 255 255 / 0.35)"
    pen.fill_rect(goal.x, goal.y - 22.0, side * 14.0, 44)
  }
}

fn draw_tunnel(pen: Pen, bowl: Bowl) {
  paint.shape(pen, bowl.patch(fan_columns.first, fan_columns.width, -0.6, back + 0.2), "#0b0e16")
}

fn draw_seated(pen: Pen, at: Point, seat: Seat, look: Look, stadium: Stadium) {
  is_old = stadium.is_old_timer(seat)
  shirt = if seat.is_fan() { looks.gold } else if is_old { looks.tweed } else { look.shirt(seat) }
  paint.block(pen, at.moved(0.0, 4.0), 7.4, 5.0, shirt)
  paint.disc(pen, at.moved(0.0, -1.9), 2.2, if is_old { "#eceff4" } else { looks.skin(seat) })
}
