// Draws what the crowd is doing over the backdrop: who's away, who's tired and who's on their feet.
import browser
import math { pi }
import ./bowl { Bowl }
import ./crowd { Crowd }
import ./looks { Look }
import ./paint { Pen, Point }
import ./seats { Column, Seat, column_count, row_count }
import ./stadium { standing_time }

const shades_of_tired = 4

// How a seat's backdrop is covered. A deeper shade of tired means a longer wait.
type Cover = bare | empty | tired(shade: Int)

// `blend` is how far it is from this tick to the next, from 0 to 1.
pub fn draw(pen: Pen, bowl: Bowl, look: Look, crowd: Crowd, blend: F64) {
  var standing = List<Seat>()
  for column in 0..column_count {
    draw_covers(pen, bowl, look, crowd, column)
    for row in 0..row_count {
      if crowd.is_standing(Seat { column, row }) { standing.push(Seat { column, row }) }
    }
  }

  draw_standing(pen, bowl, crowd, standing, blend)
}

// How far out of their seat someone is, from 0 to 1. People do less for a wave that's flagging.
pub fn lift(crowd: Crowd, seat: Seat, blend: F64) -> F64 {
  if not crowd.is_standing(seat) { return 0.0 }
  progress = (F64(crowd.time_since_rising(seat)) + blend + 0.5) / F64(standing_time + 1)
  trail = crowd.trail_of(seat)
  vigor = if trail.travel == 0 { 1.0 } else { 0.45 + 0.0055 * F64(crowd.energy(trail.wave())) }
  (progress * pi).sin() * vigor
}

fn cover_of(crowd: Crowd, seat: Seat) -> Cover {
  if not crowd.stadium.has_seat(seat) { return :bare }
  if crowd.is_standing(seat) or not crowd.stadium.is_occupied(seat, crowd.now) { return :empty }
  wait = crowd.rest_left(seat)
  if wait > 0 { :tired(min(wait.ceil_div(6), shades_of_tired)) } else { :bare }
}

// Seats in a run that look the same are covered by one shape, which saves most of the drawing.
fn draw_covers(pen: Pen, bowl: Bowl, look: Look, crowd: Crowd, column: Column) {
  var front = 0, current = Cover.bare
  for row in 0..=row_count {
    cover = if row < row_count { cover_of(crowd, Seat { column, row }) } else { :bare }
    if cover == current { continue }
    match current {
      :bare => {}
      :empty => draw_empty(pen, bowl, look, column, front, row)
      :tired(shade) => {
        pen.global_alpha = 0.17 * F64(shade)
        paint.shape(pen, bowl.patch(column, 1, F64(front), F64(row)), looks.tired_blue)
        pen.global_alpha = 1
      }
    }

    front = row
    current = cover
  }
}

fn draw_empty(pen: Pen, bowl: Bowl, look: Look, column: Column, front: Int, end: Int) {
  paint.shape(pen, bowl.patch(column, 1, F64(front), F64(end)), look.concrete)
  pen.fill_style = "rgb(255 255 255 / 0.16)"
  for row in front..end {
    at = bowl.at(column, F64(row) + 0.5)
    pen.fill_rect(at.x - 3.0, at.y - 1.0, 6, 3.5)
  }
}

fn draw_standing(pen: Pen, bowl: Bowl, crowd: Crowd, standing: [Seat], blend: F64) {
  pen.global_composite_operation = :lighter
  for seat in standing {
    if seat.row % 4 == 1 {
      paint.glow(pen, bowl.seat(seat), 38.0, "255 170 40", 0.17 * lift(crowd, seat, blend))
    }
  }

  pen.global_composite_operation = :source_over
  for seat in standing.sorted_by(seat => bowl.seat(seat).y.to_int_clamped()) {
    draw_person(pen, bowl.seat(seat), seat, lift(crowd, seat, blend))
  }
}

fn draw_person(pen: Pen, at: Point, seat: Seat, lifted: F64) {
  shoulders = at.moved(0.0, -1.0 - 8.0 * lifted)
  shirt = if seat.is_fan() or lifted < 0.6 { looks.gold } else { "#fff3c4" }
  hands = -9.0 * lifted
  paint.line(
    pen,
    [shoulders.moved(-5.0, hands), shoulders.moved(0.0, 3.0), shoulders.moved(5.0, hands)],
    1.7,
    shirt,
  )
  pen.fill_style = shirt
  pen.fill_rect(at.x - 2.8, shoulders.y, 5.6, at.y + 4.0 - shoulders.y)
  paint.disc(pen, shoulders.moved(0.0, -2.2), 2.4, looks.skin(seat))
}
