// The close-up of the fans and their neighbors, which is what the player times the button by.
import browser
import math
import ./crowd { Crowd }
import ./effects
import ./figure { Figure, Headwear }
import ./forecasts { forecast_time }
import ./game { Game }
import ./looks { Look }
import ./paint { Pen, Point }
import ./seats { Row, Seat, first_fan_column, first_fan_row, last_fan_column, row_count }
import ./session
import ./sprites { Sprites }
import ./stadium { Span, fan_columns, standing_time, ticks_per_second }
import ./stands

// The picture is scaled to show at least this much. Its origin is at the bottom, below the fans.
const least_width = 560.0
const least_height = 184.0

const column_width = 31.0
const row_height = 31.0
const front_row = first_fan_row

// The board along the front has the rest bars, and above them the groups' names.
const bar_height = 24.0
const name_height = 18.0
const board_height = bar_height + name_height

pub view CloseUp() {
  <canvas
    id="close-up"
    role="img"
    aria-label="Your twelve fans and their neighbors"
    on.mount={await animate(element)}
  ></canvas>
}

fn animate(canvas: HTMLCanvasElement) {
  pen = canvas.get_context("2d") else return
  var figures = Sprites(1.0)
  loop {
    (width, height) = paint.fit_to_box(canvas)
    scale = min(width / least_width, height / least_height)
    if scale != figures.scale { figures = Sprites(scale) }
    pen.set_transform(scale, 0, 0, scale, width / 2.0, height)
    draw(pen, edit figures, frame_for(width / scale, height / scale), session.game, session.blend)
    draw_captions(pen, F64(session.game.crowd.now) + session.blend)
    _ = await Window.next_frame()
  }
}

// The size of the picture, and the seats that show in it. `end` is just past the last column.
data Frame { width: F64, height: F64, first: Int, end: Int, back_row: Int }

fn frame_for(width: F64, height: F64) -> Frame {
  center = fan_columns.middle()
  to_edge = (width / 2.0 / column_width + 0.5).ceil().to_int_clamped(0, seats.column_count / 2)
  rows_behind = ((height - board_height) / row_height).to_int_clamped(0, row_count - front_row - 1)
  Frame {
    width,
    height,
    first: center - to_edge,
    end: center + to_edge,
    back_row: front_row + rows_behind,
  }
}

// The x of a column's left edge. Columns to the left of the top of the ring are negative.
fn left_of(column: Int) -> F64 {
  (F64(column - first_fan_column) - F64(fan_columns.width) / 2.0) * column_width
}

fn middle_of(span: Span) -> F64 {
  left_of(first_fan_column + seats.offset(first_fan_column, span.middle()))
}

fn foot_of(row: Int) -> F64 { 2.0 - board_height - F64(row - front_row) * row_height }

fn draw(pen: Pen, edit figures: Sprites, frame: Frame, game: Game, blend: F64) {
  pen.fill_style = looks.of(game.venue).concrete
  pen.fill_rect(-frame.width / 2.0, -frame.height, frame.width, frame.height)
  for row in reverse front_row..frame.back_row + 1 {
    draw_step(pen, frame.width, row, game.crowd.stadium.has_tunnel)
    draw_row(pen, edit figures, frame, row, game, blend)
  }

  draw_glow(pen, frame.first, frame.end, game.crowd, blend)
  draw_board(pen, frame.first, frame.end, game.crowd)
  for cheer in game.crowd.stadium.cheers {
    ticks_to_go = F64(cheer.tick - game.crowd.now) - blend
    if cheer.cause == :drums and 0.0 < ticks_to_go <= F64(forecast_time) {
      draw_beat(pen, middle_of(cheer.span), ticks_to_go)
    }
  }
}

fn draw_captions(pen: Pen, time: F64) {
  for caption in session.shown_captions {
    match caption.place {
      :close_up => effects.draw_caption(pen, caption, Point { x: 0.0, y: -150.0 }, 30.0, time)
      :mood => effects.draw_caption(pen, caption, Point { x: 0.0, y: -112.0 }, 26.0, time)
      :stands(_) | :pitch => {}
    }
  }
}

// A ring closes in on the drum, and meets it on the beat.
fn draw_beat(pen: Pen, x: F64, ticks_to_go: F64) {
  center = Point { x, y: -103.0 }
  paint.disc(pen, center, 30.0, "#c93b4b")
  paint.disc(pen, center, 24.0, "#fff6e6")
  pen.stroke_style = "#ffffff"
  pen.line_width = 5
  pen.begin_path()
  pen.arc(center.x, center.y, 30.0 + ticks_to_go * 1.1, 0, math.tau)
  pen.stroke()
  paint.label(
    pen,
    (ticks_to_go / F64(ticks_per_second)).ceil().to_fixed(0),
    center,
    24.0,
    "#ffffff",
  )
}

// A wave is as golden here as it is from above.
fn draw_glow(pen: Pen, first: Int, end: Int, crowd: Crowd, blend: F64) {
  pen.global_composite_operation = :lighter
  for column in first..end {
    lift = stands.lift(crowd, Seat { column: seats.wrap(column), row: front_row + 1 }, blend)
    center = Point { x: left_of(column) + column_width / 2.0, y: -113.0 }
    if lift > 0.0 { paint.glow(pen, center, 95.0, "255 185 60", 0.1 * lift) }
  }

  pen.global_composite_operation = :source_over
}

// Each step shades all that's behind it, which keeps the eye on the front rows.
fn draw_step(pen: Pen, width: F64, row: Int, has_tunnel: Bool) {
  foot = foot_of(row)
  pen.fill_style = "rgb(8 10 20 / {if row >= seats.last_fan_row { 0.42 } else { 0.0 }})"
  pen.fill_rect(-width / 2.0, foot - 300.0, width, 300)
  pen.fill_style = "rgb(0 0 0 / 0.3)"
  pen.fill_rect(-width / 2.0, foot - 8.0, width, 10)
  if has_tunnel {
    pen.fill_style = "#07090f"
    pen.fill_rect(
      left_of(first_fan_column),
      foot - row_height,
      F64(fan_columns.width) * column_width,
      row_height + 2.0,
    )
  }
}

fn draw_row(pen: Pen, edit figures: Sprites, frame: Frame, row: Row, game: Game, blend: F64) {
  look = looks.of(game.venue)
  crowd = game.crowd

  // The rows are staggered, so that faces show between the people in front.
  stagger = if row % 2 == 0 { 4.0 } else { -3.0 }
  for column in frame.first..frame.end {
    seat = Seat { column: seats.wrap(column), row }
    foot = Point { x: left_of(column) + column_width / 2.0 + stagger, y: foot_of(row) }
    if crowd.is_standing(seat) or crowd.stadium.is_occupied(seat, crowd.now) {
      figures.draw(pen, foot, figure_for(seat, look, crowd, blend))
    } else if crowd.stadium.has_seat(seat) {
      paint.block(pen, foot, 22.0, 16.0, "rgb(255 255 255 / 0.12)")
    }
  }
}

fn figure_for(seat: Seat, look: Look, crowd: Crowd, blend: F64) -> Figure {
  wait = if crowd.is_standing(seat) { 0 } else { crowd.rest_left(seat) }
  (shirt, headwear) = outfit(seat, look, crowd)
  Figure {
    shirt,
    skin: looks.skin(seat),
    headwear,
    lift_step: (stands.lift(crowd, seat, blend) * F64(figure.lift_steps)).ceil().to_int_clamped(),
    tired_step: wait.ceil_div(4).clamp(0, figure.tired_steps),
  }
}

fn outfit(seat: Seat, look: Look, crowd: Crowd) -> (Str, Headwear) {
  if seat.is_fan() { return (looks.gold, :bobble_hat) }
  if crowd.stadium.is_old_timer(seat) { return (looks.tweed, :flat_cap) }
  (look.shirt(seat), :hair(looks.hair(seat)))
}

// The board along the front names each group, and fills with blue to show how much rest they need.
fn draw_board(pen: Pen, first: Int, end: Int, crowd: Crowd) {
  pen.fill_style = "#10141f"
  pen.fill_rect(left_of(first), -board_height, F64(end - first) * column_width, board_height)
  pen.fill_style = looks.tired_blue
  for column in first..end {
    seat = Seat { column: seats.wrap(column), row: first_fan_row }
    share = F64(max(crowd.rest_left(seat), 0)) / F64(standing_time + crowd.stadium.rest_for(seat))
    pen.fill_rect(
      left_of(column) + 1.0,
      -bar_height * share,
      column_width - 2.0,
      bar_height * share,
    )
  }

  name_group(pen, "YOUR TWELVE", fan_columns, looks.gold)
  if crowd.stadium.old_timers is some(span) { name_group(pen, "OLD-TIMERS", span, "#e8e2d4") }
  for span in Set.of(
    crowd.stadium.cheers.filter(cheer => cheer.cause == :drums).map(cheer => cheer.span)
  ) {
    name_group(pen, "DRUMMERS", span, "#ffb4a8")
  }
}

fn name_group(pen: Pen, name: Str, span: Span, color: Str) {
  paint.label(
    pen,
    name,
    Point { x: middle_of(span), y: -bar_height - name_height / 2.0 },
    15.5,
    color,
  )
}
