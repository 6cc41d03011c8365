// One spectator, drawn large enough to have a face.
import browser
import ./looks
import ./paint { Pen, Point }

pub type Headwear = hair(Text) | flat_cap | bobble_hat

// A pose comes in a few steps, so that there are only so many figures to draw.
pub const lift_steps = 8
pub const tired_steps = 4

pub data Figure { shirt: Text, skin: Text, headwear: Headwear, lift_step: Int, tired_step: Int }

fn Figure.lift(self) -> F64 { F64(@lift_step) / F64(lift_steps) }

fn Figure.tiredness(self) -> F64 { F64(@tired_step) / F64(tired_steps) }

const ink = "#241c24"

pub fn draw(pen: Pen, foot: Point, figure: Figure) {
  rise = 22.0 * figure.lift() - 4.0 * figure.tiredness()
  head = foot.moved(2.5 * figure.tiredness(), -29.0 - rise)
  if figure.lift() > 0.0 { draw_arms(pen, foot.moved(0.0, -17.0 - rise), figure) }
  paint.block(pen, foot.moved(0.0, 1.0), 26.5, 24.5 + rise, "rgb(10 12 22 / 0.55)")
  paint.block(pen, foot, 24.0, 22.0 + rise, figure.shirt)
  if figure.headwear is :hair(color) { paint.disc(pen, head.moved(0.0, -2.4), 9.2, color) }
  paint.disc(pen, head, 8.2, figure.skin)
  draw_headwear(pen, head, figure.headwear)
  if figure.tiredness() > 0.0 {
    pen.global_alpha = 0.72 * figure.tiredness()
    paint.block(pen, foot, 24.0, 22.0 + rise, looks.tired_blue)
    paint.disc(pen, head, 9.0, "#86a6ff")
    pen.global_alpha = 1
  }

  draw_face(pen, head, figure)
}

fn draw_arms(pen: Pen, shoulders: Point, figure: Figure) {
  for side in [-1.0, 1.0] {
    hand = shoulders.moved(side * (15.0 - 2.0 * figure.lift()), 8.0 - 38.0 * figure.lift())
    paint.line(pen, [shoulders.moved(side * 9.0, 0.0), hand], 5.0, figure.shirt)
    paint.disc(pen, hand, 3.4, figure.skin)
  }
}

fn draw_headwear(pen: Pen, head: Point, headwear: Headwear) {
  match headwear {
    :hair(color) => paint.block(pen, head.moved(-1.5, -5.2), 12.0, 4.5, color)
    :flat_cap => {
      paint.block(pen, head.moved(0.0, 7.0), 10.0, 3.5, "#f1f3f6")
      paint.block(pen, head.moved(1.0, -3.5), 21.0, 6.5, "#b9b4a8")
    }
    :bobble_hat => {
      paint.disc(pen, head.moved(0.0, -13.0), 3.2, "#ffffff")
      paint.block(pen, head.moved(0.0, -3.0), 18.0, 8.5, "#ff9f1c")
    }
  }
}

fn draw_face(pen: Pen, head: Point, figure: Figure) {
  pen.fill_style = ink
  for side in [-3.2, 3.2] {
    if figure.tiredness() > 0.0 {
      pen.fill_rect(head.x + side - 2.0, head.y + 0.5, 4, 1.2)
    } else {
      pen.fill_rect(head.x + side - 1.0, head.y - 1.2, 2, 2.6)
    }
  }

  if figure.lift() > 0.2 {
    paint.disc(pen, head.moved(0.0, 4.4), 1.0 + 1.8 * figure.lift(), "#6b1f26")
  }
}
