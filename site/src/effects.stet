// Draws the captions, confetti and snow. Each is worked out from its age, so there's nothing to
// store.
import browser
import math { tau }
import ./bowl
import ./captions { Caption, lifetime }
import ./paint { Pen, Point, scatter }

const confetti_colors = ["#ffd23f", "#ffffff", "#ff6b6b", "#52ec94", "#ff9f1c"]

// `time` is in ticks. For those who ask for less motion, the words just fade.
pub fn draw_caption(pen: Pen, caption: Caption, at: Point, size: F64, time: F64) {
  age = ((time - F64(caption.tick)) / F64(lifetime)).clamp(0.0, 1.0)
  pen.global_alpha = min(4.0 * (1.0 - age), 1.0)
  if wants_less_motion() {
    paint.label(pen, caption.words, at, size, caption.color)
  } else {
    if caption.has_confetti { draw_confetti(pen, at, size * 4.5, age, caption.tick) }
    swell = 1.0 + 0.5 * max(1.0 - age * 10.0, 0.0)
    paint.label(pen, caption.words, at.moved(0.0, -14.0 * age), size * swell, caption.color)
  }

  pen.global_alpha = 1
}

fn wants_less_motion() -> Bool { Window.matches_media("(prefers-reduced-motion: reduce)") }

fn draw_confetti(pen: Pen, center: Point, radius: F64, age: F64, seed: Int) {
  flown = radius * (1.0 - (1.0 - age).powi(4))
  for piece in 0..60 {
    angle = tau * scatter(seed + piece)
    distance = flown * (0.3 + 0.7 * scatter(seed + piece + 100))
    at = center.moved(distance * angle.cos(), 0.7 * distance * angle.sin() + 70.0 * age * age)
    pen.fill_style = confetti_colors[piece % confetti_colors.size]
    pen.fill_rect(at.x, at.y, 6, 1.0 + 5.0 * (age * 14.0 + angle).sin().abs())
  }
}

pub fn draw_snow(pen: Pen, time: F64) {
  fallen = if wants_less_motion() { 0.0 } else { time }
  for flake in 0..140 {
    nearness = 0.4 + scatter(flake + 500)
    x = scatter(flake) * bowl.width * 2.0
      - bowl.width / 2.0
      + 20.0 * (fallen / 45.0 + F64(flake)).sin()
    y = (scatter(flake + 1000) * bowl.height + fallen * nearness).floor_mod(bowl.height)
    paint.disc(pen, Point { x, y }, 2.0 * nearness, "rgb(255 255 255 / 0.7)")
  }
}
