// Draws the footballers and the ball. It's only a picture, worked out from the time, but it's in
// step with the cheers, so an attack shows that a goal or a near miss is coming.
import ./backdrop { pitch_breadth, pitch_length }
import ./bowl { middle }
import ./looks { Look }
import ./paint { Pen, Point }
import ./stadium { Cheer, Team }

// Where the home team lines up, in shares of the way from the center spot to each line.
const formation = [
  (0.62, -0.62), (0.68, -0.2), (0.68, 0.2), (0.62, 0.62),
  (0.2, -0.55), (0.28, 0.0), (0.2, 0.55),
  (-0.3, -0.5), (-0.42, 0.05), (-0.3, 0.5),
]

// `time` is in ticks.
pub fn draw(pen: Pen, look: Look, cheers: [Cheer], time: F64) {
  ball = ball_at(cheers, time)
  for team in Team.all {
    side = -attack_direction(team)
    shirt = if team == :home { look.home } else { look.away }
    draw_footballer(
      pen,
      middle.moved(side * pitch_length * 0.48, (ball.y - middle.y) * 0.14),
      "#20242e",
    )
    for number, (along, across) in formation {
      post = middle.moved(side * along * pitch_length * 0.4, across * pitch_breadth / 2.0)
      draw_footballer(pen, chasing(post, ball, time / 50.0 + F64(number) * 2.3 + side), shirt)
    }
  }

  paint.disc(pen, ball.moved(1.0, 2.0), 3.6, "rgb(0 0 0 / 0.35)")
  paint.disc(pen, ball, 3.6, "#ffffff")
}

fn attack_direction(team: Team) -> F64 {
  if team == :home { -1.0 } else { 1.0 }
}

fn ball_at(cheers: [Cheer], time: F64) -> Point {
  var ball = middle.moved(
    130.0 * (time / 83.0).sin() + 45.0 * (time / 23.0).sin(),
    80.0 * (time / 57.0).sin() + 30.0 * (time / 19.0).sin(),
  )
  for cheer in cheers {
    (team, wide_by) = match cheer.cause {
      :goal(scorers) => (scorers, 8.0)
      :near_miss(attackers) => (attackers, 34.0)
      :drums => continue
    }

    target = middle.moved(attack_direction(team) * (pitch_length / 2.0 + 8.0), wide_by)
    ball = ball.toward(target, pull_of_shot(time - F64(cheer.tick)))
  }

  ball
}

// The ball speeds up toward the goal, lies there for a moment, and is brought back.
fn pull_of_shot(since: F64) -> F64 {
  if since < 0.0 {
    max(1.0 + since / 130.0, 0.0).powi(2)
  } else {
    (1.8 - since / 60.0).clamp(0.0, 1.0)
  }
}

// Footballers drift with the play, and close in when the ball is near.
fn chasing(post: Point, ball: Point, phase: F64) -> Point {
  drifted = post.moved((ball.x - middle.x) * 0.32 + 12.0 * phase.sin(), 10.0 * (phase * 1.3).cos())
  distance = (ball.x - drifted.x).hypot(ball.y - drifted.y)
  drifted.toward(ball, 0.1 + 0.65 * max(1.0 - distance / 130.0, 0.0))
}

fn draw_footballer(pen: Pen, foot: Point, shirt: Str) {
  paint.block(pen, foot.moved(2.0, 2.5), 11.0, 4.0, "rgb(0 0 0 / 0.28)")
  paint.block(pen, foot, 8.0, 10.0, shirt)
  paint.disc(pen, foot.moved(0.0, -12.0), 3.0, "#e0ad85")
}
