// The picture of the whole stadium.
import browser
import ./backdrop
import ./bowl { Bowl }
import ./effects
import ./footballers
import ./game { Game }
import ./looks
import ./markers
import ./paint { Pen }
import ./session
import ./stands
import ./venues { Venue }

// What stays the same until the stadium changes, or the size of the picture does.
data Scenery { venue: Venue, scale: F64, bowl: Bowl, backdrop: HTMLCanvasElement }

pub view Overview() {
  <canvas
    id="overview"
    role="img"
    aria-label="{session.game.venue.title}, from above"
    on.mount={await animate(element)}
  ></canvas>
}

fn animate(canvas: HTMLCanvasElement) {
  pen = canvas.get_context("2d") else return
  var scenery = prepare(session.game, 0.1)
  loop {
    (width, height) = paint.fit_to_box(canvas)
    scale = min(width / bowl.width, height / bowl.height)
    if scenery.venue != session.game.venue or scenery.scale != scale {
      scenery = prepare(session.game, scale)
    }

    // The backdrop lands on whole pixels, which keeps it sharp.
    (left, top) =
      (((width - bowl.width * scale) / 2.0).floor(), ((height - bowl.height * scale) / 2.0).floor())
    pen.reset_transform()
    pen.clear_rect(0, 0, width, height)
    pen.draw_image(scenery.backdrop, left, top)
    pen.set_transform(scale, 0, 0, scale, left, top)
    pixel = width / max(F64(canvas.client_width), 1.0) / scale
    draw(pen, scenery.bowl, session.game, session.blend, pixel)
    _ = await Window.next_frame()
  }
}

fn prepare(game: Game, scale: F64) -> Scenery {
  look = looks.of(game.venue)
  plan = Bowl(look.squareness)
  canvas = paint.new_canvas(bowl.width * scale, bowl.height * scale)
  if canvas.get_context("2d") is some(pen) {
    pen.scale(scale, scale)
    backdrop.draw(pen, plan, look, game.crowd.stadium)
  }

  Scenery { venue: game.venue, scale, bowl: plan, backdrop: canvas }
}

fn draw(pen: Pen, plan: Bowl, game: Game, blend: F64, pixel: F64) {
  look = looks.of(game.venue)
  time = F64(game.crowd.now) + blend
  footballers.draw(pen, look, game.crowd.stadium.cheers, time)
  stands.draw(pen, plan, look, game.crowd, blend)
  if game.venue == :glacier_bowl { effects.draw_snow(pen, time) }
  markers.draw(pen, plan, game, pixel)
  for caption in session.shown_captions {
    match caption.place {
      :stands(column) => effects.draw_caption(pen, caption, plan.at(column, 0.0), 34.0, time)
      :pitch => effects.draw_caption(pen, caption, bowl.middle, 84.0, time)
      :close_up | :mood => {}
    }
  }
}
