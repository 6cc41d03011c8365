// The picture of the whole stadium.
import browser
import ./backdrop
import ./bowl { Bowl }
import ./game { Game }
import ./looks
import ./paint { Pen }
import ./session
import ./stands

// The canvas has this many pixels to each unit of the picture, which keeps it sharp on most
// screens.
const sharpness = 1.5

// What stays the same all match.
data Scenery { bowl: Bowl, backdrop: HTMLCanvasElement }

fn prepare(game: Game) -> Scenery {
  look = looks.of(game.venue)
  shape = Bowl(look.squareness)
  canvas = document.create_element("canvas")
  canvas.width = bowl.width * sharpness
  canvas.height = bowl.height * sharpness
  if canvas.get_context("2d") is some(pen) {
    pen.scale(sharpness, sharpness)
    backdrop.draw(pen, shape, look, game.crowd.stadium)
  }

  Scenery { bowl: shape, backdrop: canvas }
}

fn draw(pen: Pen, scenery: Scenery, game: Game, blend: F64) {
  pen.set_transform(sharpness, 0, 0, sharpness, 0, 0)
  pen.clear_rect(0, 0, bowl.width, bowl.height)
  pen.draw_image(scenery.backdrop, 0, 0, bowl.width, bowl.height)
  stands.draw(pen, scenery.bowl, looks.of(game.venue), game.crowd, blend)
}

fn animate(canvas: HTMLCanvasElement) {
  pen = canvas.get_context("2d") else return
  scenery = prepare(session.game)
  loop {
    draw(pen, scenery, session.game, session.blend)
    _ = await Window.next_frame()
  }
}

pub view Overview() {
  <canvas
    id="overview"
    key={session.game.venue}
    width={(bowl.width * sharpness).to_int_clamped()}
    height={(bowl.height * sharpness).to_int_clamped()}
    role="img"
    aria-label="{session.game.venue.title}, from above"
    on.mount={await animate(element)}
  ></canvas>
}
