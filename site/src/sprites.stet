// Keeps a picture of each figure once it's been drawn, since copying one is far quicker than
// drawing it.
import browser
import ./figure { Figure }
import ./paint { Pen, Point }

// The box round a figure at full stretch, and where its foot is in that.
const width = 40.0
const height = 76.0
const foot = Point { x: 20.0, y: 74.0 }

// `scale` is the number of pixels to a unit.
pub type Sprites { pub readonly scale: F64, pictures: Map<Figure, HTMLCanvasElement> }

pub fn Sprites.new(scale: F64) -> Sprites { Sprites { scale, pictures: Map() } }

pub fn Sprites.draw(edit self, pen: Pen, at: Point, person: Figure) {
  if not @pictures.has(person) { @pictures[person] = render(person, @scale) }
  picture = @pictures.get(person) else panic("it was just added")
  pen.draw_image(
    picture,
    at.x - foot.x,
    at.y - foot.y,
    F64(picture.width) / @scale,
    F64(picture.height) / @scale,
  )
}

fn render(person: Figure, scale: F64) -> HTMLCanvasElement {
  canvas = paint.new_canvas(width * scale, height * scale)
  if canvas.get_context("2d") is some(pen) {
    pen.scale(scale, scale)
    figure.draw(pen, foot, person)
  }

  canvas
}
