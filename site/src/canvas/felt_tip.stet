// Puts sketches on a canvas, with a shaky outline and the streaks of a pen that's colouring in.
import browser
import ../art/sketch { Ink, Mark, Point, Sketch, bounds, jitter }

pub type Pen = CanvasRenderingContext2D

// A shape that's smaller than this is filled by one dab of the pen, and has no streaks.
const dab_size = 15.0

pub fn draw(pen: Pen, sketch: [Mark]) {
  pen.line_cap = :round
  pen.line_join = :round
  for mark in sketch {
    path = shaky_path(mark)
    if mark.fill is some(ink) { color_in(pen, mark, path, ink) }
    if mark.outline is some(ink) {
      pen.stroke_style = ink.color
      pen.line_width = mark.width
      pen.stroke(path)
    }
  }
}

// Nobody draws a straight line with a felt-tip, so a long one is broken up, and each joint strays.
fn shaky_path(mark: Mark) -> Path2D {
  path = Path2D()
  is_closed = mark.fill is not none
  shake = min(mark.width * 0.2, 1.3)
  var from = mark.points[if is_closed { mark.points.size - 1 } else { 0 }]
  for to in mark.points {
    joints = (from.distance_to(to) / 16).to_int_clamped(1, 200)
    for joint in 1..=joints {
      Point { x, y } = from.toward(to, F64(joint) / F64(joints))
      path.line_to(x + shake * (y * 0.11 + x * 0.04).sin(), y + shake * (x * 0.09 - y * 0.05).sin())
    }

    from = to
  }

  if is_closed { path.close_path() }
  path
}

fn color_in(pen: Pen, mark: Mark, path: Path2D, ink: Ink) {
  area = bounds([mark])
  size = min(area.width(), area.height()) - mark.width
  pen.fill_style = ink.color
  pen.fill(path)
  if ink == :white or size < dab_size { return }

  pen.save()
  pen.clip(path)
  pen.global_alpha = 0.55
  pen.fill_style = Ink.white.color
  pen.fill(path)
  pen.translate(area.middle().x, area.middle().y)
  pen.rotate(-0.75 + jitter(area.left) * 0.3)
  scribble(pen, ink, area.width().hypot(area.height()) / 2, (size / 5).clamp(6, 17))
  pen.restore()
}

// Goes to and fro across a circle. The ink is darker where strokes overlap, and pale where they
// miss.
fn scribble(pen: Pen, ink: Ink, radius: F64, nib: F64) {
  pen.stroke_style = ink.color
  pen.line_width = nib
  pen.global_alpha = 0.68
  var y = -radius
  while y < radius {
    pen.begin_path()
    pen.move_to(-radius, y + jitter(y) * nib * 0.4)
    pen.quadratic_curve_to(0, y - nib, radius, y + jitter(y + 1) * nib * 0.4)
    pen.stroke()
    y += nib * 0.8
  }
}

// For a canvas that's drawn on once. This keeps it off the GPU, where a reset would lose it, and
// where drawing them all again can take many seconds.
pub fn still_pen(canvas: HTMLCanvasElement) -> Pen? {
  canvas.get_context("2d", will_read_frequently: true)
}

// Draws a sketch that's centered on its origin, on a small canvas of its own that's `width` across.
// It's drawn again whenever the browser resets its graphics, which wipes the canvas.
pub fn draw_alone(canvas: HTMLCanvasElement, take sketch: Sketch, width: F64) {
  draw_centered(canvas, sketch, width)
  canvas.on_contextrestored(_ => draw_centered(canvas, sketch, width))
}

fn draw_centered(canvas: HTMLCanvasElement, sketch: [Mark], width: F64) {
  pen = still_pen(canvas) else return
  scale = F64(canvas.width) / width
  pen.set_transform(scale, 0, 0, scale, F64(canvas.width) / 2, F64(canvas.height) / 2)
  draw(pen, sketch)
}
