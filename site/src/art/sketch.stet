// A drawing as plain data: a list of felt-tip marks, in the order that they're made. Points are
// written as flat lists of x and y, and y grows downward.
import math { tau }

// The pens in the packet.
pub table Ink | color: Str {
  black       | "#2b1b3a"
  white       | "#fffdf6"
  grey        | "#a9aec0"
  slate       | "#595577"
  red         | "#ee3140"
  wine        | "#a81c48"
  pink        | "#ff7fb5"
  blush       | "#ffd0d6"
  orange      | "#ff8c24"
  gold        | "#fbb917"
  yellow      | "#ffe53d"
  cream       | "#ffefc2"
  lime        | "#a8dd3c"
  green       | "#27a857"
  meadow      | "#cfeea6"
  mint        | "#72e0c0"
  teal        | "#0f9fa8"
  sky         | "#c3eafd"
  aqua        | "#62c5f5"
  blue        | "#2d6ee6"
  lilac       | "#c9a4f5"
  purple      | "#8444cf"
  mist        | "#e4def0"
  peach       | "#ffc9a1"
  tan         | "#dd9f5e"
  brown       | "#a5653a"
}

pub data Point { x: F64 = 0.0, y: F64 = 0.0 }

pub fn Point.plus(self, x: F64, y: F64) -> Point { Point { x: @x + x, y: @y + y } }

pub fn Point.toward(self, other: Point, share: F64) -> Point {
  @plus((other.x - @x) * share, (other.y - @y) * share)
}

pub fn Point.distance_to(self, other: Point) -> F64 { (other.x - @x).hypot(other.y - @y) }

pub data Area { left: F64, top: F64, right: F64, bottom: F64 }

pub fn Area.width(self) -> F64 { @right - @left }
pub fn Area.height(self) -> F64 { @bottom - @top }
pub fn Area.middle(self) -> Point { Point { x: (@left + @right) / 2, y: (@top + @bottom) / 2 } }

pub fn Area.has(self, point: Point) -> Bool {
  @left <= point.x <= @right and @top <= point.y <= @bottom
}

pub fn Area.moved(self, x: F64, y: F64) -> Area {
  Area { left: @left + x, top: @top + y, right: @right + x, bottom: @bottom + y }
}

// Pushes each side out.
pub fn Area.grown(self, across: F64, down: F64) -> Area {
  Area { left: @left - across, top: @top - down, right: @right + across, bottom: @bottom + down }
}

// The width of a pen's line, in a drawing at its own size.
const nib = 4.5

// A mark with a fill is a closed shape, and one without is a line.
pub data Mark {
  points: List<Point>,
  fill: Ink? = none,
  outline: Ink? = some(:black),
  width: F64 = nib,
}

pub type Sketch = List<Mark>

pub fn Mark.bare(take self) -> Mark { Mark { ..self, outline: none } }

pub fn Mark.edged(take self, ink: Ink, width: F64 = nib) -> Mark {
  Mark { ..self, outline: ink, width }
}

pub fn line(xy: [F64], ink: Ink = :black, width: F64 = nib) -> Mark {
  Mark { points: paired(xy), outline: ink, width }
}

// A smooth line through the points. Giving a point twice makes a corner there.
pub fn curve(xy: [F64], ink: Ink = :black, width: F64 = nib) -> Mark {
  Mark { points: smoothed(paired(xy), is_closed: false), outline: ink, width }
}

pub fn dot(x: F64, y: F64, radius: F64 = 3.0, ink: Ink = :black) -> Mark {
  ball(ink, x, y, radius).bare()
}

pub fn patch(ink: Ink, xy: [F64]) -> Mark { Mark { points: paired(xy), fill: ink } }

pub fn blob(ink: Ink, xy: [F64]) -> Mark {
  Mark { points: smoothed(paired(xy), is_closed: true), fill: ink }
}

pub fn slab(ink: Ink, left: F64, top: F64, right: F64, bottom: F64) -> Mark {
  patch(ink, [left, top, right, top, right, bottom, left, bottom])
}

pub fn oval(ink: Ink, x: F64, y: F64, across: F64, down: F64) -> Mark {
  sides = (max(across, down) + 7).to_int_clamped(10, 32)
  points = List.filled_by(sides, side => {
    angle = tau * F64(side) / F64(sides)
    Point { x: x + across * angle.cos(), y: y + down * angle.sin() }
  })

  Mark { points, fill: ink }
}

pub fn ball(ink: Ink, x: F64, y: F64, radius: F64) -> Mark { oval(ink, x, y, radius, radius) }

// An oval with a scalloped edge, for clouds, curls and suds.
pub fn puff(ink: Ink, x: F64, y: F64, across: F64, down: F64, bumps: Size = 9) -> Mark {
  depth = min((across + down) / F64(bumps), min(across, down) / 2)
  points = List.filled_by(bumps * 6, step => {
    angle = tau * F64(step) / F64(bumps * 6)
    dent = depth * (1 - (angle * F64(bumps) / 2).sin().abs())
    Point { x: x + (across - dent) * angle.cos(), y: y + (down - dent) * angle.sin() }
  })

  Mark { points, fill: ink }
}

pub fn star(ink: Ink, x: F64, y: F64, radius: F64, spikes: Size = 5, waist: F64 = 0.5) -> Mark {
  points = List.filled_by(spikes * 2, step => {
    angle = tau * F64(step) / F64(spikes * 2)
    reach = if step % 2 == 0 { radius } else { radius * waist }
    Point { x: x + reach * angle.sin(), y: y - reach * angle.cos() }
  })

  Mark { points, fill: ink }
}

fn paired(xy: [F64]) -> List<Point> {
  require xy.size >= 4 and xy.size % 2 == 0

  List.filled_by(xy.size / 2, i => Point { x: xy[2 * i], y: xy[2 * i + 1] })
}

// A Catmull-Rom spline, as a run of short straight lines.
fn smoothed(knots: [Point], is_closed: Bool = false) -> List<Point> {
  var points = List<Point>()
  for span in 0..(if is_closed { knots.size } else { knots.size - 1 }) {
    near = [-1, 0, 1, 2].map(offset => {
      at = span + offset
      knots[if is_closed { at.floor_mod(knots.size) } else { at.clamp(0, knots.size - 1) }]
    })

    if near[1] == near[2] { continue }
    (xs, ys) = (near.map(knot => knot.x), near.map(knot => knot.y))
    for step in 0..5 {
      points.push(Point { x: spline(xs, F64(step) / 5), y: spline(ys, F64(step) / 5) })
    }
  }

  if not is_closed { points.push(knots[knots.size - 1]) }
  points
}

fn spline(near: [F64], t: F64) -> F64 {
  (a, b, c, d) = (near[0], near[1], near[2], near[3])
  b + t / 2 * (c - a + t * (2 * a - 5 * b + 4 * c - d + t * (3 * (b - c) + d - a)))
}

// Scales and tilts a sketch about its origin, and moves that to (x, y). Lines shrink less than
// shapes do, since a small doodle is drawn with much the same fat pen as a large one.
pub fn placed(sketch: [Mark], x: F64, y: F64, scale: F64 = 1.0, tilt: F64 = 0.0) -> Sketch {
  (cos, sin) = (tilt.cos() * scale, tilt.sin() * scale)
  sketch.map(mark => Mark {
    ..mark,
    points: mark.points.map(p => Point {
      x: x + p.x * cos - p.y * sin,
      y: y + p.x * sin + p.y * cos,
    }),
    width: mark.width * scale.pow(0.65),
  })
}

pub fn stretched(sketch: [Mark], across: F64, down: F64) -> Sketch {
  sketch.map(mark => Mark {
    ..mark,
    points: mark.points.map(p => Point { x: p.x * across, y: p.y * down }),
  })
}

pub fn mirrored(sketch: [Mark]) -> Sketch { stretched(sketch, -1, 1) }

// The sketch and its mirror image, as for ears or curtains.
pub fn both_sides(sketch: [Mark]) -> Sketch { mirrored(sketch) + sketch }

// The smallest area that holds all of a sketch's ink.
pub fn bounds(sketch: [Mark]) -> Area {
  var area = Area { left: 1e9, top: 1e9, right: -1e9, bottom: -1e9 }
  for mark in sketch {
    edge = mark.width / 2
    for point in mark.points {
      area.left = min(area.left, point.x - edge)
      area.top = min(area.top, point.y - edge)
      area.right = max(area.right, point.x + edge)
      area.bottom = max(area.bottom, point.y + edge)
    }
  }

  area
}

// How far a point is from a mark's ink, which is 0 if it's on the line or inside the shape.
pub fn Mark.distance_to(self, point: Point) -> F64 {
  var nearest = 1e9, is_inside = false
  for at, to in @points {
    from = @points[if at == 0 and @fill is not none { @points.size - 1 } else { max(at - 1, 0) }]
    nearest = min(nearest, point.distance_to_stroke(from, to))
    if point.is_left_of_stroke(from, to) { is_inside = not is_inside }
  }

  if is_inside and @fill is not none { 0 } else { max(nearest - @width / 2, 0) }
}

fn Point.distance_to_stroke(self, from: Point, to: Point) -> F64 {
  if from == to { return @distance_to(to) }
  (across, down) = (to.x - from.x, to.y - from.y)
  share = ((@x - from.x) * across + (@y - from.y) * down) / (across * across + down * down)
  @distance_to(from.toward(to, share.clamp(0, 1)))
}

fn Point.is_left_of_stroke(self, from: Point, to: Point) -> Bool {
  (from.y > @y) != (to.y > @y) and @x < from.toward(to, (@y - from.y) / (to.y - from.y)).x
}

// Centers a sketch on the origin, as large as it can be within this size.
pub fn fitted(sketch: [Mark], width: F64, height: F64) -> Sketch {
  area = bounds(sketch)
  scale = min(width / area.width(), height / area.height())
  placed(sketch, -area.middle().x * scale, -area.middle().y * scale, scale: scale)
}

// Leaves a rim of bare paper round a sketch, so that it stands clear of whatever is behind it.
pub fn haloed(sketch: [Mark], rim: F64) -> Sketch {
  sketch.map(mark => Mark {
    points: mark.points,
    fill: mark.fill.map(_ => Ink.white),
    outline: :white,
    width: mark.width + 2 * rim,
  }) + sketch
}

// A number from -1 to 1 that looks random but depends only on the seed, so a shaky hand shakes the
// same way each time that it draws a thing.
pub fn jitter(seed: F64) -> F64 {
  noise = (seed * 12.9898).sin() * 43758.5453
  (noise - noise.floor()) * 2 - 1
}
