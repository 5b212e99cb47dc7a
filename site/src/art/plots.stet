// Where each happening is in the window. Drawing and clicking both go by this.
import ../rules/sentence { Sentence }
import ../rules/town { Happening, Plot, Town }
import ./floor_plan { window_width }
import ./pictures { Picture }
import ./sketch { Area, Point }

// Plots shrink with distance. Their sizes are shares of the size that things parade at.
pub const parade_width = 570.0
pub const parade_height = 380.0
const close_up_percent = 120

table Row  | y: F64 | scale: F64 {
  road     | 682.0  | 0.375
  pavement | 548.0  | 0.305
  hill     | 426.0  | 0.28
  ridge    | 352.0  | 0.235
  low_sky  | 228.0  | 0.33
  high_sky | 100.0  | 0.33
}

// A plot's row, and how far along it is. They fill from the front of the town.
const plots: List<(Row, F64)> = [
  (:road, 338), (:road, 780), (:pavement, 96), (:pavement, 627), (:road, 560), (:road, 116),
  (:pavement, 273), (:pavement, 804), (:pavement, 450), (:hill, 385), (:hill, 680), (:hill, 88),
  (:ridge, 533), (:ridge, 236), (:ridge, 828),
  (:low_sky, 550), (:high_sky, 230), (:high_sky, 670), (:low_sky, 350), (:high_sky, 450),
  (:low_sky, 150), (:low_sky, 750),
]

pub data Spot {
  plot: Plot,
  sentence: Sentence,
  middle: Point,
  scale: F64,
  is_parading: Bool = false,
  is_pinned: Bool = false,
}

pub fn Spot.area(self) -> Area {
  (across, down) = (parade_width * @scale / 2, parade_height * @scale / 2)
  Area {
    left: @middle.x - across,
    top: @middle.y - down,
    right: @middle.x + across,
    bottom: @middle.y + down,
  }
}

// What's painted here, and the scale to paint it at. A parade keeps one picture as it shrinks.
pub fn Spot.picture(self) -> (Picture, F64) {
  percent = if @is_parading { 100 } else { (@scale * 100).to_int_clamped(1, close_up_percent) }
  picture: Picture = if @is_pinned {
    :pinned(@sentence, percent)
  } else {
    :happening(@sentence, percent)
  }

  (picture, if @is_parading { @scale } else { 1 })
}

// How far a point in the window is from this happening's ink, rounded up.
pub fn Spot.distance_to(self, point: Point) -> Size {
  claim never panics
  claim terminates

  (picture, scale) = @picture()
  on_picture = Point { x: (point.x - @middle.x) / scale, y: (point.y - @middle.y) / scale }
  var nearest = parade_width
  for mark in picture.sketch() { nearest = min(nearest, mark.distance_to(on_picture) * scale) }
  nearest.ceil().to_int_clamped(0, 1000)
}

pub fn home(plot: Plot, sentence: Sentence, is_pinned: Bool = false) -> Spot {
  (row, x) = plots[plot]
  Spot { plot, sentence, middle: Point { x, y: row.y }, scale: row.scale, is_pinned }
}

// Whatever is being traced is also shown large, too high in the window for the bubble to cover it.
pub fn close_up(plot: Plot, sentence: Sentence, is_pinned: Bool = false) -> Spot {
  Spot {
    plot,
    sentence,
    middle: Point { x: window_width / 2, y: 262 },
    scale: F64(close_up_percent) / 100,
    is_pinned,
  }
}

// A spot for each of the town's happenings, in the same order. If the newest is still on parade,
// `parade` says how far through that it is, from 0 to 1.
pub fn spots(town: Town, parade: F64?) -> List<Spot> {
  claim result.size == town.happenings.size
  claim every at in 0..result.size { result[at].plot == town.happenings[at].plot }
  claim every at in 0..result.size { result[at].sentence == town.happenings[at].sentence() }
  claim every at in 0..result.size { result[at].is_pinned == town.happenings[at].is_pinned }
  claim never panics

  var found = town.happenings.map(it => home(it.plot, it.sentence(), is_pinned: it.is_pinned))
  if parade is some(progress) and town.happenings.last() is some(newest) {
    found[found.size - 1] = on_parade(newest, progress)
  }

  found
}

// It sails in from beside the last chair, drifts past the window, and goes off to its plot.
fn on_parade(happening: Happening, progress: F64) -> Spot {
  entering = 1 - (1 - (progress / 0.3).clamp(0, 1)).pow(3)
  x = window_width + parade_width / 2 - 590 * entering - 330 * max(progress, 0)
  passing = Point { x, y: if happening.sentence().is_airborne() { 290 } else { 540 } }
  settling = ((progress - 0.8) / 0.2).clamp(0, 1).pow(2)
  goal = home(happening.plot, happening.sentence(), is_pinned: happening.is_pinned)
  Spot {
    ..goal,
    middle: passing.toward(goal.middle, settling),
    scale: 1 + (goal.scale - 1) * settling,
    is_parading: true,
  }
}
