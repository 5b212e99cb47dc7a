// The salon itself, with nobody in it: gilt boxes, chandeliers, and a window where the stage would
// be.
import ../rules/salon { Chair, chair_count, last_chair }
import ./floor_plan { FloorPlan, balcony_height, window_height, window_width }
import ./lettering { written }
import ./sketch {
  Area, Ink, Sketch, ball, blob, both_sides, curve, dot, line, oval, patch, placed, slab, star,
  stretched,
}
import ./street { street }

pub fn hall(plan: FloorPlan) -> Sketch {
  window = plan.window()
  var marks: Sketch = [slab(:teal, 0, 0, plan.width, plan.height).bare()]
  marks += placed(street(), window.left, window.top)
  marks += plan.boxes().flat_map(opera_box)
  marks += placed(both_sides(glazing()), window.middle().x, window.top)
  if plan == :horseshoe {
    marks += placed(both_sides(placed(chandelier(), 640, 0)), plan.width / 2, 0)
  }

  for chair in 0..chair_count { marks += furniture(plan, chair) }
  marks
}

fn opera_box(box: Area) -> Sketch {
  Area { left, top, right, bottom } = box
  [slab(:blush, left, top, right, bottom)]
    + swags(:pink, left, right, top, 24).map(mark => mark.edged(:wine, width: 3))
    + [
      slab(:red, left, bottom, right, bottom + balcony_height),
      slab(:gold, left, bottom - 2, right, bottom + 7),
    ]
}

// Loops of velvet, with a tassel between each and the next.
fn swags(ink: Ink, left: F64, right: F64, top: F64, droop: F64) -> Sketch {
  count = ((right - left) / 98).to_int_clamped(1, 20)
  reach = (right - left) / F64(count) / 2
  unit_swag = [
    blob(ink, [-1, 0, -1, 0, 1, 0, 1, 0, 0.5, 0.85, -0.5, 0.85]),
    curve([-0.5, 0.25, 0, 0.5, 0.5, 0.25], ink: :gold),
    patch(:yellow, [-1, 0.1, -0.88, 1, -1.12, 1]).edged(:black, width: 3),
  ]

  swag = stretched(unit_swag, reach, droop)

  List.filled_by(count, i => left + reach * F64(2 * i + 1)).flat_map(x => placed(swag, x, top))
}

// A chair, its number, and an arrow that points the way to the next.
fn furniture(plan: FloorPlan, chair: Chair) -> Sketch {
  seat = plan.seat(chair)
  var marks: Sketch = [
    line([-37, -40, -41, -112], ink: :grey, width: 7),
    blob(:lilac, [-43, -5, -43, -5, -38, -42, 0, -50, 38, -42, 43, -5, 43, -5]).bare(),
  ]

  marks += placed(written("{chair + 1}", 16, ink: :white), -30, 27)
  if chair == last_chair {
    marks.push(star(:yellow, 33, 27, 13).bare())
  } else {
    next = plan.seat(chair + 1)
    arrow = line([-8, 0, 8, 0, 2, -6, 8, 0, 2, 6], ink: :yellow, width: 4)
    marks += placed([arrow], 33, 27, tilt: (next.y - seat.y).atan2(next.x - seat.x))
  }

  placed(marks, seat.x, seat.y)
}

// The window's frame, which goes in front of whatever is in the street. It's measured from the
// middle of the window's top edge.
pub fn proscenium() -> Sketch {
  edge = window_width / 2
  both_sides(placed(curtain(), edge, 0))
    + swags(:red, -edge, edge, 0, 34)
    + both_sides(placed(pillar(), edge + 14, 0))
    + [slab(:gold, -edge - 32, window_height, edge + 32, window_height + 46)]
    + placed(written("Grand Salon de Coiffure", 21, ink: :wine), 0, window_height + 23)
    + both_sides(placed(scroll(), 240, window_height + 24))
    + [slab(:gold, -edge - 32, -120, edge + 32, 0), slab(:white, 14 - edge, -102, edge - 14, -18)]
    + both_sides([-96.0, -60, -24].map(y => ball(:yellow, edge + 9, y, 10)))
}

fn glazing() -> Sketch {
  [
    line([150, 0, 150, window_height], ink: :white, width: 7),
    line([0, 285, window_width / 2, 285], ink: :white, width: 7),
    curve([0, 60, 230, 92, 380, 180, 440, 285], ink: :white, width: 7),
  ]
}

fn curtain() -> Sketch {
  [
    blob(:red, [
      0, 0, 0, 0, -104, 0, -104, 0, -70, 140, -14, 260, -14, 260, -26, 340, -26, 340, 0, 340, 0,
      340,
    ]),
    curve([-70, 20, -48, 130, -12, 236], ink: :wine),
    curve([-34, 20, -24, 120, -8, 200], ink: :wine),
    oval(:yellow, -10, 260, 15, 8),
  ]
}

fn pillar() -> Sketch {
  twists =
    List.filled_by(19, i => line([-11, 66 + 35 * F64(i), 11, 48 + 35 * F64(i)], ink: :orange))
  [slab(:cream, -16, 0, 16, window_height)]
    + twists
    + [slab(:gold, -21, window_height - 34, 21, window_height), slab(:gold, -18, 0, 18, 32)]
    + both_sides([ball(:yellow, 15, 14, 11), dot(15, 14)])
}

fn scroll() -> Sketch {
  [curve([0, 2, 40, -8, 80, 9, 120, -9, 165, 10, 198, 4, 196, -11, 180, -9, 184, 0], ink: :wine)]
}

fn chandelier() -> Sketch {
  arms = [40.0, 80, 120].flat_map(x => {
    [
      curve([0, 70, x * 0.4, 78 + x * 0.14, x * 0.85, 74 + x * 0.1, x, 58], ink: :gold, width: 7),
      slab(:white, x - 5, 34, x + 5, 58).edged(:black, width: 3),
      oval(:yellow, x, 21, 6, 10).edged(:orange, width: 3),
      star(:white, x - 8, 106, 11, spikes: 4).bare(),
    ]
  })

  both_sides(arms)
    + [line([0, 0, 0, 60], ink: :gold, width: 7), blob(:gold, [0, 36, 17, 74, 0, 108, -17, 74])]
}
