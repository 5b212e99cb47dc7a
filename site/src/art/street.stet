// The view through the great window, measured from its top left corner. It's drawn in pale pens, so
// that whatever comes true stands out against it.
import ./floor_plan { window_height, window_width }
import ./sketch { Ink, Mark, Sketch, ball, blob, jitter, line, patch, placed, puff, slab }

pub fn street() -> Sketch {
  [slab(:sky, 0, 0, window_width, 420).bare()] + (hills() + terrace() + road()).map(faded)
}

fn faded(mark: Mark) -> Mark {
  if mark.outline == :black { mark.edged(:grey, width: 3.5) } else { mark }
}

fn hills() -> Sketch {
  [
    puff(:white, 220, 190, 56, 30).bare(),
    puff(:white, 680, 170, 66, 36).bare(),
    patch(:mist, [528, 330, 528, 290, 544, 236, 560, 290, 560, 330]),
    blob(:meadow, [
      0, 350, 0, 350, 170, 308, 380, 340, 600, 310, 900, 345, 900, 345, 900, 560, 900, 560, 0, 560,
      0, 560,
    ]),
  ] + [40.0, 215, 385, 700, 865].flat_map(x => placed(tree(), x, 356 + jitter(x) * 10))
}

fn tree() -> Sketch { [line([0, 0, 0, -20]), puff(:meadow, 0, -34, 19, 21)] }

fn terrace() -> Sketch {
  walls: List<Ink> = [:blush, :cream, :mist, :sky, :cream, :blush, :sky, :mist]
  var houses = Sketch()
  for i, wall in walls {
    houses += placed(house(wall, 92 + 20 * jitter(F64(i) + 3)), 58 + 112 * F64(i), 560)
  }

  houses
}

fn house(wall: Ink, height: F64) -> Sketch {
  [
    slab(:blush, 20, -height - 40, 34, -height),
    slab(wall, -54, -height, 54, 0),
    patch(:mist, [-56, -height, -38, -height - 28, 38, -height - 28, 56, -height]),
    slab(:white, -40, -38, -18, 0),
    slab(:white, -4, -38, 40, -14),
  ] + [-38.0, -9, 20].map(x => slab(:white, x, 10 - height, x + 18, 30 - height))
}

fn road() -> Sketch {
  [slab(:cream, 0, 560, window_width, 630), slab(:mist, 0, 630, window_width, window_height)]
    + List.filled_by(
      8,
      i => line([30 + 112 * F64(i), 695, 85 + 112 * F64(i), 695], ink: :white, width: 9),
    )
    + [226.0, 674].flat_map(x => [line([x, 612, x, 520]), ball(:cream, x, 510, 12)])
}
