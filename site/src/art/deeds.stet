// How each deed is shown: by a prop between the doer and the things, and by what it leaves on them.
import ../rules/words { Deed }
import ./lettering { written }
import ./sketch {
  Ink, Mark, Sketch, ball, blob, bounds, curve, dot, line, patch, placed, puff, slab, star,
  stretched,
}

// A prop stands on the origin, and is about 70 across.
pub table prop(deed: Deed) -> Sketch {
  :bought   => money_bag()
  :caught   => fishing_rod()
  :taught   => blackboard()
  :fought   => boxing_glove()
  :fed      => bowl()
  :wed      => ring_and_hearts()
  :led      => flag()
  :washed   => washtub()
  :squashed => mallet()
  :watched  => telescope()
  :found    => magnifying_glass()
  :crowned  => [line([0, 0, 0, -30], width: 8), slab(:wine, -24, -40, 24, -28)] + placed(crown(), 0, -42)
  :phoned   => telephone()
}

// A thing, after the deed has been done to it.
pub fn done_to(thing: [Mark], deed: Deed) -> Sketch {
  top = bounds(thing).top + 12
  match deed {
    :bought =>
      thing + [patch(:white, [22, -34, 36, -36, 56, -18, 43, -6, 23, -21]), dot(31, -27, ink: :red)]
    :caught =>
      thing + [curve([-44, -46, 0, -32, 38, -42, 36, -28, 0, -22, -38, -34], ink: :wine, width: 6)]
    :taught => thing + placed(mortarboard(), 0, top)
    :fought => thing + [star(:yellow, -28, top, 13), star(:yellow, 28, top + 4, 13)]
    :wed => thing + placed([heart(:pink)], 32, top + 8, scale: 0.7)
    :washed => thing + [puff(:sky, 4, top, 22, 12, bumps: 7).edged(:blue, width: 3)]
    :squashed => stretched(thing, 1.05, 0.6)
    :crowned => thing + placed(crown(), 0, top + 4, scale: 0.85, tilt: 0.15)
    :fed | :led | :watched | :found | :phoned => thing
  }
}

fn money_bag() -> Sketch {
  [
    patch(:lime, [0, -42, -13, -62, 13, -62]),
    blob(:lime, [0, -48, 21, -28, 20, -2, -20, -2, -21, -28]),
    curve([6, -32, 0, -35, -4, -26, -6, -12, -6, -12, 8, -12], width: 3.5),
    line([-9, -23, 3, -23], width: 3.5),
  ]
}

fn fishing_rod() -> Sketch {
  [
    curve([26, -112, 24, -50, 24, -50, 27, -38, 18, -33, 12, -43], width: 3),
    curve([-40, -26, -14, -84, 26, -112], ink: :brown, width: 6),
    ball(:red, 25, -70, 6),
    ball(:grey, -28, -36, 7),
  ]
}

fn blackboard() -> Sketch {
  [line([-20, 0, 0, -90, 20, 0], ink: :brown), slab(:slate, -29, -78, 29, -36)]
    + placed(written("abc", 16, ink: :white), 0, -57)
}

fn mortarboard() -> Sketch {
  [
    patch(:slate, [-28, -6, 0, -17, 28, -6, 0, 5]),
    line([0, -7, 24, -3, 25, 12], ink: :red, width: 3),
  ]
}

fn boxing_glove() -> Sketch {
  [
    star(:yellow, 20, -48, 31, spikes: 8),
    line([-44, -42, -36, -52, -30, -38, -22, -52, -14, -44]),
    blob(:red, [-15, -52, 4, -63, 21, -50, 13, -31, -15, -37]),
  ] + placed(written("pow!", 15, ink: :red), 0, -94, tilt: -0.2)
}

fn bowl() -> Sketch {
  [
    puff(:orange, 0, -27, 24, 16),
    blob(:blue, [-29, -25, -29, -25, 29, -25, 29, -25, 16, -1, -16, -1]),
  ] + [-10.0, 8].map(x => curve([x, -50, x + 5, -58, x - 2, -66, x + 3, -76], ink: :grey))
}

fn heart(ink: Ink) -> Mark {
  blob(ink, [0, 0, 0, 0, -19, -20, -12, -33, 0, -24, 0, -24, 12, -33, 19, -20])
}

fn ring_and_hearts() -> Sketch {
  [
    ball(:white, 0, -17, 14).edged(:gold, width: 7),
    patch(:aqua, [0, -31, -11, -42, -6, -49, 6, -49, 11, -42]),
  ] + placed([heart(:red)], 0, -62, scale: 1.3)
}

fn flag() -> Sketch {
  [line([-30, -8, -22, -112]), patch(:red, [-22, -112, 34, -108, 22, -94, 34, -78, -24, -80])]
    + [line([12, -95, -12, -95, -4, -103, -12, -95, -4, -87], ink: :white)]
}

fn washtub() -> Sketch {
  [puff(:white, 0, -34, 29, 16).edged(:blue), patch(:aqua, [-28, -29, 28, -29, 21, 0, -21, 0])] + [
    ball(:sky, -10, -64, 7).edged(:blue, width: 3),
    ball(:sky, 12, -80, 10).edged(:blue, width: 3),
  ]
}

fn mallet() -> Sketch {
  placed(
    [line([0, 0, 0, -50], ink: :brown, width: 8), slab(:tan, -30, -80, 30, -46)],
    -42,
    -36,
    tilt: 0.95,
  )
}

fn telescope() -> Sketch {
  [
    line([-16, 0, 0, -52, 16, 0]),
    patch(:gold, [-36, -60, 28, -76, 30, -48, -35, -50]),
    line([10, -71, 12, -49]),
  ]
}

fn magnifying_glass() -> Sketch {
  [line([-36, -22, -10, -46], ink: :brown, width: 9), ball(:sky, 5, -59, 21)]
    + placed(written("aha!", 15, ink: :purple), 0, -100, tilt: -0.2)
}

fn crown() -> Sketch {
  [patch(:yellow, [-18, 0, -23, -26, -9, -14, 0, -30, 9, -14, 23, -26, 18, 0])]
}

fn telephone() -> Sketch {
  [
    patch(:red, [-13, -32, 13, -32, 25, 0, -25, 0]),
    ball(:white, 0, -15, 8).edged(:black, width: 3),
    blob(:red, [-30, -36, -22, -56, 22, -60, 31, -42, 16, -40, 11, -47, -11, -45, -15, -36]),
  ] + placed(written("ring!", 13, ink: :red), 0, -80, tilt: -0.1)
}
