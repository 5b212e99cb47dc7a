// The nouns that aren't alive, until gossip has them doing something.
import ./sketch { Sketch, ball, blob, both_sides, curve, dot, line, oval, patch, puff, slab, star }

pub fn pear() -> Sketch {
  [
    line([0, -80, -4, -98]),
    blob(:green, [0, -88, 12, -101, 27, -97, 15, -86]),
    blob(:lime, [0, -83, 15, -72, 21, -52, 34, -26, 20, -2, -20, -2, -34, -26, -21, -52, -15, -72]),
  ]
}

pub fn chair() -> Sketch {
  both_sides([line([28, 0, 24, -34, 20, -60], width: 6), line([14, -30, 14, -10])])
    + [blob(:red, [0, -99, 25, -90, 22, -56, -22, -56, -25, -90])]
    + [patch(:red, [-24, -44, 24, -44, 34, -28, -34, -28])]
}

pub fn coat() -> Sketch {
  both_sides([patch(:teal, [18, -86, 32, -78, 49, -36, 35, -30, 20, -60])])
    + [patch(:teal, [-20, -87, 20, -87, 31, -2, -31, -2]), line([0, -70, 0, -3], width: 3)]
    + both_sides([patch(:yellow, [0, -68, 9, -95, 23, -82]), line([13, -26, 22, -26], width: 3)])
    + [dot(7, -54, ink: :yellow), dot(7, -40, ink: :yellow)]
}

pub fn boat() -> Sketch {
  [
    line([0, -26, 0, -101]),
    patch(:white, [-1, -96, -1, -36, -40, -36]),
    patch(:yellow, [7, -86, 38, -36, 7, -36]),
    patch(:red, [-48, -27, 50, -29, 32, -4, -34, -4]),
    curve([-50, -5, -34, 0, -17, -6, 0, 0, 17, -6, 34, 0, 50, -5], ink: :blue, width: 6),
  ]
}

pub fn boot() -> Sketch {
  [
    blob(:green, [
      -34, -86, -34, -86, 8, -86, 8, -86, 9, -44, 38, -32, 44, -8, 44, -8, -32, -8, -32, -8,
    ]),
    slab(:yellow, -37, -94, 11, -81),
    patch(:slate, [-33, -10, 45, -10, 43, 0, 0, 0, -10, -5, -12, 0, -33, 0]),
  ]
}

pub fn hat() -> Sketch {
  [
    oval(:purple, 0, -14, 48, 13),
    patch(:purple, [-25, -17, -31, -82, 31, -82, 25, -17]),
    patch(:yellow, [-25, -17, -26, -31, 26, -31, 25, -17]),
  ]
}

pub fn kite() -> Sketch {
  [
    curve([-2, -24, -10, -6, -28, -14, -44, -2], width: 3),
    patch(:red, [12, -102, 42, -64, -2, -22, -24, -76]),
    patch(:yellow, [12, -102, 7, -70, 42, -64]),
    patch(:yellow, [-2, -22, 7, -70, -24, -76]),
    patch(:blue, [-34, -24, -22, -4, -35, -4, -22, -24]).bare(),
  ]
}

pub fn net() -> Sketch {
  [
    line([-44, 0, -20, -78], ink: :brown, width: 8),
    blob(:sky, [-18, -80, -6, -38, 22, -20, 42, -44, 46, -80]),
    line([-14, -62, 22, -22, 44, -62, 28, -74, -4, -38], width: 3),
    line([8, -28, 44, -74, 38, -38, 4, -74, -12, -54], width: 3),
    oval(:white, 14, -82, 33, 12).edged(:red, width: 7),
  ]
}

pub fn jet() -> Sketch {
  [
    patch(:red, [-44, -42, -51, -76, -38, -76, -22, -50]),
    patch(:red, [-6, -52, -12, -78, 18, -52]),
    blob(:white, [-47, -46, -10, -55, 32, -55, 52, -36, 28, -25, -24, -28]),
    patch(:red, [-10, -33, -24, -2, -12, -2, 16, -33]),
    line([32, -47, 41, -44], ink: :blue, width: 7),
  ] + [-18.0, -4, 10].map(x => dot(x, -44, radius: 3.5, ink: :blue))
}

pub fn bun() -> Sketch {
  [
    blob(:tan, [0, -62, 36, -48, 44, -14, 24, -2, -24, -2, -44, -14, -36, -48]),
    blob(:white, [0, -64, 33, -51, 29, -36, 16, -43, 3, -34, -12, -43, -27, -36, -32, -52]),
    ball(:red, 0, -71, 9),
    dot(-26, -19),
    dot(27, -17),
    dot(-12, -11),
  ]
}

pub fn sun() -> Sketch {
  [star(:orange, 0, -50, 50, spikes: 11, waist: 0.66), ball(:yellow, 0, -50, 29)]
}

pub fn bone() -> Sketch {
  both_sides([ball(:cream, 35, -42, 14), ball(:cream, 35, -16, 14)])
    + [slab(:cream, -36, -38, 36, -20).bare(), line([-22, -40, 22, -40]), line([-22, -18, 22, -18])]
}

pub fn cone() -> Sketch {
  [
    patch(:orange, [-6, -96, 6, -96, 31, -10, -31, -10]),
    patch(:white, [-15, -64, 15, -64, 22, -40, -22, -40]),
    slab(:orange, -42, -11, 42, 0),
  ]
}

pub fn book() -> Sketch {
  [patch(:blue, [-50, -66, 50, -66, 50, -6, 0, 0, -50, -6])] + both_sides([
    blob(:white, [
      0, -66, 0, -66, 20, -77, 42, -74, 42, -74, 42, -16, 42, -16, 20, -18, 0, -9, 0, -9,
    ]),
    line([10, -59, 33, -62], ink: :grey),
    line([10, -46, 33, -49], ink: :grey),
    line([10, -33, 27, -35], ink: :grey),
  ])
}

pub fn cake() -> Sketch {
  [
    slab(:pink, -40, -38, 40, -3),
    slab(:yellow, -26, -66, 26, -38),
    curve([-36, -29, -24, -22, -12, -30, 0, -22, 12, -30, 24, -22, 36, -29], ink: :white, width: 6),
    line([0, -69, 0, -84], ink: :blue, width: 7),
    oval(:orange, 0, -95, 5, 7).bare(),
    line([-49, -1, 49, -1], width: 6),
  ]
}

pub fn spoon() -> Sketch {
  [
    blob(:grey, [-4, -54, 4, -54, 8, -8, 0, 0, -8, -8]),
    oval(:grey, 0, -73, 22, 28),
    curve([4, -92, 12, -84, 14, -72], ink: :white),
  ]
}

pub fn moon() -> Sketch {
  [
    blob(:yellow, [
      16, -99, 16, -99, -26, -86, -42, -46, -18, -6, 32, -10, 32, -10, 4, -32, -1, -68,
    ]),
    star(:gold, 30, -60, 15).edged(:black, width: 3),
  ]
}

pub fn house() -> Sketch {
  [
    slab(:brown, 18, -96, 30, -66),
    slab(:yellow, -36, -58, 36, 0),
    patch(:red, [-47, -56, 0, -98, 47, -56]),
    slab(:blue, 6, -30, 24, 0),
    slab(:sky, -26, -36, -8, -18),
  ]
}

pub fn wig() -> Sketch {
  [puff(:lilac, 0, -72, 38, 27)] + both_sides([-54.0, -33, -12].flat_map(y => {
    [oval(:lilac, 31, y, 15, 12), curve([26, y + 2, 31, y - 4, 36, y + 2], width: 3)]
  }))
}

pub fn watch() -> Sketch {
  [
    slab(:red, -14, -100, 14, 0),
    line([30, -50, 37, -50], width: 8),
    ball(:gold, 0, -50, 30),
    ball(:white, 0, -50, 22).edged(:black, width: 3),
    line([0, -65, 0, -50, 11, -44]),
  ]
}
