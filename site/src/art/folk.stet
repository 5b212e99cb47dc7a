// The townsfolk, who are told apart mostly by their hats.
import ./faces { eyes, face }
import ./sketch { Ink, Sketch, ball, blob, both_sides, curve, dot, line, oval, patch, puff, slab }

fn body(clothes: Ink) -> Sketch {
  both_sides([line([9, -12, 9, 0, 18, 0]), line([14, -40, 33, -29])])
    + [blob(clothes, [0, -50, 17, -42, 25, -10, 25, -10, -25, -10, -25, -10, -17, -42])]
}

fn head(skin: Ink) -> Sketch { [ball(skin, 0, -60, 17)] + face(1, -62) }

pub fn mayor() -> Sketch {
  body(:red)
    + [curve([-15, -42, 0, -28, 15, -42], ink: :yellow, width: 6)]
    + [ball(:yellow, 0, -24, 7).edged(:black, width: 3)]
    + head(:peach)
    + [patch(:slate, [-13, -74, -16, -101, 16, -101, 13, -74]), line([-25, -73, 25, -73], width: 6)]
}

pub fn knight() -> Sketch {
  [line([34, -22, 40, -82], ink: :slate, width: 7), line([25, -37, 45, -35])] + body(:grey) + [
    blob(:red, [0, -80, -4, -99, -28, -98, -32, -80, -16, -87]),
    blob(:grey, [0, -83, 18, -72, 17, -45, -17, -45, -18, -72]),
    line([-9, -66, 12, -66, 2, -66, 2, -53]),
    blob(:blue, [-42, -42, -42, -42, -10, -42, -10, -42, -13, -18, -26, -7, -39, -18]),
    line([-34, -30, -18, -30, -26, -30, -26, -37, -26, -17], ink: :yellow),
  ]
}

pub fn vet() -> Sketch {
  body(:mint)
    + [curve([-10, -44, -5, -28, 8, -30, 10, -44], width: 3), dot(-2, -22, radius: 5)]
    + head(:tan)
    + [blob(:mint, [-18, -71, -12, -87, 12, -87, 18, -71]), slab(:white, 22, -29, 52, -4)]
    + [dot(37, -13, radius: 5), dot(30, -19), dot(37, -22), dot(44, -19)]
}

pub fn nun() -> Sketch {
  body(:slate)
    + [blob(:slate, [0, -93, 23, -80, 30, -40, 30, -40, -30, -40, -30, -40, -23, -80])]
    + [oval(:white, 0, -58, 21, 26).edged(:black, width: 3)]
    + [ball(:peach, 0, -59, 15).edged(:black, width: 3)]
    + face(0, -62)
    + [line([0, -28, 0, -14, 0, -23, -5, -23, 5, -23], ink: :yellow, width: 3.5)]
}

pub fn cook() -> Sketch {
  [line([33, -26, 38, -52]), ball(:slate, 40, -62, 12)]
    + body(:white)
    + [patch(:red, [-13, -45, 13, -45, 0, -31]), dot(0, -24), dot(0, -16)]
    + head(:peach)
    + [puff(:white, 0, -92, 25, 14, bumps: 7), slab(:white, -14, -83, 14, -73)]
}

pub fn witch() -> Sketch {
  [line([31, -66, 36, -18], ink: :brown, width: 6), patch(:yellow, [36, -24, 49, 0, 28, 0])]
    + body(:purple)
    + both_sides([line([15, -70, 23, -46], ink: :orange, width: 9)])
    + head(:lime)
    + [patch(:purple, [-30, -71, -13, -78, -10, -104, 13, -78, 30, -73])]
}

pub fn ghost() -> Sketch {
  both_sides([blob(:white, [22, -62, 44, -68, 42, -52, 24, -40])])
    + [blob(:white, [0, -98, 26, -80, 33, -4, 18, -14, 6, -1, -8, -14, -22, -1, -36, -8, -27, -78])]
    + eyes(2, -72, gap: 10)
    + [oval(:black, 2, -52, 4, 8)]
}
