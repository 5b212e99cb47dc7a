// The animals. Like every doodle, each is about 100 across, stands on the origin and faces right.
import ./faces { eyes, googly_eye, smile }
import ./sketch { Sketch, ball, blob, both_sides, curve, dot, line, oval, patch }

pub fn bear() -> Sketch {
  both_sides([oval(:brown, 18, -7, 14, 8), oval(:brown, 31, -42, 13, 9), ball(:brown, 19, -92, 9)])
    + [
      oval(:brown, 0, -33, 28, 28),
      oval(:peach, 0, -28, 15, 16).bare(),
      oval(:brown, 0, -73, 26, 22),
    ]
    + [oval(:peach, 2, -65, 13, 10).bare(), dot(2, -69, radius: 4.5), smile(2, -63, reach: 5)]
    + eyes(1, -80, gap: 10)
}

pub fn hare() -> Sketch {
  [
    ball(:white, -35, -18, 9),
    blob(:tan, [8, -60, -10, -84, -6, -102, 10, -88]),
    blob(:tan, [16, -60, 15, -90, 29, -102, 30, -80]),
    oval(:tan, -6, -25, 27, 23),
    oval(:tan, 6, -5, 21, 6),
    oval(:tan, 19, -52, 20, 15),
    line([27, -39, 27, -33], ink: :black, width: 6),
    dot(39, -53, radius: 5, ink: :pink),
  ] + googly_eye(20, -55)
}

pub fn goat() -> Sketch {
  [
    line([-30, 0, -27, -30, -17, 0]),
    line([5, 0, 11, -30, 19, 0]),
    line([-36, -48, -46, -60]),
    blob(:white, [-39, -42, -24, -57, 6, -58, 18, -72, 28, -56, 20, -27, -26, -25]),
    curve([22, -80, 13, -97, -3, -94], ink: :orange, width: 8),
    patch(:grey, [33, -58, 38, -36, 45, -58]),
    blob(:white, [14, -74, 28, -83, 49, -66, 42, -56, 22, -60]),
    blob(:pink, [17, -74, 4, -78, -3, -68, 9, -66]),
    oval(:tan, -14, -42, 12, 8).bare(),
    dot(31, -71),
  ]
}

pub fn newt() -> Sketch {
  [
    line([-22, 0, -13, 0, -10, -18]),
    line([14, -20, 18, 0, 28, 0]),
    blob(:orange, [
      48, -44, 28, -20, -12, -13, -44, -30, -40, -72, -40, -72, -28, -42, 4, -40, 26, -58,
    ]),
    dot(-18, -27),
    dot(-3, -29),
    dot(-32, -34),
    smile(35, -41),
  ] + googly_eye(26, -58)
}

pub fn bat() -> Sketch {
  both_sides([
    patch(:purple, [8, -54, 32, -80, 54, -40, 40, -46, 33, -28, 22, -38, 8, -24]),
    patch(:slate, [3, -68, 15, -88, 16, -62]),
    line([6, -16, 8, 0]),
  ])
    + [
      oval(:slate, 0, -44, 17, 29),
      line([-7, -42, -4, -35, 0, -41, 4, -35, 7, -42], ink: :white, width: 3),
    ]
    + both_sides(googly_eye(-7, -56))
}

pub fn cat() -> Sketch {
  [curve([-20, -8, -42, -18, -38, -46, -47, -58], ink: :orange, width: 10)]
    + both_sides([patch(:orange, [4, -82, 22, -101, 25, -72])])
    + [blob(:orange, [0, -56, 22, -32, 21, -2, -21, -2, -22, -32]), oval(:orange, 0, -66, 27, 20)]
    + both_sides([
      line([40, -68, 17, -62, 39, -55], width: 3),
      line([7, -24, 7, -1], width: 3),
      smile(4, -59, reach: 4),
    ])
    + eyes(0, -71, gap: 10)
    + [dot(0, -63, ink: :wine)]
}

pub fn snake() -> Sketch {
  body = curve([-44, -12, -20, -8, 22, -10, 24, -30, -18, -36, -18, -60, 10, -76])
  [
    line([34, -74, 46, -72, 51, -78, 46, -72, 50, -65], ink: :red, width: 3),
    body.edged(:black, width: 20),
    body.edged(:green, width: 12),
    oval(:green, 17, -77, 20, 13),
    dot(0, -9, ink: :yellow),
    dot(2, -33, ink: :yellow),
    dot(-21, -48, ink: :yellow),
  ] + googly_eye(17, -87)
}

pub fn snail() -> Sketch {
  [
    line([26, -70, 34, -42, 44, -68]),
    blob(:lime, [-50, -1, -50, -1, -10, -18, 18, -24, 30, -48, 46, -38, 36, -3]),
    ball(:pink, -10, -41, 30),
    curve([-10, -40, -3, -44, -12, -52, -23, -40, -9, -27, 8, -42, 0, -60], width: 3.5),
    smile(36, -35, reach: 5),
  ]
    + googly_eye(26, -72)
    + googly_eye(44, -70)
}

pub fn whale() -> Sketch {
  [
    curve([0, -82, 10, -88, 17, -64, 17, -64, 24, -90, 36, -84], ink: :aqua, width: 7),
    patch(:blue, [-40, -48, -54, -72, -39, -65, -24, -74]),
    blob(:blue, [50, -26, 36, -56, 4, -58, -24, -34, -40, -54, -40, -54, -38, -18, -6, -1, 36, -4]),
    curve([48, -22, 30, -15, 12, -22]),
  ] + googly_eye(24, -38)
}

pub fn moose() -> Sketch {
  [
    line([-36, 0, -32, -30, -22, 0]),
    line([-2, 0, 4, -30, 12, 0]),
    oval(:brown, -13, -40, 31, 18),
    patch(:cream, [12, -72, -14, -78, -22, -99, -9, -89, -5, -103, 2, -89, 10, -98]),
    patch(:cream, [20, -72, 44, -78, 52, -99, 40, -89, 36, -103, 29, -89, 22, -98]),
    blob(:brown, [4, -64, 18, -76, 46, -62, 46, -42, 28, -42, 12, -50]),
    dot(42, -55),
  ] + googly_eye(20, -64)
}

pub fn goose() -> Sketch {
  [
    line([-14, -24, -15, 0, -5, 0], ink: :orange, width: 6),
    line([2, -24, 4, 0, 15, 0], ink: :orange, width: 6),
    patch(:orange, [28, -94, 51, -84, 28, -78]),
    blob(:white, [
      -46, -58, -46, -58, -14, -54, 8, -58, 7, -90, 22, -100, 32, -86, 23, -72, 27, -38, 4, -20,
      -30, -26,
    ]),
    curve([-24, -43, -10, -33, 7, -41], width: 3.5),
    dot(21, -88),
  ]
}

pub fn mouse() -> Sketch {
  [
    curve([-30, -12, -48, -24, -40, -48, -49, -62], ink: :pink, width: 6),
    line([-20, 0, -14, -10, 10, -10, 16, 0]),
    ball(:grey, 22, -58, 13),
    blob(:grey, [47, -26, 47, -26, 14, -50, -20, -48, -33, -16, 0, -7]),
    ball(:grey, -1, -58, 17),
    dot(-1, -58, radius: 9, ink: :pink),
    dot(47, -27, radius: 6, ink: :pink),
    line([26, -8, 34, -24, 40, -6], width: 3),
    dot(24, -34),
  ]
}

pub fn pig() -> Sketch {
  [
    curve([-36, -42, -48, -46, -45, -56, -41, -48, -52, -40], ink: :wine, width: 3.5),
    patch(:pink, [-26, -20, -25, 0, -13, 0, -10, -20]),
    patch(:pink, [8, -20, 11, 0, 23, 0, 24, -20]),
    oval(:pink, 0, -40, 38, 28),
    patch(:pink, [2, -60, 6, -82, 22, -63]),
    oval(:blush, 38, -38, 12, 11),
    dot(20, -48),
    smile(17, -31),
  ] + eyes(38, -38, gap: 4)
}
