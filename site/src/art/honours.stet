// What a granted wish brings.
import ./lettering { written }
import ./sketch { Ink, Sketch, ball, blob, both_sides, curve, haloed, patch, placed, puff, star }

pub fn rosette() -> Sketch {
  ribbons = both_sides([patch(:blue, [1, 6, 13, 4, 20, 36, 11, 30, 5, 38])])
  (ribbons + [puff(:blue, 0, 0, 21, 21), ball(:white, 0, 0, 12)]).map(
    mark => mark.edged(:black, width: 3)
  ) + [star(:gold, 0, 0, 10).bare()]
}

pub fn rose() -> Sketch {
  [
    curve([0, 0, 4, 30, -2, 60], ink: :green, width: 6),
    blob(:green, [3, 36, 14, 22, 27, 22, 18, 36]).edged(:black, width: 3),
    puff(:red, 0, 0, 22, 20, bumps: 6).edged(:black, width: 3.5),
    curve([0, 0, 5, -4, 0, -9, -9, -2, -3, 9, 10, 6], ink: :wine, width: 3),
  ]
}

pub fn spangle(ink: Ink) -> Sketch { [star(ink, 0, 0, 17).edged(:black, width: 3)] }

pub fn bravo() -> Sketch {
  tails = both_sides([patch(:wine, [250, -36, 390, -26, 350, 26, 390, 84, 250, 74])])
  cloth = blob(:red, [
    -290, -56, -290, -56, 0, -80, 290, -56, 290, -56, 290, 60, 290, 60, 0, 40, -290, 60, -290, 60,
  ])
  [star(:yellow, 0, -10, 190, spikes: 18, waist: 0.72).edged(:orange)]
    + haloed(tails + [cloth], 5)
    + placed(written("Bravo!", 76, ink: :white), 0, -16)
    + both_sides(placed(rosette(), 280, 0, scale: 2.2))
}
