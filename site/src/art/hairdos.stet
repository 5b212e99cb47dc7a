// Hairdos, measured from the middle of the face that goes in front of them.
import ./sketch { Ink, Sketch, ball, blob, both_sides, curve, line, oval, puff, star }

pub type Hairdo =
  | beehive
  | perm
  | topknots
  | curlers
  | spikes
  | flip
  | quiff
  | ringlets
  | soft_serve
  | tufts

pub fn hair(hairdo: Hairdo, ink: Ink) -> Sketch {
  match hairdo {
    :beehive => [
      blob(ink, [0, -86, 24, -66, 34, -24, 28, 8, -28, 8, -34, -24, -24, -66]),
      curve([-26, -36, 4, -42, 24, -54], width: 3),
      curve([-20, -56, 0, -60, 14, -70], width: 3),
    ]
    :perm => [puff(ink, 0, -20, 47, 46, bumps: 12)]
    :topknots => both_sides([ball(ink, 25, -46, 17)]) + [oval(ink, 0, -10, 33, 30)]
    :curlers =>
      [puff(ink, 0, -14, 38, 36)] + both_sides(curler(35, -6) + curler(27, -34)) + curler(0, -46)
    :spikes => [star(ink, 0, -18, 52, spikes: 11, waist: 0.6)]
    :flip => [blob(ink, [0, -48, 28, -34, 33, 4, 47, 4, 36, 24, -36, 24, -47, 4, -33, 4, -28, -34])]
    :quiff => [
      blob(ink, [-30, 6, -33, -30, -10, -58, 30, -66, 41, -44, 27, -28, 29, 4]),
      curve([-16, -32, 4, -48, 27, -50], width: 3),
    ]
    :ringlets =>
      [oval(ink, 0, -18, 32, 28)] + both_sides([22.0, 6, -10].map(y => oval(ink, 34, y, 11, 9)))
    :soft_serve => [
      oval(ink, 0, -18, 38, 22),
      oval(ink, 0, -44, 28, 13),
      oval(ink, 0, -62, 18, 11),
      ball(:red, 0, -78, 7),
    ]
    :tufts => both_sides([puff(ink, 30, -8, 15, 17, bumps: 6)])
      + [curve([0, -24, 6, -44, -6, -52, -5, -40, 12, -56])]
  }
}

fn curler(x: F64, y: F64) -> Sketch {
  roll = line([x - 6, y, x + 6, y])
  [roll.edged(:black, width: 18), roll.edged(:aqua, width: 11)]
}
