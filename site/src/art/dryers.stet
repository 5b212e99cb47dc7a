// A dryer's hood and its dial. A hood is measured from the middle of the rail, as its customer is.
import ../rules/salon { Blast, Dryer }
import ./lettering { written }
import ./sketch { Ink, Sketch, ball, blob, both_sides, curve, dot, line, oval, placed, star }

table blast_ink(blast: Blast) -> Ink {
  :purr => :mint
  :roar => :yellow
  :gale => :red
}

// A lifted hood is tipped back, so it goes behind its customer. A lowered one goes in front.
pub fn hood(dryer: Dryer) -> Sketch {
  ink = blast_ink(dryer.blast)
  if dryer.is_lifted { tipped_back(ink) } else { lowered(ink) + both_sides(noise(dryer.blast)) }
}

// The visor has no fill, so that the hairdo shows through it.
fn lowered(ink: Ink) -> Sketch {
  [
    blob(ink, [0, -150, 29, -138, 41, -104, 41, -104, 0, -108, -41, -104, -41, -104, -29, -138]),
    curve([-41, -104, -41, -76, -41, -76, 0, -80, 41, -76, 41, -76, 41, -104], width: 3.5),
    line([-31, -87, -25, -99], ink: :white),
    curve([-28, -120, -21, -133, -9, -140], ink: :white),
  ] + [2.0, 13, 24].map(x => line([x - 2, -129, x, -119], width: 3))
}

fn tipped_back(ink: Ink) -> Sketch {
  shell = [blob(ink, [0, -32, 27, -22, 35, 0, -35, 0, -27, -22]), oval(:slate, 0, 0, 35, 13)]
  placed(shell + [-18.0, 0, 18].map(x => dot(x, 0, ink: :white)), -20, -132, tilt: -0.65)
}

table noise(blast: Blast) -> Sketch {
  :purr => []
  :roar => [curve([35, -146, 43, -136, 47, -124], width: 3)]
  :gale => [
    line([22, -152, 27, -164, 32, -155, 39, -167], width: 3.5),
    line([37, -138, 44, -150, 45, -137, 52, -146], width: 3.5),
    curve([38, -70, 41, -58, 49, -58, 47, -65], ink: :blue, width: 3.5),
  ]
}

pub fn dial(blast: Blast) -> Sketch {
  needle = placed([line([0, 1, 0, -11], width: 5)], 0, 0, tilt: 1.3 * F64(Int(blast) - 1))
  [ball(:white, 0, 0, 17).edged(:black, width: 3.5), dot(0, 0, radius: 12, ink: blast_ink(blast))]
    + needle
}

// It has the initial of the quietest dryer at which its wearer slips, and bristles if she's set to.
pub fn badge(slips_at: Blast, will_slip: Bool) -> Sketch {
  ink = blast_ink(slips_at)
  back = if will_slip { star(ink, 0, 0, 29, spikes: 9, waist: 0.62) } else { ball(ink, 0, 0, 16) }
  letter =
    written(slips_at.name.first_bytes(1), 17, ink: if slips_at == :gale { :white } else { :black })
  [back.edged(:black, width: 3)] + letter
}
