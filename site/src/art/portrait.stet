// A customer from the shoulders up, measured from the middle of the rail in front of her.
import ../rules/customers { Customer }
import ./faces { eyes, smile }
import ./hairdos { hair }
import ./looks { Accessory, look_of }
import ./sketch { Ink, Mark, Sketch, ball, blob, both_sides, dot, line, oval, placed, puff }

pub type Mood = dozing | listening | talking | smug | agog

pub const face_height = 56.0

pub fn portrait(customer: Customer, mood: Mood) -> Sketch {
  look = look_of(customer)
  var head = hair(look.hairdo, look.hair)
  head += [
    oval(look.skin, 0, 0, 27, 28),
    dot(-17, 9, radius: 5, ink: :pink),
    dot(17, 9, radius: 5, ink: :pink),
  ]
  head += expression(mood) + accessory(look.accessory, look.hair)
  [blob(look.cape, [0, -34, 26, -26, 36, -3, 36, -3, -36, -3, -36, -3, -26, -26])]
    + placed(head, 0, -face_height)
}

table expression(mood: Mood) -> Sketch {
  :dozing    => both_sides([smile(10, -4, reach: 5)]) + [smile(0, 14, reach: 4)]
  :listening => wide_eyes() + [dot(0, 16, radius: 3.5)]
  :talking   => eyes(0, -5, gap: 10) + [blob(:wine, [-11, 8, 11, 8, 7, 22, -7, 22]).edged(:black, width: 3)]
  :smug      => eyes(0, -2, gap: 10) + both_sides([line([5, -5, 16, -6], width: 3)]) + [smile(0, 12, reach: 10)]
  :agog      => wide_eyes() + [oval(:wine, 0, 17, 6, 9).edged(:black, width: 3)]
}

fn wide_eyes() -> Sketch {
  both_sides([ball(:white, 10, -4, 8).edged(:black, width: 2.5), dot(9, -4)])
}

fn accessory(kind: Accessory, hair_ink: Ink) -> Sketch {
  both_sides(match kind {
    :earrings => [ball(:yellow, 28, 17, 6).edged(:black, width: 3)]
    :pearls => [pearl(20, 30), pearl(13, 36), pearl(4, 39)]
    :spectacles => [Mark { ..ball(:white, 11, -3, 11).edged(:wine, width: 3.5), fill: none }]
    :moustache => [blob(hair_ink, [0, 5, 12, 4, 26, 2, 16, 13, 2, 10]).edged(:black, width: 3)]
    :boa => [puff(:pink, 31, 30, 16, 14, bumps: 7), puff(:pink, 12, 40, 16, 12, bumps: 7)]
  })
}

fn pearl(x: F64, y: F64) -> Mark { ball(:white, x, y, 5).edged(:black, width: 2.5) }
