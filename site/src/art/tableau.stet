// The picture of a whole sentence: the doer on the left, a prop for the deed, and a heap of things.
import ../rules/sentence { Amount, Finery, Pace, Sentence, Stature }
import ./deeds
import ./nouns
import ./sketch {
  Ink, Mark, Point, Sketch, blob, both_sides, dot, line, mirrored, patch, placed, puff, star,
  stretched,
}

// Half of the room that's left for the prop.
const aisle = 34.0

// It stands on the origin, and its size depends on how tall a story it is.
pub fn tableau(sentence: Sentence) -> Sketch {
  // Any sentence can be drawn.
  claim never panics
  claim terminates

  // Its heap is as large as the sentence says.
  spec rest = perch(sentence).size + doer(sentence).size + deeds.prop(sentence.deed).size
  claim result.size == rest + sentence.amount.count * thing(sentence).size

  row_height = if sentence.deed == :squashed { 62.0 } else { 100.0 }
  things = heap(thing(sentence), sentence.amount, row_height)
  perch(sentence) + doer(sentence) + things + deeds.prop(sentence.deed)
}

table doer_scale(stature: Stature) -> F64 {
  :ordinary => 1.05
  :big      => 1.5
  :enormous => 1.95
  :colossal => 2.5
}

fn doer(sentence: Sentence) -> Sketch {
  scale = doer_scale(sentence.stature)
  x = -aisle - 40 * scale
  figure = nouns.doer(sentence.who)
  facing = if sentence.deed == :led { mirrored(figure) } else { figure }
  placed(facing, x, 0, scale: scale) + placed(yardstick(sentence.stature), x, 0)
}

// A picture is fitted to its frame, so a giant needs something beside it to look large.
table yardstick(stature: Stature) -> Sketch {
  :ordinary or :big => []
  :enormous         => placed(tree(), -72, 0)
  :colossal         => placed(tree(), -92, 0, scale: 0.65) + [puff(:white, -74, -168, 32, 13), puff(:white, 70, -222, 28, 12)]
}

fn tree() -> Sketch {
  [line([0, 0, 0, -24], ink: :brown, width: 7), puff(:green, 0, -36, 17, 19)]
}

// When the things fly, the doer keeps up with them on a cloud.
fn perch(sentence: Sentence) -> Sketch {
  reach = 45 * doer_scale(sentence.stature)
  if sentence.is_airborne() {
    placed(
      stretched([puff(:white, 0, 0, 60, 40, bumps: 12)], (reach + aisle + 6) / 60, 0.5),
      -reach,
      8,
    )
  } else {
    []
  }
}

// How many things are in each row of a heap, from the bottom up.
table rows(amount: Amount) -> List<Int> {
  :one    => [1]
  :two    => [1, 1]
  :three  => [2, 1]
  :five   => [2, 2, 1]
  :nine   => [3, 3, 3]
  :twelve => [4, 3, 3, 2]
  :twenty => [5, 4, 5, 4, 2]
  :forty  => [6, 6, 6, 6, 6, 5, 5]
}

table thing_scale(amount: Amount) -> F64 {
  :one    => 1.0
  :two    => 0.8
  :three  => 0.68
  :five   => 0.58
  :nine   => 0.53
  :twelve => 0.44
  :twenty => 0.38
  :forty  => 0.32
}

// Where each thing stands, in a heap whose things are each one unit across.
fn spots(amount: Amount) -> List<Point> {
  claim result.size == amount.count

  var points = List<Point>()
  lengths = rows(amount)
  for row, length in lengths {
    indent = F64(lengths[0] - length) / 2
    points += List.filled_by(length, i => Point { x: indent + F64(i) + 0.5, y: -F64(row) })
  }

  points
}

fn heap(one: [Mark], amount: Amount, row_height: F64) -> Sketch {
  // Nine boats are drawn as nine boats.
  claim result.size == amount.count * one.size

  scale = thing_scale(amount)
  var marks = Sketch()
  for done, spot in spots(amount).reversed() {
    invariant marks.size == done * one.size

    marks += placed(one, aisle + spot.x * 104 * scale, spot.y * row_height * scale, scale: scale)
  }

  marks
}

fn thing(sentence: Sentence) -> Sketch {
  dressed = with_finery(mirrored(nouns.doodle(sentence.what)), sentence.finery)
  with_pace(deeds.done_to(dressed, sentence.deed), sentence.pace)
}

fn with_finery(thing: [Mark], finery: Finery) -> Sketch {
  match finery {
    :plain => thing
    :fancy => thing + placed(bow(), 0, -36) + sparkles(:pink)
    :golden => thing.map(gilded) + sparkles(:orange)
  }
}

fn bow() -> Sketch {
  both_sides([patch(:pink, [0, 0, 22, -12, 22, 12])]) + [dot(0, 0, radius: 6, ink: :wine)]
}

fn sparkles(ink: Ink) -> Sketch {
  [
    star(ink, -40, -88, 15, spikes: 4, waist: 0.35).bare(),
    star(ink, 42, -72, 12, spikes: 4, waist: 0.35).bare(),
  ]
}

fn gilded(mark: Mark) -> Mark {
  Mark { ..mark, fill: mark.fill.map(gilt), outline: mark.outline.map(gilt) }
}

table gilt(ink: Ink) -> Ink {
  :black => :black
  :white or :cream or :yellow or :peach or :sky => :yellow
  else   => :gold
}

fn with_pace(thing: [Mark], pace: Pace) -> Sketch {
  match pace {
    :still => thing
    :speedy => whoosh() + placed(thing, 0, -4, scale: 0.85, tilt: -0.2)
    :flying => both_sides([wing()]) + placed(thing, 0, -10, scale: 0.8)
    :supersonic => placed(thing, -2, -22, scale: 0.74) + rocket()
  }
}

fn whoosh() -> Sketch {
  [-64.0, -44, -24].map(y => line([22, y, 62 + y / 4, y], ink: :red, width: 5))
}

fn wing() -> Mark {
  blob(:white, [6, -36, 26, -70, 54, -88, 54, -88, 52, -66, 44, -62, 46, -50, 34, -46, 30, -34])
}

fn rocket() -> Sketch {
  [
    patch(:yellow, [26, -22, 54, -26, 45, -17, 60, -12, 45, -8, 53, 0, 26, -4]).edged(:orange),
    patch(:red, [-50, -13, -30, -24, 28, -24, 28, -2, -30, -2]),
  ]
}
