// The picture of a whole sentence: the doer on the left, a prop for the deed, and a heap of things.
import ../rules/sentence { Amount, Finery, Pace, Sentence, Stature }
import ./deeds
import ./nouns
import ./sketch {
  Ink, Mark, Point, Sketch, blob, both_sides, bounds, dot, line, mirrored, patch, placed, puff,
  star, stretched,
}

// Half of the room that's left for the prop.
const aisle = 34.0

// It stands on the origin, and its size depends on how tall a story it is.
pub fn tableau(sentence: Sentence) -> Sketch {
  // Any sentence can be drawn.
  claim never panics
  claim terminates

  // Its heap is as large as the sentence says.
  spec rest = perch(sentence).size + doer(sentence).size + deeds.prop(sentence.deed).size
  claim result.size == rest + sentence.amount.count * thing(sentence).size

  row_height = if sentence.deed == :squashed and not sentence.is_airborne() { 62.0 } else { 100.0 }

  // Even beside a giant, the things have to be large enough to make out.
  scale = max(leader_scale(sentence.amount), doer_scale(sentence.stature) / 2)
  things = heap(thing(sentence), sentence.amount, scale, row_height)
  perch(sentence) + doer(sentence) + things + deeds.prop(sentence.deed)
}

table doer_scale(stature: Stature) -> F64 {
  :ordinary => 1.05
  :big      => 1.5
  :enormous => 1.95
  :colossal => 2.5
}

fn doer(sentence: Sentence) -> Sketch {
  scale = doer_scale(sentence.stature)
  x = -aisle - 40 * scale
  figure = nouns.doer(sentence.who)
  facing = if sentence.deed == :led { mirrored(figure) } else { figure }
  placed(facing, x, 0, scale: scale) + placed(yardstick(sentence.stature), x, 0)
}

// A picture is fitted to its frame, so a giant needs something beside it to look large.
table yardstick(stature: Stature) -> Sketch {
  :ordinary or :big => []
  :enormous         => placed(tree(), -72, 0)
  :colossal         => placed(tree(), -92, 0, scale: 0.65) + [puff(:white, -74, -168, 32, 13), puff(:white, 70, -222, 28, 12)]
}

fn tree() -> Sketch {
  [line([0, 0, 0, -24], ink: :brown, width: 7), puff(:green, 0, -36, 17, 19)]
}

// When the things fly, the doer keeps up with them on a cloud.
fn perch(sentence: Sentence) -> Sketch {
  reach = 45 * doer_scale(sentence.stature)
  if sentence.is_airborne() {
    placed(
      stretched([puff(:white, 0, 0, 60, 40, bumps: 12)], (reach + aisle + 6) / 60, 0.5),
      -reach,
      8,
    )
  } else {
    []
  }
}

// A heap has one large thing at its head, so that anyone can see what it's made of. The others are
// in rows behind that and on top of it. This is how many are in each, from the bottom up.
table rows(amount: Amount) -> List<Int> {
  :one    => []
  :two    => [0, 1]
  :three  => [0, 0, 2]
  :five   => [1, 1, 2]
  :nine   => [1, 1, 1, 3, 2]
  :twelve => [1, 1, 1, 4, 4]
  :twenty => [2, 2, 2, 2, 6, 5]
  :forty  => [2, 2, 2, 2, 2, 2, 8, 7, 7, 5]
}

// How many times larger the leader is than the others.
table leader_span(amount: Amount) -> Int {
  :one or :two     => 1
  :three or :five  => 2
  :nine or :twelve => 3
  :twenty          => 4
  :forty           => 6
}

table leader_scale(amount: Amount) -> F64 {
  :one            => 1.0
  :two            => 0.8
  :three or :five => 1.0
  :nine           => 1.1
  :twelve         => 1.2
  :twenty         => 1.34
  :forty          => 1.5
}

// Where each thing but the leader stands, if they're each one unit across.
fn followers(amount: Amount) -> List<Point> {
  claim result.size == amount.count - 1

  var points = List<Point>()
  (lengths, span) = (rows(amount), leader_span(amount))
  for row, length in lengths {
    indent = if row < span { F64(span) } else { F64(span + lengths[0] - length) / 2 }
    points += List.filled_by(length, i => Point { x: indent + F64(i) + 0.5, y: -F64(row) })
  }

  points
}

// `scale` is the leader's.
fn heap(one: [Mark], amount: Amount, scale: F64, row_height: F64) -> Sketch {
  // Nine boats are drawn as nine boats.
  claim result.size == amount.count * one.size

  // The others keep back from whatever trails behind the leader, such as a rocket's flame.
  (left, small) = (aisle + 8 * scale, scale / F64(leader_span(amount)))
  var marks = Sketch()
  for done, spot in followers(amount).reversed() {
    invariant marks.size == done * one.size

    marks += placed(one, left + spot.x * 104 * small, spot.y * row_height * small, scale: small)
  }

  // One that's too tall for its place, as in a crown, would hide those on top of it.
  fit = min((row_height + 5) / -bounds(one).top, 1)
  marks + placed(one, aisle + 52 * scale, 0, scale: scale * fit)
}

fn thing(sentence: Sentence) -> Sketch {
  dressed = with_finery(mirrored(nouns.doodle(sentence.what)), sentence.finery)
  with_pace(deeds.done_to(dressed, sentence.deed), sentence.pace)
}

fn with_finery(thing: [Mark], finery: Finery) -> Sketch {
  match finery {
    :plain => thing
    :fancy => thing + placed(bow(), 0, -36) + sparkles(:pink)
    :golden => thing.map(gilded) + sparkles(:orange)
  }
}

fn bow() -> Sketch {
  both_sides([patch(:pink, [0, 0, 22, -12, 22, 12])]) + [dot(0, 0, radius: 6, ink: :wine)]
}

fn sparkles(ink: Ink) -> Sketch {
  [
    star(ink, -40, -88, 15, spikes: 4, waist: 0.35).bare(),
    star(ink, 42, -72, 12, spikes: 4, waist: 0.35).bare(),
  ]
}

fn gilded(mark: Mark) -> Mark {
  Mark { ..mark, fill: mark.fill.map(gilt), outline: mark.outline.map(gilt) }
}

table gilt(ink: Ink) -> Ink {
  :black => :black
  :white or :cream or :yellow or :peach or :sky => :yellow
  else   => :gold
}

fn with_pace(thing: [Mark], pace: Pace) -> Sketch {
  match pace {
    :still => thing
    :speedy => whoosh() + placed(thing, 0, -4, scale: 0.85, tilt: -0.2)
    :flying => both_sides([wing()]) + placed(thing, 0, -10, scale: 0.8)
    :supersonic => placed(thing, -2, -22, scale: 0.74) + rocket()
  }
}

fn whoosh() -> Sketch {
  [-64.0, -44, -24].map(y => line([22, y, 62 + y / 4, y], ink: :red, width: 5))
}

fn wing() -> Mark {
  blob(:white, [6, -36, 26, -70, 54, -88, 54, -88, 52, -66, 44, -62, 46, -50, 34, -46, 30, -34])
}

fn rocket() -> Sketch {
  [
    patch(:yellow, [26, -22, 54, -26, 45, -17, 60, -12, 45, -8, 53, 0, 26, -4]).edged(:orange),
    patch(:red, [-50, -13, -30, -24, 28, -24, 28, -2, -30, -2]),
  ]
}
