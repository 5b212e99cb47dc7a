// The ways that gossip is shown in the salon: a speech bubble, the surtitles, and tags on the
// customers who changed it.
import ../rules/salon { Chair }
import ../rules/sentence { Sentence, Slot }
import ./floor_plan { FloorPlan }
import ./lettering { size_to_fit, width_of, written }
import ./sketch { Ink, Mark, Point, Sketch, blob, curve, fitted, haloed, patch, placed, slab }
import ./tableau { tableau }

pub const bubble_width = 270.0
pub const bubble_height = 190.0

// How far its middle keeps from the walls.
const bubble_reach = bubble_width / 2 + 12

fn bubble_skin() -> Mark {
  blob(:white, [0, -95, 112, -80, 135, 0, 112, 80, 0, 95, -112, 80, -135, 0, -112, -80])
    .edged(:black, width: 7)
}

pub fn bubble(sentence: Sentence) -> Sketch {
  [bubble_skin()] + fitted(tableau(sentence), 224, 144)
}

pub fn bubble_covers(middle: Point, point: Point) -> Bool {
  bubble_skin().distance_to(point.plus(-middle.x, -middle.y)) == 0
}

// The bubble floats above its speaker, unless she's just under the ceiling.
pub fn bubble_spot(plan: FloorPlan, speaker: Chair) -> Point {
  seat = plan.seat(speaker)
  above = seat.y - 160 - bubble_height / 2
  y = if above > bubble_height / 2 { above } else { seat.y + 56 + bubble_height / 2 }
  Point { x: (seat.x + 50).clamp(bubble_reach, plan.width - bubble_reach), y }
}

// It starts inside the bubble, which is drawn over it.
pub fn bubble_tail(middle: Point, mouth: Point) -> Mark {
  patch(:white, [middle.x - 42, middle.y, middle.x + 42, middle.y, mouth.x, mouth.y])
    .edged(:black, width: 6)
}

// The marked words are in red.
pub fn surtitle(sentence: Sentence, marked: [Slot]) -> Sketch {
  size = size_to_fit(sentence.text(), 29, 830)
  var marks = Sketch(), x = -width_of(sentence.text(), size) / 2
  for word in sentence.words() {
    ink: Ink = if word.slot is some(slot) and marked.has(slot) { :red } else { :black }
    width = width_of(word.text, size)
    marks += placed(written(word.text, size, ink: ink), x + width / 2, 0)
    x += width + size * 0.9
  }

  marks + placed(written(".", size), x - size * 0.6, 0)
}

// A mishearing gets a blue tag, and an exaggeration gets a dark red one.
pub fn tag(word: Str, is_exaggerated: Bool) -> Sketch {
  paper: Ink = if is_exaggerated { :wine } else { :blue }
  lettering = written(word, size_to_fit(word, 17, 80), ink: :white)
  placed([slab(paper, -47, -15, 47, 15).edged(:white, width: 3.5)] + lettering, 0, 0, tilt: -0.07)
}

const hover_label_size = 17.0

pub fn hover_label_width(text: Str) -> F64 { min(width_of(text, hover_label_size), 860) + 30 }

pub fn hover_label(text: Str) -> Sketch {
  reach = hover_label_width(text) / 2
  [slab(:cream, -reach, -20, reach, 20)] + written(text, size_to_fit(text, hover_label_size, 860))
}

// A quick loop of the pen, round whoever has been picked out.
pub fn ring() -> Sketch {
  haloed(
    [
      curve(
        [14, -86, -44, -62, -56, 10, -24, 76, 36, 66, 56, -10, 34, -76, -18, -76],
        ink: :purple,
        width: 8,
      ),
    ],
    3,
  )
}

// It sags between each knot and the next.
pub fn thread(knots: [Point]) -> Sketch {
  var lengths = Sketch()
  for i in 1..knots.size {
    (from, to) = (knots[i - 1], knots[i])
    sag = from.toward(to, 0.5).plus(0, from.distance_to(to) * 0.07)
    lengths.push(curve([from.x, from.y, sag.x, sag.y, to.x, to.y], ink: :purple, width: 7))
  }

  haloed(lengths, 3)
}
