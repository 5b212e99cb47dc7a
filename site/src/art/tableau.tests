import ../rules/sentence { Slot }
import ../rules/words { Deed, Noun }
import ./sketch { bounds }

fn is_well_drawn(sketch: [Mark]) -> Bool {
  sketch.size >= 6
    and sketch.all(mark => mark.points.size >= 2 and 1 < mark.width < 40)
    and sketch.all(mark => mark.points.all(point => -300 < point.x < 260 and -280 < point.y < 40))
}

test "any sentence can be drawn" (sentence: Sentence) { expect is_well_drawn(tableau(sentence)) }

test "every noun can do and suffer every deed" {
  for noun in Noun.all {
    for deed in Deed.all {
      expect is_well_drawn(tableau(Sentence { who: noun, deed, what: noun }))
    }
  }
}

test "every single step changes the picture" (sentence: Sentence, slot: Slot) {
  picture = tableau(sentence)
  expect sentence.steps(slot).all(next => tableau(next) != picture)
}

test "nine boats have nine hulls, none on top of another, and so on" {
  for (amount, count) in [
    (Amount.one, 1),
    (:two, 2),
    (:three, 3),
    (:five, 5),
    (:nine, 9),
    (:twelve, 12),
    (:twenty, 20),
    (:forty, 40),
  ] {
    picture = tableau(Sentence { who: :bear, deed: :fed, amount, what: :boat })
    hulls = picture.filter(mark => mark.fill == :red).map(mark => bounds([mark]))
    expect hulls.size == count
    expect hulls.all(hull => hulls.count(other => other.has(hull.middle())) == 1)
  }
}

test "the doer is on the left, and the thing is on the right" {
  picture = tableau(Sentence { who: :bear, deed: :bought, what: :whale })
  expect bounds(picture.filter(mark => mark.fill == :brown)).right < 0
  expect bounds(picture.filter(mark => mark.fill == :blue)).left > 0
}

test "the finest lines don't shrink to hairs in the most crowded heap" {
  for what in Noun.all {
    expect is_well_drawn(tableau(Sentence {
      who: :net,
      deed: :watched,
      amount: :forty,
      pace: :supersonic,
      what,
    }))
  }
}

// There are eight million sentences, but a heap only repeats one of these few thousand things.
test "every thing can be drawn in every state" {
  deed = Deed.all[each(0..Deed.all.size)]
  for what in Noun.all {
    for pace in Pace.all {
      for finery in Finery.all {
        expect is_well_drawn(tableau(Sentence { who: :ghost, deed, pace, finery, what }))
      }
    }
  }
}

test "every doer can be drawn at every size, facing either way" {
  deed = each(Deed.led, :fed)
  for who in Noun.all {
    for stature in Stature.all {
      expect is_well_drawn(tableau(Sentence { stature, who, deed, pace: :flying, what: :hat }))
    }
  }
}

// A picture is fitted to a frame that's 3 across and 2 down, and a plain thing is 100 tall.
test "however wild the story, one of its things is three tenths as tall as the frame" (
  sentence: Sentence,
) {
  (whole, one) = (bounds(tableau(sentence)), thing(sentence))
  frame_height = max(whole.height(), whole.width() * 2 / 3)
  widest = things_in(sentence).map(area => area.width()).max() else panic("the heap is empty")
  expect 100 * widest / bounds(one).width() > 0.3 * frame_height
}

test "no thing in a heap is hidden behind another" (sentence: Sentence) {
  things = things_in(sentence)
  expect things.size == sentence.amount.count
  expect things.all(area => things.count(other => other.has(area.middle())) == 1)
}

// Where each of a picture's things is. Their marks come between the doer's and the prop's.
fn things_in(sentence: Sentence) -> List<sketch.Area> {
  marks = tableau(sentence)
  from = perch(sentence).size + doer(sentence).size
  to = marks.size - deeds.prop(sentence.deed).size
  marks[from..to].chunks(thing(sentence).size).map(one => bounds(one))
}
