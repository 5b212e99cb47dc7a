import ../rules/town { Plot }
import ../rules/words { Noun }
import ./plots { close_up, home }
import ./sketch { bounds }

// Whether the pen can make every mark without leaving a frame that's centered on the origin. A NaN
// or an infinity fails this, and the pen would never finish colouring in the second.
fn is_within(sketch: [Mark], width: F64, height: F64) -> Bool {
  sketch.all(mark => {
    mark.points.size >= 2
      and 0 < mark.width < 100
      and mark.points.all(point => point.x.abs() <= width / 2 and point.y.abs() <= height / 2)
  })
}

fn fills(sketch: [Mark], width: F64, height: F64) -> Bool {
  area = bounds(sketch)
  is_within(sketch, width, height) and (area.width() > 0.9 * width or area.height() > 0.9 * height)
}

test "any happening fills the area that can be clicked, on its plot and on parade" (
  sentence: Sentence,
  plot: Plot,
) {
  spot = home(plot, sentence)
  settled = Picture.happening(sentence, (spot.scale * 100).to_int_clamped(1, 100))
  expect fills(settled.sketch(), spot.area().width(), spot.area().height())
  expect fills(Picture.happening(sentence, 100).sketch(), parade_width, parade_height)
}

test "any close-up fills its frame, and is over twice as wide as it is on its plot" (
  sentence: Sentence,
  plot: Plot,
) {
  spot = close_up(plot, sentence)
  (large, small) = (spot.picture().0.sketch(), home(plot, sentence).picture().0.sketch())
  expect fills(large, spot.area().width(), spot.area().height())
  expect bounds(large).width() > 2 * bounds(small).width()
}

test "any sentence fits in the bubble, and in the programme" (sentence: Sentence) {
  bubble = Picture.bubble(sentence).sketch()
  expect fills(bubble[..1], captions.bubble_width + 2, captions.bubble_height + 2)
  expect fills(bubble[1..], 224, 144)
  expect fills(Picture.doodle(sentence).sketch(), 200, 130)
}

fn fits_the_board(sentence: Sentence) -> Bool {
  is_within(Picture.surtitle(sentence, []).sketch(), 860, 40)
}

fn shapes(sketch: [Mark]) -> List<Int> { sketch.map(mark => Int(mark.points.size)) }

test "a surtitle spells its sentence, with just the marked words in red" (
  sentence: Sentence,
  marked: List<Slot>,
) {
  surtitle = Picture.surtitle(sentence, marked).sketch()
  words = Slot.all.filter(slot => marked.has(slot)).map(slot => sentence.word(slot)).join(" ")
  expect shapes(surtitle) == shapes(written(sentence.text(), 10))
  expect shapes(surtitle.filter(mark => mark.outline == :red)) == shapes(written(words, 10))
  expect fits_the_board(sentence)
}

test "a surtitle's words are spaced as one line would be" {
  coat = Sentence { who: :mayor, deed: :bought, what: :coat }
  line = written(coat.text(), 29)
  for at, mark in Picture.surtitle(coat, [:what]).sketch() {
    expect mark.points[0].distance_to(line[at].points[0]) < 6
  }
}

test "the longest words fit the surtitles' board together" {
  for noun in Noun.all {
    expect fits_the_board(Sentence {
      stature: :enormous,
      who: noun,
      deed: :squashed,
      amount: :twenty,
      pace: :supersonic,
      finery: :golden,
      what: noun,
    })
  }
}

test "any word fits on a tag" (sentence: Sentence, slot: Slot, is_exaggerated: Bool) {
  tag = Picture.tag(sentence.word(slot), is_exaggerated).sketch()
  expect shapes(tag[1..]) == shapes(written(sentence.word(slot), 10))
  expect is_within(tag[1..], 90, 28)
}

test "a pin stays in its happening's frame, where it can be clicked, and is fat on any plot" (
  sentence: Sentence,
  plot: Plot,
) {
  for spot in [home(plot, sentence, is_pinned: true), close_up(plot, sentence, is_pinned: true)] {
    (pinned, bare) =
      (spot.picture().0.sketch(), plots.Spot { ..spot, is_pinned: false }.picture().0.sketch())
    expect pinned[..bare.size] == bare and bounds(pinned[bare.size..]).height() > 45
    expect is_within(pinned, spot.area().width(), spot.area().height())
    head = pinned[pinned.size - 1].points[0]
    expect spot.distance_to(spot.middle.plus(head.x, head.y)) == 0
  }
}

test "a pin hides none of the things in a heap" (sentence: Sentence, plot: Plot) {
  for spot in [home(plot, sentence, is_pinned: true), close_up(plot, sentence, is_pinned: true)] {
    pinned = spot.picture().0.sketch()
    pin_at = pinned.size - pin.drawing_pin().size

    // The heap is drawn just before the prop.
    heap_end = pin_at - deeds.prop(sentence.deed).size
    one = tableau(Sentence { ..sentence, amount: :two }).size
      - tableau(Sentence { ..sentence, amount: :one }).size
    for thing in pinned[heap_end - one * sentence.amount.count..heap_end].chunks(one) {
      expect pinned[pin_at..].all(mark => mark.distance_to(bounds(thing).middle()) > 0)
    }
  }
}
