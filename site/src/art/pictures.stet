// Every picture that's cut out for the salon, and every way that a sentence is shown.
import ../rules/customers { Customer }
import ../rules/salon { Blast, Dryer }
import ../rules/sentence { Sentence, Slot }
import ./captions
import ./deeds
import ./dryers
import ./floor_plan { FloorPlan }
import ./hall { hall, proscenium }
import ./honours
import ./lettering { written }
import ./pin
import ./plots { parade_height, parade_width }
import ./portrait { Mood, portrait }
import ./sketch { Ink, Mark, Sketch, bounds, fitted, haloed, star }
import ./tableau { tableau }

pub type Picture =
  | hall(FloorPlan)
  | customer(Customer, Mood)
  | hood(Dryer)
  | dial(Blast)
  | badge(Blast, will_slip: Bool)
  | rosette
  | rose
  | spangle(Ink)
  | bravo
  | proscenium
  | happening(Sentence, percent: Int)
  | pinned(Sentence, percent: Int)
  | limelight
  | ring
  | hover_label(Text)
  | bubble(Sentence)
  | doodle(Sentence)
  | byline(Text)
  | surtitle(Sentence, List<Slot>)
  | tag(Text, Bool)

pub fn Picture.sketch(self) -> Sketch {
  // Any sentence can be drawn, in each of the places where it's shown.
  claim never panics
  claim terminates
  claim if self is :happening(sentence, _) | :bubble(sentence) | :doodle(sentence) {
    ends_with_marks_of(result, tableau(sentence))
  }

  // A pinned happening has all of those marks too, with just the pin on top.
  claim if self is :pinned(sentence, _) {
    ends_with_marks_of(result, pin.drawing_pin())
      and ends_with_marks_of(result[..result.size - pin.drawing_pin().size], tableau(sentence))
  }

  match self {
    :hall(plan) => hall(plan)
    :customer(customer, mood) => portrait(customer, mood)
    :hood(dryer) => dryers.hood(dryer)
    :dial(blast) => dryers.dial(blast)
    :badge(slips_at, will_slip) => dryers.badge(slips_at, will_slip)
    :rosette => honours.rosette()
    :rose => honours.rose()
    :spangle(ink) => honours.spangle(ink)
    :bravo => honours.bravo()
    :proscenium => proscenium()
    :happening(sentence, percent) => framed(sentence, F64(percent) / 100)
    :pinned(sentence, percent) => {
      scale = F64(percent) / 100
      picture = framed(sentence, scale)

      // The prop's marks are the last to be made.
      prop = bounds(picture[picture.size - deeds.prop(sentence.deed).size..])
      picture + pin.stuck_in(prop, -parade_height * scale / 2, 28 + 100 * scale)
    }
    :ring => captions.ring()
    :hover_label(text) => captions.hover_label(text)
    :limelight => [star(:white, 0, 0, 88, spikes: 14, waist: 0.75).edged(:orange)]
    :bubble(sentence) => captions.bubble(sentence)
    :doodle(sentence) => fitted(tableau(sentence), 194, 124)
    :byline(text) => written(text, 14, ink: :teal)
    :surtitle(sentence, marked) => captions.surtitle(sentence, marked)
    :tag(word, is_exaggerated) => captions.tag(word, is_exaggerated)
  }
}

fn framed(sentence: Sentence, scale: F64) -> Sketch {
  haloed(
    fitted(tableau(sentence), parade_width * scale - 10, parade_height * scale - 10),
    2 + 7 * scale,
  )
}

// Whether the last marks to be made, and so the topmost, are the original's. They may have been
// moved or scaled, but each has the same inks and as many points.
spec fn ends_with_marks_of(sketch: [Mark], original: [Mark]) -> Bool {
  behind = sketch.size - original.size
  behind >= 0 and every at in 0..original.size { is_like(sketch[behind + at], original[at]) }
}

spec fn is_like(a: Mark, b: Mark) -> Bool {
  a.fill == b.fill and a.outline == b.outline and a.points.size == b.points.size
}
