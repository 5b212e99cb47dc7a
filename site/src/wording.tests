import ./rules/salon { Dryer }
import ./rules/sentence { Sentence }

const coat = Sentence { who: :mayor, deed: :bought, what: :coat }

fn did(at: Size, said: Sentence) -> Text {
  what_they_did(Link { at, teller: :dot, told: coat, said })
}

test "each kind of telling has its own description" {
  expect did(0, coat) == "told the dull truth"
  expect did(1, coat) == "got it right"
  expect did(40, coat) == "saw it through the window"
  expect did(1, Sentence { ..coat, what: :goat }) == "misheard “coat” as “goat”"
  expect did(1, Sentence { ..coat, amount: :forty }) == "exaggerated “one” to “forty”"
  expect did(1, Sentence { ..coat, stature: :big }) == "exaggerated, and added “big”"
}

test "a card doesn't foretell a slip under a lifted hood, or in the first chair" {
  first = Listener { habit: :things, chair: 0, dryer: Dryer {} }
  lifted = Listener { habit: :things, chair: 5, dryer: Dryer { is_lifted: true } }
  expect luck(:roar, first) == "Slips at roar or louder, but not in chair 1."
  expect luck(:gale, lifted) == "Slips at gale, but not while the hood is up."
}
