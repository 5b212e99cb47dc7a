import ./rules/sentence { Sentence }

const coat = Sentence { who: :mayor, deed: :bought, what: :coat }

fn did(at: Size, said: Sentence) -> Text {
  what_they_did(Link { at, teller: :dot, told: coat, said })
}

test "each kind of telling has its own description" {
  expect did(0, coat) == "told the dull truth"
  expect did(1, coat) == "got it right"
  expect did(40, coat) == "saw it through the window"
  expect did(1, Sentence { ..coat, what: :goat }) == "misheard “coat” as “goat”"
  expect did(1, Sentence { ..coat, amount: :forty }) == "exaggerated “one” to “forty”"
  expect did(1, Sentence { ..coat, stature: :big }) == "exaggerated, and added “big”"
}
