const coat = Sentence { who: :mayor, deed: :bought, what: :coat }

test "a sentence is spoken in plain English" {
  expect coat.text() == "The mayor has bought a coat."
  tall_story = Sentence {
    stature: :enormous,
    who: :pear,
    deed: :wed,
    amount: :nine,
    pace: :flying,
    finery: :golden,
    what: :goose,
  }

  expect tall_story.text() == "The enormous pear has wed nine flying golden geese."
}

test "a step is one similar word, or one exaggeration" {
  expect is_mishearing(coat, Sentence { ..coat, what: :goat })
  expect is_exaggeration(coat, Sentence { ..coat, amount: :nine })
}

test "nothing else is a step" {
  expect not is_single_step(coat, coat)
  expect not is_single_step(coat, Sentence { ..coat, what: :whale })
  expect not is_single_step(coat, Sentence { ..coat, who: :bear, what: :goat })
  expect not is_single_step(coat, Sentence { ..coat, amount: :two, what: :goat })
  expect not is_single_step(Sentence { ..coat, amount: :two }, coat)
}

test "a ladder is climbed from the next rung, and ends" {
  twelve = Sentence { ..coat, amount: :twelve }
  expect twelve.steps(:amount).map(next => next.amount.count) == [20, 40]
  expect Sentence { ..coat, finery: :golden }.steps(:finery).is_empty()
}
