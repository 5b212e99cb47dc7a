import ./sentence { Amount, Sentence, Slot }

fn mishearings(noun: Noun) -> List<Noun> {
  Noun.all.filter(other => noun.sounds_like(other, are_plural: false))
}

test "a word is mistaken only for its near neighbours" {
  expect mishearings(:mayor) == [:bear, :pear, :chair, :hare]
  expect mishearings(:coat) == [:goat, :boat, :cat, :kite, :cone]
  expect mishearings(:goat) == [:coat, :boat, :ghost]
  expect mishearings(:moose) == [:moon, :goose, :mouse]
  expect Deed.all.filter(deed => deed.sounds_like(:washed)) == [:squashed, :watched]
}

test "houses and geese can't be misheard, but mice and moose can" {
  heard = [Noun.house, :goose, :mouse, :moose].map(what => {
    said = Sentence { who: :cat, deed: :fed, amount: :two, what }
    said.steps(:what).map(next => next.word(:what)).join(", ")
  })

  expect heard == ["", "", "moose", "moons, mice"]
}

test "every word can be misheard in the singular" {
  expect Noun.all.all(noun => not mishearings(noun).is_empty())
  expect Deed.all.all(deed => Deed.all.any(other => deed.sounds_like(other)))
}

test "a mistake can be made in either direction" (a: Noun, b: Noun, are_plural: Bool) {
  expect a.sounds_like(b, are_plural) == b.sounds_like(a, are_plural)
}

// How a word sounds, going only by how it's written in a sentence. A plural's ending doesn't count.
fn pronounced(word: Str) -> Sound {
  if word == "geese" { return Sound { start: "g", vowel: "ee", end: "s" } }
  if word == "mice" { return Sound { start: "m", vowel: "eye", end: "s" } }
  if Deed.from_name(word) is some(deed) { return deed.sound() }
  noun = Noun.all.first_where(
    it => word == it.name or word == "{it.name}s" or word == "{it.name}es"
  ) else panic("nobody has said how to pronounce {word}")
  Sound { start: noun.start, vowel: noun.vowel, end: noun.end }
}

test "a word can be misheard as just those that sound like it, as they're spoken in that sentence" {
  amount = Amount.all[each(0..Amount.all.size)]
  var wrong = List<Text>()
  for at, noun in Noun.all {
    said = Sentence { who: noun, deed: Deed.all[at % Deed.all.size], amount, what: noun }
    others = Noun.all.map(who => (Slot.who, Sentence { ..said, who }))
      + Deed.all.map(deed => (Slot.deed, Sentence { ..said, deed }))
      + Noun.all.map(what => (Slot.what, Sentence { ..said, what }))
    for (slot, heard) in others {
      (before, after) = (said.word(slot), heard.word(slot))
      if said.steps(slot).has(heard) != pronounced(before).is_like(pronounced(after)) {
        wrong.push("{before} as {after}")
      }
    }
  }

  expect wrong == []
}
