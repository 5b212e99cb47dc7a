fn mishearings(noun: Noun) -> List<Noun> { Noun.all.filter(other => noun.sounds_like(other)) }

test "a word is mistaken only for its near neighbours" {
  expect mishearings(:mayor) == [:bear, :pear, :chair, :hare]
  expect mishearings(:coat) == [:goat, :boat, :cat, :kite, :cone]
  expect mishearings(:goat) == [:coat, :boat, :ghost]
  expect mishearings(:moose) == [:moon, :goose, :mouse]
  expect Deed.all.filter(deed => deed.sounds_like(:washed)) == [:squashed, :watched]
}

test "every word can be misheard" {
  expect Noun.all.all(noun => not mishearings(noun).is_empty())
  expect Deed.all.all(deed => Deed.all.any(other => deed.sounds_like(other)))
}

test "a mistake can be made in either direction" (a: Noun, b: Noun) {
  expect a.sounds_like(b) == b.sounds_like(a)
}
