import ./sketch { bounds }

test "every noun stands on the origin, in a box of about 100" {
  area = bounds(doodle(Noun.all[each(0..40)]))
  expect area.left > -60 and area.right < 60 and area.top > -110 and area.bottom.abs() < 7
}

test "no two nouns share a doodle" {
  doodles = Noun.all.map(doodle)
  expect doodles.all(one => doodles.count(other => other == one) == 1)
}
