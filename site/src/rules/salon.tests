import ./customers { worst_exaggerator }

test "the forty customers have different names, and just one is shameless" {
  expect Set.of(Salon().seating.map(customer => customer.title)).size == 40
  expect Customer.all.filter(customer => customer.habit == :shameless) == [worst_exaggerator]
}

test "customers swap seats, and leave their dryers behind" {
  var salon = Salon()
  salon.set_blast(19, :gale)
  salon.set_lifted(39, true)
  salon.swap(19, 39)
  expect salon.chair_of(:hyperbola) == 39 and salon.chair_of(:vera) == 19
  expect salon.dryers[19] == Dryer { blast: :gale, is_lifted: false }
  expect salon.dryers[39] == Dryer { blast: :purr, is_lifted: true }
}

test "swapping a seat with itself changes nothing" (chair: Chair) {
  var salon = Salon()
  salon.swap(chair, chair)
  expect salon == Salon()
}

test "a dial and a hood are set separately" {
  var salon = Salon()
  salon.set_lifted(7, true)
  salon.set_blast(7, :gale)
  expect salon.dryers[7] == Dryer { blast: :gale, is_lifted: true }
  salon.set_lifted(7, false)
  expect salon.dryers[7] == Dryer { blast: :gale, is_lifted: false }
}
