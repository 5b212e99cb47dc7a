fn cost(moves: [Move]) -> Int { moves_to(salon_after(moves)).size }

test "a hood and a dial are a move each, and undoing them refunds it" {
  expect cost([]) == 0 and cost([:lift(34), :turn(34, :gale)]) == 2
  expect cost([:turn(34, :gale), :turn(34, :purr)]) == 1
  expect cost([:turn(34, :gale), :turn(34, :purr), :turn(34, :roar)]) == 0
}

test "a seating costs the fewest swaps that give it" {
  expect cost([:swap(:dot, :major), :swap(:dot, :okafor)]) == 2
  expect cost([:swap(:dot, :major), :swap(:dot, :okafor), :swap(:major, :okafor)]) == 1
  expect cost([:swap(:dot, :dot)]) == 0
}

test "the moves to a salon lead there, and no other way is shorter" (moves: List<Move>) {
  salon = salon_after(moves)
  expect salon_after(moves_to(salon)) == salon and cost(moves) <= moves.size
}

// A ring of customers who have each other's chairs takes one swap fewer than there are in it.
test "the swaps agree with a count of rings" (pairs: List<(Customer, Customer)>) {
  salon = salon_after(pairs.map(((one, other)) => Move.swap(one, other)))
  var seen = Set<Int>(), rings = 0
  for first in 0..chair_count {
    if not seen.has(first) { rings += 1 }
    var chair: Int = first
    while not seen.has(chair) {
      seen.add(chair)
      chair = Int(salon.seating[chair])
    }
  }

  expect moves_to(salon).size == chair_count - rings
}
