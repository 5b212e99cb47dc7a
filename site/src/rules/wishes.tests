import ./attempt { Attempt }
import ./salon { Blast, last_chair }
import ./words { Noun }

test "twelve customers have a wish each, and four wishes have each allowance" {
  expect Set.of(Wish.all.map(wish => wish.customer)).size == 12
  expect Set.of(Wish.all.map(wish => wish.truth())).size == 12
  expect Wish.all.map(wish => wish.allowance) == [1, 1, 1, 1, 2, 2, 2, 2, 3, 3, 3, 3]
}

test "each solution grants its wish, and is written as the page would count it" {
  for wish in Wish.all {
    salon = salon_after(wish.solution())
    expect wish.is_granted_by(salon) and moves_to(salon) == wish.solution()
  }
}

fn veras_ending(moves: [Move]) -> Text { Wish.goats.ending(salon_after(moves)).text() }

test "in Vera's wish, the luck is a newcomer's, and goes with a customer who changes seats" {
  expect veras_ending([]) == "The bear has bought nine boats."
  expect veras_ending([:lift(34)]) == "The bear has bought nine goats."
  expect veras_ending([:swap(:yuki, :hattie)]) == "The bear has bought nine goats."
  expect veras_ending([:swap(:yuki, :norma)]) == "The bear has bought nine boats."
  expect veras_ending([:swap(:hyperbola, :vera)]) == "The bear has bought forty boats."
}

test "the right sentence doesn't grant a wish if it took too many moves" {
  expect veras_ending([:lift(0), :lift(34)]) == "The bear has bought nine goats."
  expect not Wish.goats.is_granted_by(salon_after([:lift(0), :lift(34)]))
}

fn every_move() -> List<Move> {
  var moves = List<Move>()
  for chair, customer in Customer.all {
    moves.push(:lift(chair))
    for blast in Blast.all { moves.push(:turn(chair, blast)) }
    for other in Customer.all[..chair] { moves.push(:swap(other, customer)) }
  }

  moves
}

// A saved rosette is lost if its moves stop winning. Words can sound different in the plural only
// if they're among the spoon's, and just one wish has both those and a plural.
test "every rosette that could have been won with a plural of goose or mouse still wins" {
  var nouns: List<Noun> = [:spoon]
  for _ in Noun.all {
    nouns = Noun.all.filter(
      noun => nouns.any(it => it == noun or it.sounds_like(noun, are_plural: false))
    )
  }

  expect nouns == [:spoon, :moon, :moose, :goose, :mouse, :house]
  expect Wish.all.filter(wish => nouns.has(wish.truth().what) and wish.sentence().amount != :one)
    == [:moons]
  expect every_move().filter(move => Wish.moons.is_granted_by(salon_after([move])))
    == [9, 12, 17, 20, 25, 30, 34, 39].map(chair => Move.turn(chair, :gale))
}

fn quietest_slips(wish: Wish) -> List<Blast?> {
  Customer.all.map(customer => wish.slips_at(customer))
}

// Who slips, in order, and whether each has the last word. An ending depends on nothing else.
fn culprits(salon: Salon, slips: [Blast?]) -> List<(Customer, Bool)> {
  var found = List<(Customer, Bool)>()
  for chair in 1..chair_count {
    (customer, dryer) = (salon.seating[chair], salon.dryers[chair])
    quietest = slips[Int(customer)] else continue
    if not dryer.is_lifted and Int(dryer.blast) >= Int(quietest) {
      found.push((customer, chair == last_chair))
    }
  }

  found
}

test "no wish can be granted in fewer moves than it allows" {
  set_time_limit(180s)
  wish = Wish.all[each(0..12)]
  slips = quietest_slips(wish)

  // Some moves change nothing, as this one does, so two moves cover one and none as well.
  idle: List<Move> = [:turn(0, :purr)]
  firsts = if wish.allowance > 1 { every_move() } else { idle }
  seconds = if wish.allowance > 2 { every_move() } else { idle }
  var tried = Set<List<(Customer, Bool)>>()
  for first in firsts {
    for second in seconds {
      salon = salon_after([first, second])
      found = culprits(salon, slips)
      if tried.has(found) { continue }
      tried.add(found)
      expect wish.ending(salon) != wish.sentence()
    }
  }
}

// Lifting the hood of someone who doesn't slip changes nothing, so this tries each set of the rest.
fn will_hoods_do(wish: Wish) -> Bool {
  var choices: List<List<Move>> = [[]]
  for (customer, _) in culprits(Salon(), quietest_slips(wish)) {
    choices += choices.map(moves => moves + [Move.lift(Int(customer))])
  }

  choices.any(moves => wish.ending(salon_after(moves)) == wish.sentence())
}

test "hoods alone will do for just two wishes, however many are lifted" {
  expect Wish.all.filter(will_hoods_do) == [:goats, :book]
}

test "following the hints grants any wish" {
  for wish in Wish.all {
    var made = List<Move>()
    for _ in 0..wish.allowance { made.push(wish.hint(salon_after(made))) }
    expect wish.is_granted_by(salon_after(made))
  }
}

test "a customer slips just when her card says so, if there's anything for her to change" (
  wish: Wish,
  moves: List<Move>,
) {
  salon = salon_after(moves)
  foretold = culprits(salon, quietest_slips(wish)).map(((customer, _)) => customer)
  var story = Story(wish.truth(), salon.seating[0])
  for customer in salon.seating[1..] {
    story.pass_on(salon, wish.dice(customer))
    link = story.latest_link()
    has_scope = customer.habit.slots().any(slot => not link.told.steps(slot).is_empty())
    expect (link.told != link.said) == (foretold.has(customer) and has_scope)
  }
}

test "a badge is spiky on just the culprits, after any one move" {
  wish = Wish.all[each(0..12)]
  slips = quietest_slips(wish)
  for move in every_move() {
    var attempt = Attempt(wish)
    expect attempt.rearrange(salon_after([move])) is none
    foretold = culprits(attempt.salon, slips).map(((customer, _)) => customer)
    for chair, customer in attempt.salon.seating {
      expect attempt.badge(chair)?.slips_at == slips[Int(customer)]
      expect (attempt.badge(chair)?.will_slip else false) == foretold.has(customer)
    }
  }
}
