// The twelve wishes, and the fixed luck that makes each of them a puzzle.
import random
import ./customers { Customer }
import ./hearing { Dice, quietest_slip }
import ./moves { Move, moves_to, salon_after }
import ./salon { Blast, Salon, chair_count }
import ./sentence { Sentence }
import ./story { Story }

// With this luck, a salon that's left alone turns the mayor's coat into a bear with nine boats.
pub const opening_luck = 5_322_787

// A saved rosette is believed only if it still wins, so a change to a puzzle may lose them all.
pub table Wish | customer: Customer | allowance: Int | luck: Int    | reason: Str {
  goats        | :vera              | 1              | opening_luck | "Her lawn has got away from her, and the bear owes her a favour."
  moons        | :fifi              | 1              | 625          | "She's dining on the terrace, and the usual moon is filthy."
  cats         | :peg               | 1              | 261          | "There are mice in the bingo machine, and they keep winning."
  moose        | :vicar             | 1              | 2138         | "He has a free Saturday, and a wedding cake that won't keep."
  book         | :okafor            | 2              | 161          | "She would like, just once, to hear something accurate."
  whales       | :singh             | 2              | 168          | "Nobody believes that he once caught four. He needs a precedent."
  pigs         | :amelia            | 2              | 1699         | "The judge said that that's when she'd get her licence back."
  buns         | :mabel             | 2              | 569          | "Lunch is twenty minutes off, and she needs something to tide her over."
  snails       | :dash              | 3              | 125          | "She's late again, and it's the only excuse that she hasn't used."
  house        | :pearl             | 3              | 71           | "She saw it happen the other way round once, and thought it unfair."
  pear         | :duchess           | 3              | 53           | "She has bought a hat for a coronation, and isn't fussy whose."
  newts        | :major             | 3              | 420          | "His memoirs are at the printer's, and chapter nine has yet to happen."
}

pub table Wish.truth(self) -> Sentence {
  :goats  => Sentence { who: :mayor, deed: :bought, what: :coat }
  :moons  => Sentence { who: :cook, deed: :washed, what: :spoon }
  :cats   => Sentence { who: :vet, deed: :found, what: :hat }
  :moose  => Sentence { who: :cat, deed: :fed, what: :goose }
  :book   => Sentence { who: :nun, deed: :found, what: :book }
  :whales => Sentence { who: :vet, deed: :bought, what: :snail }
  :pigs   => Sentence { who: :mayor, deed: :bought, what: :wig }
  :buns   => Sentence { who: :cook, deed: :bought, what: :cone }
  :snails => Sentence { who: :vet, deed: :fed, what: :snake }
  :house  => Sentence { who: :pig, deed: :washed, what: :mouse }
  :pear   => Sentence { who: :goat, deed: :found, what: :chair }
  :newts  => Sentence { who: :cat, deed: :bought, what: :boot }
}

// What's wished for.
pub table Wish.sentence(self) -> Sentence {
  :goats  => Sentence { who: :bear, deed: :bought, amount: :nine, what: :goat }
  :moons  => Sentence { who: :cook, deed: :washed, amount: :two, finery: :fancy, what: :moon }
  :cats   => Sentence { who: :vet, deed: :found, amount: :forty, what: :cat }
  :moose  => Sentence { stature: :big, who: :cat, deed: :wed, what: :moose }
  :book   => Sentence { who: :nun, deed: :found, what: :book }
  :whales => Sentence { who: :vet, deed: :caught, amount: :five, what: :whale }
  :pigs   => Sentence { who: :mayor, deed: :bought, amount: :two, pace: :flying, what: :pig }
  :buns   => Sentence { who: :cook, deed: :bought, amount: :forty, what: :bun }
  :snails => Sentence { who: :vet, deed: :led, amount: :three, pace: :supersonic, what: :snail }
  :house  => Sentence { stature: :big, who: :witch, deed: :squashed, what: :house }
  :pear   => Sentence { who: :ghost, deed: :crowned, finery: :golden, what: :pear }
  :newts  => Sentence { stature: :colossal, who: :knight, deed: :fought, amount: :three, what: :newt }
}

// One way to grant each. No two moves touch the same chair, so each makes sense as a hint by
// itself.
pub table Wish.solution(self) -> List<Move> {
  :goats  => [:lift(34)]
  :moons  => [:turn(9, :gale)]
  :cats   => [:swap(:hyperbola, :vera)]
  :moose  => [:turn(35, :gale)]
  :book   => [:lift(19), :lift(23)]
  :whales => [:turn(7, :gale), :lift(26)]
  :pigs   => [:turn(13, :gale), :lift(28)]
  :buns   => [:swap(:hyperbola, :vera), :lift(26)]
  :snails => [:swap(:amelia, :vera), :lift(23), :lift(24)]
  :house  => [:turn(6, :gale), :turn(15, :roar), :lift(19)]
  :pear   => [:swap(:hyperbola, :vera), :turn(9, :gale), :turn(28, :gale)]
  :newts  => [:swap(:gert, :vera), :lift(13), :turn(23, :gale)]
}

// The dice are dealt as on a trip through a newcomer's salon, where chair 2 is the first to need
// any. Mrs Pring gets hers last.
pub fn Wish.dice(self, customer: Customer) -> Dice {
  var luck = random.new(@luck)
  for _ in 0..(Int(customer) - 1).floor_mod(chair_count) { _ = Dice.roll(edit luck) }
  Dice.roll(edit luck)
}

pub fn Wish.slips_at(self, customer: Customer) -> Blast? {
  quietest_slip(customer.habit, @dice(customer))
}

// A move of the solution that hasn't been made yet, or else its first.
pub fn Wish.hint(self, salon: Salon) -> Move {
  claim @solution().has(result)

  made = moves_to(salon)
  @solution().first_where(move => not made.has(move)) else @solution()[0]
}

// What the last chair will hear, if the truth is told in this salon.
fn Wish.ending(self, salon: Salon) -> Sentence {
  var story = Story(@truth(), salon.seating[0])
  for chair in 1..chair_count { story.pass_on(salon, @dice(salon.seating[chair])) }
  story.latest().said
}

pub fn Wish.is_granted_by(self, salon: Salon) -> Bool {
  @ending(salon) == @sentence() and moves_to(salon).size <= @allowance
}

const grantable: List<Wish> =
  Wish.all.filter(wish => wish.is_granted_by(salon_after(wish.solution())))

pub proof fn every_wish_can_be_granted(wish: Wish) {
  claim wish.truth().is_dull() and grantable.has(wish)
}
