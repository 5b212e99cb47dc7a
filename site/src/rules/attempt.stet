// A visitor's attempt at a wish, in a salon that's lent for it.
import ./hearing { Listener, quietest_slip }
import ./moves { moves_to, salon_after }
import ./salon { Blast, Chair, Salon }
import ./sentence { Slot, differ_at }
import ./story { Story }
import ./wishes { Wish }

// A trip that reached the last chair is kept until the next, for the visitor to study.
pub type Trip = untold | under_way | told(Story)

pub type MeddlingRefusal = trip_under_way | over_allowance

pub type Attempt { pub readonly wish: Wish, pub readonly salon: Salon, pub trip: Trip }
  claim moves_to(@salon).size <= @wish.allowance

pub fn Attempt.new(wish: Wish) -> Attempt {
  Attempt { wish, salon: salon_after([]), trip: :untold }
}

pub fn Attempt.moves_left(self) -> Int { @wish.allowance - moves_to(@salon).size }

// Takes this arrangement, or else says why not.
pub fn Attempt.rearrange(edit self, salon: Salon) -> MeddlingRefusal? {
  claim (result is none) == (@trip is not :under_way and moves_to(salon).size <= @wish.allowance)
  claim (result == :trip_under_way) == (@trip is :under_way)
  claim @salon == if result is none { salon } else { old @salon }
  claim @wish == old @wish and @trip == old @trip

  if @trip is :under_way { return :trip_under_way }
  if moves_to(salon).size > @wish.allowance { return :over_allowance }
  @salon = salon
  none
}

// The quietest dryer at which its wearer slips, and whether she's set to, where she sits now.
pub data Badge { slips_at: Blast, will_slip: Bool }

// Someone who won't slip under any dryer has none.
pub fn Attempt.badge(self, chair: Chair) -> Badge? {
  listener = Listener.seated(@salon, chair)
  dice = @wish.dice(@salon.seating[chair])
  Badge { slips_at: try quietest_slip(listener.habit, dice), will_slip: listener.will_slip(dice) }
}

pub fn Attempt.is_granted(self) -> Bool {
  @trip is :told(story) and story.latest().said == @wish.sentence()
}

// Where the last trip's ending differs from the wish.
pub fn Attempt.missed_slots(self) -> List<Slot> {
  claim if @trip is :told(story) {
    result.is_empty() == @is_granted() and every slot: Slot {
      result.has(slot) == differ_at(story.latest().said, @wish.sentence(), slot)
    }
  }

  :told(story) = @trip else return []
  Slot.all.filter(slot => differ_at(story.latest().said, @wish.sentence(), slot))
}
