// The wishes that a visitor has granted, and how.
import json { Json }
import ./attempt { Attempt }
import ./customers { Customer }
import ./moves { moves_to }
import ./salon { Salon }
import ./wishes { Wish }

// `salon` is the first arrangement that won. The trip is made again to check it, so not even a
// saved rosette can be for another sentence, or for too many moves.
pub data Rosette { wish: Wish, salon: Salon } where wish.is_granted_by(salon)

pub type Rosettes { won: List<Rosette> }

pub Rosettes is Json

pub fn Rosettes.new() -> Rosettes { Rosettes { won: [] } }

pub fn Rosettes.get(self, wish: Wish) -> read Rosette? {
  @won.first_where(rosette => rosette.wish == wish)
}

pub fn Rosettes.count(self) -> Int { Wish.all.count(wish => @get(wish) is not none) }

pub fn Rosettes.is_worn_by(self, customer: Customer) -> Bool {
  @won.any(rosette => rosette.wish.customer == customer)
}

// For an attempt whose trip has only just ended.
pub fn Rosettes.award(edit self, attempt: Attempt) {
  // It takes that very sentence, within the allowance.
  proved require attempt.trip is :told(story) and story.latest().said == attempt.wish.sentence()
  claim if (old self).get(attempt.wish) is none and @get(attempt.wish) is some(rosette) {
    rosette.salon == attempt.salon and moves_to(rosette.salon).size <= attempt.wish.allowance
  }

  // No other wish gets one, and a second win leaves the first one's moves alone.
  claim @get(attempt.wish) is not none
  claim every wish: Wish {
    if wish != attempt.wish or (old self).get(wish) is not none {
      @get(wish) == (old self).get(wish)
    }
  }

  if @get(attempt.wish) is none {
    @won.push(Rosette { wish: attempt.wish, salon: attempt.salon })
  }
}
