// What one customer makes of what her neighbour says.
import random
import ./customers { Habit }
import ./salon { Blast, Chair, Dryer, Salon, chair_count, last_chair }
import ./sentence { Sentence, Slot, differ_at, is_single_step }

pub type Roll = Int where 0 <= it < 100

// All the luck in one hearing: whether it goes wrong, in which slot, and into which word.
pub data Dice { slip: Roll, slot: Roll = 0, word: Roll = 0 }

pub fn Dice.roll(edit luck: random.Rng) -> Dice {
  Dice { slip: luck.below(100), slot: luck.below(100), word: luck.below(100) }
}

pub data Listener { habit: Habit, chair: Chair, dryer: Dryer }

pub fn Listener.seated(salon: Salon, chair: Chair) -> Listener {
  Listener { habit: salon.seating[chair].habit, chair, dryer: salon.dryers[chair] }
}

// What keeps a customer from slipping, however bad her luck.
pub type Safeguard = first_chair | lifted_hood

// The first chair sees the news through the window, so there's nothing for her to mishear.
pub fn Listener.safeguard(self) -> Safeguard? {
  if @chair == 0 { return :first_chair }
  if @dryer.is_lifted { :lifted_hood } else { none }
}

pub fn Listener.slips_in_a_hundred(self) -> Int {
  if @safeguard() is none { min(@habit.proneness * @dryer.blast.loudness, 100) } else { 0 }
}

// She may still pass the story on as it is, if it has nothing that she could get wrong.
pub fn Listener.will_slip(self, dice: Dice) -> Bool { dice.slip < @slips_in_a_hundred() }

// The quietest dryer under which this luck is bad enough for a slip, if there is one.
pub fn quietest_slip(habit: Habit, dice: Dice) -> Blast? {
  claim every chair in 1..chair_count {
    every blast: Blast {
      Listener { habit, chair, dryer: Dryer { blast } }.will_slip(dice)
        == (result is some(quietest) and Int(blast) >= Int(quietest))
    }
  }

  Blast.all.first_where(blast => dice.slip < habit.proneness * blast.loudness)
}

// `earlier` has the versions that the story has already been through.
pub fn Listener.hear(self, said: Sentence, earlier: [Sentence], dice: Dice) -> Sentence {
  claim result == said or is_single_step(said, result)
  claim result == said or @habit.slots().any(slot => differ_at(said, result, slot))
  claim if @dryer.is_lifted or @chair == 0 { result == said }

  if not @will_slip(dice) { return said }
  open_slots = @habit.slots().filter(slot => not said.steps(slot).is_empty())
  if open_slots.is_empty() { return said }

  slot = open_slots[dice.slot % open_slots.size]
  if slot is :who | :deed | :what {
    mishear(said, slot, earlier, dice.word)
  } else {
    exaggerate(said, slot, @chair == last_chair)
  }
}

// A word that the story hasn't had yet is preferred, so that a goat seldom turns back into a coat.
fn mishear(said: Sentence, slot: Slot, earlier: [Sentence], roll: Roll) -> Sentence {
  claim result == said or (is_single_step(said, result) and differ_at(said, result, slot))

  steps = said.steps(slot)
  fresh = steps.filter(next => earlier.all(version => differ_at(version, next, slot)))
  choices = if fresh.is_empty() { steps } else { fresh }
  if choices.is_empty() { said } else { choices[roll % choices.size] }
}

// An exaggeration goes up one rung. But nobody can contradict the last chair, so there it goes
// straight to the top.
fn exaggerate(said: Sentence, slot: Slot, has_last_word: Bool) -> Sentence {
  claim result == said or (is_single_step(said, result) and differ_at(said, result, slot))

  steps = said.steps(slot)
  (if has_last_word { steps.last() } else { steps.first() }) else said
}

// With the same luck, whatever goes wrong under one dryer goes just as wrong under a louder one.
pub proof fn turning_up_never_helps(
  quiet: Listener,
  loud: Listener,
  said: Sentence,
  earlier: [Sentence],
  dice: Dice,
) {
  require loud == Listener { ..quiet, dryer: Dryer { ..quiet.dryer, blast: loud.dryer.blast } }
  require Int(loud.dryer.blast) >= Int(quiet.dryer.blast)
  claim quiet.hear(said, earlier, dice) == said
    or loud.hear(said, earlier, dice) == quiet.hear(said, earlier, dice)
}
