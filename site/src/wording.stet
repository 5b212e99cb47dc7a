// The words that the page uses for what customers do, and for what can be done to them.
import ./rules/attempt { Attempt, MeddlingRefusal }
import ./rules/customers { Customer }
import ./rules/gossip { Gossip }
import ./rules/hearing { Listener }
import ./rules/moves { Move }
import ./rules/salon { Blast }
import ./rules/sentence { is_exaggeration }
import ./rules/story { Link }
import ./rules/town { PinRefusal }
import ./targets { Target }

// The small line above the surtitle.
pub fn byline(link: Link) -> Text {
  if link.at == 0 { return "{link.teller.title} happens to mention" }
  if link.chair() == 0 { return "{link.teller.title} saw it all and starts talking" }
  "{link.teller.title} hears"
}

pub fn attempt_byline(attempt: Attempt) -> Text {
  if attempt.trip is not :told(_) { return "The dull truth is waiting to be told" }
  name = attempt.wish.customer.title
  if attempt.is_granted() { "Just what {name} wished for!" } else { "Not what {name} wished for" }
}

// The words that follow the teller's name.
pub fn what_they_did(link: Link) -> Text {
  if link.at == 0 { return "told the dull truth" }
  slot = link.changed_slot() else {
    return if link.chair() == 0 { "saw it through the window" } else { "got it right" }
  }

  (before, after) = (link.told.word(slot), link.said.word(slot))
  if not is_exaggeration(link.told, link.said) { return "misheard “{before}” as “{after}”" }
  if before.is_empty() { return "exaggerated, and added “{after}”" }
  "exaggerated “{if before == "a" { "one" } else { before }}” to “{after}”"
}

pub fn names(customers: [Customer]) -> Text { customers.map(customer => customer.title).join(", ") }

pub fn odds(listener: Listener) -> Text {
  match listener.safeguard() {
    :first_chair => "Sees the news first hand, and gets it right."
    :lifted_hood => "Hears perfectly while the hood is up."
    none => "Changes {listener.slips_in_a_hundred()} stories in 100."
  }
}

// In a wish, this takes the place of the odds.
pub fn luck(slips_at: Blast?, listener: Listener) -> Text {
  blast = slips_at else return "Won't slip in this wish."
  usually = if blast == :gale { "Slips at gale" } else { "Slips at {blast.name} or louder" }
  match listener.safeguard() {
    :first_chair => "{usually}, but not in chair 1."
    :lifted_hood => "{usually}, but not while the hood is up."
    none => "{usually}."
  }
}

pub table meddling_refusal(reason: MeddlingRefusal) -> Str {
  :trip_under_way => "No meddling while it's being told. Wait for chair 40, or press Stop."
  :over_allowance => "That would take more moves than this wish allows. Undo one, or start again."
}

pub table pin_refusal(reason: PinRefusal) -> Str {
  :has_left  => "That has already left town."
  :last_plot => "The gossip needs one unpinned plot on the ground, and one in the sky. Unpin something there first."
}

pub fn moves_left(attempt: Attempt) -> Text {
  "{attempt.moves_left()} of {attempt.wish.allowance.with_noun("move", "moves")} left"
}

// `seating` is as it stands once all of the moves have been made.
pub fn move(made: Move, seating: [Customer]) -> Text {
  match made {
    :swap(one, other) => "Swap {one.title} with {other.title}."
    :lift(chair) => "Lift {seating[chair].title}’s hood (chair {chair + 1})."
    :turn(chair, blast) =>
      "Turn {seating[chair].title}’s dryer (chair {chair + 1}) to {blast.name}."
  }
}

// The label beside a hovering pointer.
pub fn hover_label(target: Target, gossip: Gossip) -> Text? {
  salon = gossip.salon_on_show()
  dryers = salon.dryers
  match target {
    :hood(chair) => if dryers[chair].is_lifted { "Lower the hood" } else { "Lift the hood" }
    :dial(chair) => if dryers[chair].blast == :gale { "Turn it down" } else { "Turn it up" }
    :customer(chair) => {
      customer = salon.seating[chair]
      "{customer.title}. {customer.habit.label}."
    }
    :happening(plot) => (try gossip.town.at(plot)).sentence().text()
    :scenery | :nothing => none
  }
}
