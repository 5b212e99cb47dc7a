// What's open in the programme beside the salon: a leaf, a customer's card, or the list of a
// trace's tellers. A newcomer's invitation to the Wishes leaf is here too.
import ./rules/customers { Customer, worst_exaggerator }
import ./rules/town { Happening }
import ./rules/wishes { Wish }
import ./screen
import ./show
import ./tracing

pub table Leaf | label: Str {
  gossip       | "Gossip"
  salon        | "Salon"
  town         | "Town"
  wishes       | "Wishes"
}

pub var leaf = Leaf.gossip
pub var customer = worst_exaggerator

// A newcomer is invited to try a wish, once the first thing to come true has gone by.
var is_owed_invitation = show.is_newcomer()
pub live is_inviting = @is_owed_invitation and show.has_seen_parade and not tracing.is_open

pub fn drop_invitation() { @is_owed_invitation = false }

// Turning to any leaf closes a trace.
pub fn turn_to(wanted: Leaf) {
  if wanted == :wishes and @is_inviting { drop_invitation() }
  @leaf = wanted
  tracing.close()
}

// On a narrow screen, these leaves rise over the salon. A wish that's being tried needs every
// chair.
pub live is_raised = @leaf != :gossip and not (@leaf == :wishes and show.attempt is not none)

pub fn take_up(wish: Wish) {
  drop_invitation()
  show.take_up(wish)
}

// A trip can't be watched during a trace, or from behind a leaf that has risen over the chairs.
pub fn set_telling(is_telling: Bool) {
  if tracing.is_open or (screen.is_narrow() and @is_raised) { turn_to(:wishes) }
  show.set_telling(is_telling)
}

// The list of wishes would rise over the fresh truth.
pub fn leave_wish() {
  show.leave_wish()
  turn_to(if screen.is_narrow() { :gossip } else { :wishes })
}

pub fn introduce(wanted: Customer) {
  @customer = wanted
  turn_to(:salon)
}

pub fn trace_back(happening: Happening) {
  @leaf = :town
  tracing.open(happening)
}

// On a narrow screen, the town's list would cover the gossip that has just started again.
pub fn close_trace() {
  if tracing.is_open {
    turn_to(if screen.is_narrow() { :gossip } else { :town })
  }
}

// The gossip waits in this tab, but another may sweep the street or push something out of town.
// Either tab may pin what's being traced.
task follow_traced {
  restart on show.gossip.town

  happening = tracing.traced else return
  if show.gossip.town.find(happening) is some(found) {
    tracing.refresh(found)
  } else {
    close_trace()
  }
}
