// What's open in the programme beside the salon: a leaf, a customer's card, or a trace.
import ./art/captions { bubble_height, bubble_width }
import ./art/plots
import ./rules/customers { Customer, worst_exaggerator }
import ./rules/story { Link }
import ./rules/town { Happening }
import ./rules/wishes { Wish }
import ./screen
import ./show
import ./timing

pub table Leaf | label: Str {
  gossip       | "Gossip"
  salon        | "Salon"
  town         | "Town"
  wishes       | "Wishes"
}

pub var leaf = Leaf.gossip
pub var customer = worst_exaggerator

// A newcomer is invited to try a wish, once the first thing to come true has gone by.
var is_owed_invitation = show.is_newcomer()
pub live is_inviting = @is_owed_invitation and show.has_seen_parade and @traced is none

pub fn drop_invitation() { @is_owed_invitation = false }

// While a happening is being traced, the gossip waits and the salon acts its story out backward.
pub var traced: Happening? = none
var steps_back = 0
var step_seconds = 0.0
var is_rewinding = false

// What's being traced is really there in the street, on its own plot.
tested claim if @traced is some(happening) { show.gossip.town.at(happening.plot) == happening }

// Nobody speaks while a lent salon waits, except in a trace.
pub live is_hushed = @traced is none and show.gossip.is_waiting()

// The story that the salon is showing, and the telling that it has reached.
pub live story = if @traced is some(happening) {
  happening.story
} else if show.attempt is some(attempt) and attempt.trip is :told(told) {
  told
} else {
  show.gossip.story
}

pub live links = @story.trace()

pub live link: Link = if @traced is none { @story.latest_link() } else { @links[@steps_back] }

// The bubble doesn't change until it has reached the teller.
pub live in_bubble = if @traced is none and not @is_hushed and show.seconds < timing.hop_seconds {
  @link.told
} else {
  @link.said
}

// A page that's standing still has the same sentence in the bubble as in the programme.
tested claim if show.is_paused or @traced is not none {
  @in_bubble == @story.tellings[@link.at].said
}

// A story that's going round stays with its chair. A trace finds each teller where she sits now.
pub live speaker = if @traced is none { @link.chair() } else { show.salon.chair_of(@link.teller) }

// The bubble is where the story is, so the last chair is never seen to hear what won't come true.
tested claim if @traced is none and not @is_hushed { @speaker == show.gossip.story.chair() }

pub live close_up =
  @traced.map(it => plots.close_up(it.plot, it.sentence(), is_pinned: it.is_pinned))

// Where the close-up is, on the floor plan.
pub live traced_area = @close_up.map(spot => {
  window = screen.plan.window()
  spot.area().moved(window.left, window.top)
})

// Where the bubble is, or is floating to.
pub live bubble = captions.bubble_spot(screen.plan, @speaker)

// The bubble never hides what's being traced.
tested claim if @traced_area is some(area) {
  not area.grown(bubble_width / 2, bubble_height / 2).has(@bubble)
}

pub fn is_everyone_staring() -> Bool { show.parade() is some(progress) and progress > 0 }

// How long the current telling has been on show.
pub fn seconds() -> F64 {
  if @traced is none { show.seconds } else { @step_seconds }
}

pub fn has_bubble() -> Bool { not @is_hushed and not is_everyone_staring() }

// The bubble is never still at a chair that it hurries past.
pub live is_bubble_resting = has_bubble() and (show.is_paused or seconds() >= timing.hop_seconds)

pub fn turn_to(wanted: Leaf) {
  if wanted == :wishes and @is_inviting { drop_invitation() }
  @leaf = wanted
  @traced = none
}

// On a narrow screen, these leaves rise over the salon. A wish that's being tried needs every
// chair.
pub live is_raised = @leaf != :gossip and not (@leaf == :wishes and show.attempt is not none)

pub fn take_up(wish: Wish) {
  drop_invitation()
  show.take_up(wish)
}

// A trip can't be watched during a trace, or from behind a leaf that has risen over the chairs.
pub fn set_telling(is_telling: Bool) {
  if @traced is not none or (screen.is_narrow() and @is_raised) { turn_to(:wishes) }
  show.set_telling(is_telling)
}

// The list of wishes would rise over the fresh truth.
pub fn leave_wish() {
  show.leave_wish()
  turn_to(if screen.is_narrow() { :gossip } else { :wishes })
}

pub fn introduce(wanted: Customer) {
  @customer = wanted
  turn_to(:salon)
}

pub fn trace_back(happening: Happening) {
  @leaf = :town
  @traced = happening
  show.end_parade()
  show.end_ovation()
  stop_at(0)
  @is_rewinding = true
}

pub fn stop_at(step: Int) {
  @steps_back = step
  @step_seconds = 0
  @is_rewinding = false
}

// On a narrow screen, the town's list would cover the gossip that has just started again.
pub fn close_trace() {
  if @traced is not none {
    turn_to(if screen.is_narrow() { :gossip } else { :town })
  }
}

// The gossip waits in this tab, but another may sweep the street or push something out of town.
// Either tab may pin what's being traced.
task follow_traced {
  restart on show.gossip.town

  happening = @traced else return
  if show.gossip.town.find(happening) is some(found) { @traced = found } else { close_trace() }
}

pub fn tick(elapsed: F64) {
  if @traced is none {
    show.tick(elapsed)
    return
  }

  @step_seconds += elapsed
  if @is_rewinding and @step_seconds >= timing.rewind_seconds and @steps_back + 1 < @links.size {
    @steps_back += 1
    @step_seconds = 0
  }
}
