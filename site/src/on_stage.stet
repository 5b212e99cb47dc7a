// What the canvas is showing: whose turn it is to speak, and what's in the bubble.
import ./art/captions { bubble_height, bubble_width }
import ./rules/salon { Chair }
import ./rules/story { Link, Story }
import ./rules/town { Happening }
import ./screen
import ./show
import ./timing { hop_seconds }
import ./tracing

// `links` are the story's tellings that matter, and `link` is the telling that's on show.
data Turn {
  story: Story,
  links: List<Link>,
  link: Link,
  speaker: Chair,
  is_hushed: Bool = false,
  is_being_told: Bool = false,
}

live turn = if tracing.traced is some(happening) {
  turn_in_trace(happening)
} else {
  turn_in_gossip()
}

// A trace finds each teller where she sits now.
fn turn_in_trace(happening: Happening) -> Turn {
  step = tracing.links[tracing.steps_back]
  Turn {
    story: happening.story,
    links: tracing.links,
    link: step,
    speaker: show.salon.chair_of(step.teller),
  }
}

// A story that's going round stays with its chair. While a lent salon waits, nobody speaks, and
// its last trip is left on show.
fn turn_in_gossip() -> Turn {
  shown = if show.attempt is some(attempt) and attempt.trip is :told(told) {
    told
  } else {
    show.gossip.story
  }

  is_waiting = show.gossip.is_waiting()
  Turn {
    story: shown,
    links: shown.trace(),
    link: shown.latest_link(),
    speaker: shown.chair(),
    is_hushed: is_waiting,
    is_being_told: not is_waiting,
  }
}

pub live story = @turn.story
pub live links = @turn.links
pub live link = @turn.link
pub live speaker = @turn.speaker
pub live is_hushed = @turn.is_hushed

// The bubble is where the story is, so the last chair is never seen to hear what won't come true.
tested claim if not tracing.is_open and not @is_hushed { @speaker == show.gossip.story.chair() }

// How long this turn has lasted.
pub fn seconds() -> F64 {
  if tracing.is_open { tracing.seconds } else { show.seconds }
}

// While a story is being told, the bubble doesn't change until it has reached the teller.
pub live in_bubble = if @turn.is_being_told and show.seconds < hop_seconds {
  @link.told
} else {
  @link.said
}

// A page that's standing still has the same sentence in the bubble as in the programme.
tested claim if show.is_paused or tracing.is_open { @in_bubble == @story.tellings[@link.at].said }

// Where the bubble is, or is floating to.
pub live bubble = captions.bubble_spot(screen.plan, @speaker)

// The bubble never hides what's being traced.
tested claim if tracing.close_up_area is some(area) {
  not area.grown(bubble_width / 2, bubble_height / 2).has(@bubble)
}

pub fn is_everyone_staring() -> Bool { show.parade() is some(progress) and progress > 0 }

pub fn has_bubble() -> Bool { not @is_hushed and not is_everyone_staring() }

// The bubble is never still at a chair that it hurries past.
pub live is_bubble_resting = has_bubble() and (show.is_paused or seconds() >= hop_seconds)
