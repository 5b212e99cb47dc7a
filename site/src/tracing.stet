// A trace, in which the salon acts a happening's story out backward, by a clock of its own.
import ./art/plots
import ./rules/story { Link }
import ./rules/town { Happening }
import ./screen
import ./show
import ./timing

pub var traced: Happening? = none
pub live is_open = @traced is not none

// What's being traced is really there in the street, on its own plot.
tested claim if @traced is some(happening) { show.gossip.town.at(happening.plot) == happening }

// The steps of the trace, from the latest version back to the dull truth.
pub live links: List<Link> = @traced.map(happening => happening.story.trace()) else []
pub var steps_back = 0

// How long this step has been on show.
pub var seconds = 0.0

// A trace runs back by itself, until the visitor picks a step.
var is_rewinding = false

pub live close_up =
  @traced.map(it => plots.close_up(it.plot, it.sentence(), is_pinned: it.is_pinned))

// Where the close-up is, on the floor plan.
pub live close_up_area = @close_up.map(spot => {
  window = screen.plan.window()
  spot.area().moved(window.left, window.top)
})

pub fn open(happening: Happening) {
  @traced = happening
  show.end_parade()
  show.end_ovation()
  stop_at(0)
  @is_rewinding = true
}

pub fn close() { @traced = none }

// Keeps the trace's place, for a happening that may have gained or lost its pin.
pub fn refresh(happening: Happening) { @traced = happening }

pub fn stop_at(step: Int) {
  @steps_back = step
  @seconds = 0
  @is_rewinding = false
}

pub fn tick(elapsed: F64) {
  @seconds += elapsed
  if @is_rewinding and @seconds >= timing.rewind_seconds and @steps_back + 1 < @links.size {
    @steps_back += 1
    @seconds = 0
  }
}
