// The town outside, where everything that has come true takes up a plot.
import json { Json }
import ./salon { last_chair }
import ./sentence { Sentence }
import ./story { Story }

// The first plots are on the ground, and the rest are in the sky.
pub const ground_plots = 15
pub const plot_count = 22

pub type Plot = Int where 0 <= it < plot_count

// A happening is nothing but a story that reached the last chair, so it can't differ from what was
// heard there, or be parted from its history. Its serial number tells it from a twin that has the
// same plot before or after it. Those that were saved before there were numbers all have 0.
pub data Happening { plot: Plot, story: Story, serial: u64 = 0, is_pinned: Bool = false }

pub fn Happening.sentence(self) -> Sentence { @story.latest().said }

// Whether both are the one happening, with or without its pin.
pub fn Happening.is_same_as(self, other: Happening) -> Bool {
  @plot == other.plot and @serial == other.serial and @story == other.story
}

// The oldest happening comes first.
pub type Town { pub readonly happenings: List<Happening>, last_serial: u64 = 0 }
  claim every happening in @happenings { happening.story.chair() == last_chair }
  // allow(slow-guard): there are 22 plots, so a longer list fails by its 23rd item.
  claim every later in 0..@happenings.size {
    every earlier in 0..later { @happenings[earlier].plot != @happenings[later].plot }
  }
  // However much is pinned, whatever comes true next has somewhere to go.
  claim any plot in 0..ground_plots { not is_pinned_down(plot, @happenings) }
  claim any plot in ground_plots..plot_count { not is_pinned_down(plot, @happenings) }
  // A pinned happening stays in town, on its own plot, until it's unpinned.
  claim every method except [set_pinned] { @keeps_pins_of(old self) }

pub spec fn Town.keeps_pins_of(self, before: Town) -> Bool {
  every happening in before.happenings { not happening.is_pinned or @happenings.has(happening) }
}

fn is_pinned_down(plot: Int, happenings: [Happening]) -> Bool {
  happenings.any(happening => happening.plot == plot and happening.is_pinned)
}

pub Town is Json

pub fn Town.new() -> Town { Town { happenings: [] } }

pub fn Town.is_taken(self, plot: Int) -> Bool {
  @happenings.any(happening => happening.plot == plot)
}

pub fn Town.at(self, plot: Plot) -> read Happening? {
  claim (result is not none) == @is_taken(plot)
  claim every happening in @happenings {
    if happening.plot == plot { result == happening }
  }

  @happenings.first_where(happening => happening.plot == plot)
}

// The happening as it is now, if it's still in town.
pub fn Town.find(self, happening: Happening) -> read Happening? {
  claim (result is none) == not @happenings.any(it => it.is_same_as(happening))

  @happenings.first_where(it => it.is_same_as(happening))
}

// Whether nothing has arrived or left, though the pins may differ.
pub fn Town.has_same_happenings(self, other: Town) -> Bool {
  claim result
    == (@happenings.size == other.happenings.size
      and every at in 0..@happenings.size { @happenings[at].is_same_as(other.happenings[at]) })

  if @happenings.size != other.happenings.size { return false }
  for at, happening in @happenings {
    if not happening.is_same_as(other.happenings[at]) { return false }
  }

  true
}

fn suits(plot: Int, sentence: Sentence) -> Bool { (plot >= ground_plots) == sentence.is_airborne() }

// The first free plot of the right kind, or else that of the oldest thing there without a pin.
fn Town.plot_for(self, sentence: Sentence) -> Plot {
  claim suits(result, sentence)
  claim @is_taken(result) == @is_full_for(sentence)
  claim every at in 0..@happenings.size {
    if @happenings[at].plot == result { @is_oldest_for(at, sentence) }
  }

  for plot in 0..plot_count {
    if suits(plot, sentence) and not @is_taken(plot) { return plot }
  }

  oldest = @happenings.find_where(it => suits(it.plot, sentence) and not it.is_pinned)
  @happenings[oldest else panic("a full town is never all pinned")].plot
}

spec fn Town.is_full_for(self, sentence: Sentence) -> Bool {
  every plot in 0..plot_count { not suits(plot, sentence) or @is_taken(plot) }
}

// Whether this is the oldest unpinned happening on the ground, or in the sky if the sentence flies.
spec fn Town.is_oldest_for(self, at: Int, sentence: Sentence) -> Bool {
  0 <= at < @happenings.size
    and suits(@happenings[at].plot, sentence)
    and not @happenings[at].is_pinned
    and every earlier in 0..at {
      not suits(@happenings[earlier].plot, sentence) or @happenings[earlier].is_pinned
    }
}

// Whether this is what an earlier town becomes when a story comes true. The story joins with no
// pin, and nothing else does. The rest stay in order, but for the oldest unpinned one of its kind
// if there was no room.
pub spec fn Town.has_welcomed(self, story: Story, before: Town) -> Bool {
  newest = @happenings.last() else return false
  (was, stayers) = (before.happenings[..], @happenings[..@happenings.size - 1])
  said = story.latest().said
  newest.story == story
    and not newest.is_pinned
    and suits(newest.plot, said)
    and if before.is_full_for(said) {
      any at in 0..was.size {
        before.is_oldest_for(at, said) and stayers == was[..at] + was[at + 1..]
      }
    } else {
      stayers == was
    }
}

pub fn Town.welcome(edit self, story: Story) {
  require story.chair() == last_chair
  claim never panics
  claim @has_welcomed(story, old self)

  // It has the next serial number, so a pin that's meant for an earlier twin can't find it.
  claim @last_serial == old @last_serial +% 1 and @happenings.last()?.serial == @last_serial

  // `has_welcomed` says what leaves, but not that the newcomer takes its very plot.
  claim every happening in old @happenings {
    @happenings.has(happening) or @happenings.last()?.plot == happening.plot
  }

  plot = @plot_for(story.latest().said)
  if @happenings.find_where(happening => happening.plot == plot) is some(leaver) {
    @happenings.remove(leaver)
  }

  // A serial number is only a name, so it may go round. No saved one can stop the show.
  @last_serial = @last_serial +% 1
  @happenings.push(Happening { plot, story, serial: @last_serial })
}

pub fn Town.sweep(edit self) {
  claim @happenings == (old @happenings).filter(happening => happening.is_pinned)
  claim @last_serial == old @last_serial and not @has_something_to_sweep()

  @happenings.retain(happening => happening.is_pinned)
}

pub fn Town.has_something_to_sweep(self) -> Bool { @happenings.any(it => not it.is_pinned) }

pub type PinRefusal = has_left | last_plot

// Pins or unpins that very happening, or else says why not.
pub fn Town.set_pinned(edit self, happening: Happening, is_pinned: Bool) -> PinRefusal? {
  // Nothing changes but that happening's pin: not its age, and not a twin or a later tenant.
  claim @happenings.size == old @happenings.size and @last_serial == old @last_serial
  claim every at, was in old @happenings {
    is_meant = Happening { ..was, is_pinned: happening.is_pinned } == happening
    @happenings[at]
      == if is_meant and result is none { Happening { ..was, is_pinned } } else { was }
  }

  // It's refused only if it has left, or if every other plot of its kind is pinned.
  claim (result == :has_left) == ((old self).find(happening) is none)
  claim if result != :has_left {
    (result == :last_plot)
      == (is_pinned and every other in 0..plot_count {
        other == happening.plot
          or (other < ground_plots) != (happening.plot < ground_plots)
          or is_pinned_down(other, old @happenings)
      })
  }

  claim never panics

  at = @happenings.find_where(it => it.is_same_as(happening)) else return :has_left
  if is_pinned and not @has_room_beside(happening.plot) { return :last_plot }
  @happenings[at].is_pinned = is_pinned
  none
}

// Whether an arrival could have some other plot on the ground, or in the sky if this one is there.
fn Town.has_room_beside(self, plot: Plot) -> Bool {
  for other in 0..plot_count {
    is_alike = (other < ground_plots) == (plot < ground_plots)
    if other != plot and is_alike and not is_pinned_down(other, @happenings) { return true }
  }

  false
}
