// A piece of gossip with its whole history, and the trace that leads back through it.
import json { Json }
import ./customers { Customer }
import ./hearing { Dice, Listener }
import ./salon { Chair, Salon, chair_count, last_chair }
import ./sentence { Sentence, Slot, differ_at, is_single_step }

pub data Telling { teller: Customer, said: Sentence }

// A story has one telling for each chair that it has reached. After the last chair it goes on from
// the first, whose customer has seen it come true.
pub type Story { pub readonly tellings: List<Telling> }
  claim @tellings.size >= 1 and @tellings[0].said.is_dull()
  claim every at in 1..@tellings.size { follows(@tellings[at - 1].said, @tellings[at].said) }
  // Whatever is added to a story, even to one from an older save, is a repeat or a single step.
  claim every method {
    every at in old @tellings.size..@tellings.size {
      (before, after) = (@tellings[at - 1].said, @tellings[at].said)
      after == before or is_single_step(before, after)
    }
  }

pub Story is Json

fn follows(before: Sentence, after: Sentence) -> Bool {
  after == before or is_single_step(before, after) or is_alike_in_singular(before, after)
}

// Older releases compared even a plural by its singular, and so took houses for mice and geese for
// moose. Their towns still have to be read.
fn is_alike_in_singular(before: Sentence, after: Sentence) -> Bool {
  after == Sentence { ..before, what: after.what }
    and before.what.sounds_like(after.what, are_plural: false)
}

pub fn Story.new(truth: Sentence, teller: Customer) -> Story {
  require truth.is_dull()

  Story { tellings: [Telling { teller, said: truth }] }
}

pub fn Story.truth(self) -> Sentence { @tellings[0].said }
pub fn Story.latest(self) -> Telling { @tellings[@tellings.size - 1] }

// The chair that it has got to.
pub fn Story.chair(self) -> Chair { (@tellings.size - 1) % chair_count }

// Whatever the last chair hears comes true.
pub fn Story.has_come_true(self) -> Bool { @chair() == last_chair }

// Which trip along the row it's on, counting from 1.
pub fn Story.trip(self) -> Int { (@tellings.size - 1) / chair_count + 1 }

// Tells it to whoever is in the next chair now.
pub fn Story.pass_on(edit self, salon: Salon, dice: Dice) {
  claim @tellings == old @tellings + [@latest()]
  claim @latest().teller == salon.seating[@chair()]
  claim if salon.dryers[@chair()].is_lifted or @chair() == 0 {
    @latest().said == old @latest().said
  }

  // A change is of the teller's own kind, and takes luck that's bad enough for her own dryer.
  claim if @latest().said != old @latest().said {
    habit = @latest().teller.habit
    habit.slots().any(slot => differ_at(old @latest().said, @latest().said, slot))
      and dice.slip < habit.proneness * salon.dryers[@chair()].blast.loudness
  }

  chair = @tellings.size % chair_count
  versions = @tellings.map(telling => telling.said)
  said = Listener.seated(salon, chair).hear(@latest().said, versions, dice)
  @tellings.push(Telling { teller: salon.seating[chair], said })
}

// One telling, beside what its teller was told. `at` is its position in the story.
pub data Link { key at: Size, teller: Customer, told: Sentence, said: Sentence }

pub fn Story.link(self, at: Size) -> Link {
  require at < @tellings.size

  Link {
    at,
    teller: @tellings[at].teller,
    told: @tellings[max(at - 1, 0)].said,
    said: @tellings[at].said,
  }
}

pub fn Story.latest_link(self) -> Link { @link(@tellings.size - 1) }

pub fn Link.chair(self) -> Chair { @at % chair_count }
pub fn Link.trip(self) -> Int { @at / chair_count + 1 }

// The slot that this teller changed, or none if she got it right.
pub fn Link.changed_slot(self) -> Slot? {
  claim (result is none) == (@told == @said)
  claim if result is some(slot) { differ_at(@told, @said, slot) }

  Slot.all.first_where(slot => differ_at(@told, @said, slot))
}

// Whether this teller just passed on what the chair before had said.
spec fn Story.is_repeat(self, at: Int) -> Bool {
  0 < at < @tellings.size and at % chair_count != 0 and @tellings[at].said == @tellings[at - 1].said
}

// The tellings that matter, newest first: each change, and the start of each trip.
pub fn Story.trace(self) -> List<Link> {
  // It runs from the latest version to the dull truth, with no gap.
  claim result.size >= 1 and result[0].said == @latest().said
  claim result[result.size - 1].at == 0 and result[result.size - 1].said.is_dull()
  claim every i in 1..result.size { result[i - 1].told == result[i].said }

  // It's in order, and has every change, even one that was undone later. It has no mere repeats.
  claim every i in 0..result.size {
    every newer in 0..i { result[newer].at > result[i].at }
  }

  claim every at in 0..@tellings.size { @is_repeat(at) or result.any(link => link.at == at) }
  claim every link in result { not @is_repeat(link.at) }

  // Nobody is blamed for more than a single step, or for something that she didn't say.
  claim every link in result { follows(link.told, link.said) }
  claim every link in result {
    link.at < @tellings.size
      and @tellings[link.at] == Telling { teller: link.teller, said: link.said }
      and link.told == if link.at == 0 { link.said } else { @tellings[link.at - 1].said }
  }

  var links = List<Link>()
  for at in reverse 0..@tellings.size {
    invariant if links.is_empty() {
      at > 0 and @tellings[at - 1].said == @latest().said
    } else {
      links[0].said == @latest().said
        and links[links.size - 1].told == @tellings[max(at - 1, 0)].said
    }

    link = @link(at)
    if link.told != link.said or link.chair() == 0 { links.push(link) }
  }

  links
}

// Those who went on to repeat this link's version faithfully, in the order that they did so.
pub fn Story.repeaters(self, link: Link) -> List<Customer> {
  spec first = link.at + 1
  claim every at in first..first + result.size {
    @is_repeat(at) and result[at - first] == @tellings[at].teller
  }

  claim not @is_repeat(first + result.size)

  var repeaters = List<Customer>()
  for at in link.at + 1..@tellings.size {
    if at % chair_count == 0 or @tellings[at].said != @tellings[at - 1].said { break }
    repeaters.push(@tellings[at].teller)
  }

  repeaters
}

// Everyone who is named by these links and their repeaters, newest first.
spec fn Story.named_by(self, links: [Link]) -> [Customer] {
  links.flat_map(link => @repeaters(link).reversed() + [link.teller])
}

spec fn Story.tellers_back_to(self, at: Int) -> [Customer] {
  require 0 <= at <= @tellings.size

  @tellings[at..].map(telling => telling.teller).reversed()
}

// A trace names the teller of every telling, in order, and nobody else.
pub proof fn trace_goes_through_each_teller(story: Story) {
  claim story.named_by(story.trace()) == story.tellings.map(telling => telling.teller).reversed()

  first_links_skip_nobody(story, story.trace().size)
}

proof fn first_links_skip_nobody(story: Story, count: Int) {
  require 1 <= count <= story.trace().size
  claim story.named_by(story.trace()[..count]) == story.tellers_back_to(story.trace()[count - 1].at)

  links = story.trace()
  link = links[count - 1]
  end = if count == 1 { story.tellings.size } else { links[count - 2].at }
  if count > 1 { first_links_skip_nobody(story, count - 1) }

  // Anything but a repeat would be a link, and the links are in order.
  prove every at in link.at + 1..end { story.is_repeat(at) }
  run_is_named(story, link, end)
}

// A link and its repeaters are the tellers from there up to `end`, where the repeats stop.
proof fn run_is_named(story: Story, link: Link, end: Int) {
  require link.at < end <= story.tellings.size and link.teller == story.tellings[link.at].teller
  require not story.is_repeat(end) and every at in link.at + 1..end { story.is_repeat(at) }
  claim story.tellers_back_to(link.at) == story.tellers_back_to(end) + story.named_by([link])
}
