// The whole game: a salon, the story that's going along it, and the town that suffers for it.
import random
import ./hearing { Dice }
import ./salon { Salon, last_chair }
import ./sentence { Sentence }
import ./story { Story }
import ./town { Town }
import ./words { Deed, Noun }

// Exaggerations never shrink, so a story that went round for ever would always end the same way.
const trips_until_stale = 3

const first_truth = Sentence { who: :mayor, deed: :bought, what: :coat }

const townsfolk: List<Noun> = [:mayor, :cook, :nun, :vet, :cat, :mouse, :pig, :goat]
const dull_deeds: List<Deed> = [:bought, :bought, :found, :washed]

const dull_things: List<Noun> = [
  :pear, :chair, :coat, :boot, :hat, :kite, :net, :book, :spoon, :wig, :watch,
]

const pets: List<Noun> = [:cat, :goat, :goose, :mouse, :pig, :hare, :snail]

pub fn dull_truth(edit luck: random.Rng) -> Sentence {
  claim result.is_dull()

  who = pick(edit luck, townsfolk)
  if luck.chance(0.25) {
    return Sentence { who, deed: :fed, what: pick(edit luck, pets) }
  }

  Sentence { who, deed: pick(edit luck, dull_deeds), what: pick(edit luck, dull_things) }
}

fn pick<T: Copy>(edit luck: random.Rng, choices: [T]) -> T {
  luck.choice(choices) else panic("there's nothing to pick from")
}

pub type Gossip { pub salon: Salon, pub readonly story: Story, pub town: Town }

pub fn Gossip.new(take salon: Salon, take town: Town) -> Gossip {
  story = Story(first_truth, salon.seating[0])
  Gossip { salon, story, town }
}

pub fn Gossip.has_come_true(self) -> Bool { @story.chair() == last_chair }

// The first chair drops whatever was going round, and mentions this instead.
pub fn Gossip.change_subject(edit self, truth: Sentence) {
  require truth.is_dull()

  @story = Story(truth, @salon.seating[0])
}

// Moves the story on by one chair.
pub fn Gossip.advance(edit self, edit luck: random.Rng) {
  // Whatever the last customer hears comes true, and nothing else does.
  claim if @has_come_true() {
    @town.happenings.size >= 1 and @town.happenings[@town.happenings.size - 1].story == @story
  } else {
    identical(@town, old @town)
  }

  // No chair is skipped, and the teller is whoever sits in it.
  claim @story.chair() == if old @has_come_true() { 0 } else { old @story.chair() + 1 }
  claim @story.latest().teller == @salon.seating[@story.chair()]

  if @has_come_true() and @story.trip() >= trips_until_stale {
    @change_subject(dull_truth(edit luck))
    return
  }

  @story.pass_on(@salon, Dice.roll(edit luck))
  if @has_come_true() { @town.welcome(@story) }
}

// The first chair drops whatever was going round, and talks about something in the street.
pub fn Gossip.point_out(edit self, take story: Story) {
  require story.chair() == last_chair
  claim @story.chair() == 0 and @story.latest().said == story.latest().said

  @story = story
  @story.pass_on(@salon, Dice { slip: 99 })
}
