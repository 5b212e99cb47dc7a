// The whole game: a salon, the story that's going along it, and the town that suffers for it.
import random
import ./hearing { Dice }
import ./salon { Salon, last_chair }
import ./sentence { Sentence }
import ./story { Story, Telling }
import ./town { Town }
import ./words { Deed, Noun }

// Exaggerations never shrink, so a story that went round for ever would always end the same way.
const trips_until_stale = 3

const first_truth = Sentence { who: :mayor, deed: :bought, what: :coat }

const townsfolk: List<Noun> = [:mayor, :cook, :nun, :vet, :cat, :mouse, :pig, :goat]
const dull_deeds: List<Deed> = [:bought, :bought, :found, :washed]

const dull_things: List<Noun> = [
  :pear, :chair, :coat, :boot, :hat, :kite, :net, :book, :spoon, :wig, :watch,
]

const pets: List<Noun> = [:cat, :goat, :goose, :mouse, :pig, :hare, :snail]

pub fn dull_truth(edit luck: random.Rng) -> Sentence {
  claim result.is_dull()

  who = pick(edit luck, townsfolk)
  if luck.chance(0.25) {
    return Sentence { who, deed: :fed, what: pick(edit luck, pets) }
  }

  Sentence { who, deed: pick(edit luck, dull_deeds), what: pick(edit luck, dull_things) }
}

fn pick<T: Copy>(edit luck: random.Rng, choices: [T]) -> T {
  luck.choice(choices) else panic("there's nothing to pick from")
}

pub type Gossip { pub salon: Salon, pub readonly story: Story, pub readonly town: Town }
  // While the last chair has a story, that's the newest thing in town, wherever the town came from.
  claim if @story.chair() == last_chair { @town.happenings.last()?.story == @story }

pub fn Gossip.new(take salon: Salon, take town: Town) -> Gossip {
  claim result.is_fresh() and result.salon == salon and result.town == town

  story = Story(first_truth, salon.seating[0])
  Gossip { salon, story, town }
}

pub fn Gossip.has_come_true(self) -> Bool { @story.chair() == last_chair }
pub fn Gossip.is_about_to_come_true(self) -> Bool { @story.chair() == last_chair - 1 }

// Whether the story has only been told by whoever is in the first chair.
spec fn Gossip.is_fresh(self) -> Bool {
  @story.tellings.size == 1 and @story.latest().teller == @salon.seating[0]
}

// The first chair drops whatever was going round, and mentions this instead.
pub fn Gossip.change_subject(edit self, truth: Sentence) {
  require truth.is_dull()
  claim @is_fresh() and @story.latest().said == truth
  claim @salon == old @salon and @town == old @town

  @story = Story(truth, @salon.seating[0])
}

// Moves the story on by one chair.
pub fn Gossip.advance(edit self, edit luck: random.Rng) {
  // Whatever the last customer hears comes true, and nothing else does.
  claim if @has_come_true() {
    @town.has_welcomed(@story, old @town)
  } else {
    identical(@town, old @town)
  }

  // No chair is skipped, and the teller is whoever sits in it.
  claim @story.chair() == if old @has_come_true() { 0 } else { old @story.chair() + 1 }
  claim @story.latest().teller == @salon.seating[@story.chair()]
  claim @salon == old @salon

  // Its history is kept, until it has come true on its last trip.
  claim if old @has_come_true() and old @story.trip() >= trips_until_stale {
    @is_fresh()
  } else {
    @story.tellings == old @story.tellings + [@story.latest()]
  }

  claim if @story.chair() > 0 and @salon.dryers[@story.chair()].is_lifted {
    @story.latest().said == old @story.latest().said
  }

  // A panic here would stop the show for good.
  claim never panics

  if @has_come_true() and @story.trip() >= trips_until_stale {
    @change_subject(dull_truth(edit luck))
    return
  }

  @story.pass_on(@salon, Dice.roll(edit luck))
  if @story.chair() == last_chair { @town.welcome(@story) }
}

// The gossip once the last chair has heard it. It comes true in the saved town, which another tab
// may have changed.
pub fn Gossip.come_true_in(self, edit saved: Town, luck: random.Rng) -> Gossip {
  require @is_about_to_come_true()

  // The town that's seen is the one that's saved, and the story has joined it once.
  claim result.town == saved and saved.has_welcomed(result.story, old saved)
  claim result.has_come_true() and result.salon == @salon
  claim result.story.tellings == @story.tellings + [result.story.latest()]
  claim result.story.latest().teller == @salon.seating[last_chair]
  claim if @salon.dryers[last_chair].is_lifted {
    result.story.latest().said == @story.latest().said
  }

  claim never panics

  var next = Gossip { salon: @salon, story: @story, town: saved }, own_luck = luck
  next.advance(edit own_luck)
  saved = copy next.town
  next
}

// For a street that has been swept, or changed by another tab.
pub fn Gossip.replace_town(edit self, take town: Town) {
  proved require not @has_come_true()
  claim @town == town and @salon == old @salon and @story == old @story

  @town = town
}

// The first chair drops whatever was going round, and talks about something in the street.
pub fn Gossip.point_out(edit self, take story: Story) {
  require story.chair() == last_chair
  claim @story.chair() == 0
  claim @story.tellings
    == story.tellings + [Telling { teller: @salon.seating[0], said: story.latest().said }]

  claim @salon == old @salon and @town == old @town

  @story = story
  @story.pass_on(@salon, Dice { slip: 99 })
}
