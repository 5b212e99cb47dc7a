// The whole game: a salon, the story that's going along it, and the town that suffers for it.
import random
import ./attempt { Attempt, MeddlingRefusal }
import ./hearing { Dice }
import ./salon { Salon, last_chair }
import ./sentence { Sentence }
import ./story { Story, Telling }
import ./town { Town }
import ./wishes { Wish }
import ./words { Deed, Noun }

// Exaggerations never shrink, so a story that went round for ever would always end the same way.
const trips_until_stale = 3

const first_truth = Sentence { who: :mayor, deed: :bought, what: :coat }

const townsfolk: List<Noun> = [:mayor, :cook, :nun, :vet, :cat, :mouse, :pig, :goat]
const dull_deeds: List<Deed> = [:bought, :bought, :found, :washed]

const dull_things: List<Noun> = [
  :pear, :chair, :coat, :boot, :hat, :kite, :net, :book, :spoon, :wig, :watch,
]

const pets: List<Noun> = [:cat, :goat, :goose, :mouse, :pig, :hare, :snail]

pub fn dull_truth(edit luck: random.Rng) -> Sentence {
  claim result.is_dull()

  who = pick(edit luck, townsfolk)
  if luck.chance(0.25) {
    return Sentence { who, deed: :fed, what: pick(edit luck, pets) }
  }

  Sentence { who, deed: pick(edit luck, dull_deeds), what: pick(edit luck, dull_things) }
}

fn pick<T: Copy>(edit luck: random.Rng, choices: [T]) -> T {
  luck.choice(choices) else panic("there's nothing to pick from")
}

// `salon` is always the visitor's own. During an attempt at a wish, the story goes along another.
pub type Gossip {
  pub salon: Salon,
  pub readonly story: Story,
  pub readonly town: Town,
  pub readonly attempt: Attempt? = none,
}
  // While the last chair has a story, that's the newest thing in town, wherever the town came from.
  claim if @story.chair() == last_chair { @town.happenings.last()?.story == @story }
  // A wish's story is its own truth, and never goes round a second time.
  claim if @attempt is some(attempt) {
    @story.truth() == attempt.wish.truth() and @story.trip() == 1
  }
  // A wish is judged by what came true.
  claim if @attempt is some(attempt) and @story.chair() == last_chair {
    attempt.trip == :told(@story)
  }

pub fn Gossip.new(take salon: Salon, take town: Town) -> Gossip {
  claim result.is_fresh() and result.salon == salon and result.town == town
  claim result.attempt is none

  story = Story(first_truth, salon.seating[0])
  Gossip { salon, story, town }
}

pub fn Gossip.has_come_true(self) -> Bool { @story.has_come_true() }
pub fn Gossip.is_about_to_come_true(self) -> Bool { @story.chair() == last_chair - 1 }

pub fn Gossip.salon_on_show(self) -> read Salon {
  if @attempt is some(attempt) { attempt.salon } else { @salon }
}

// A lent salon waits to be told, both before a trip and once what came true has gone by.
pub fn Gossip.is_waiting(self) -> Bool {
  @attempt is some(attempt) and attempt.trip is not :under_way and not @has_come_true()
}

// Whether the story has only been told by whoever is in the first chair.
spec fn Gossip.is_fresh(self) -> Bool {
  @story.tellings.size == 1 and @story.latest().teller == @salon_on_show().seating[0]
}

// The first chair drops whatever was going round, and mentions this instead.
pub fn Gossip.change_subject(edit self, truth: Sentence) {
  require truth.is_dull()
  claim @is_fresh() and @story.latest().said == truth
  claim @salon == old @salon and @town == old @town and @attempt is none

  @attempt = none
  @story = Story(truth, @salon.seating[0])
}

// Drops whatever was going round, for this attempt's truth in this attempt's salon.
fn Gossip.begin(edit self, take attempt: Attempt) {
  claim @attempt == attempt and @is_fresh() and @salon == old @salon and @town == old @town

  @story = Story(attempt.wish.truth(), attempt.salon.seating[0])
  @attempt = attempt
}

pub fn Gossip.take_up(edit self, wish: Wish) {
  claim @attempt == Attempt(wish) and @is_waiting() and @salon == old @salon and @town == old @town

  @begin(Attempt(wish))
}

// Starts a wish's trip, or abandons it.
pub fn Gossip.set_telling(edit self, is_telling: Bool) {
  claim @has_same_salons(old self) and @town == old @town
  claim if @attempt is not none { @is_fresh() and @is_waiting() != is_telling }

  var attempt = @attempt else return
  attempt.trip = if is_telling { :under_way } else { :untold }
  @begin(attempt)
}

pub fn Gossip.rearrange_lent_salon(edit self, salon: Salon) -> MeddlingRefusal? {
  require @attempt is not none
  claim @salon == old @salon and @town == old @town and @story == old @story
  claim if old @attempt is some(attempt) and attempt.trip is :under_way { result is not none }
  claim if result is none { @salon_on_show() == salon } else { self == old self }

  var attempt = @attempt else panic("no salon has been lent")
  refusal = attempt.rearrange(salon)
  @attempt = attempt
  refusal
}

// Whether the visitor's salon is as it was, and so are any wish and the salon that's lent for it.
pub spec fn Gossip.has_same_salons(self, before: Gossip) -> Bool {
  @salon == before.salon
    and @salon_on_show() == before.salon_on_show()
    and @attempt?.wish == before.attempt?.wish
}

// Moves the story on by one chair.
pub fn Gossip.advance(edit self, edit luck: random.Rng) {
  require not @is_waiting()

  // Whatever the last customer hears comes true, and nothing else does.
  claim if @has_come_true() {
    @town.has_welcomed(@story, old @town)
  } else {
    identical(@town, old @town)
  }

  claim @town.keeps_pins_of(old @town)

  // No chair is skipped, and the teller is whoever sits in it.
  claim @story.chair() == if old @has_come_true() { 0 } else { old @story.chair() + 1 }
  claim @story.latest().teller == @salon_on_show().seating[@story.chair()]
  claim @has_same_salons(old self)

  // Its history is kept, until it has come true on its last trip. A wish's has just one.
  claim if old @has_come_true()
      and (old @story.trip() >= trips_until_stale or @attempt is not none) {
    @is_fresh()
  } else {
    @story.tellings == old @story.tellings + [@story.latest()]
  }

  claim if @story.chair() > 0 and @salon_on_show().dryers[@story.chair()].is_lifted {
    @story.latest().said == old @story.latest().said
  }

  // In a wish, a customer hears by her own dice, wherever she sits and whatever `luck` holds.
  claim if @attempt is some(attempt) and not old @has_come_true() {
    dice = attempt.wish.dice(@story.latest().teller)
    @story == passed_on(old @story, attempt.salon, dice)
  }

  // A panic here would stop the show for good.
  claim never panics

  // After the last chair, a wish waits to be told again, and old news gives way to a fresh truth.
  // Any other story goes on, to the first chair if it has just come true.
  if @has_come_true() and @attempt is some(attempt) {
    @begin(attempt)
  } else if @has_come_true() and @story.trip() >= trips_until_stale {
    @change_subject(dull_truth(edit luck))
  } else {
    @tell_next_chair(@next_dice(edit luck))
  }
}

// A wish's luck is fixed, and goes with the customer.
fn Gossip.next_dice(self, edit luck: random.Rng) -> Dice {
  attempt = @attempt else return Dice.roll(edit luck)
  attempt.wish.dice(attempt.salon.seating[@story.chair() + 1])
}

fn Gossip.tell_next_chair(edit self, dice: Dice) {
  // A wish's story never goes round a second time.
  proved require @attempt is none or not @has_come_true()

  @story.pass_on(@salon_on_show(), dice)
  if @story.has_come_true() {
    @town.welcome(@story)
    if edit @attempt is some(attempt) { attempt.trip = :told(@story) }
  }
}

// This is only for the claim on `advance`, which needs the story that `pass_on` leaves as a value.
spec fn passed_on(story: Story, salon: Salon, dice: Dice) -> Story {
  var passed = story
  passed.pass_on(salon, dice)
  passed
}

// The gossip once the last chair has heard it. It comes true in the saved town, which another tab
// may have changed.
pub fn Gossip.come_true_in(self, edit saved: Town, luck: random.Rng) -> Gossip {
  require @is_about_to_come_true() and not @is_waiting()

  // The town that's seen is the one that's saved, and the story has joined it once.
  claim result.town == saved and saved.has_welcomed(result.story, old saved)
  claim saved.keeps_pins_of(old saved)
  claim result.has_come_true() and result.has_same_salons(self)
  claim result.story.tellings == @story.tellings + [result.story.latest()]
  claim result.story.latest().teller == @salon_on_show().seating[last_chair]
  claim if @salon_on_show().dryers[last_chair].is_lifted {
    result.story.latest().said == @story.latest().said
  }

  claim never panics

  var next = Gossip { ..self, town: saved }, own_luck = luck
  next.advance(edit own_luck)
  saved = copy next.town
  next
}

// For a street that has been swept, pinned, or changed by another tab.
pub fn Gossip.replace_town(edit self, take town: Town) {
  proved require not @has_come_true() or town.has_same_happenings(@town)
  claim @town == town and @salon == old @salon and @story == old @story and @attempt == old @attempt

  @town = town
}

// The first chair drops whatever was going round, and talks about something in the street.
pub fn Gossip.point_out(edit self, take story: Story) {
  require story.chair() == last_chair
  claim @story.chair() == 0
  claim @story.tellings
    == story.tellings + [Telling { teller: @salon.seating[0], said: story.latest().said }]

  claim @salon == old @salon and @town == old @town and @attempt is none

  @attempt = none
  @story = story

  // The first chair never slips, so any dice will do.
  @story.pass_on(@salon, Dice { slip: 0 })
}
