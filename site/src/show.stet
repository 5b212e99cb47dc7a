// The running show: the gossip, and the clock that moves it along.
import random
import storage
import widgets/toasts
import ./rules/customers { Customer }
import ./rules/gossip { Gossip, dull_truth }
import ./rules/rosettes { Rosettes }
import ./rules/salon { Blast, Chair, Salon, chair_count }
import ./rules/sentence { Sentence }
import ./rules/town { Happening, Town }
import ./rules/wishes { Wish, opening_luck }
import ./timing
import ./wording

const hurried_speed = 4.0

// Each tab has its own story going round, but they all share the salon, town and rosettes.
live saved_salon = storage.slot("salon", Salon())
live saved_town = storage.slot("town", Town())
live saved_rosettes = storage.slot("rosettes", Rosettes())

pub var gossip = opening_gossip()
pub var is_paused = false
pub var is_hurried = false

// How long the latest telling has been on show.
pub var seconds = 0.0

// How long the house has been cheering a granted wish, while it still is.
pub var ovation: F64? = none

// Only a newcomer's first story is rigged.
var luck = if @saved_town.value.happenings.is_empty() {
  random.new(opening_luck)
} else {
  fresh_luck()
}

pub live salon: Salon = @gossip.salon_on_show()
pub live attempt = @gossip.attempt
pub live rosettes = @saved_rosettes.value

// How many stories have come true in this tab.
var arrivals = 0
pub live has_seen_parade = @arrivals > (if @gossip.has_come_true() { 1 } else { 0 })

pub fn is_newcomer() -> Bool {
  @saved_town.value.happenings.is_empty() and @rosettes.count() == 0
}

live telling_seconds = timing.telling_seconds(@gossip.story.latest_link())

// What a visitor sees is what's kept.
tested claim @gossip.town == @saved_town.value and @gossip.salon == @saved_salon.value

fn opening_gossip() -> Gossip { Gossip(@saved_salon.value, @saved_town.value) }

task follow_saved_salon {
  restart on @saved_salon.value

  @gossip.salon = @saved_salon.value
}

task follow_saved_town {
  restart on @saved_town.value

  show_saved_town()
}

fn show_saved_town() { show_town(copy @saved_town.value) }

fn show_town(take town: Town) {
  claim @gossip.town == town

  // If only the pins have changed, the show goes on from just where it was.
  claim if town.has_same_happenings(old @gossip.town) {
    @gossip.story == old @gossip.story
      and @gossip.attempt == old @gossip.attempt
      and @gossip.salon == old @gossip.salon
      and identical(@seconds, old @seconds)
      and @is_paused == old @is_paused
      and identical(@ovation, old @ovation)
  }

  if not town.has_same_happenings(@gossip.town) { end_parade() }
  @gossip.replace_town(town)
}

pub fn toggle_pause() {
  @is_paused = not @is_paused

  // The bubble finishes its hop, so that the show never stands between two tellings.
  if @is_paused { @seconds = max(@seconds, timing.hop_seconds) }
}

pub fn toggle_hurry() { @is_hurried = not @is_hurried }

fn meddle(change: pure fn(edit Salon)) {
  if @gossip.attempt is none {
    change_own_salon(change)
    return
  }

  var lent = copy @gossip.salon_on_show()
  change(edit lent)
  if @gossip.rearrange_lent_salon(lent) is some(reason) {
    toasts.show(wording.meddling_refusal(reason), kind: :warning)
  }
}

// A change is made to the saved salon, since this tab may not have heard of another's yet.
fn change_own_salon(change: pure fn(edit Salon)) {
  // Trying a wish never changes the visitor's own salon.
  proved require @gossip.attempt is none

  @saved_salon.change(change)
  @gossip.salon = @saved_salon.value
}

pub fn set_blast(chair: Chair, blast: Blast) { meddle(salon => salon.set_blast(chair, blast)) }

pub fn set_lifted(chair: Chair, is_lifted: Bool) {
  meddle(salon => salon.set_lifted(chair, is_lifted))
}

pub fn set_every_blast(blast: Blast) {
  meddle(salon => {
    for chair in 0..chair_count { salon.set_blast(chair, blast) }
  })
}

pub fn set_all_lifted(is_lifted: Bool) {
  meddle(salon => {
    for chair in 0..chair_count { salon.set_lifted(chair, is_lifted) }
  })
}

pub fn put_salon_back() {
  meddle(salon => { salon = Salon() })
}

// Whoever is in that chair takes the one that's left.
pub fn move(customer: Customer, chair: Chair) {
  meddle(salon => salon.swap(salon.chair_of(customer), chair))
}

pub fn swap(one: Customer, other: Customer) {
  meddle(salon => salon.swap(salon.chair_of(one), salon.chair_of(other)))
}

pub fn sweep_street() {
  @saved_town.change(town => town.sweep())
  show_saved_town()
}

// A pin goes in the saved town, since another tab may have only just pushed its happening out.
pub fn set_pinned(happening: Happening, is_pinned: Bool) {
  refusal = @saved_town.change(town => town.set_pinned(happening, is_pinned))
  show_saved_town()
  if refusal is some(reason) { toasts.show(wording.pin_refusal(reason), kind: :warning) }
}

pub fn point_out(happening: Happening) {
  @gossip.point_out(happening.story)
  start_afresh()
}

pub fn mention(truth: Sentence) {
  @gossip.change_subject(truth)
  start_afresh()
}

pub fn take_up(wish: Wish) {
  @gossip.take_up(wish)
  start_afresh()
}

pub fn set_telling(is_telling: Bool) {
  @gossip.set_telling(is_telling)
  start_afresh()
}

pub fn leave_wish() { mention(dull_truth(edit @luck)) }

fn start_afresh() {
  @luck = fresh_luck()
  @seconds = 0
  @is_paused = false
  end_ovation()
}

pub fn end_ovation() { @ovation = none }

pub fn tick(elapsed: F64) {
  if @is_paused { return }
  if @ovation is some(so_far) {
    @ovation = if so_far + elapsed < timing.ovation_seconds { so_far + elapsed } else { none }
  }

  @seconds += if @is_hurried { elapsed * hurried_speed } else { elapsed }
  while not @gossip.is_waiting() and @seconds >= beat_seconds() {
    @seconds -= beat_seconds()
    advance()
  }
}

fn advance() {
  proved require not @gossip.is_waiting()

  if @gossip.is_about_to_come_true() {
    come_true()
    judge_wish()
    @arrivals += 1
  } else {
    @gossip.advance(edit @luck)
  }
}

fn judge_wish() {
  // Only a wish's own trip can grant it, as that comes true.
  proved require @gossip.has_come_true()

  finished = copy @gossip.attempt else return
  if not finished.is_granted() { return }
  @saved_rosettes.change(saved => saved.award(finished))
  @ovation = 0
}

fn come_true() {
  proved require @gossip.is_about_to_come_true()
  claim @gossip.has_come_true() and @gossip.salon == old @gossip.salon
  claim @gossip.story.tellings == old @gossip.story.tellings + [@gossip.story.latest()]

  // The town that goes on show is the one that was proved, and not a second copy.
  claim any Gossip.come_true_in(_, _, _) returned next { next == @gossip }

  (so_far, last_luck) = (copy @gossip, copy @luck)
  @gossip = @saved_town.change(town => so_far.come_true_in(edit town, last_luck))
  @luck = fresh_luck()
}

fn fresh_luck() -> random.Rng { random.new(Random.below(1_000_000_000)) }

// Sends whatever is sailing past straight to its plot.
pub fn end_parade() {
  claim not @gossip.has_come_true()

  if not @gossip.has_come_true() { return }
  @gossip.advance(edit @luck)
  @seconds = 0
}

fn beat_seconds() -> F64 {
  @telling_seconds + (if @gossip.has_come_true() { timing.parade_seconds } else { 0.0 })
}

// How far through its parade the newest happening is. It's below 0 while the last chair is still
// speaking, and none if nothing has just come true.
pub fn parade() -> F64? {
  if @gossip.has_come_true() { (@seconds - @telling_seconds) / timing.parade_seconds } else { none }
}
