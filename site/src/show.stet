// The running show: the gossip, and the clock that moves it along.
import random
import ./rules/gossip { Gossip }
import ./rules/salon { Blast, Chair, Salon }
import ./rules/customers { Customer }
import ./rules/town { Happening, Town }
import ./rules/sentence { Sentence }
import ./timing

// With this luck, a salon that's left alone turns the mayor's coat into a bear with nine boats.
const opening_luck = 5_322_787

const hurried_speed = 4.0

pub var gossip = Gossip(Salon(), Town())
pub var is_paused = false
pub var is_hurried = false

// How long the latest telling has been on show.
pub var seconds = 0.0

var luck = random.new(opening_luck)

live telling_seconds = timing.telling_seconds(@gossip.story.latest_link())

pub fn toggle_pause() { @is_paused = not @is_paused }
pub fn toggle_hurry() { @is_hurried = not @is_hurried }

pub fn set_blast(chair: Chair, blast: Blast) { @gossip.salon.set_blast(chair, blast) }
pub fn set_lifted(chair: Chair, is_lifted: Bool) { @gossip.salon.set_lifted(chair, is_lifted) }
pub fn tidy_salon() { @gossip.salon = Salon() }

// Whoever is in that chair takes the one that's left.
pub fn move(customer: Customer, chair: Chair) {
  @gossip.salon.swap(@gossip.salon.chair_of(customer), chair)
}

pub fn point_out(happening: Happening) {
  @gossip.point_out(happening.story)
  start_afresh()
}

pub fn mention(truth: Sentence) {
  @gossip.change_subject(truth)
  start_afresh()
}

fn start_afresh() {
  change_luck()
  @seconds = 0
  @is_paused = false
}

pub fn tick(elapsed: F64) {
  if @is_paused { return }
  @seconds += if @is_hurried { elapsed * hurried_speed } else { elapsed }
  while @seconds >= beat_seconds() {
    @seconds -= beat_seconds()
    advance()
  }
}

fn advance() {
  @gossip.advance(edit @luck)
  if @gossip.has_come_true() { change_luck() }
}

// Only the opening story goes the same way for everyone.
fn change_luck() { @luck = random.new(Random.below(1_000_000_000)) }

// Sends whatever is sailing past straight to its plot.
pub fn end_parade() {
  if not @gossip.has_come_true() { return }
  advance()
  @seconds = 0
}

fn beat_seconds() -> F64 {
  @telling_seconds + (if @gossip.has_come_true() { timing.parade_seconds } else { 0.0 })
}

// How far through its parade the newest happening is. It's below 0 while the last chair is still
// speaking, and none if nothing has just come true.
pub fn parade() -> F64? {
  if @gossip.has_come_true() { (@seconds - @telling_seconds) / timing.parade_seconds } else { none }
}
