import ./moves { Move, salon_after }
import ./salon { Blast, Chair, chair_count }

fn Gossip.advance_by(edit self, chairs: Int, edit luck: random.Rng) {
  for _ in 0..chairs { @advance(edit luck) }
}

test "with every hood lifted, the dull truth comes true" (seed: Int) {
  var luck = random.new(seed), gossip = Gossip(Salon(), Town())
  for chair in 0..chair_count { gossip.salon.set_lifted(chair, true) }
  gossip.advance_by(38, edit luck)
  expect gossip.town.happenings.is_empty()
  gossip.advance(edit luck)
  expect gossip.town.happenings.map(it => it.sentence().text()) == ["The mayor has bought a coat."]
}

test "what comes true is talked about, until it has been round three times" (seed: Int) {
  var luck = random.new(seed), gossip = Gossip(Salon(), Town())
  gossip.advance_by(40, edit luck)
  expect gossip.story.trip() == 2
  expect gossip.story.latest().said == gossip.town.happenings[0].sentence()
  gossip.advance_by(80, edit luck)
  expect gossip.town.happenings.size == 3 and gossip.story.tellings.size == 1
}

test "old news can be pointed out, and keeps its history" (seed: Int) {
  var luck = random.new(seed), gossip = Gossip(Salon(), Town())
  gossip.advance_by(125, edit luck)
  gossip.point_out(gossip.town.happenings[2].story)
  expect gossip.story.trip() == 4 and gossip.story.truth() == first_truth
}

type Meddling = swap(Chair, Chair) | lift(Chair, Bool) | turn(Chair, Blast) | wait(Chair)

test "meddling never rewrites what has already come true" (seed: Int, meddlings: List<Meddling>) {
  var luck = random.new(seed), gossip = Gossip(Salon(), Town())
  gossip.advance_by(39, edit luck)
  first = copy gossip.town.happenings[0]
  for meddling in meddlings {
    match meddling {
      :swap(a, b) => gossip.salon.swap(a, b)
      :lift(chair, is_lifted) => gossip.salon.set_lifted(chair, is_lifted)
      :turn(chair, blast) => gossip.salon.set_blast(chair, blast)
      :wait(chairs) => gossip.advance_by(chairs, edit luck)
    }

    expect gossip.town.happenings[0] == first

    // The sky has seven plots, so one more arrival might push the first out of town.
    if gossip.town.happenings.size == 7 { return }
  }
}

test "whoever has been moved to the first chair starts the talking" (seed: Int) {
  var luck = random.new(seed), gossip = Gossip(Salon(), Town())
  gossip.advance_by(39, edit luck)
  gossip.salon.swap(0, 1)
  gossip.point_out(gossip.town.happenings[0].story)
  expect gossip.story.tellings[0].teller == :pring and gossip.story.latest().teller == :dot
  gossip.change_subject(first_truth)
  expect gossip.story.tellings.map(telling => telling.teller) == [:dot]
}

test "Vera's wish, left alone, makes the same trip as a newcomer's first story" (seed: Int) {
  var luck = random.new(wishes.opening_luck), newcomer = Gossip(Salon(), Town())
  newcomer.advance_by(39, edit luck)
  luck = random.new(seed)
  var wisher = Gossip(salon_after([:swap(:pring, :dot), :lift(2)]), Town())
  wisher.take_up(:goats)
  wisher.set_telling(true)
  wisher.advance_by(39, edit luck)
  expect wisher.story == newcomer.story and wisher.town == newcomer.town
}

test "a wish's trip comes true once, and then the lent salon waits" (wish: Wish, own: List<Move>) {
  var luck = random.new(0), gossip = Gossip(salon_after(own), Town())
  gossip.take_up(wish)
  expect gossip.is_waiting() and gossip.salon_on_show() == Salon()
  expect gossip.rearrange_lent_salon(salon_after(wish.solution())) is none
  expect gossip.rearrange_lent_salon(salon_after(wish.solution() + [Move.lift(0)]))
    == :over_allowance
  gossip.set_telling(true)
  gossip.advance_by(38, edit luck)
  expect gossip.rearrange_lent_salon(Salon()) == :trip_under_way
  gossip.advance_by(2, edit luck)
  expect gossip.town.happenings.map(it => it.sentence()) == [wish.sentence()]
  expect gossip.is_waiting() and gossip.attempt is some(attempt) and attempt.is_granted()
  gossip.point_out(gossip.town.happenings[0].story)
  expect gossip.attempt is none and gossip.salon_on_show() == salon_after(own)
}
