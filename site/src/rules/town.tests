import json
import ./hearing { Dice }
import ./salon { Salon }
import ./words { Noun }

// The story reaches the last chair unchanged, unless Zaza and Rocco get it off the ground.
fn finished(what: Noun, flies: Bool = false) -> Story {
  var story = Story(Sentence { who: :mayor, deed: :bought, what }, :pring)
  for chair in 1..=last_chair {
    story.pass_on(Salon(), Dice { slip: if flies and chair is 8 | 13 { 0 } else { 99 } })
  }

  story
}

test "what flies goes in the sky, and the rest goes on the ground" {
  var town = Town()
  town.welcome(finished(:coat))
  town.welcome(finished(:pig, flies: true))
  town.welcome(finished(:hat))
  expect town.happenings.map(happening => happening.plot) == [0, 15, 1]
}

test "when the ground is full, the oldest thing on it leaves" {
  var town = Town()
  town.welcome(finished(:pig, flies: true))
  for what in Noun.all[..17] { town.welcome(finished(what)) }
  things = town.happenings.map(happening => happening.sentence().what)
  expect things[0] == :pig and things[1..] == Noun.all[2..17]
  expect town.happenings.last()?.plot == 1
}

test "when the sky is full, the oldest thing in it leaves, whichever plot that has" {
  var town = Town()
  town.welcome(finished(:pig))
  for what in Noun.all[..16] { town.welcome(finished(what, flies: true)) }
  things = town.happenings.map(happening => happening.sentence().what)
  expect things[0] == :pig and things[1..] == Noun.all[9..16]
  expect town.happenings.map(happening => happening.plot) == [0, 17, 18, 19, 20, 21, 15, 16]
}

test "the very same story can come true twice" {
  var town = Town()
  for _ in 0..2 { town.welcome(finished(:coat)) }
  expect town.happenings.map(happening => happening.plot) == [0, 1]
}

test "a twin on the same plot is another happening, after a sweep or a push" {
  var town = Town()
  town.welcome(finished(:coat))
  first = copy town.happenings[0]
  town.sweep()
  town.welcome(finished(:coat))
  second = copy town.happenings[0]
  expect second.plot == first.plot and not second.is_same_as(first)
  for _ in 0..ground_plots { town.welcome(finished(:coat)) }
  expect town.at(first.plot) is some(third) and not [first, second].any(it => it.is_same_as(third))
}

fn Town.pin(edit self, at: Int) -> PinRefusal? { @set_pinned(copy @happenings[at], true) }

test "the last plot on the ground or in the sky can't be pinned, so an arrival always has one" {
  (flies, room) = each((false, 15), (true, 7))
  var town = Town()
  for what in Noun.all[..room] { town.welcome(finished(what, flies: flies)) }
  for at in 1..room { expect town.pin(at) is none }
  (before, pinned) = (copy town, town.happenings[1..].list())
  expect town.pin(0) == :last_plot and town.pin(1) is none and town == before
  for _ in 0..2 { town.welcome(finished(:pig, flies: flies)) }
  expect town.happenings[..room - 1] == pinned
    and town.happenings.last()?.plot == before.happenings[0].plot

  // Pins on the ground don't count against the sky, or the other way round.
  town.welcome(finished(:pig, flies: not flies))
  expect town.pin(room) is none
  expect town.set_pinned(pinned[0], false) is none and town.pin(room - 1) is none
}

test "a saved town with no room for an arrival isn't believed" {
  (flies, room) = each((false, 15), (true, 7))
  var town = Town()
  for _ in 0..room { town.welcome(finished(:pig, flies: flies)) }
  for at in 1..room { expect town.pin(at) is none }
  saved = json.encode(town)
  expect json.try_decode<Town>(saved) == town
  expect json.try_decode<Town>(saved.replace(`"is_pinned":false`, `"is_pinned":true`)) is none
}

// A plain town, from the ticket's words. `name` is how many came true before this one.
data Resident { name: Int, flies: Bool, is_pinned: Bool = false }

type Event = arrive(flies: Bool, times: Few) | pin(from: u8, times: Few) | unpin(u8) | sweep
type Few = Int where 1 <= it <= 16

test "a town of twins agrees with a plain one, whatever is pinned, and however late" (
  events: List<Event>,
) {
  (walker, flier) = (finished(:pig), finished(:pig, flies: true))
  var town = Town(), ever = List<Happening>(), residents = List<Resident>()
  for event in [Event.arrive(false, 15), :arrive(true, 7)] + events {
    match event {
      :arrive(flies, times) => for _ in 0..times {
        if residents.count(it => it.flies == flies) == (if flies { 7 } else { 15 }) {
          oldest = residents.find_where(it => it.flies == flies and not it.is_pinned)
          residents.remove(oldest else panic("there's no room"))
        }

        residents.push(Resident { name: ever.size, flies })
        town.welcome(if flies { flier } else { walker })
        ever.push(town.happenings[town.happenings.size - 1])
      }
      :pin(from, times) => for back in 0..times {
        name = (ever.size - 1 - from - back).floor_mod(ever.size)
        refusal = town.set_pinned(ever[name], true)
        at = residents.find_where(it => it.name == name) else {
          expect refusal == :has_left
          continue
        }

        flies = residents[at].flies
        others = residents.count(it => it.is_pinned and it.flies == flies and it.name != name)
        residents[at].is_pinned = others < (if flies { 6 } else { 14 })
        expect refusal == if residents[at].is_pinned { none } else { some(PinRefusal.last_plot) }
      }
      :unpin(back) => {
        name = (ever.size - 1 - back).floor_mod(ever.size)
        _ = town.set_pinned(ever[name], false)
        for edit resident in residents {
          if resident.name == name { resident.is_pinned = false }
        }
      }
      :sweep => {
        expect town.has_something_to_sweep() == residents.any(it => not it.is_pinned)
        town.sweep()
        residents = residents.filter(it => it.is_pinned)
      }
    }

    expect town.happenings
      == residents.map(it => Happening { ..ever[it.name], is_pinned: it.is_pinned })
  }
}
