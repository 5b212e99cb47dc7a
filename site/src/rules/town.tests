import ./hearing { Dice }
import ./salon { Salon }
import ./words { Noun }

// The story reaches the last chair unchanged, unless Zaza and Rocco get it off the ground.
fn finished(what: Noun, flies: Bool = false) -> Story {
  var story = Story(Sentence { who: :mayor, deed: :bought, what }, :pring)
  for chair in 1..=last_chair {
    story.pass_on(Salon(), Dice { slip: if flies and chair is 8 | 13 { 0 } else { 99 } })
  }

  story
}

test "what flies goes in the sky, and the rest goes on the ground" {
  var town = Town()
  town.welcome(finished(:coat))
  town.welcome(finished(:pig, flies: true))
  town.welcome(finished(:hat))
  expect town.happenings.map(happening => happening.plot) == [0, 15, 1]
}

test "when the ground is full, the oldest thing on it leaves" {
  var town = Town()
  town.welcome(finished(:pig, flies: true))
  for what in Noun.all[..17] { town.welcome(finished(what)) }
  things = town.happenings.map(happening => happening.sentence().what)
  expect things[0] == :pig and things[1..] == Noun.all[2..17]
  expect town.happenings.last()?.plot == 1
}
