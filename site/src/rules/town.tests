import ./hearing { Dice }
import ./salon { Salon }
import ./words { Noun }

// The story reaches the last chair unchanged, unless Zaza and Rocco get it off the ground.
fn finished(what: Noun, flies: Bool = false) -> Story {
  var story = Story(Sentence { who: :mayor, deed: :bought, what }, :pring)
  for chair in 1..=last_chair {
    story.pass_on(Salon(), Dice { slip: if flies and chair is 8 | 13 { 0 } else { 99 } })
  }

  story
}

test "what flies goes in the sky, and the rest goes on the ground" {
  var town = Town()
  town.welcome(finished(:coat))
  town.welcome(finished(:pig, flies: true))
  town.welcome(finished(:hat))
  expect town.happenings.map(happening => happening.plot) == [0, 15, 1]
}

test "when the ground is full, the oldest thing on it leaves" {
  var town = Town()
  town.welcome(finished(:pig, flies: true))
  for what in Noun.all[..17] { town.welcome(finished(what)) }
  things = town.happenings.map(happening => happening.sentence().what)
  expect things[0] == :pig and things[1..] == Noun.all[2..17]
  expect town.happenings.last()?.plot == 1
}

test "when the sky is full, the oldest thing in it leaves, whichever plot that has" {
  var town = Town()
  town.welcome(finished(:pig))
  for what in Noun.all[..16] { town.welcome(finished(what, flies: true)) }
  things = town.happenings.map(happening => happening.sentence().what)
  expect things[0] == :pig and things[1..] == Noun.all[9..16]
  expect town.happenings.map(happening => happening.plot) == [0, 17, 18, 19, 20, 21, 15, 16]
}

test "the very same story can come true twice" {
  var town = Town()
  for _ in 0..2 { town.welcome(finished(:coat)) }
  expect town.happenings.map(happening => happening.plot) == [0, 1]
}

test "a twin on the same plot is another happening, after a sweep or a push" {
  var town = Town()
  town.welcome(finished(:coat))
  first = copy town.happenings[0]
  town.sweep()
  town.welcome(finished(:coat))
  second = copy town.happenings[0]
  expect second.plot == first.plot and second != first
  for _ in 0..ground_plots { town.welcome(finished(:coat)) }
  expect town.at(first.plot) is some(third) and third != first and third != second
}
