import ./salon { Blast }
import ./sentence { is_exaggeration }

const coat = Sentence { who: :mayor, deed: :bought, what: :coat }
const unlucky = Dice { slip: 0 }

fn heard_by(habit: Habit, chair: Chair = 1) -> Text {
  Listener { habit, chair, dryer: Dryer {} }.hear(coat, [], unlucky).text()
}

test "each habit goes wrong in its own way" {
  expect heard_by(:things) == "The mayor has bought a goat."
  expect heard_by(:names) == "The bear has bought a coat."
  expect heard_by(:deeds) == "The mayor has caught a coat."
  expect heard_by(:numbers) == "The mayor has bought two coats."
  expect heard_by(:sizes) == "The big mayor has bought a coat."
  expect heard_by(:speeds) == "The mayor has bought a speedy coat."
  expect heard_by(:riches) == "The mayor has bought a fancy coat."
}

test "an exaggerator with the last word goes straight to the top" {
  expect heard_by(:shameless, chair: last_chair) == "The mayor has bought forty coats."
  expect heard_by(:sizes, chair: last_chair) == "The colossal mayor has bought a coat."
}

test "the worst exaggerator exaggerates whenever there's room to" (
  said: Sentence,
  blast: Blast,
  dice: Dice,
) {
  heard = Listener { habit: :shameless, chair: 1, dryer: Dryer { blast } }.hear(said, [], dice)
  tallest = Sentence {
    ..said,
    stature: :colossal,
    amount: :forty,
    pace: :supersonic,
    finery: :golden,
  }

  expect is_exaggeration(said, heard) == (said != tallest)
}

fn mistakes_in_a_hundred(dryer: Dryer) -> Int {
  listener = Listener { habit: :things, chair: 1, dryer }
  var mistakes = 0
  for slip in 0..100 {
    if listener.hear(coat, [], Dice { slip }) != coat { mistakes += 1 }
  }

  mistakes
}

test "a louder dryer causes more mistakes, and a lifted one causes none" {
  expect Blast.all.map(blast => mistakes_in_a_hundred(Dryer { blast })) == [17, 34, 85]
  expect mistakes_in_a_hundred(Dryer { blast: :gale, is_lifted: true }) == 0
}

test "a word that the story hasn't had is preferred" (word: Roll) {
  goat = Sentence { ..coat, what: :goat }
  heard = Listener { habit: :things, chair: 1, dryer: Dryer {} }.hear(goat, [coat], Dice {
    slip: 0,
    word,
  })

  expect heard.what is :boat | :ghost
}
