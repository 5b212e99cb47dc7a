import random

const coat = Sentence { who: :mayor, deed: :bought, what: :coat }

// Only Dot, the Major and the Vicar have their hoods down, and they all slip.
fn story_after(passes: Int) -> Story {
  var salon = Salon()
  for chair in 0..chair_count { salon.set_lifted(chair, chair is not (1 | 2 | 10)) }
  var story = Story(coat, :pring)
  for _ in 0..passes { story.pass_on(salon, Dice { slip: 0 }) }
  story
}

fn trace_lines(story: Story) -> List<Text> {
  story.trace().map(link => "{link.teller.title}: {link.said.text()}")
}

test "a trace names whoever made each change, back to the truth" {
  story = story_after(39)
  expect story.chair() == 39 and story.trip() == 1
  expect trace_lines(story) == [
    "The Vicar: The bear has bought two goats.",
    "The Major: The mayor has bought two goats.",
    "Dot: The mayor has bought a goat.",
    "Mrs Pring: The mayor has bought a coat.",
  ]
}

test "a trace goes back through a witness to the trip before" {
  story = story_after(41)
  expect story.chair() == 1 and story.trip() == 2
  expect trace_lines(story)[..3] == [
    "Dot: The bear has bought two boats.",
    "Mrs Pring: The bear has bought two goats.",
    "The Vicar: The bear has bought two goats.",
  ]
  expect story.truth() == coat
}

test "the links and their repeaters account for every teller, in order" (seed: Int, passes: u8) {
  var luck = random.new(seed), salon = Salon(), story = Story(coat, :pring)
  for _ in 0..passes {
    salon.swap(luck.below(40), luck.below(40))
    story.pass_on(salon, Dice.roll(edit luck))
  }

  var tellers = List<Customer>()
  for link in story.trace().reversed() {
    tellers.push(link.teller)
    tellers.extend(story.repeaters(link))
  }

  expect tellers == story.tellings.map(telling => telling.teller)
}

test "a change is in the trace even if the next customer changes it back" {
  var salon = Salon(), story = Story(Sentence { ..coat, what: :cook }, :pring)
  salon.swap(2, salon.chair_of(:beryl))
  story.pass_on(salon, Dice { slip: 0 })
  story.pass_on(salon, Dice { slip: 0 })
  story.pass_on(salon, Dice { slip: 99 })
  expect trace_lines(story) == [
    "Beryl: The mayor has bought a cook.",
    "Dot: The mayor has bought a book.",
    "Mrs Pring: The mayor has bought a cook.",
  ]
  expect story.trace().map(link => story.repeaters(link)) == [[:okafor], [], []]
}

test "turning up a customer's own dryer makes her slip, and her neighbours' don't" {
  var heard = List<Text>()
  for chair in 0..3 {
    var salon = Salon(), story = Story(coat, :pring)
    salon.set_blast(chair, :gale)
    story.pass_on(salon, Dice { slip: 84 })
    heard.push(story.latest().said.what.name)
  }

  expect heard == ["coat", "goat", "coat"]
}
