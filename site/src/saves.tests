// What the page has saved, and saves for it to read.
import json
import test_tabs { BrowserTab }
import ./rules/customers { Customer }
import ./rules/moves { Move, salon_after }
import ./rules/salon { Dryer, Salon }
import ./rules/sentence { Sentence }
import ./rules/town { Town }

pub fn saved_text(tab: BrowserTab, key: Str) -> Text {
  tab.stored(:local, key) else panic("the {key} wasn't saved")
}

pub fn saved_salon(tab: BrowserTab) -> Salon { json.decode<Salon>(saved_text(tab, "salon")) }
pub fn saved_town(tab: BrowserTab) -> Town { json.decode<Town>(saved_text(tab, "town")) }

pub fn saved_dryer(tab: BrowserTab, chair: Int) -> Dryer { saved_salon(tab).dryers[chair - 1] }

// The plots of what's in town, and of what's pinned. The oldest comes first.
pub fn plots_taken(tab: BrowserTab) -> List<Int> {
  saved_town(tab).happenings.map(it => Int(it.plot))
}

pub fn plots_pinned(tab: BrowserTab) -> List<Int> {
  saved_town(tab).happenings.filter(it => it.is_pinned).map(it => Int(it.plot))
}

// The rest spell out what earlier releases saved. They mustn't use today's encoder, which would
// follow a change of format and hide it.

pub fn old_salon(seating: [Customer], dryers: [Dryer]) -> Text {
  names = seating.map(customer => "\"{customer.name}\"")
  settings = dryers.map(it => "\{\"blast\":\"{it.blast.name}\",\"is_lifted\":{it.is_lifted}}")
  `{"seating":[` + names.join(",") + `],"dryers":[` + settings.join(",") + "]}"
}

pub fn old_salon_after(moves: [Move]) -> Text {
  salon = salon_after(moves)
  old_salon(salon.seating, salon.dryers)
}

pub fn old_rosette(wish: Str, moves: [Move]) -> Text {
  "\{\"wish\":\"{wish}\",\"salon\":{old_salon_after(moves)}}"
}

pub fn old_rosettes(won: [Text]) -> Text { `{"won":[` + won.join(",") + "]}" }

// Just Vera's. Unless other moves are given, it was won by lifting Yuki's hood.
pub fn veras_rosette(moves: [Move] = [:lift(34)]) -> Text {
  old_rosettes([old_rosette("goats", moves)])
}

// One trip through a newcomer's salon. `change` is what each customer does to the story.
pub fn old_story(truth: Sentence, change: fn(Customer, Sentence) -> Sentence) -> Text {
  var said = truth, tellings = List<Text>()
  for teller in Customer.all {
    said = change(teller, said)
    tellings.push("""
      \{"teller":"{teller.name}","said":\{"stature":"{said.stature.name}","who":"{said.who.name}",
      "deed":"{said.deed.name}","amount":"{said.amount.name}","pace":"{said.pace.name}",
      "finery":"{said.finery.name}","what":"{said.what.name}"}}
      """)
  }

  `{"tellings":[` + tellings.join(",") + "]}"
}

pub const ghosts = "The colossal bone has found forty supersonic golden ghosts."

// A town from before pins, with those on each of these plots. Every other chair exaggerates.
pub fn town_with_ghosts(plots: [Int] = [15]) -> Text {
  story = old_story(Sentence { who: :bone, deed: :found, what: :ghost }, (teller, said) => {
    steps = said.steps(:amount) + said.steps(:stature) + said.steps(:pace) + said.steps(:finery)
    if Int(teller) % 2 == 1 and steps.first() is some(next) { next } else { said }
  })

  `{"happenings":[` + plots.map(plot => "\{\"plot\":{plot},\"story\":{story}}").join(",") + "]}"
}
