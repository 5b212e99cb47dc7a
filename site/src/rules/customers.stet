// The forty regulars, and the way that each of them tends to get things wrong.
import ./sentence { Slot }

// `proneness` is the chance in a hundred of a change, under the quietest dryer.
pub table Habit | proneness: Int | label: Str {
  things        | 17             | "Mishears things"
  names         | 13             | "Mishears who did it"
  deeds         | 11             | "Mishears what was done"
  numbers       | 12             | "Exaggerates numbers"
  sizes         | 9              | "Exaggerates sizes"
  speeds        | 6              | "Exaggerates speeds"
  riches        | 4              | "Exaggerates luxury"
  stickler      | 2              | "Hardly ever mishears"
  shameless     | 100            | "The worst exaggerator in town"
}

// The parts of a sentence that a habit can change. One that's listed more often is picked more
// often.
pub table Habit.slots(self) -> List<Slot> {
  :things or :stickler => [:what]
  :names               => [:who]
  :deeds               => [:deed]
  :numbers             => [:amount]
  :sizes               => [:stature]
  :speeds              => [:pace]
  :riches              => [:finery]
  :shameless           => [:amount, :stature, :amount, :pace, :amount, :stature, :amount, :finery]
}

pub table Customer | title: Str       | habit: Habit | about: Str {
  pring            | "Mrs Pring"      | :names       | "Only comes in for the window."
  dot              | "Dot"            | :things      | "Left her good ear in her other handbag."
  major            | "The Major"      | :numbers     | "Was outnumbered at every battle he recalls."
  okafor           | "Dr Okafor"      | :stickler    | "Would like to see your sources."
  fifi             | "Fifi"           | :riches      | "Has never knowingly touched tin."
  beryl            | "Beryl"          | :things      | "Is also doing the crossword."
  singh            | "Mr Singh"       | :sizes       | "An angler. You should have seen it."
  maud             | "Aunt Maud"      | :deeds       | "Suspects everyone of something."
  zaza             | "Zaza"           | :speeds      | "Has had five espressos."
  chen             | "Mrs Chen"       | :things      | "Nods first and listens afterwards."
  vicar            | "The Vicar"      | :names       | "Has christened several people wrongly."
  gloria           | "Gloria"         | :numbers     | "Rounds up everything but her age."
  enid             | "Enid"           | :things      | "Has a curler in each ear."
  rocco            | "Rocco"          | :speeds      | "Drives the bus, unfortunately."
  plum             | "Miss Plum"      | :deeds       | "Reads too many romances."
  winnie           | "Winnie"         | :names       | "Calls everybody Duckie."
  duchess          | "The Duchess"    | :riches      | "Assumes that it all comes in gold."
  mabel            | "Mabel"          | :things      | "Is thinking about lunch."
  tiny             | "Tiny"           | :sizes       | "Finds most things rather large."
  hyperbola        | "Dame Hyperbola" | :shameless   | "Has told you a million times that she never exaggerates."
  olive            | "Olive"          | :things      | "Rang the church bells for forty years."
  patel            | "Mrs Patel"      | :numbers     | "Always caters for a few extra."
  cyril            | "Cyril"          | :deeds       | "Was asleep until just now."
  bunty            | "Bunty"          | :names       | "Never forgets a face. Only whose it is."
  agnes            | "Agnes"          | :stickler    | "Took the minutes, and still has them."
  lola             | "Lola"           | :things      | "Is humming something from Carmen."
  boris            | "Maestro Boris"  | :sizes       | "Wants everything fortissimo."
  peg              | "Peg"            | :numbers     | "Calls the bingo."
  nesta            | "Nesta"          | :deeds       | "Finishes your sentences, differently."
  amelia           | "Amelia"         | :speeds      | "Once looped the loop in a milk float."
  ida              | "Ida"            | :things      | "Is eating a very loud toffee."
  quill            | "Mr Quill"       | :names       | "A poet. Anything that rhymes will do."
  coco             | "Coco"           | :riches      | "Writes for an estate agent."
  hattie           | "Hattie"         | :numbers     | "Had twins, and has seen double since."
  yuki             | "Yuki"           | :things      | "Plays the drums."
  norma            | "Norma"          | :deeds       | "Gets the wrong end of every stick."
  gert             | "Gert"           | :sizes       | "Grows prize marrows."
  dash             | "Miss Dash"      | :speeds      | "Is late for something."
  pearl            | "Granny Pearl"   | :names       | "Is a hundred and two, and knew your mother."
  vera             | "Vera"           | :things      | "Is always the last to know."
}

pub const worst_exaggerator = Customer.hyperbola
