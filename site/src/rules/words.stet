// The words that can be misheard, and what it means for two of them to sound alike.

// Every word is one syllable, spelled here as an English salon says it: the consonants that it
// starts with, its vowel, and the consonants that it ends with.
data Sound { start: Str, vowel: Str, end: Str }

// Any noun can do a deed, or have it done to them.
pub table Noun | plural: Str | start: Str | vowel: Str | end: Str {
  mayor        | "mayors"    | "m"        | "air"      | ""
  bear         | "bears"     | "b"        | "air"      | ""
  pear         | "pears"     | "p"        | "air"      | ""
  chair        | "chairs"    | "ch"       | "air"      | ""
  hare         | "hares"     | "h"        | "air"      | ""
  coat         | "coats"     | "k"        | "oh"       | "t"
  goat         | "goats"     | "g"        | "oh"       | "t"
  boat         | "boats"     | "b"        | "oh"       | "t"
  ghost        | "ghosts"    | "g"        | "oh"       | "st"
  newt         | "newts"     | "ny"       | "oo"       | "t"
  boot         | "boots"     | "b"        | "oo"       | "t"
  bat          | "bats"      | "b"        | "a"        | "t"
  cat          | "cats"      | "k"        | "a"        | "t"
  hat          | "hats"      | "h"        | "a"        | "t"
  kite         | "kites"     | "k"        | "eye"      | "t"
  knight       | "knights"   | "n"        | "eye"      | "t"
  net          | "nets"      | "n"        | "e"        | "t"
  vet          | "vets"      | "v"        | "e"        | "t"
  jet          | "jets"      | "j"        | "e"        | "t"
  nun          | "nuns"      | "n"        | "u"        | "n"
  bun          | "buns"      | "b"        | "u"        | "n"
  sun          | "suns"      | "s"        | "u"        | "n"
  bone         | "bones"     | "b"        | "oh"       | "n"
  cone         | "cones"     | "k"        | "oh"       | "n"
  cook         | "cooks"     | "k"        | "uu"       | "k"
  book         | "books"     | "b"        | "uu"       | "k"
  cake         | "cakes"     | "k"        | "ay"       | "k"
  snake        | "snakes"    | "sn"       | "ay"       | "k"
  snail        | "snails"    | "sn"       | "ay"       | "l"
  whale        | "whales"    | "w"        | "ay"       | "l"
  spoon        | "spoons"    | "sp"       | "oo"       | "n"
  moon         | "moons"     | "m"        | "oo"       | "n"
  moose        | "moose"     | "m"        | "oo"       | "s"
  goose        | "geese"     | "g"        | "oo"       | "s"
  mouse        | "mice"      | "m"        | "ow"       | "s"
  house        | "houses"    | "h"        | "ow"       | "s"
  wig          | "wigs"      | "w"        | "i"        | "g"
  pig          | "pigs"      | "p"        | "i"        | "g"
  witch        | "witches"   | "w"        | "i"        | "ch"
  watch        | "watches"   | "w"        | "o"        | "ch"
}

pub table Deed | start: Str | vowel: Str | end: Str {
  bought       | "b"        | "aw"       | "t"
  caught       | "k"        | "aw"       | "t"
  taught       | "t"        | "aw"       | "t"
  fought       | "f"        | "aw"       | "t"
  fed          | "f"        | "e"        | "d"
  wed          | "w"        | "e"        | "d"
  led          | "l"        | "e"        | "d"
  washed       | "w"        | "o"        | "sht"
  squashed     | "skw"      | "o"        | "sht"
  watched      | "w"        | "o"        | "cht"
  found        | "f"        | "ow"       | "nd"
  crowned      | "kr"       | "ow"       | "nd"
  phoned       | "f"        | "oh"       | "nd"
}

// Two words sound alike if just one of their three parts differs, as in coat and goat, boat and
// boot, or goat and ghost.
fn Sound.is_like(self, other: Sound) -> Bool {
  match (@start == other.start, @vowel == other.vowel, @end == other.end) {
    (false, true, true) | (true, false, true) | (true, true, false) => true
    else => false
  }
}

// A plural's ending is lost under a dryer, but a change of vowel isn't.
table Noun.plural_vowel(self) -> Str {
  :goose => "ee"
  :mouse => "eye"
  else   => @vowel
}

fn Noun.sound(self, is_plural: Bool) -> Sound {
  Sound { start: @start, vowel: if is_plural { @plural_vowel() } else { @vowel }, end: @end }
}

fn Deed.sound(self) -> Sound { Sound { start: @start, vowel: @vowel, end: @end } }

// The caller has to say which is spoken, since a house sounds like a mouse, but not houses like
// mice.
pub fn Noun.sounds_like(self, other: Noun, are_plural: Bool) -> Bool {
  claim if result { self != other }

  @sound(are_plural).is_like(other.sound(are_plural))
}

pub fn Deed.sounds_like(self, other: Deed) -> Bool {
  claim if result { self != other }

  @sound().is_like(other.sound())
}
