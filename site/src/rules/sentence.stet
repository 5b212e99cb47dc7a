// Everything that can be said in the salon, and the single steps that lead from one sentence to
// another.
import ./words { Deed, Noun }

// Four things can be exaggerated. Each is a ladder, with its dullest rung first.
pub table Stature | word: Str {
  ordinary        | ""
  big             | "big"
  enormous        | "enormous"
  colossal        | "colossal"
}

pub table Amount | word: Str | count: Int {
  one            | "a"       | 1
  two            | "two"     | 2
  three          | "three"   | 3
  five           | "five"    | 5
  nine           | "nine"    | 9
  twelve         | "twelve"  | 12
  twenty         | "twenty"  | 20
  forty          | "forty"   | 40
}

pub table Pace | word: Str {
  still        | ""
  speedy       | "speedy"
  flying       | "flying"
  supersonic   | "supersonic"
}

pub table Finery | word: Str {
  plain          | ""
  fancy          | "fancy"
  golden         | "golden"
}

// "The enormous bear has bought nine flying golden boats."
pub data Sentence {
  stature: Stature = :ordinary,
  who: Noun,
  deed: Deed,
  amount: Amount = :one,
  pace: Pace = :still,
  finery: Finery = :plain,
  what: Noun,
}

// The places in a sentence where a word can change, in the order that they're spoken.
pub type Slot = stature | who | deed | amount | pace | finery | what

fn Sentence.is_plural(self) -> Bool { @amount != :one }

// The word in a slot, which is empty if there's nothing to remark on.
pub fn Sentence.word(self, slot: Slot) -> Text {
  match slot {
    :stature => @stature.word
    :who => @who.name
    :deed => @deed.name
    :amount => @amount.word
    :pace => @pace.word
    :finery => @finery.word
    :what => if @is_plural() { @what.plural } else { @what.name }
  }
}

// A word as it's spoken. "The" and "has" never change, so they have no slot.
pub data Word { text: Text, slot: Slot? = none }

pub fn Sentence.words(self) -> List<Word> {
  var spoken: List<Word> = [Word { text: "The" }]
  for slot in Slot.all {
    if slot == :deed { spoken.push(Word { text: "has" }) }
    text = @word(slot)
    if not text.is_empty() { spoken.push(Word { text, slot }) }
  }

  spoken
}

pub fn Sentence.text(self) -> Text { @words().map(word => word.text).join(" ") + "." }

pub fn Sentence.is_dull(self) -> Bool {
  @stature == :ordinary and @amount == :one and @pace == :still and @finery == :plain
}

// A dull sentence is never an exaggeration of another, whatever ladders there are.
pub proof fn dull_is_not_exaggerated(said: Sentence, heard: Sentence) {
  claim not (heard.is_dull() and is_exaggeration(said, heard))
}

pub fn Sentence.is_airborne(self) -> Bool { @pace is :flying | :supersonic }

// One word has become another that sounds like it as they're spoken here, and the rest is as it
// was.
pub fn is_mishearing(said: Sentence, heard: Sentence) -> Bool {
  (heard == Sentence { ..said, who: heard.who }
      and said.who.sounds_like(heard.who, are_plural: false))
    or (heard == Sentence { ..said, deed: heard.deed } and said.deed.sounds_like(heard.deed))
    or (heard == Sentence { ..said, what: heard.what }
      and said.what.sounds_like(heard.what, are_plural: said.is_plural()))
}

// One thing has gone up its ladder, and the rest is as it was.
pub fn is_exaggeration(said: Sentence, heard: Sentence) -> Bool {
  (heard == Sentence { ..said, stature: heard.stature } and Int(heard.stature) > Int(said.stature))
    or (heard == Sentence { ..said, amount: heard.amount }
      and heard.amount.count > said.amount.count)
    or (heard == Sentence { ..said, pace: heard.pace } and Int(heard.pace) > Int(said.pace))
    or (heard == Sentence { ..said, finery: heard.finery } and Int(heard.finery) > Int(said.finery))
}

pub fn is_single_step(said: Sentence, heard: Sentence) -> Bool {
  // However a step is defined, it mustn't smuggle in a second change.
  claim if result { Slot.all.count(slot => differ_at(said, heard, slot)) == 1 }

  is_mishearing(said, heard) or is_exaggeration(said, heard)
}

pub fn differ_at(a: Sentence, b: Sentence, slot: Slot) -> Bool {
  match slot {
    :stature => a.stature != b.stature
    :who => a.who != b.who
    :deed => a.deed != b.deed
    :amount => a.amount != b.amount
    :pace => a.pace != b.pace
    :finery => a.finery != b.finery
    :what => a.what != b.what
  }
}

// The sentences that are a single step away, by a change in this slot. For a ladder, the mildest
// comes first.
pub fn Sentence.steps(self, slot: Slot) -> List<Sentence> {
  claim every next in result { is_single_step(self, next) and differ_at(self, next, slot) }

  variants = match slot {
    :stature => Stature.all.map(stature => Sentence { ..self, stature })
    :who => Noun.all.map(who => Sentence { ..self, who })
    :deed => Deed.all.map(deed => Sentence { ..self, deed })
    :amount => Amount.all.map(amount => Sentence { ..self, amount })
    :pace => Pace.all.map(pace => Sentence { ..self, pace })
    :finery => Finery.all.map(finery => Sentence { ..self, finery })
    :what => Noun.all.map(what => Sentence { ..self, what })
  }

  variants.filter(next => is_single_step(self, next))
}
