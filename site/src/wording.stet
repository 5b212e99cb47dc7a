// How the page describes what each teller did.
import ./rules/customers { Customer }
import ./rules/sentence { is_exaggeration }
import ./rules/story { Link }

// The small line above the surtitle.
pub fn byline(link: Link) -> Text {
  if link.at == 0 { return "{link.teller.title} happens to mention" }
  if link.chair() == 0 { return "{link.teller.title} saw it all and starts talking" }
  "{link.teller.title} hears"
}

// The words that follow the teller's name.
pub fn what_they_did(link: Link) -> Text {
  if link.at == 0 { return "told the dull truth" }
  slot = link.changed_slot() else {
    return if link.chair() == 0 { "saw it through the window" } else { "got it right" }
  }

  (before, after) = (link.told.word(slot), link.said.word(slot))
  if not is_exaggeration(link.told, link.said) { return "misheard “{before}” as “{after}”" }
  if before.is_empty() { return "exaggerated, and added “{after}”" }
  "exaggerated “{if before == "a" { "one" } else { before }}” to “{after}”"
}

pub fn names(customers: [Customer]) -> Text { customers.map(customer => customer.title).join(", ") }
