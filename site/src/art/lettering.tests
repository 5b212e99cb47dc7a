import ../rules/customers { Customer }
import ../rules/sentence { Sentence }
import ./sketch { bounds }

fn has_glyphs_for(text: Str) -> Bool {
  for letter in text.upper_ascii().chars {
    if letter != ' ' and glyph(letter).is_empty() { return false }
  }

  true
}

test "any sentence can be written" (sentence: Sentence) { expect has_glyphs_for(sentence.text()) }

test "every name and chair number can be written" {
  expect Customer.all.all(customer => has_glyphs_for(customer.title))
    and has_glyphs_for("0123456789")
}

test "a long line is written smaller, to fit" {
  size = size_to_fit("supersonic", 40, 100)
  expect 95 < bounds(written("supersonic", size)).width() < 105
  expect size_to_fit("a", 40, 100) == 40
}
