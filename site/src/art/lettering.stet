// Felt-tip capitals, so that the words are in the same hand as the pictures on every device.
import ./sketch { Ink, Mark, Sketch, curve, jitter, line, placed }

// A glyph is ten units tall, and starts at its top left corner.
const glyph_height = 10.0
const letter_gap = 3.1

table glyph(letter: Char) -> Sketch {
  'A'  => [line([0, 10, 3.5, 0, 7, 10]), line([1.3, 7, 5.8, 6.7])]
  'B'  => [line([0, 0, 0, 10]), curve([0, 0, 4, 0.4, 4.8, 3, 1, 4.8, 1, 4.8, 5.5, 6, 5, 9.3, 0, 10])]
  'C'  => [curve([6, 1, 3.3, 0, 0.5, 2.5, 0.3, 7, 3, 10, 6.2, 8.8])]
  'D'  => [line([0, 0, 0, 10]), curve([0, 0, 4.3, 1, 6.3, 5, 4.3, 9, 0, 10])]
  'E'  => [line([5.2, 0, 0, 0.2, 0, 10, 5.4, 9.8]), line([0, 5, 4.2, 4.8])]
  'F'  => [line([5.2, 0, 0, 0.2, 0, 10]), line([0, 5.2, 4.2, 5])]
  'G'  => [curve([6, 1, 3.3, 0, 0.5, 2.5, 0.3, 7, 3, 10, 6, 8.8, 6.7, 5.6, 6.7, 5.6, 3.8, 5.7])]
  'H'  => [line([0, 0, 0, 10]), line([6, 0, 6, 10]), line([0, 5.3, 6, 5])]
  'I'  => [line([0.4, 0, 0.2, 10])]
  'J'  => [curve([4.6, 0, 4.7, 7, 2.6, 10, 0, 8])]
  'K'  => [line([0, 0, 0, 10]), line([5.4, 0, 0.4, 5.2, 5.8, 10])]
  'L'  => [line([0, 0, 0, 10, 5, 9.8])]
  'M'  => [line([0, 10, 0.6, 0, 4.2, 7, 7.8, 0, 8.4, 10])]
  'N'  => [line([0, 10, 0, 0, 6.2, 10, 6.2, 0])]
  'O'  => [curve([3.8, 0, 0.6, 2, 0.3, 7.3, 3.5, 10, 6.8, 7.3, 6.5, 2, 3.2, 0])]
  'P'  => [line([0, 0, 0, 10]), curve([0, 0, 4.5, 0.6, 5.2, 4.4, 0, 6])]
  'Q'  => [curve([3.8, 0, 0.6, 2, 0.3, 7.3, 3.5, 10, 6.8, 7.3, 6.5, 2, 3.2, 0]), line([4.2, 7, 7.4, 11])]
  'R'  => [line([0, 0, 0, 10]), curve([0, 0, 4.5, 0.6, 5, 4, 1, 5.5, 1, 5.5, 5.8, 10])]
  'S'  => [curve([5.3, 0.8, 2.4, 0, 0.2, 2.5, 2.8, 4.9, 5.5, 7.4, 3, 10, 0, 8.9])]
  'T'  => [line([0, 0.2, 6.6, 0]), line([3.3, 0.2, 3.3, 10])]
  'U'  => [curve([0, 0, 0.3, 7.4, 3.1, 10, 5.9, 7.4, 6.2, 0])]
  'V'  => [line([0, 0, 3.4, 10, 6.8, 0])]
  'W'  => [line([0, 0, 2.3, 10, 4.9, 3, 7.5, 10, 9.8, 0])]
  'X'  => [line([0, 0, 6, 10]), line([6, 0, 0, 10])]
  'Y'  => [line([0, 0, 3.2, 5.4, 6.4, 0]), line([3.2, 5.4, 3.1, 10])]
  'Z'  => [line([0, 0.2, 5.8, 0, 0, 10, 6, 9.8])]
  '0'  => [curve([3, 0, 0.4, 2, 0.3, 7.5, 2.8, 10, 5.4, 7.5, 5.2, 2, 2.6, 0])]
  '1'  => [line([0, 2, 2.4, 0, 2.4, 10])]
  '2'  => [curve([0.2, 2, 2.8, 0, 5.2, 2.6, 0, 10, 0, 10, 5.6, 9.9])]
  '3'  => [curve([0.3, 0.9, 3.2, 0, 4.9, 2.4, 2, 4.8, 2, 4.8, 5.3, 7, 3.3, 9.9, 0, 9])]
  '4'  => [line([4.6, 10, 4.6, 0, 0, 7, 6.2, 7])]
  '5'  => [line([5, 0, 0.8, 0, 0.4, 4.4]), curve([0.4, 4.4, 3.6, 4, 5.4, 7, 3, 10, 0, 9])]
  '6'  => [curve([4.4, 0, 1, 3, 0.2, 7.6, 2.9, 10, 5.4, 7.3, 3.2, 4.7, 0.4, 6.3])]
  '7'  => [line([0, 0.1, 5.6, 0, 1.8, 10])]
  '8'  => [curve([2.8, 0, 0.5, 2.3, 5.4, 7.4, 2.8, 10, 0.1, 7.4, 5, 2.3, 2.8, 0])]
  '9'  => [curve([1, 10, 4.4, 7, 5.2, 2.4, 2.5, 0, 0, 2.7, 2.2, 5.3, 5, 3.7])]
  '.'  => [line([0, 9.7, 0.3, 9.9])]
  '!'  => [line([0.6, 0, 0.3, 6]), line([0.1, 9.7, 0.4, 9.9])]
  else => []
}

fn glyph_width(letter: Char) -> F64 {
  glyph(letter).flat_map(mark => mark.points.map(point => point.x)).max() else 2.6
}

// `size` is the height of a capital.
pub fn width_of(text: Str, size: F64) -> F64 {
  var width = -letter_gap
  for letter in text.upper_ascii().chars { width += glyph_width(letter) + letter_gap }
  width * size / glyph_height
}

// Writes a line of text, centered on the origin.
pub fn written(text: Str, size: F64, ink: Ink = :black) -> Sketch {
  scale = size / glyph_height
  var marks = Sketch(), x = -width_of(text, size) / 2
  for letter in text.upper_ascii().chars {
    y = size * (jitter(x) * 0.04 - 0.5)
    marks += placed(glyph(letter), x, y, scale: scale, tilt: jitter(x + 1) * 0.05)
    x += (glyph_width(letter) + letter_gap) * scale
  }

  marks.map(mark => Mark { ..mark, outline: ink, width: size * 0.2 })
}

// The largest size, up to this one, at which the text fits the width.
pub fn size_to_fit(text: Str, size: F64, width: F64) -> F64 { min(size, width / width_of(text, 1)) }
