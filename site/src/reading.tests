// Reads the felt-tip on the canvas, where the browser has no text to give.
import test_tabs { BrowserTab, TestColor, css }
import ./art/pictures { Picture }
import ./art/sketch { Ink, Point }
import ./visits { open_salon, zoom }

// It has enough pixels for the thinnest lettering to be a solid color.
pub fn open_for_reading() -> BrowserTab {
  tab = open_salon()
  tab.resize(1280, 800, pixel_ratio: 2)
  tab
}

// Whether the canvas has this picture here, going by the ink at a few places on each line.
pub fn is_painted(tab: BrowserTab, picture: Picture, at: Point) -> Bool {
  scale = zoom(tab)
  for mark in picture.sketch() {
    ink = mark.outline else continue
    for i in 1..mark.points.size by mark.points.size.ceil_div(4) {
      point = mark.points[i - 1].toward(mark.points[i], 0.5).plus(at.x, at.y)
      seen = tab.color_at(css("#salon"), point.x * scale, point.y * scale)
      if not is_ink(seen, ink) { return false }
    }
  }

  true
}

fn is_ink(seen: TestColor, ink: Ink) -> Bool {
  rgb = ink.color[1..].parse_digits(16) else panic("an ink is written as #rrggbb")
  (red, green, blue) = (rgb / 65536, rgb / 256 % 256, rgb % 256)
  (seen.r - red).abs() + (seen.g - green).abs() + (seen.b - blue).abs() < 150
}
