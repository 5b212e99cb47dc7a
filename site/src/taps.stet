// When a tap moves or replaces what's under the finger, a quick second one there does nothing.
// Stet drops such a click by itself, but not a press that's held or that picks a customer up.
import browser
import ./art/sketch { Point }
import ./pointer
import ./targets { Target }

const double_tap_ms = 500.0

// How many pixels a finger may stray, and still be in the same place.
const fingertip = 30.0

// A button with another label is another button, to the visitor.
data Sight { middle: Point, width: Int, is_on_top: Bool, label: Text?, target: Target? }

// A pressed button shrinks a little about its middle, which isn't a move.
fn Sight.is_like(self, other: Sight) -> Bool {
  @middle.distance_to(other.middle) < 1 and Sight { ..self, middle: other.middle } == other
}

// `sight` is from before the press had any effect. `ended` is none unless it became a tap.
data Press { place: Point, element: Element, sight: Sight, ended: F64? = none }

var latest: Press? = none
var is_ignoring = false

// Whether this press was aimed at what the last tap took away. It goes by when the finger came
// down, since the page may have been too busy redrawing to hear of that until later.
fn is_stray(event: PointerEvent) -> Bool {
  first = @latest else return false
  ended = first.ended else return false
  event.time_stamp - ended <= double_tap_ms
    and first.place.distance_to(Point { x: event.client_x, y: event.client_y }) <= fingertip
    and not sight_of(first.element, first.place).is_like(first.sight)
}

// Takes note of a press, and says whether it counts. If not, nor does the click that ends it.
pub fn admit(event: PointerEvent) -> Bool {
  @is_ignoring = is_stray(event)
  if not @is_ignoring { @latest = press_of(event) }
  not @is_ignoring
}

fn press_of(event: PointerEvent) -> Press? {
  touched = try browser.event_of(event.handle)?.target_element
  element = touched.closest("button") else touched

  // A mouse's double click on a button is left to Stet.
  if not event.touch and not event.pen and element.id != "salon" { return none }
  place = Point { x: event.client_x, y: event.client_y }
  Press { place, element, sight: sight_of(element, place) }
}

// These listeners hear what comes of a press before any part of the page does.
pub fn watch() {
  window.on_pointerdown(_ => begin(), capture: true)
  window.on_click(event => end(event), capture: true)
  window.on_keydown(_ => forget(), capture: true)

  // Or else the browser would move the focus, open a list or a menu, or select a word.
  window.on_mousedown(event => screen_out(event), capture: true)
  window.on_contextmenu(event => screen_out(event), capture: true)
  document.on_selectstart(event => screen_out(event), capture: true)
}

fn begin() {
  @is_ignoring = false
  pointer.forget_press()
}

fn end(event: UIEvent) {
  // A screen reader's click comes of no press.
  if event.detail == 0 { return }
  screen_out(event)
  if edit @latest is some(tap) and tap.ended is none { tap.ended = window.performance.now() }
}

fn forget() {
  @latest = none
  @is_ignoring = false
}

fn screen_out(event: Event) {
  if not @is_ignoring { return }
  event.prevent_default()
  event.stop_propagation()
}

fn sight_of(element: Element, place: Point) -> Sight {
  box = element.get_bounding_client_rect()
  Sight {
    middle: Point { x: box.x + box.width / 2, y: box.y + box.height / 2 },
    width: element.client_width,
    is_on_top: element.contains(document.element_from_point(place.x, place.y)),
    label: if element.matches("button") { element.text_content } else { none },
    target: if element.id == "salon" { pointer.target_under(place) } else { none },
  }
}
