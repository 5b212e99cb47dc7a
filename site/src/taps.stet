// When a tap moves or replaces what's under the finger, a quick second one there does nothing.
// Stet drops such a click by itself, but not a press that's held or that picks a customer up.
import browser
import ./art/sketch { Point }
import ./pointer
import ./targets { Target }

const double_tap_ms = 500.0

// How many pixels a finger may stray, and still be in the same place.
const fingertip = 30.0

// A button with another label is another button, to the visitor.
data Sight { middle: Point, width: Int, is_on_top: Bool, label: Text?, target: Target? }

// A pressed button shrinks a little about its middle, which isn't a move.
fn Sight.is_like(self, other: Sight) -> Bool {
  @middle.distance_to(other.middle) < 1 and Sight { ..self, middle: other.middle } == other
}

// `sight` is from before the press had any effect. `ended` is none until it has become a click.
pub type Tap { place: Point, element: Element, sight: Sight, ended: F64? = none }

// This is none for a mouse, except on the salon. Its double click on a button is left to Stet.
pub fn Tap.begun_by(event: PointerEvent) -> Tap? {
  touched = try browser.event_of(event.handle)?.target_element
  element = touched.closest("button") else touched
  if not event.touch and not event.pen and element.id != "salon" { return none }
  place = Point { x: event.client_x, y: event.client_y }
  Tap { place, element, sight: sight_of(element, place) }
}

pub fn Tap.end(edit self) {
  if @ended is none { @ended = window.performance.now() }
}

// Whether this press was aimed at what the tap took away. It goes by when the finger came down,
// since the page may have been too busy redrawing to hear of that until later.
pub fn Tap.is_doubled_by(self, event: PointerEvent) -> Bool {
  ended = @ended else return false
  event.time_stamp - ended <= double_tap_ms
    and @place.distance_to(Point { x: event.client_x, y: event.client_y }) <= fingertip
    and not sight_of(@element, @place).is_like(@sight)
}

fn sight_of(element: Element, place: Point) -> Sight {
  box = element.get_bounding_client_rect()
  Sight {
    middle: Point { x: box.x + box.width / 2, y: box.y + box.height / 2 },
    width: element.client_width,
    is_on_top: element.contains(document.element_from_point(place.x, place.y)),
    label: if element.matches("button") { element.text_content } else { none },
    target: if element.id == "salon" { pointer.target_under(place) } else { none },
  }
}
