// Where the pointer is in the salon, and what's there.
import page
import ./art/plots
import ./art/sketch { Point }
import ./on_stage
import ./screen
import ./show
import ./targets { Target, target_at }
import ./tracing

// Where a mouse is hovering, in the floor plan's units.
pub var hovering: Point? = none

pub live hovered: Target = if @hovering is some(point) { under(point) } else { :nothing }

// Turns a place in the browser's window into one on the floor plan.
pub fn on_plan(place: Point) -> Point {
  canvas = page.rect("#salon") else panic("the salon is always on the page")
  scale = screen.plan.width / canvas.width
  Point { x: (place.x - canvas.x) * scale, y: (place.y - canvas.y) * scale }
}

// A bubble that's flying past mustn't take a click that was aimed at something else.
fn under(point: Point) -> Target {
  bubble = if on_stage.is_bubble_resting { some(on_stage.bubble) } else { none }
  var spots = plots.spots(show.gossip.town, show.parade())
  if tracing.close_up is some(spot) { spots.push(spot) }
  target_at(point, screen.plan, spots, bubble: bubble)
}

// `place` is in the browser's window.
pub fn target_under(place: Point) -> Target { under(on_plan(place)) }

pub fn hover(event: PointerEvent) {
  place = Point { x: event.client_x, y: event.client_y }
  @hovering = if event.touch { none } else { on_plan(place) }
}

pub fn leave() { @hovering = none }
