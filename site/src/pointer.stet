// What the pointer is doing in the salon.
import browser
import page
import extra/sortable/dragging
import ./art/plots
import ./art/sketch { Point }
import ./on_stage
import ./programme
import ./rules/customers { Customer }
import ./rules/salon { Chair }
import ./screen
import ./show
import ./targets { Target, target_at }
import ./tracing

// Where a mouse is hovering, in the floor plan's units.
pub var hovering: Point? = none

pub live hovered: Target = if @hovering is some(point) { under(point) } else { :nothing }

// The customer who is being dragged to another chair.
pub var carried: Customer? = none

// The browser sends a click at the end of any drag. So a click goes to whatever was pressed, and to
// nothing if that picked a customer up.
var pressed = Target.nothing

live drag = dragging.drag<Customer>(
  on.lift: pick_up(value),
  on.follow: {},
  on.drop: put_down(),
  on.cancel: @carried = none,
)

// Turns a place in the browser's window into one on the floor plan.
fn on_plan(x: F64, y: F64) -> Point {
  canvas = page.rect("#salon") else panic("the salon is always on the page")
  scale = screen.plan.width / canvas.width
  Point { x: (x - canvas.x) * scale, y: (y - canvas.y) * scale }
}

// A bubble that's flying past mustn't take a click that was aimed at something else.
fn under(point: Point) -> Target {
  bubble = if on_stage.is_bubble_resting { some(on_stage.bubble) } else { none }
  var spots = plots.spots(show.gossip.town, show.parade())
  if tracing.close_up is some(spot) { spots.push(spot) }
  target_at(point, screen.plan, spots, bubble: bubble)
}

// `place` is in the browser's window.
pub fn target_under(place: Point) -> Target { under(on_plan(place.x, place.y)) }

pub fn hover(event: PointerEvent) {
  @hovering = if event.touch { none } else { on_plan(event.client_x, event.client_y) }
}

pub fn leave() { @hovering = none }

// A press on a panel ends in a click on the salon, if the panel goes meanwhile.
pub fn forget_press() { @pressed = :nothing }

pub fn press(event: PointerEvent) {
  if @carried is not none { return }
  @pressed = under(on_plan(event.client_x, event.client_y))
  chair = @pressed.chair() else return
  @drag.begin(show.salon.seating[chair], event.handle)
}

fn pick_up(customer: Customer) {
  @carried = customer
  @pressed = :nothing
}

pub fn carried_to() -> Point { on_plan(@drag.pointer.x, @drag.pointer.y) }

// A customer can be put in a chair that's behind the bubble, but not behind a panel or a button.
pub fn chair_under_carried() -> Chair? {
  if document.element_from_point(@drag.pointer.x, @drag.pointer.y)?.id != "salon" { return none }
  target_at(carried_to(), screen.plan, []).chair()
}

fn put_down() {
  customer = @carried.take() else return
  if chair_under_carried() is some(chair) { show.move(customer, chair) }
}

pub fn let_go() {
  @drag.stop()
  @carried = none
}

pub fn click() {
  dryers = copy show.salon.dryers
  match @pressed {
    :hood(chair) => show.set_lifted(chair, not dryers[chair].is_lifted)
    :dial(chair) => show.set_blast(chair, dryers[chair].blast.next())
    :customer(chair) => programme.introduce(show.salon.seating[chair])
    :happening(plot) => if show.gossip.town.at(plot) is some(found) { programme.trace_back(found) }
    :scenery => programme.turn_to(:town)
    :nothing => {}
  }
}
