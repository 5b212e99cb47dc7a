// One press of a finger or a mouse, from start to finish. These run in this order:
//
// 1. `reset` forgets what the press before was aimed at.
// 2. `begin_on_salon` or `begin_elsewhere`, but never both, decides whether this one counts. On the
//    salon it's then aimed at what's under it, and may become a drag.
// 3. `end` hears of its click, and swallows that if the press doesn't count.
// 4. `act`, for a click on the salon, does what the press was aimed at.
//
// The second step is called from the markup, since only there is an event's time on the clock that
// a page test moves.
import browser
import extra/sortable/dragging
import ./art/sketch { Point }
import ./pointer
import ./programme
import ./rules/customers { Customer }
import ./rules/salon { Chair }
import ./screen
import ./show
import ./taps { Tap }
import ./targets { Target, target_at }

// A click goes to whatever was pressed, and not to where it lands. That's because the browser sends
// the salon one at the end of any drag, and if a panel goes from under the finger.
type Press = ignored | aimed_at(Target)

var press = Press.aimed_at(:nothing)

// The last press that counted, if it could be the first half of a double tap.
var first_tap: Tap? = none

// The customer who is being dragged to another chair.
pub var carried: Customer? = none

live drag = dragging.drag<Customer>(
  on.lift: pick_up(value),
  on.follow: {},
  on.drop: put_down(),
  on.cancel: @carried = none,
)

// With `capture`, a listener hears of an event before any part of the page does.
pub fn watch() {
  window.on_pointerdown(_ => reset(), capture: true)
  window.on_click(event => end(event), capture: true)
  window.on_keydown(_ => stop_ignoring(), capture: true)

  // Or else the browser would move the focus, open a list or a menu, or select a word.
  window.on_mousedown(event => swallow_if_ignored(event), capture: true)
  window.on_contextmenu(event => swallow_if_ignored(event), capture: true)
  document.on_selectstart(event => swallow_if_ignored(event), capture: true)
}

fn reset() { @press = :aimed_at(:nothing) }

pub fn begin_on_salon(event: PointerEvent) {
  judge(event)
  if @press == :ignored or @carried is not none { return }
  target = pointer.target_under(Point { x: event.client_x, y: event.client_y })
  @press = :aimed_at(target)
  if target.chair() is some(chair) { @drag.begin(show.salon.seating[chair], event.handle) }
}

// The page hears of the salon's presses too, after the salon has.
pub fn begin_elsewhere(event: PointerEvent) {
  if browser.event_of(event.handle)?.target_element?.id != "salon" { judge(event) }
}

fn judge(event: PointerEvent) {
  if @first_tap is some(tap) and tap.is_doubled_by(event) {
    @press = :ignored
  } else {
    @first_tap = Tap.begun_by(event)
  }
}

fn end(event: UIEvent) {
  // A screen reader's click comes of no press.
  if event.detail == 0 { return }
  swallow_if_ignored(event)
  if edit @first_tap is some(tap) { tap.end() }
}

pub fn act() {
  :aimed_at(target) = @press else return
  dryers = copy show.salon.dryers
  match target {
    :hood(chair) => show.set_lifted(chair, not dryers[chair].is_lifted)
    :dial(chair) => show.set_blast(chair, dryers[chair].blast.next())
    :customer(chair) => programme.introduce(show.salon.seating[chair])
    :happening(plot) => if show.gossip.town.at(plot) is some(found) { programme.trace_back(found) }
    :scenery => programme.turn_to(:town)
    :nothing => {}
  }
}

fn swallow_if_ignored(event: Event) {
  if @press != :ignored { return }
  event.prevent_default()
  event.stop_propagation()
}

// A key is no part of a double tap, and nor is whatever comes after it.
fn stop_ignoring() {
  @first_tap = none
  if @press == :ignored { reset() }
}

// The click that ends a drag mustn't act on the chair where it began.
fn pick_up(customer: Customer) {
  @carried = customer
  reset()
}

pub fn carried_to() -> Point {
  pointer.on_plan(Point { x: @drag.pointer.x, y: @drag.pointer.y })
}

// A customer can be put in a chair that's behind the bubble, but not behind a panel or a button.
pub fn chair_under_carried() -> Chair? {
  if document.element_from_point(@drag.pointer.x, @drag.pointer.y)?.id != "salon" { return none }
  target_at(carried_to(), screen.plan, []).chair()
}

fn put_down() {
  customer = @carried.take() else return
  if chair_under_carried() is some(chair) { show.move(customer, chair) }
}

pub fn let_go() {
  @drag.stop()
  @carried = none
}
