// Puts one frame together, from the back to the front.
import ../art/captions { hover_label_width }
import ../art/sketch { Point }
import ../on_stage
import ../pointer
import ../press
import ../screen
import ../show
import ../tracing
import ../wording
import ./chairs
import ./easel { Easel }
import ./outdoors
import ./ovation
import ./talk

// `clock` drives the wobbles, and `bubble` is where the bubble has floated to so far.
pub type Scene { easel: Easel, clock: F64 = 0.0, bubble: Point }

pub fn Scene.new(take easel: Easel) -> Scene { Scene { easel, bubble: on_stage.bubble } }

pub fn Scene.paint(edit self, elapsed: F64) {
  if not show.is_paused and not screen.prefers_stillness() { @clock += elapsed }
  @bubble = @bubble.toward(on_stage.bubble, min(elapsed * 14, 1))

  @easel.begin_frame(screen.plan)
  @easel.show(:hall(screen.plan), Point {})
  ovation.paint_banner(edit @easel)
  outdoors.paint(edit @easel, @clock)
  @easel.show(:proscenium, Point { x: screen.plan.width / 2, y: screen.plan.window().top })
  chairs.paint(edit @easel, @clock)
  paint_trace(edit @easel, @clock)
  talk.paint(edit @easel, @bubble)
  ovation.paint_tributes(edit @easel)
  paint_pointer(edit @easel)
}

// The thread runs behind the close-up and the culprit, so as to hide neither.
fn paint_trace(edit easel: Easel, clock: F64) {
  close_up = tracing.close_up else return
  talk.paint_thread(easel)
  outdoors.paint_happening(edit easel, close_up, clock)
  chairs.paint_chair(edit easel, on_stage.speaker, clock)
  chairs.paint_badge(edit easel, on_stage.speaker)
}

fn paint_pointer(edit easel: Easel) {
  if press.carried is some(customer) {
    at = press.carried_to().plus(0, 60)
    easel.show(:customer(customer, :agog), at, tilt: 0.15)
    chairs.paint_rosette(edit easel, customer, at)
    return
  }

  point = pointer.hovering else return

  // A label would only cover the close-up.
  if tracing.traced is some(traced) and pointer.hovered == :happening(traced.plot) { return }
  text = wording.hover_label(pointer.hovered, show.gossip) else return
  reach = hover_label_width(text) / 2 + 6
  x = point.x.clamp(reach, screen.plan.width - reach)
  easel.show(:hover_label(text), Point { x, y: point.y - 60 })
}
