// Paints what's being said, and who is to blame for it.
import ../art/captions { bubble_tail, thread }
import ../art/sketch { Point }
import ../on_stage
import ../rules/customers { Customer }
import ../rules/sentence { Slot, is_exaggeration }
import ../rules/story { Link, Telling }
import ../screen
import ../show
import ../tags { tagged }
import ../timing { hop_seconds }
import ../tracing
import ../wording
import ./easel { Easel }

pub fn paint(edit easel: Easel, bubble: Point) {
  for link in tagged(on_stage.links, on_stage.link) { paint_tag(edit easel, as_yet(link)) }
  paint_surtitles(edit easel, on_stage.link)
  if on_stage.has_bubble() { paint_bubble(edit easel, bubble) }
}

// A telling, as far as the bubble has got with it.
fn as_yet(link: Link) -> Link {
  if link == on_stage.link { Link { ..link, said: on_stage.in_bubble } } else { link }
}

fn seat_of(customer: Customer) -> Point { screen.plan.seat(show.salon.chair_of(customer)) }

// A detective's thread, from the street to each culprit that the trace has reached on this trip.
pub fn paint_thread(easel: Easel) {
  traced = tracing.traced else return
  var knots = List<Point>()
  if on_stage.link.trip() == traced.story.trip() and tracing.close_up_area is some(area) {
    knots.push(area.middle().plus(0, area.height() / 4))
  }

  for link in on_stage.links {
    if link.trip() == on_stage.link.trip() and link.at >= on_stage.link.at {
      knots.push(seat_of(link.teller).plus(0, -10))
    }
  }

  easel.draw(thread(knots))
}

fn paint_tag(edit easel: Easel, link: Link) {
  slot = link.changed_slot() else return
  is_exaggerated = is_exaggeration(link.told, link.said)
  easel.show(:tag(link.said.word(slot), is_exaggerated), seat_of(link.teller).plus(0, -10))
}

fn paint_surtitles(edit easel: Easel, link: Link) {
  // The words under a customer's name are the ones that the story's history has for her.
  proved require on_stage.story.tellings.get(link.at)
    == Telling { teller: link.teller, said: link.said }

  x = screen.plan.width / 2
  (byline, marked) = commentary(link)
  easel.show(:byline(byline), Point { x, y: 40 })
  easel.show(:surtitle(link.said, marked), Point { x, y: 77 })
}

// The line above a surtitle, and its words to mark: what has just changed, or what missed a wish.
fn commentary(link: Link) -> (Text, List<Slot>) {
  if show.attempt is some(attempt) and not on_stage.has_bubble() {
    return (wording.attempt_byline(attempt), attempt.missed_slots())
  }

  byline = if on_stage.is_everyone_staring() { "And sure enough..." } else { wording.byline(link) }
  (byline, if link.changed_slot() is some(slot) { [slot] } else { [] })
}

fn paint_bubble(edit easel: Easel, bubble: Point) {
  seat = screen.plan.seat(on_stage.speaker)
  mouth = seat.plus(16, if bubble.y > seat.y { -30.0 } else { -90.0 })
  easel.draw([bubble_tail(bubble, mouth)])
  easel.show(
    :bubble(on_stage.in_bubble),
    bubble,
    scale: 1 + boing(on_stage.seconds() - hop_seconds) / 4,
  )
}

// A wobble that dies away.
fn boing(seconds: F64) -> F64 {
  if seconds < 0 or seconds > 1 { 0 } else { (seconds * 16).sin() * (-seconds * 5).exp() }
}
