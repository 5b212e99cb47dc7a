// Puts one frame together from its cutouts.
import ../art/captions { bubble_height, bubble_tail, bubble_width, hint_width, thread }
import ../rules/customers { Customer }
import ../pointer
import ../programme
import ../art/floor_plan { FloorPlan }
import ../art/portrait { Mood }
import ../art/sketch { Point }
import ../rules/salon { Chair, chair_count }
import ../rules/sentence { is_exaggeration }
import ../rules/story { Link }
import ../art/plots
import ../show
import ../timing { hop_seconds }
import ../wording
import ./easel { Easel }

live link = programme.link
live is_tracing = programme.traced is not none
live speaker = show.gossip.salon.chair_of(@link.teller)
live tagged = programme.links.filter(other => other.trip() == @link.trip())

// `clock` drives the wobbles, and `bubble` is where the bubble has floated to so far.
pub type Scene {
  easel: Easel,
  plan: FloorPlan = :horseshoe,
  clock: F64 = 0.0,
  bubble: Point? = none,
}

pub fn Scene.new(take easel: Easel) -> Scene { Scene { easel } }

pub fn paint(edit scene: Scene, plan: FloorPlan, elapsed: F64) {
  scene.plan = plan
  is_still = show.is_paused or Window.matches_media("(prefers-reduced-motion: reduce)")
  if not is_still { scene.clock += elapsed }
  scene.easel.begin_frame(plan)
  scene.easel.show(:hall(plan), Point {})
  paint_town(edit scene)
  scene.easel.show(:proscenium, Point { x: plan.width / 2, y: plan.window().top })
  scene.easel.show(:limelight, plan.seat(@speaker).plus(0, -76), tilt: scene.clock / 2)
  for chair in 0..chair_count { paint_chair(edit scene, chair) }
  if ringed_chair() is some(chair) { scene.easel.show(:ring, plan.seat(chair).plus(0, -76)) }
  paint_thread(edit scene)
  paint_tags(edit scene)
  paint_surtitles(edit scene)
  if not is_everyone_staring() { paint_bubble(edit scene, elapsed) }
  if pointer.carried is some(customer) {
    scene.easel.show(
      :customer(customer, :agog),
      pointer.carried_to().plus(0, 60),
      scale: 1.15,
      tilt: 0.15,
    )
  } else {
    paint_hint(edit scene)
  }
}

fn ringed_chair() -> Chair? {
  if pointer.carried is not none { return pointer.chair_under_carried() }
  if programme.leaf == :salon { show.gossip.salon.chair_of(programme.customer) } else { none }
}

fn paint_hint(edit scene: Scene) {
  point = pointer.hovering else return
  text = wording.hint(pointer.hovered, show.gossip) else return
  reach = hint_width(text) / 2 + 6
  scene.easel.show(:hint(text), Point {
    x: point.x.clamp(reach, scene.plan.width - reach),
    y: point.y - 60,
  })
}

fn is_everyone_staring() -> Bool {
  not @is_tracing and show.parade() is some(progress) and progress > 0
}

fn paint_town(edit scene: Scene) {
  window = scene.plan.window()
  scene.easel.mask(window)
  for i, spot in plots.spots(show.gossip.town, show.parade()) {
    sentence = show.gossip.town.happenings[i].sentence()
    sway = (scene.clock * (if sentence.pace == :speedy { 9.0 } else { 2.4 }) + F64(spot.plot)).sin()
    at = spot.middle.plus(window.left, window.top + 3 * sway)
    is_dimmed = @is_tracing and programme.traced?.plot != spot.plot
    scene.easel.set_opacity(if is_dimmed { 0.3 } else { 1.0 })
    if spot.is_parading {
      scene.easel.show(:happening(sentence, 100), at, scale: spot.scale, tilt: sway * 0.04)
    } else {
      scene.easel.show(:happening(sentence, (spot.scale * 100).to_int_clamped(1, 100)), at)
    }
  }

  scene.easel.unmask()
}

// Until the bubble arrives, it still shows what the speaker was told.
fn has_arrived() -> Bool { @is_tracing or show.seconds >= hop_seconds }

fn paint_chair(edit scene: Scene, chair: Chair) {
  seat = scene.plan.seat(chair)
  dryer = show.gossip.salon.dryers[chair]
  if dryer.is_lifted { scene.easel.show(:hood(dryer), seat) }
  customer = show.gossip.salon.seating[chair]
  if pointer.carried != customer {
    scene.easel.show(:customer(customer, mood(chair, scene.clock)), seat)
  }

  if not dryer.is_lifted {
    rattle = F64(dryer.blast.loudness - 1) * 0.006 * (scene.clock * 31 + F64(chair) * 2).sin()
    scene.easel.show(:hood(dryer), seat, tilt: rattle)
  }

  scene.easel.show(:dial(dryer.blast), seat.plus(3, 24))
}

fn mood(chair: Chair, clock: F64) -> Mood {
  if is_everyone_staring() { return :agog }
  if chair == @speaker {
    return if (clock * 20).sin() > -0.4 { :talking } else { :smug }
  }

  if chair == @speaker + 1 or show.gossip.salon.dryers[chair].is_lifted { return :listening }
  if chair < @speaker { :smug } else { :dozing }
}

// A detective's thread, from the street to each culprit that the trace has reached on this trip.
fn paint_thread(edit scene: Scene) {
  traced = programme.traced else return
  var pins = List<Point>()
  window = scene.plan.window()
  for spot in plots.spots(show.gossip.town, show.parade()) {
    if spot.plot == traced.plot and @link.trip() == traced.story.trip() {
      pins.push(Point { x: window.left + spot.middle.x, y: window.top + spot.area().top })
    }
  }

  for culprit in @tagged {
    if culprit.at >= @link.at { pins.push(seat_of(culprit.teller, scene.plan).plus(0, -10)) }
  }

  scene.easel.draw(thread(pins))
}

fn seat_of(customer: Customer, plan: FloorPlan) -> Point {
  plan.seat(show.gossip.salon.chair_of(customer))
}

fn paint_tags(edit scene: Scene) {
  for culprit in @tagged {
    slot = culprit.changed_slot() else continue
    if culprit == @link and not has_arrived() { continue }
    seat = seat_of(culprit.teller, scene.plan)
    is_exaggerated = is_exaggeration(culprit.told, culprit.said)
    scene.easel.show(:tag(culprit.said.word(slot), is_exaggerated), seat.plus(0, -10))
  }
}

fn paint_surtitles(edit scene: Scene) {
  x = scene.plan.width / 2
  byline = if is_everyone_staring() { "And sure enough..." } else { wording.byline(@link) }
  scene.easel.show(:byline(byline), Point { x, y: 40 })
  if has_arrived() {
    scene.easel.show(:surtitle(@link.said, @link.changed_slot()), Point { x, y: 77 })
  } else {
    scene.easel.show(:surtitle(@link.told, none), Point { x, y: 77 })
  }
}

fn paint_bubble(edit scene: Scene, elapsed: F64) {
  seat = scene.plan.seat(@speaker)
  goal = bubble_spot(scene.plan, seat)
  bubble = (scene.bubble else goal).toward(goal, min(elapsed * 14, 1))
  scene.bubble = bubble
  scene.easel.draw([
    bubble_tail(bubble, seat.plus(16, if goal.y > seat.y { -30.0 } else { -90.0 })),
  ])
  if has_arrived() {
    scene.easel.show(
      :bubble(@link.said),
      bubble,
      scale: 1 + 0.25 * boing(programme.seconds() - hop_seconds),
    )
  } else {
    scene.easel.show(:bubble(@link.told), bubble)
  }
}

// The bubble floats above its speaker, unless she's just under the ceiling.
fn bubble_spot(plan: FloorPlan, seat: Point) -> Point {
  reach = bubble_width / 2 + 12
  above = seat.y - 160 - bubble_height / 2
  y = if above > bubble_height / 2 { above } else { seat.y + 56 + bubble_height / 2 }
  Point { x: (seat.x + 50).clamp(reach, plan.width - reach), y }
}

// A wobble that dies away.
fn boing(seconds: F64) -> F64 {
  if seconds < 0 or seconds > 1 { 0 } else { (seconds * 16).sin() * (-seconds * 5).exp() }
}
