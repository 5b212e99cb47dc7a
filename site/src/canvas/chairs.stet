// Paints the customers under their dryers.
import ../art/portrait { Mood }
import ../art/sketch { Point }
import ../on_stage
import ../press
import ../programme
import ../rules/customers { Customer }
import ../rules/salon { Chair, chair_count }
import ../screen
import ../show
import ./easel { Easel }

// A wish's dice are slow to deal, so its badges aren't worked out for each frame.
live badges =
  show.attempt.map(attempt => List.filled_by(chair_count, chair => attempt.badge(chair)))

pub fn paint(edit easel: Easel, clock: F64) {
  if show.ovation is not none and show.attempt is some(attempt) {
    easel.show(
      :limelight,
      head_in(show.salon.chair_of(attempt.wish.customer)),
      scale: 1.4,
      tilt: clock,
    )
  } else if not on_stage.is_hushed {
    easel.show(:limelight, head_in(on_stage.speaker), tilt: clock / 2)
  }

  for chair in 0..chair_count { paint_chair(edit easel, chair, clock) }
  for chair in 0..chair_count { paint_badge(edit easel, chair) }
  if ringed_chair() is some(chair) { easel.show(:ring, head_in(chair)) }
}

fn head_in(chair: Chair) -> Point { screen.plan.seat(chair).plus(0, -76) }

pub fn paint_chair(edit easel: Easel, chair: Chair, clock: F64) {
  seat = screen.plan.seat(chair)
  dryer = show.salon.dryers[chair]
  customer = show.salon.seating[chair]
  rattle = F64(dryer.blast.loudness - 1) * 0.006 * (clock * 31 + F64(chair) * 2).sin()

  if dryer.is_lifted { easel.show(:hood(dryer), seat) }
  if press.carried != customer { easel.show(:customer(customer, mood(chair, clock)), seat) }
  if not dryer.is_lifted { easel.show(:hood(dryer), seat, tilt: rattle) }
  easel.show(:dial(dryer.blast), seat.plus(3, 24))
  if press.carried != customer { paint_rosette(edit easel, customer, seat) }
}

pub fn paint_rosette(edit easel: Easel, customer: Customer, seat: Point) {
  if show.rosettes.is_worn_by(customer) { easel.show(:rosette, seat.plus(29, -42)) }
}

pub fn paint_badge(edit easel: Easel, chair: Chair) {
  worn = @badges else return
  badge = worn[chair] else return
  easel.show(:badge(badge.slips_at, badge.will_slip), screen.plan.seat(chair).plus(-30, -44))
}

fn mood(chair: Chair, clock: F64) -> Mood {
  if show.ovation is not none {
    return if (clock * 7 + F64(chair)).sin() > 0 { :talking } else { :agog }
  }

  if on_stage.is_everyone_staring() { return :agog }
  if on_stage.is_hushed {
    return if show.salon.dryers[chair].is_lifted { :listening } else { :dozing }
  }

  if chair == on_stage.speaker and (clock * 20).sin() > -0.4 { return :talking }
  if chair == on_stage.speaker + 1 or show.salon.dryers[chair].is_lifted { return :listening }

  if chair <= on_stage.speaker { :smug } else { :dozing }
}

fn ringed_chair() -> Chair? {
  if press.carried is not none { return press.chair_under_carried() }
  if programme.leaf == :salon { show.salon.chair_of(programme.customer) } else { none }
}
