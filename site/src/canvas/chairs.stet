// Paints the customers under their dryers.
import ../art/portrait { Mood }
import ../art/sketch { Point }
import ../pointer
import ../programme
import ../rules/salon { Chair, chair_count }
import ../screen
import ../show
import ./easel { Easel }

pub fn paint(edit easel: Easel, clock: F64) {
  if not programme.is_hushed {
    easel.show(:limelight, head_in(programme.speaker), tilt: clock / 2)
  }

  for chair in 0..chair_count { paint_chair(edit easel, chair, clock) }
  if ringed_chair() is some(chair) { easel.show(:ring, head_in(chair)) }
}

fn head_in(chair: Chair) -> Point { screen.plan.seat(chair).plus(0, -76) }

pub fn paint_chair(edit easel: Easel, chair: Chair, clock: F64) {
  seat = screen.plan.seat(chair)
  dryer = show.salon.dryers[chair]
  customer = show.salon.seating[chair]
  rattle = F64(dryer.blast.loudness - 1) * 0.006 * (clock * 31 + F64(chair) * 2).sin()

  if dryer.is_lifted { easel.show(:hood(dryer), seat) }
  if pointer.carried != customer { easel.show(:customer(customer, mood(chair, clock)), seat) }
  if not dryer.is_lifted { easel.show(:hood(dryer), seat, tilt: rattle) }
  easel.show(:dial(dryer.blast), seat.plus(3, 24))
}

fn mood(chair: Chair, clock: F64) -> Mood {
  if programme.is_everyone_staring() { return :agog }
  if programme.is_hushed {
    return if show.salon.dryers[chair].is_lifted { :listening } else { :dozing }
  }

  if chair == programme.speaker and (clock * 20).sin() > -0.4 { return :talking }
  if chair == programme.speaker + 1 or show.salon.dryers[chair].is_lifted { return :listening }

  if chair <= programme.speaker { :smug } else { :dozing }
}

fn ringed_chair() -> Chair? {
  if pointer.carried is not none { return pointer.chair_under_carried() }
  if programme.leaf == :salon { show.salon.chair_of(programme.customer) } else { none }
}
