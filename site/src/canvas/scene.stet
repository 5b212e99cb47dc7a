// Puts one frame together from its cutouts.
import ../art/floor_plan { FloorPlan }
import ../art/portrait { Mood }
import ../art/sketch { Point }
import ../rules/salon { Chair, Salon, chair_count }
import ./easel { Easel }

pub fn paint(edit easel: Easel, plan: FloorPlan) {
  salon = Salon()
  easel.begin_frame(plan)
  easel.show(:hall(plan), Point {})
  for chair in 0..chair_count {
    paint_chair(edit easel, plan.seat(chair), salon, chair, :dozing)
  }
}

fn paint_chair(edit easel: Easel, seat: Point, salon: Salon, chair: Chair, mood: Mood) {
  dryer = salon.dryers[chair]
  if dryer.is_lifted { easel.show(:hood(dryer), seat) }
  easel.show(:customer(salon.seating[chair], mood), seat)
  if not dryer.is_lifted { easel.show(:hood(dryer), seat) }
  easel.show(:dial(dryer.blast), seat.plus(3, 24))
}
