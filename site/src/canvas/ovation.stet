// Paints the celebration of a granted wish: a banner is flown in, and the house throws roses.
import ../art/pictures { Picture }
import ../art/sketch { Point, jitter }
import ../screen
import ../show
import ../timing { ovation_seconds }
import ./easel { Easel }

const tributes: List<Picture> = [:rose, :spangle(:gold), :rose, :spangle(:white), :spangle(:pink)]
const thrown = 90
const fall_seconds = 3.5

// Someone who prefers stillness sees just the height of it.
fn moment() -> F64? {
  seconds = try show.ovation
  if screen.prefers_stillness() { ovation_seconds / 2 } else { seconds }
}

pub fn paint_tributes(edit easel: Easel) {
  seconds = moment() else return
  for i in 0..thrown {
    fallen = (seconds - (ovation_seconds - fall_seconds) * F64(i) / F64(thrown)) / fall_seconds
    if not (0 < fallen < 1) { continue }
    at = Point {
      x: screen.plan.width * (1 + jitter(F64(i))) / 2 + 40 * (fallen * 9 + F64(i)).sin(),
      y: (screen.plan.height + 120) * fallen - 60,
    }

    easel.show(tributes[i % tributes.size], at, tilt: fallen * 9 * jitter(F64(i) + 0.5))
  }
}

pub fn paint_banner(edit easel: Easel) {
  seconds = moment() else return
  window = screen.plan.window()
  raised = (1 - min(min(seconds, ovation_seconds - seconds), 1)).pow(2)
  easel.mask(window)
  at = Point { x: window.middle().x, y: window.top + 190 - 400 * raised }
  easel.show(:bravo, at, tilt: 0.04 * (seconds * 3).sin())
  easel.unmask()
}
