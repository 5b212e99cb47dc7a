// Paints the happenings in the window.
import ../art/plots { Spot }
import ../screen
import ../show
import ../tracing
import ./easel { Easel }

pub fn paint(edit easel: Easel, clock: F64) {
  easel.mask(screen.plan.window())

  // The whole town fades behind a close-up.
  if tracing.is_open { easel.set_opacity(0.35) }
  for spot in plots.spots(show.gossip.town, show.parade()) {
    paint_happening(edit easel, spot, clock)
  }

  easel.unmask()
}

pub fn paint_happening(edit easel: Easel, spot: Spot, clock: F64) {
  window = screen.plan.window()
  tempo = if spot.sentence.pace == :speedy { 9.0 } else { 2.4 }
  sway = (clock * tempo + F64(spot.plot)).sin()
  at = spot.middle.plus(window.left, window.top + 3 * sway)
  (picture, scale) = spot.picture()
  easel.show(picture, at, scale: scale, tilt: if spot.is_parading { sway * 0.04 } else { 0 })
}
