import random
import ./art/pictures { Picture }
import ./art/plots
import ./art/sketch { bounds, placed }
import ./rules/gossip { Gossip, dull_truth }
import ./rules/hearing { Roll }
import ./rules/salon { Salon }
import ./rules/sentence { Sentence }
import ./visits { Part, Part, full_town }

test "each chair's hood, face and dial can be pointed at" (plan: FloorPlan, chair: Chair) {
  hood = Part.hood.on_plan(chair + 1, plan: plan)
  face = Part.face.on_plan(chair + 1, plan: plan)
  dial = Part.dial.on_plan(chair + 1, plan: plan)

  // Nobody aims at the very middle.
  expect target_at(hood.plus(-30, 0), plan, []) == :hood(chair)
  expect target_at(face.plus(20, -14), plan, []) == :customer(chair)
  expect target_at(dial.plus(3, 0), plan, []) == :dial(chair)
}

test "a click in the window finds whatever is in front" {
  sentence = Sentence { who: :mayor, deed: :bought, what: :coat }
  settled = Spot { plot: 3, sentence, middle: Point { x: 100, y: 100 }, scale: 0.3 }
  passing = Spot { plot: 7, sentence, middle: Point { x: 400, y: 100 }, scale: 1 }

  // Both frames reach 480, but the one that's passing has no ink until further on.
  found =
    [380.0, 480, 520, 1200].map(x => target_at(Point { x, y: 224 }, :horseshoe, [settled, passing]))
  expect found == [:happening(3), :happening(3), :happening(7), :scenery]
}

test "wherever a parade has got to, ink that can be seen finds its own happening" (
  plan: FloorPlan,
  seed: Int,
  percent: Roll,
) {
  var luck = random.new(seed), gossip = Gossip(Salon(), full_town())
  gossip.change_subject(dull_truth(edit luck))
  while not gossip.has_come_true() { gossip.advance(edit luck) }
  (window, spots) = (plan.window(), plots.spots(gossip.town, F64(percent) / 100))

  // From the front to the back, each is placed as outdoors.paint places it.
  var in_front = List<sketch.Area>()
  for at, spot in reverse spots {
    size = if spot.is_parading { 100 } else { (spot.scale * 100).to_int_clamped(1, 100) }
    marks = placed(
      Picture.happening(gossip.town.happenings[at].sentence(), size).sketch(),
      window.left + spot.middle.x,
      window.top + spot.middle.y,
      scale: if spot.is_parading { spot.scale } else { 1 },
    )

    point = marks[luck.below(marks.size)].points[0]
    if window.has(point) and not in_front.any(area => area.has(point)) {
      expect target_at(point, plan, spots) == :happening(spot.plot)
    }

    in_front += marks.map(mark => bounds([mark]))
  }
}
