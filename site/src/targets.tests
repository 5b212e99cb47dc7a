test "each chair's hood, face and dial can be pointed at" (plan: FloorPlan, chair: Chair) {
  seat = plan.seat(chair)
  expect target_at(seat.plus(-30, -120), plan, []) == :hood(chair)
  expect target_at(seat.plus(20, -56), plan, []) == :customer(chair)
  expect target_at(seat.plus(3, 24), plan, []) == :dial(chair)
}

test "a click in the window finds whatever is in front" {
  settled = Spot { plot: 3, middle: Point { x: 100, y: 100 }, scale: 0.3 }
  passing = Spot { plot: 7, middle: Point { x: 400, y: 100 }, scale: 1 }
  found =
    [380.0, 480, 1200].map(x => target_at(Point { x, y: 224 }, :horseshoe, [settled, passing]))
  expect found == [:happening(3), :happening(7), :scenery]
}
