test "each chair's hood, face and dial can be pointed at" (plan: FloorPlan, chair: Chair) {
  seat = plan.seat(chair)
  expect target_at(seat.plus(-30, -120), plan) == :hood(chair)
  expect target_at(seat.plus(20, -56), plan) == :customer(chair)
  expect target_at(seat.plus(3, 24), plan) == :dial(chair)
}
