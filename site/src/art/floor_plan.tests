test "the row is unbroken: each chair is beside, above or below the last" (plan: FloorPlan) {
  for chair in 1..=last_chair {
    gap = plan.seat(chair).distance_to(plan.seat(chair - 1))
    expect (gap - plan.seat_width()).abs() < 0.01 or gap == tier_height
  }
}

test "every chair has a place of its own, in a box and clear of the window" (
  plan: FloorPlan,
  a: Chair,
  b: Chair,
) {
  expect (plan.seat(a) == plan.seat(b)) == (a == b)
  expect plan.boxes().any(box => box.has(plan.seat(a))) and not plan.window().has(plan.seat(a))
}
