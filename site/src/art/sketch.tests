test "a curve passes through its points" {
  points = curve([0, 0, 10, 20, 30, 5]).points
  expect points.first() == Point {} and points.last() == Point { x: 30, y: 5 }
  expect points.has(Point { x: 10, y: 20 })
}

test "bounds include the width of the pen" {
  sketch = placed([line([0, 0, 10, 20], width: 4)], 100, 50)
  expect bounds(sketch) == Area { left: 98, top: 48, right: 112, bottom: 72 }
}

test "a fitted sketch is centered, and keeps its shape" {
  sketch = fitted([line([10, 10, 50, 30], width: 0)], 100, 100)
  expect bounds(sketch) == Area { left: -50, top: -25, right: 50, bottom: 25 }
}
