test "a curve passes through its points" {
  points = curve([0, 0, 10, 20, 30, 5]).points
  expect points.first() == Point {} and points.last() == Point { x: 30, y: 5 }
  expect points.has(Point { x: 10, y: 20 })
}

test "bounds include the width of the pen" {
  sketch = placed([line([0, 0, 10, 20], width: 4)], 100, 50)
  expect bounds(sketch) == Area { left: 98, top: 48, right: 112, bottom: 72 }
}

test "a fitted sketch is centered, and keeps its shape" {
  sketch = fitted([line([10, 10, 50, 30], width: 0)], 100, 100)
  expect bounds(sketch) == Area { left: -50, top: -25, right: 50, bottom: 25 }
}

test "a shape's ink is its inside and its outline, but a line has no inside" {
  corners: List<F64> = [0, 0, 100, 0, 100, 20, 20, 20, 20, 100, 0, 100]
  points = [(10.0, 50.0), (50.0, 60.0), (-10.0, 50.0), (103.0, -4.0), (21.0, 50.0)].map(
    ((x, y)) => Point { x, y }
  )

  shape = patch(:red, corners).edged(:black, width: 4)
  expect points.map(point => shape.distance_to(point)) == [0, 28, 8, 3, 0]
  expect points.map(point => line(corners, width: 4).distance_to(point)) == [8, 28, 28, 3, 0]
}
