fn each_camera() -> Camera {
  (width, height) = each((1280.0, 620.0), (390.0, 480.0), (840.0, 230.0))
  Camera.fitting(width, height)
}

test "a point on the screen leads back to its place in the plane" (point: Point) {
  camera = each_camera()
  (x, y) = camera.to_screen(F64(point.x), F64(point.y))
  expect camera.to_plane(x, y) == point
}

test "the whole of the rings is on the screen" {
  camera = each_camera()
  for degrees in 0..360 {
    angle = F64(degrees).to_radians()
    (x, y) = camera.to_screen(410.0 * angle.cos(), 410.0 * angle.sin())
    expect 0.0 < x < camera.width and 0.0 < y < camera.height
  }
}

test "the planet hides only the rings that are behind it" {
  camera = Camera.fitting(1280.0, 620.0)
  expect camera.shows_rings_at(Point { x: 0, y: 200 })
  expect not camera.shows_rings_at(Point { x: 0, y: -200 })
  expect camera.shows_rings_at(Point { x: 0, y: -350 })
  expect not camera.shows_rings_at(Point { x: 420, y: 0 })
}

test "a step meets the rings if it ends on them or crosses them, but not behind the globe" {
  camera = Camera.fitting(1280.0, 620.0)
  (center, near_side) = (Point { x: 0, y: 0 }, Point { x: 0, y: 200 })
  expect camera.shows_rings_between(near_side, near_side)
  expect camera.shows_rings_between(center, Point { x: 0, y: 450 })
  expect not camera.shows_rings_between(center, center)
  expect not camera.shows_rings_between(center, Point { x: 0, y: -200 })
  expect not camera.shows_rings_between(Point { x: -300, y: 420 }, Point { x: 300, y: 420 })
}
