fn camera_in(width: F32, height: F32) -> Camera {
  var camera = Camera()
  camera.resize(vec2(width, height), 0)
  camera
}

fn is_about(a: Vec2, b: Vec2) -> Bool { (a - b).length() < 0.01 }

test "zooming keeps the same ground under the pointer" {
  var camera = camera_in(1024, 624)
  expect is_about(camera.ground_at(vec2(240, 416)), vec2(30, 50))
  camera.drag(vec2(240, 416), Vec2.zero(), 3)
  expect is_about(camera.ground_at(vec2(240, 416)), vec2(30, 50))
  camera.drag(vec2(300, 400), vec2(60, -16), 1)
  expect is_about(camera.ground_at(vec2(300, 400)), vec2(30, 50))
}

test "the picture is fitted above the toolbar, and runs on behind it at the same scale" {
  var camera = Camera()
  camera.resize(vec2(1024, 724), 100)
  view = camera.view()
  expect is_about(view.top_left, vec2(0, top)) and is_about(view.size, vec2(128, 90.5))
  expect is_about(camera.ground_at(vec2(240, 704)), vec2(30, 100))
}

test "no gesture takes a phone's window off the picture" (gestures: List<(i16, i16, u8)>) {
  var camera = camera_in(390, 800)
  for (x, y, scale) in gestures {
    camera.drag(vec2(100, 300), vec2(F32(x), F32(y)), F32(scale) / 64)
    view = camera.view()
    far_corner = view.top_left + view.size
    expect view.top_left.x > -0.01 and far_corner.x < 128.01

    // From top to bottom, it's either inside the picture or shows all of it.
    is_inside = view.top_left.y > top - 0.01 and far_corner.y < bottom + 0.01
    expect is_inside or (view.top_left.y < top + 0.01 and far_corner.y > bottom - 0.01)
  }
}

test "a narrow window drifts until what it follows is in view" {
  var camera = camera_in(390, 800)
  for _ in 0..300 { camera.follow(vec2(15, 40), 1.0 / 60.0) }
  view = camera.view()
  expect view.top_left.x < 10 and view.top_left.x + view.size.x > 20
}

test "any place on the field can be brought into view, in any window and at any zoom" (
  width: u8,
  height: u8,
  zoom: u8,
  x: u8,
  y: u8,
) {
  var camera = camera_in(F32(width) * 16, F32(height) * 16)
  camera.zoom_by(F32(zoom) / 32)
  at = land.keep_inside(vec2(F32(x) / 2, F32(y) / 3))
  camera.bring_into_view(at)
  view = camera.view()
  from_corner = picture.place(at) - view.top_left
  expect 0 < from_corner.x < view.size.x and 0 < from_corner.y < view.size.y
}
