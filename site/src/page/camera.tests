import ../world { World, step_seconds }

fn camera_in(width: F32, height: F32) -> Camera {
  var camera = Camera()
  camera.resize(vec2(width, height), 0)
  camera
}

fn is_about(a: Vec2, b: Vec2) -> Bool { (a - b).length() < 0.01 }

test "zooming keeps the same ground under the pointer" {
  var camera = camera_in(1024, 624)
  expect is_about(camera.ground_at(vec2(240, 416)), vec2(30, 50))
  camera.drag(vec2(240, 416), Vec2.zero(), 3)
  expect is_about(camera.ground_at(vec2(240, 416)), vec2(30, 50))
  camera.drag(vec2(300, 400), vec2(60, -16), 1)
  expect is_about(camera.ground_at(vec2(300, 400)), vec2(30, 50))
}

test "the picture is fitted above the toolbar, and runs on behind it at the same scale" {
  var camera = Camera()
  camera.resize(vec2(1024, 724), 100)
  view = camera.view()
  expect is_about(view.top_left, vec2(0, top)) and is_about(view.size, vec2(128, 90.5))
  expect is_about(camera.ground_at(vec2(240, 704)), vec2(30, 100))
}

test "no gesture takes a phone's window off the picture" (gestures: List<(i16, i16, u8)>) {
  var camera = camera_in(390, 800)
  for (x, y, scale) in gestures {
    camera.drag(vec2(100, 300), vec2(F32(x), F32(y)), F32(scale) / 64)
    view = camera.view()
    far_corner = view.top_left + view.size
    expect view.top_left.x > -0.01 and far_corner.x < 128.01

    // From top to bottom, it's either inside the picture or shows all of it.
    is_inside = view.top_left.y > top - 0.01 and far_corner.y < bottom + 0.01
    expect is_inside or (view.top_left.y < top + 0.01 and far_corner.y > bottom - 0.01)
  }
}

test "a narrow window drifts until what it follows is in view" {
  var camera = camera_in(390, 800)
  for _ in 0..300 { camera.follow(vec2(15, 40), 1.0 / 60.0) }
  view = camera.view()
  expect view.top_left.x < 10 and view.top_left.x + view.size.x > 20
}

test "any place on the field can be brought into view, in any window and at any zoom" (
  width: u8,
  height: u8,
  zoom: u8,
  x: u8,
  y: u8,
) {
  var camera = camera_in(F32(width) * 16, F32(height) * 16)
  camera.zoom_by(F32(zoom) / 32)
  at = land.keep_inside(vec2(F32(x) / 2, F32(y) / 3))
  camera.bring_into_view(at)
  view = camera.view()
  from_corner = picture.place(at) - view.top_left
  expect 0 < from_corner.x < view.size.x and 0 < from_corner.y < view.size.y
}

// The ring reaches 4.7 paces from the fox when it's full.
fn shows_ring(camera: Camera, fox: Vec2) -> Bool {
  view = camera.view()
  (first, last) =
    (picture.place(fox - 4.7) - view.top_left, picture.place(fox + 4.7) - view.top_left)
  first.x > 0 and first.y > 0 and last.x < view.size.x and last.y < view.size.y
}

test "zoomed out, the fox's whole ring is in any window, wherever it and the flock go" (
  frames: List<((u8, u8), (u8, u8), u8, Bool)>,
) {
  var camera = Camera()
  for ((width, height), (x, y), flock_x, is_led) in frames {
    fox = land.keep_inside(vec2(F32(x) / 2, F32(y) / 3))
    camera.resize(vec2(320 + F32(width) * 8, 390 + F32(height) * 4), 100)
    if is_led {
      camera.follow_fox(fox, 0.1)
    } else {
      camera.follow_flock(vec2(F32(flock_x) / 2, 40), fox, 0.1)
    }

    camera.track_fox(fox)
    expect shows_ring(camera, fox)
  }
}

test "a phone that's left alone keeps the fox in view, and nearly always some of the flock" {
  var world = World.opening(), camera = camera_in(390, 728), with_flock = 0
  for _ in 0..300 {
    for _ in 0..60 {
      world.step()
      camera.follow_flock(world.flock.pasture.center, world.hunt.fox.at, step_seconds)
      camera.track_fox(world.hunt.fox.at)
      expect shows_ring(camera, world.hunt.fox.at)
    }

    left = camera.view().top_left.x
    if world.flock.birds.any(bird => left < bird.at.x < left + 60) { with_flock += 1 }
  }

  expect world.hunt.feathers + world.hunt.times_foiled >= 3 and with_flock > 270
}

// A drift covers a fortieth of the way in each step, and the fox is less than a hundred paces off.
test "the viewer can look away from the fox, and the view then drifts back without a jump" {
  (fox, flock) = (each(vec2(27, 63), vec2(0.5, 63)), vec2(108, 40))
  var camera = camera_in(390, 728)
  camera.track_fox(fox)
  camera.drag(vec2(10, 300), vec2(-380, 0), 1)
  camera.track_fox(fox)
  expect not shows_ring(camera, fox)
  for _ in 0..300 {
    before = camera.view().top_left.x
    camera.follow_flock(flock, fox, step_seconds)
    camera.track_fox(fox)
    expect (camera.view().top_left.x - before).abs() < 2.5
  }

  expect shows_ring(camera, fox)
}

test "zoomed in by up to a tenth, the view comes back for the fox's whole ring, and then keeps it" (
  window: (u8, u8),
  zoom: u8,
  looked_away: (i8, i8),
  first: (u8, u8),
  frames: List<((u8, u8), (u8, u8), Bool)>,
) {
  var camera = camera_in(320 + F32(window.0) * 8, 290 + F32(window.1) * 4)
  camera.drag(
    vec2(100, 100),
    vec2(F32(looked_away.0), F32(looked_away.1)) * 8,
    1 + F32(zoom) / 2560,
  )
  for _ in 0..100 {
    camera.follow_flock(vec2(64, 40), place_of(first), 0.1)
    camera.track_fox(place_of(first))
  }

  expect shows_ring(camera, place_of(first))
  for (fox, flock, is_led) in frames {
    if is_led {
      camera.follow_fox(place_of(fox), 0.1)
    } else {
      camera.follow_flock(place_of(flock), place_of(fox), 0.1)
    }

    camera.track_fox(place_of(fox))
    expect shows_ring(camera, place_of(fox))
  }
}

fn place_of(drawn: (u8, u8)) -> Vec2 { land.keep_inside(vec2(F32(drawn.0) / 2, F32(drawn.1) / 3)) }

// ## The way to the den

test "on a small phone, a fox at (100, 40) is shown that the den is off to the left" {
  var camera = Camera()
  camera.resize(vec2(320, 568), 120)
  camera.track_fox(vec2(27, 63))
  expect camera.signpost_to(vec2(27, 63), 90) is none
  camera.track_fox(vec2(100, 40))
  signpost = camera.signpost_to(vec2(27, 63), 90) else panic("the den should be out of view")
  expect signpost.at.x == 28 and 300 < signpost.at.y < 400 and signpost.heading.x < -0.99
}

test "in any view, the den can be seen, or else a signpost that can be seen points at it" (
  width: u8,
  height: u8,
  gestures: [(i8, i8, u8); 3],
) {
  (window, den) = (vec2(320 + F32(width) * 8, 390 + F32(height) * 4), vec2(27, 63))
  var camera = Camera()
  camera.resize(window, 100)
  for (x, y, scale) in gestures {
    camera.drag(window / 2, vec2(F32(x), F32(y)) * 20, F32(scale) / 32)
    (first, last) = (camera.ground_at(vec2(0, 90)), camera.ground_at(window - vec2(0, 100)))
    if camera.signpost_to(den, 90) is some(signpost) {
      expect not (first.x + 0.01 < den.x < last.x - 0.01 and first.y + 0.01 < den.y < last.y - 0.01)
      expect 22 < signpost.at.x < window.x - 22 and 112 < signpost.at.y < window.y - 122
      way = picture.place(den - camera.ground_at(signpost.at)).normalize_or_zero()
      expect is_about(signpost.heading, way)
    } else {
      expect first.x - 0.01 < den.x < last.x + 0.01 and first.y - 0.01 < den.y < last.y + 0.01
    }
  }
}
