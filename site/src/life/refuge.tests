fn refuge_from(fox: Vec2, posts: [Vec2]) -> Vec2 {
  land.from_point(
    open_ground(land.to_point(fox), posts.map(land.to_point), at => (at - fox).length())
  )
}

// Together these see the whole field but its far left corner, which is left to one more.
const guard: List<Vec2> = [
  vec2(48, 20), vec2(80, 20), vec2(112, 20), vec2(16, 60), vec2(48, 60), vec2(80, 60),
  vec2(112, 60),
]

// The corner is 28.04 paces from (20.5, 20.15).
test "the fox finds a sliver of unwatched ground, even one that's less than ten paces off" {
  fox = each(vec2(60, 40), vec2(3, 3))
  expect refuge_from(fox, guard + [vec2(20.5, 20.15)]) == vec2(0.5, 0.5)
}

// The last post leaves slivers in both of the left corners, and the far one is wider.
test "a sliver that's ten paces off is better than a wider one that's nearer" {
  posts =
    guard.filter(post => post != vec2(16, 60)) + [vec2(20.5, 20.5), vec2(20.5, 59.85), vec2(5, 40)]
  expect refuge_from(vec2(60, 40), posts) == vec2(0.5, 0.5)
  expect refuge_from(vec2(3, 3), posts) == vec2(0.5, 79.5)
}

test "on a field that's all watched, the fox runs as far from the guard as it can" {
  expect refuge_from(vec2(60, 40), guard + [vec2(19, 20)]) == vec2(0.5, 0.5)
}

test "the fox can stand on every point of the field, and make for just that point" {
  for k in 0..=2032 {
    spot = Point { x: field.low.x + k, y: min(field.low.y + k, field.high.y) }
    expect land.to_point(land.keep_inside(land.from_point(spot))) == spot
  }
}
