test "each patch's center is in that patch" {
  for patch in 0..patch_count { expect patch_at(patch_center(patch)) == patch }
}

test "a place outside the field belongs to the nearest patch" {
  expect patch_at(vec2(-9, -9)) == 0 and patch_at(vec2(500, 500)) == patch_count - 1
}
