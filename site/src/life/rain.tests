// What a shower does to the ground and to the flock.
import shading { vec2 }
import ../testing/worlds { run_for }
import ../world { Refusal, World }
import ./land

test "a shower ripens seeds where it falls and nowhere else, and then dries up" {
  var world = World(flock_size: 0)
  (wet, dry) = (land.patch_at(vec2(23, 30)), land.patch_at(vec2(60, 30)))
  world.call_rain(vec2(20, 30))
  run_for(edit world, 40s)
  expect world.ledger.patches[wet] == 16 and world.ledger.patches[dry] == land.fertility(dry)
  run_for(edit world, 40s)
  expect world.weather.showers.is_empty() and world.weather.soil[wet].damp == 0
}

test "the flock turns toward the rain" {
  var lured = World(), left_alone = World()
  lured.call_rain(vec2(30, 40))
  run_for(edit lured, 39s)
  run_for(edit left_alone, 39s)
  expect lured.flock.pasture.center.x < left_alone.flock.pasture.center.x - 15
}

test "only three showers fall at once" {
  var world = World(flock_size: 0)
  for _ in 0..3 { world.call_rain(vec2(20, 30)) }
  expect world.call_rain(vec2(20, 30)) fails Refusal.no_clouds
}
