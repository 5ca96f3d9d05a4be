import shading { vec2 }
import ../art/figure { Figure, figures_of }
import ../art/light { Light }
import ../life/dice { Dice }
import ../raid { Raid }
import ../world { Refusal }

fn Tool.tap(self, edit world: World, at: Vec2) { @order_at(world, at).carry_out(edit world) }

// The place on the field that a tap points at, if it's this far across and up from a plant's foot.
fn above(foot: Vec2, across: F32, up: F32) -> Vec2 { foot + vec2(across, -up / picture.squash) }

test "a tap on the top of a bush clears it" {
  var world = World(flock_size: 0)
  bush = copy world.scrub.bushes[0]
  Tool.bush.tap(edit world, above(bush.at, 0, bush.radius * 0.9))
  expect world.scrub.bushes == World(flock_size: 0).scrub.bushes[1..]
}

test "a tap on a bough fells its tree" {
  var world = World(flock_size: 0)
  Tool.tree.tap(edit world, above(vec2(13, 26), 3.2, 5))
  expect world.grove.trees.map(tree => tree.id) == [1, 2, 3, 4, 5, 6]
}

test "a tap on a tree's trunk fells that tree, and not a newer one behind it" {
  var world = World(flock_size: 0)
  world.plant_tree(vec2(14.5, 22))
  for _ in 0..60 { world.step() }
  Tool.tree.tap(edit world, above(vec2(13, 26), 0, 2.5))
  expect world.grove.trees.map(tree => tree.id) == [1, 2, 3, 4, 5, 6, 7]
}

// ## Whatever is drawn under a tap

const thicket = vec2(90, 20)

// The trees and bushes here overlap in the picture, and were planted in no order.
fn crowded_world(edit dice: Dice) -> World {
  var world = World(flock_size: 0)
  for _ in 0..6 {
    _ = world.plant_tree(dice.near(thicket, 7)) catch Refusal(_) {}
    for _ in 0..2 {
      _ = world.plant_bush(dice.near(thicket, 9)) catch Refusal(_) {}
    }
  }

  for _ in 0..60 { world.step() }
  world
}

// Where the figure's plant stands, if it's one that this tool removes.
fn foot_of(figure: Figure, tool: Tool) -> Vec2? {
  match figure {
    :limb(limb) if tool == :tree => limb.foot
    :bush(bush, _) if tool == :bush => bush.at
    else => none
  }
}

fn feet_in(world: World, tool: Tool) -> List<Vec2> {
  if tool == :tree {
    world.grove.trees.map(tree => tree.at)
  } else {
    world.scrub.bushes.map(bush => bush.at)
  }
}

// This runs the shaders on the CPU, in the scene's own order, to learn what the viewer sees.
test "a tap removes the plant that's drawn on top at that point, and only that one" (seed: u32) {
  set_time_limit(240s)
  tool = each(Tool.tree, Tool.bush)
  var dice = Dice(seed), taps = 0
  world = crowded_world(edit dice)
  (figures, light) = (figures_of(world), Light.new(world.time, 0.01))
  plants = figures.filter(figure => foot_of(figure, tool) is not none)
  while taps < 20 {
    at = dice.near(thicket - vec2(0, 5), 14)
    point = picture.place(at)
    on_top = plants.last_where(figure => figure.color_at(point, light).a > 0) else continue

    // A pixel on an outline belongs to neither side.
    if on_top.color_at(point, light).a < 0.99 { continue }
    var tapped = copy world
    tool.tap(edit tapped, at)
    expect feet_in(tapped, tool)
      == feet_in(world, tool).filter(foot => foot != foot_of(on_top, tool))
    taps += 1
  }
}

test "a tap on open ground close to a plant removes nothing, and plants another" {
  (tool, at) = each(
    (Tool.tree, above(vec2(13, 26), 3.5, 0)),
    (Tool.tree, above(vec2(13, 26), 0, -2.5)),
    (Tool.tree, above(vec2(108, 27), 0, 13)),
    (Tool.bush, above(vec2(30, 7), 2.8, 0)),
    (Tool.bush, above(vec2(30, 7), 0, 2.8)),
    (Tool.bush, above(vec2(30, 7), 0, -2.2)),
  )

  var world = World(flock_size: 0)
  before = feet_in(world, tool)
  tool.tap(edit world, at)
  expect feet_in(world, tool) == before + [at]
}

// ## In a raid

fn Tool.tap_in(self, edit raid: Raid, at: Vec2) { raid.obey(@order_at(raid.world, at)) }

// Trees, bushes, showers and uses left.
fn stock_of(raid: Raid) -> (Int, Int, Int, Int) {
  world = raid.world
  (world.grove.trees.size, world.scrub.bushes.size, world.weather.showers.size, raid.uses_left)
}

test "a raid allows three uses in all, removes nothing, and charges nothing for a refusal" {
  var raid = Raid(1)
  expect Tool.bush.tap_in(edit raid, vec2(116, 45)) fails Refusal.no_clearing
  expect Tool.tree.tap_in(edit raid, vec2(13, 26)) fails Refusal.no_felling
  expect Tool.rain.tap_in(edit raid, vec2(64, 81)) fails Refusal.off_the_field
  expect Tool.tree.tap_in(edit raid, vec2(116, 45)) fails Refusal.no_room
  expect stock_of(raid) == (7, 33, 0, 3)

  Tool.tree.tap_in(edit raid, vec2(30, 18))
  expect stock_of(raid) == (8, 33, 0, 2)
  Tool.bush.tap_in(edit raid, vec2(20, 50))
  Tool.rain.tap_in(edit raid, vec2(100, 20))
  expect stock_of(raid) == (8, 34, 1, 0)

  for tool in [Tool.tree, :bush, :rain] {
    expect tool.tap_in(edit raid, vec2(90, 10)) fails Refusal.no_uses
  }

  Tool.fox.tap_in(edit raid, vec2(22, 65))
  for _ in 0..120 { raid.step() }
  expect stock_of(raid) == (8, 34, 1, 0)
  expect (raid.world.hunt.fox.at - vec2(22, 65)).length() < 0.2
}

test "a raid's three uses may all be of one tool" {
  (tool, stock) =
    each((Tool.tree, (10, 33, 0, 0)), (Tool.bush, (7, 36, 0, 0)), (Tool.rain, (7, 33, 3, 0)))
  var raid = Raid(1)
  for k in 0..3 { tool.tap_in(edit raid, vec2(20 + F32(k) * 18, 2)) }
  expect stock_of(raid) == stock
}
