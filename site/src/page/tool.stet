// What a touch on the field does.
import shading { Vec2 }
import ../art/bush as bush_art
import ../art/light { Light }
import ../art/limb { limbs_of }
import ../art/picture
import ../life/grove { Tree }
import ../order { Order }
import ../world { World }

// Limbs are thin, so a tap within this many paces of one counts.
const fingers_breadth: F32 = 1.5

pub table Tool | label: Str | hint: Str {
  fox          | "Fox"      | "Tap or drag to lead the fox. Keep off the gold, and it will pounce on a feeder."
  tree         | "Tree"     | "Tap to plant a dead tree, or tap one to fell it. A new tree calls a lookout."
  bush         | "Bush"     | "Tap to plant a bush for a shadow, or tap a bush to clear it."
  rain         | "Rain"     | "Tap to call a shower. The flock will come for the seeds that it ripens."
}

pub fn Tool.order_at(self, world: World, at: Vec2) -> Order {
  match self {
    :fox => :lead_fox(at)
    :rain => :call_rain(at)
    :tree => match tree_at(world, picture.place(at)) {
      some(tree) => :fell_tree(tree.id)
      none => :plant_tree(at)
    }
    :bush => match bush_at(world, picture.place(at)) {
      some(index) => :clear_bush(index)
      none => :plant_bush(at)
    }
  }
}

// The tree that's drawn on top at a point of the picture, or else the one that it narrowly misses.
fn tree_at(world: World, point: Vec2) -> Tree? {
  world.grove.trees
    .filter(tree => gap_to(tree, point) < fingers_breadth)
    .max_by(tree => (-max(gap_to(tree, point), 0), tree.at.y, tree.id))
}

fn gap_to(tree: Tree, point: Vec2) -> F32 {
  limbs_of(tree).map(limb => limb.gap_to(point)).min() else panic("a tree has a trunk")
}

// The bush that's drawn on top at a point of the picture, or else one whose leaves it slips
// between.
fn bush_at(world: World, point: Vec2) -> Size? {
  (bushes, light) = (world.scrub.bushes, Light.new(world.time, pixel: 0.01))
  List
    .filled_by(bushes.size, k => k)
    .filter(k => bush_art.surrounds(bushes[k], point))
    .max_by(k => (bush_art.color_at(bushes[k], point, light).a > 0.5, bushes[k].at.y, k))
}
