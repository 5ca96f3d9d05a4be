// What a touch on the field does.
import shading { Vec2 }
import ../art/picture
import ../life/grove { Tree }
import ../world { World }

pub table Tool | label: Str | hint: Str {
  fox          | "Fox"      | "Tap or drag to lead the fox. Keep off the gold, and it will pounce on a feeder."
  tree         | "Tree"     | "Tap to plant a dead tree for a lookout, or tap a tree to fell it."
  bush         | "Bush"     | "Tap to plant a bush for a shadow, or tap a bush to clear it."
  rain         | "Rain"     | "Tap to call a shower. The flock will come for the seeds that it ripens."
}

pub fn Tool.tap(self, edit world: World, at: Vec2) {
  match self {
    :fox => world.lead_fox(at)
    :rain => world.call_rain(at)
    :tree => match world.grove.trees.last_where(tree => is_drawn_over(tree, at)) {
      some(tree) => world.fell_tree(tree.id)
      none => world.plant_tree(at)
    }
    :bush => match world.scrub.bushes.find_last_where(
      bush => (bush.at - at).length() < bush.radius
    ) {
      some(index) => world.clear_bush(index)
      none => world.plant_bush(at)
    }
  }
}

// A tree is tall, so a tap on its trunk points at ground that's well behind its foot.
fn is_drawn_over(tree: Tree, at: Vec2) -> Bool {
  from_foot = picture.place(at) - picture.place(tree.at)
  from_foot.x.abs() < 2 and -tree.height() - 2 < from_foot.y < 1
}
