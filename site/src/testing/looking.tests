// Helpers that read the picture, in the window that `open_page` opens unless it's told otherwise.
import shading { Vec2, vec2 }
import test_tabs { BrowserTab, TestColor, css, wait }
import ../art/picture
import ../life/bird { Bird }
import ../world { World }
import ./hands { Pixel }

// Drawing is slow without a real GPU, so a test asks for each frame that it wants to look at.
pub fn draw_frame(tab: BrowserTab) {
  tab.set_gpu_drawing(true)
  wait(100ms)
  tab.set_gpu_drawing(false)
}

// This is worked out by hand, so that it doesn't share a mistake with the camera.
pub fn pixel_of(at: Vec2, height: F32 = 0) -> Pixel {
  (F64(at.x * 8), F64((at.y * 0.72 - height + 16) * 8))
}

pub fn color_of(tab: BrowserTab, at: Vec2, height: F32 = 0) -> TestColor {
  (x, y) = pixel_of(at, height)
  tab.color_at(css("canvas"), x, y)
}

// Every pixel of a box on the ground, row by row.
pub fn colors_in(tab: BrowserTab, corner: Vec2, columns: Size, rows: Size) -> List<TestColor> {
  List.filled_by(
    columns * rows,
    k => color_of(tab, corner + vec2(F32(k % columns), F32(k / columns) / 0.72) / 8),
  )
}

pub fn is_earth(color: TestColor) -> Bool { color.r > 110 and color.r > color.g * 2 }

pub fn is_gold(color: TestColor) -> Bool {
  color.r > 160 and color.g > 90 and color.b < color.g * 3 / 4
}

pub fn is_leaf(color: TestColor) -> Bool { color.g > color.r }

pub fn is_plumage(color: TestColor) -> Bool { color.r > 215 and color.g > 200 and color.b > 190 }

pub fn is_fur(color: TestColor) -> Bool { color.r > 225 and 90 < color.g < 160 and color.b < 70 }

pub fn is_warning(color: TestColor) -> Bool { color.r > 240 and color.g < 70 }

// A bird may be standing in front of part of it.
pub fn shows_trunk(tab: BrowserTab, foot: Vec2) -> Bool {
  [0.3, 0.8, 1.3].any(height => {
    color = color_of(tab, foot, F32(height))
    color.r < 175 and (color.r - color.b).abs() < 30
  })
}

// ## Where to look

// The feeders that nothing is standing in front of.
pub fn birds_in_the_open(world: World) -> List<Bird> {
  world.flock.birds.filter(bird => {
    bird.activity == :feeding
      and world.flock.birds.count(other => (other.at - bird.at).length() < 2) == 1
      and not world.scrub.is_near(bird.at, 3)
      and world.grove.trees.all(tree => (tree.at.x - bird.at.x).abs() > 5)
  })
}

// Whether nothing stands on this spot or in front of it, and no shadow's edge is near.
pub fn is_plain_ground(world: World, at: Vec2) -> Bool {
  is_watched = world.watch.covers(at, world.scrub)
  around = [vec2(1, 0), vec2(-1, 0), vec2(0, 1), vec2(0, -1)]
  around.all(step => world.watch.covers(at + step * 0.6, world.scrub) == is_watched)
    and not world.scrub.is_near(at, 2.5)
    and world.flock.birds.all(
      bird => (picture.place(bird.at, bird.height) - picture.place(at)).length() > 2
    )
    and world.grove.trees.all(
      tree => (tree.at.x - at.x).abs() > 9 or not (-5 < tree.at.y - at.y < 19)
    )
}
