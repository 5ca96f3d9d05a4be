// Where the page's camera goes: after the aim, the fox or the flock, or where the viewer puts it.
import page
import shading { Vec2, vec2 }
import extra/gestures
import ../life/land
import ../world { World }
import ./camera { Camera, Signpost }

const seconds_of_rest: F32 = 10

pub var camera = Camera()
pub var way_home: Signpost? = none

// The camera stays where the viewer has put it for this many more seconds.
var rest: F32 = 0

pub fn reset() { @camera = Camera() }

pub fn switch_to(other: Camera) { (@camera, @rest) = (other, seconds_of_rest) }

pub fn resize(window: Vec2, toolbar_height: F32) { @camera.resize(window, toolbar_height) }

pub fn zoom_by(scale: F32) { @camera.zoom_by(scale) }

pub fn drag(motion: gestures.Motion) {
  (pointer, moved) = (vec2(F32(motion.x), F32(motion.y)), vec2(F32(motion.dx), F32(motion.dy)))
  @camera.drag(pointer, moved, F32(motion.scale))
  @rest = seconds_of_rest
}

// This is called once in each frame. It only matters in a window that can't show the whole field.
pub fn steer(world: World, aim: Vec2?, seconds: F32, is_still: Bool) {
  @rest = max(@rest - seconds, 0)
  if aim is some(at) { @camera.bring_into_view(at) } else if not is_still { follow(world, seconds) }
  @camera.track_fox(world.hunt.fox.at)
  @way_home = if world.hunt.is_carrying() and page.rect(".masthead") is some(masthead) {
    @camera.signpost_to(land.den, F32(masthead.height))
  } else {
    none
  }
}

// It follows the fox while that's led, and otherwise the flock, as far as it can without losing the
// fox.
fn follow(world: World, seconds: F32) {
  (fox, flock) = (world.hunt.fox.at, world.flock.pasture.center)
  if world.hunt.stalker.viewers_destination() is not none {
    @camera.follow_fox(fox, seconds)
    @rest = seconds_of_rest
  } else if @rest == 0 and not @camera.is_zoomed_in() {
    // A fox at the window's edge could be under the signpost, so one with a feather is kept off it.
    @camera.follow_flock(if world.hunt.is_carrying() { fox } else { flock }, fox, seconds)
  }
}
