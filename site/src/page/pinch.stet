// The zoom that the fingers ask for. It's measured from where they began, and not move by move,
// since they're reported in turn, and the camera's limits would swallow half of that wobble.
import shading { Vec2 }

pub type Pinch { fingers: Map<Int, Vec2> = Map(), first_spread: F32 = 1, first_zoom: F32 = 1 }

pub fn Pinch.new() -> Pinch { Pinch {} }

// It begins afresh whenever a finger comes or goes.
pub fn Pinch.press(edit self, finger: Int, at: Vec2, zoom: F32) {
  @fingers[finger] = at
  (@first_spread, @first_zoom) = (@spread(), zoom)
}

pub fn Pinch.lift(edit self, finger: Int, zoom: F32) {
  _ = @fingers.swap_remove(finger)
  (@first_spread, @first_zoom) = (@spread(), zoom)
}

pub fn Pinch.move(edit self, finger: Int, at: Vec2) {
  if @fingers.has(finger) { @fingers[finger] = at }
}

pub fn Pinch.zoom(self) -> F32 { @first_zoom * (@spread() / @first_spread) }

// In pixels, between the two that are farthest apart. Fingers that meet count as one pixel apart.
fn Pinch.spread(self) -> F32 {
  var widest: F32 = 1
  for _, one in @fingers {
    for _, other in @fingers { widest = max(widest, (one - other).length()) }
  }

  widest
}
