// Tells taps, drags and pinches apart. A pinch is measured from where its fingers began, and not
// move by move, since they're reported in turn, and the camera's limits would swallow half of that
// wobble. Each `zoom` here is the camera's.
import shading { Vec2, vec2 }
import extra/gestures { Motion, Pointers }

pub type Gesture {
  pointers: Pointers,
  places: Map<Int, Vec2> = Map(),
  first_spread: F32 = 1,
  first_zoom: F32 = 1,
}

pub fn Gesture.new() -> Gesture { Gesture { pointers: Pointers.new() } }

pub fn position_of(event: PointerEvent) -> Vec2 { vec2(F32(event.x), F32(event.y)) }

pub fn Gesture.pointers_down(self) -> Size { @pointers.count() }

pub fn Gesture.press(edit self, event: PointerEvent, zoom: F32) {
  @pointers.press(event)
  @places[event.id] = position_of(event)
  @restart_pinch(zoom)
}

// Returns none if the pointer isn't down, or has only wobbled.
pub fn Gesture.move(edit self, event: PointerEvent, zoom: F32) -> Motion? {
  if @places.has(event.id) { @places[event.id] = position_of(event) }
  motion = try @pointers.move(event)
  if motion.pointer_count <= 1 { return motion }
  Motion { ..motion, scale: F64(@first_zoom * (@spread() / @first_spread) / zoom) }
}

// Returns whether it was a tap.
pub fn Gesture.lift(edit self, event: PointerEvent, zoom: F32) -> Bool {
  _ = @places.swap_remove(event.id)
  @restart_pinch(zoom)
  @pointers.lift(event)
}

pub fn Gesture.cancel(edit self, event: PointerEvent, zoom: F32) {
  _ = @places.swap_remove(event.id)
  @restart_pinch(zoom)
  @pointers.cancel(event)
}

// A pinch begins afresh whenever a finger comes or goes.
fn Gesture.restart_pinch(edit self, zoom: F32) { (@first_spread, @first_zoom) = (@spread(), zoom) }

// In pixels, between the two that are farthest apart. Fingers that meet count as one pixel apart.
fn Gesture.spread(self) -> F32 {
  var widest: F32 = 1
  for _, one in @places {
    for _, other in @places { widest = max(widest, (one - other).length()) }
  }

  widest
}
