// Which part of the picture the window shows. Zoomed all the way out, its whole height fits above
// the toolbar.
import shading { Camera2d, Vec2, clamp, vec2 }
import ../art/picture { bottom, top }
import ../life/land

const middle = vec2(land.width / 2, (top + bottom) / 2)
const closest_zoom: F32 = 6
const least_width: F32 = 60

// Real fingers wobble, so up to this zoom the view follows as if it were zoomed out.
const slightest_zoom: F32 = 1.1

// Steps in and out don't cancel exactly, but what they leave is less than this, and can't be seen.
const rounding: F32 = 0.0001

// The fox's ring fits within this many paces of it, with a little to spare.
const room_for_fox: F32 = 6

// In pixels, from its middle.
const room_for_signpost: F32 = 28

// `window` is the size of the window down to the toolbar, in CSS pixels, and pointers are measured
// in those too. It `keeps_fox` in view from the start, until the viewer looks somewhere else.
pub type Camera {
  pub readonly zoom: F32 = 1,
  center: Vec2 = middle,
  window: Vec2 = vec2(1, 1),
  toolbar_height: F32 = 0,
  fox_x: F32 = middle.x,
  keeps_fox: Bool = true,
}

pub fn Camera.new() -> Camera { Camera {} }

// A new camera in the same window, with the fox in view.
pub fn Camera.reopened(self, fox: Vec2) -> Camera {
  var camera = Camera { window: @window, toolbar_height: @toolbar_height }
  camera.track_fox(fox)
  camera
}

// The picture runs on behind the toolbar.
pub fn Camera.view(self) -> Camera2d {
  Camera2d {
    top_left: @center - @size() / 2,
    size: @size() * vec2(1, 1 + @toolbar_height / @window.y),
  }
}

// A tall window shows more sky and foreground, rather than a thin slice of the field.
fn Camera.size(self) -> Vec2 {
  @window * (max((bottom - top) / @window.y, least_width / @window.x) / @zoom)
}

fn Camera.point_at(self, pointer: Vec2) -> Vec2 { @center + (pointer / @window - 0.5) * @size() }

// The place on the field that's drawn under a pointer.
pub fn Camera.ground_at(self, pointer: Vec2) -> Vec2 { picture.ground_under(@point_at(pointer)) }

// `at` is in the window's pixels, and `heading` points from there to the place.
pub data Signpost { at: Vec2, heading: Vec2 }

// The way to a place on the field, unless it's in view between the masthead and the toolbar.
pub fn Camera.signpost_to(self, place: Vec2, masthead_height: F32) -> Signpost? {
  pixel = ((picture.place(place) - @center) / @size() + 0.5) * @window
  if 0 <= pixel.x <= @window.x and masthead_height <= pixel.y <= @window.y { return none }
  at = pixel.max(vec2(0, masthead_height) + room_for_signpost).min(@window - room_for_signpost)
  Signpost { at, heading: (pixel - at).normalize_or_zero() }
}

pub fn Camera.can_zoom_in(self) -> Bool { @zoom < closest_zoom - rounding }

pub fn Camera.can_zoom_out(self) -> Bool { @zoom > 1 + rounding }

pub fn Camera.is_zoomed_in(self) -> Bool { @zoom > slightest_zoom }

pub fn Camera.resize(edit self, whole_window: Vec2, toolbar_height: F32) {
  @window = (whole_window - vec2(0, toolbar_height)).max(vec2(1, 1))
  @toolbar_height = toolbar_height
  @stay_on_field()
}

// Whatever was under the pointer before it moved stays under it, until an edge stops that.
pub fn Camera.drag(edit self, pointer: Vec2, moved: Vec2, scale: F32) {
  held = @point_at(pointer - moved)
  @zoom = clamp(@zoom * scale, 1, closest_zoom)
  @center += held - @point_at(pointer)
  @keeps_fox = false
  @stay_on_field()
}

pub fn Camera.zoom_by(edit self, scale: F32) { @drag(@window / 2, Vec2.zero(), scale) }

pub fn Camera.track_fox(edit self, fox: Vec2) {
  @fox_x = fox.x
  if @keeps_fox { @center = @nearest_center_for(fox) }

  @stay_on_field()
}

// The nearest that the center can be to where it is, with the fox's whole ring inside the window.
fn Camera.nearest_center_for(self, fox: Vec2) -> Vec2 {
  (point, slack) = (picture.place(fox), @size() / 2 - picture.place(vec2(1, 1) * room_for_fox))
  @center.max(point - slack).min(point + slack)
}

pub fn Camera.follow_fox(edit self, fox: Vec2, seconds: F32) {
  @follow(fox, seconds)
  if not @is_zoomed_in() and @nearest_center_for(fox) == @center { @keeps_fox = true }
}

// It leans toward the fox, and goes back for it first if the viewer has left it out of view.
pub fn Camera.follow_flock(edit self, flock: Vec2, fox: Vec2, seconds: F32) {
  if not @keeps_fox { return @follow_fox(fox, seconds) }
  @follow(flock + vec2(clamp((fox.x - flock.x) / 2, -22, 22), 0), seconds)
}

// Drifts after a place on the field, once that has left the middle of the window.
fn Camera.follow(edit self, at: Vec2, seconds: F32) {
  (offset, slack) = (picture.place(at) - @center, @size() * 0.06)
  @center += (offset - offset.max(-slack).min(slack)) * (seconds * 1.5)
  @stay_on_field()
}

// Moves just far enough that a place on the field is well inside the window.
pub fn Camera.bring_into_view(edit self, at: Vec2) {
  (point, slack) = (picture.place(at), @size() * 0.3)
  @center = @center.max(point - slack).min(point + slack)
  @keeps_fox = false
  @stay_on_field()
}

// It may go past the field's side by just enough to show a fox that's there.
fn Camera.stay_on_field(edit self) {
  first = vec2(min(@fox_x - room_for_fox, 0), top) + @size() / 2
  last = vec2(max(@fox_x + room_for_fox, land.width), bottom) - @size() / 2
  @center = @center.max(first.min(middle)).min(last.max(middle))
}
