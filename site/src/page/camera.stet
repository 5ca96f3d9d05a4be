// Which part of the picture the window shows. Zoomed all the way out, its whole height fits above
// the toolbar.
import shading { Camera2d, Vec2, clamp, vec2 }
import ../art/picture { bottom, top }
import ../life/land

const closest_zoom: F32 = 6
const least_width: F32 = 60

// `window` is the size of the window down to the toolbar, in CSS pixels, and pointers are measured
// in those too.
pub type Camera {
  pub readonly zoom: F32 = 1,
  center: Vec2 = vec2(land.width / 2, (top + bottom) / 2),
  window: Vec2 = vec2(1, 1),
  toolbar_height: F32 = 0,
}

pub fn Camera.new() -> Camera { Camera {} }

// The picture runs on behind the toolbar.
pub fn Camera.view(self) -> Camera2d {
  Camera2d {
    top_left: @center - @size() / 2,
    size: @size() * vec2(1, 1 + @toolbar_height / @window.y),
  }
}

// A tall window shows more sky and foreground, rather than a thin slice of the field.
fn Camera.size(self) -> Vec2 {
  @window * (max((bottom - top) / @window.y, least_width / @window.x) / @zoom)
}

fn Camera.point_at(self, pointer: Vec2) -> Vec2 { @center + (pointer / @window - 0.5) * @size() }

// The place on the field that's drawn under a pointer.
pub fn Camera.ground_at(self, pointer: Vec2) -> Vec2 { picture.ground_under(@point_at(pointer)) }

pub fn Camera.can_zoom_in(self) -> Bool { @zoom < closest_zoom }

pub fn Camera.resize(edit self, whole_window: Vec2, toolbar_height: F32) {
  @window = (whole_window - vec2(0, toolbar_height)).max(vec2(1, 1))
  @toolbar_height = toolbar_height
  @stay_on_field()
}

// Whatever was under the pointer before it moved stays under it, until an edge stops that.
pub fn Camera.drag(edit self, pointer: Vec2, moved: Vec2, scale: F32) {
  held = @point_at(pointer - moved)
  @zoom = clamp(@zoom * scale, 1, closest_zoom)
  @center += held - @point_at(pointer)
  @stay_on_field()
}

pub fn Camera.zoom_by(edit self, scale: F32) { @drag(@window / 2, Vec2.zero(), scale) }

// Drifts after a place on the field, once that has left the middle of the window.
pub fn Camera.follow(edit self, at: Vec2, seconds: F32) {
  (offset, slack) = (picture.place(at) - @center, @size() * 0.06)
  @center += (offset - offset.max(-slack).min(slack)) * (seconds * 1.5)
  @stay_on_field()
}

// Moves just far enough that a place on the field is well inside the window.
pub fn Camera.bring_into_view(edit self, at: Vec2) {
  (point, slack) = (picture.place(at), @size() * 0.3)
  @center = @center.max(point - slack).min(point + slack)
  @stay_on_field()
}

fn Camera.stay_on_field(edit self) {
  (corner, span) = (vec2(0, top), vec2(land.width, bottom - top))
  half = @size().min(span) / 2
  @center = @center.max(corner + half).min(corner + span - half)
}
