// Which part of the picture the window shows.
import shading { Camera2d, Vec2, vec2 }
import ../art/picture
import ../life/land

// `window` is the window's size in CSS pixels.
pub type Camera {
  center: Vec2 = vec2(land.width / 2, (picture.top + picture.bottom) / 2),
  window: Vec2 = vec2(1, 1),
}

pub fn Camera.new() -> Camera { Camera {} }

pub fn Camera.resize(edit self, window: Vec2) { @window = window.max(vec2(1, 1)) }

pub fn Camera.view(self) -> Camera2d {
  size = @window * ((picture.bottom - picture.top) / @window.y)
  Camera2d { top_left: @center - size / 2, size }
}

// The place on the field that's drawn at a point of the window.
pub fn Camera.ground_at(self, pointer: Vec2) -> Vec2 {
  view = @view()
  picture.ground_under(view.top_left + pointer / @window * view.size)
}
