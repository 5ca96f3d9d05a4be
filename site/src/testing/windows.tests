// Helpers that find the field in a window of any size. A camera of the test's own says where to
// look, and the page's pixels and taps then have to agree with it.
import shading { Vec2, vec2 }
import test_tabs { BoundingBox, BrowserTab, TestColor, css }
import ../art/picture
import ../page/camera { Camera }
import ./hands { Pixel }
import ./looking { draw_frame, is_fur }

pub data Framing { camera: Camera, window: BoundingBox }

// This is how the page opens, with the fox in its starting place.
pub fn framing_of(tab: BrowserTab) -> Framing {
  window = tab.bounding_box(css("canvas"))
  var camera = Camera()
  toolbar = tab.bounding_box(css(".toolbar"))
  camera.resize(vec2(F32(window.width), F32(window.height)), F32(toolbar.height))
  camera.track_fox(vec2(27, 63))
  Framing { camera, window }
}

pub fn Framing.pixel_of(self, at: Vec2, height: F32 = 0) -> Pixel {
  view = @camera.view()
  share = (picture.place(at, height) - view.top_left) / view.size
  (F64(share.x) * @window.width, F64(share.y) * @window.height)
}

// The box around some ground, and around the ring of a fox that stands anywhere on it. The ring
// reaches 4.7 paces when it's full, and the fox is inside it.
pub fn Framing.box_around(self, from: Vec2, to: Vec2) -> BoundingBox {
  ((left, top), (right, bottom)) = (@pixel_of(from - 4.7), @pixel_of(to + 4.7))
  BoundingBox { x: left, y: top, width: right - left, height: bottom - top }
}

// The field's box takes in the ring of a fox that's anywhere on it.
pub fn Framing.field_box(self) -> BoundingBox { @box_around(vec2(0.5, 0.5), vec2(127.5, 79.5)) }

pub fn Framing.holds(self, box: BoundingBox) -> Bool {
  box.x >= 0
    and box.y >= 0
    and box.x + box.width <= @window.width
    and box.y + box.height <= @window.height
}

// The pixel that's drawn there, and its neighbors, since a fox may be only three pixels thick.
pub fn Framing.colors_at(self, tab: BrowserTab, at: Vec2, height: F32) -> List<TestColor> {
  (x, y) = @pixel_of(at, height)
  List.filled_by(9, k => tab.color_at(css("canvas"), x + F64(k % 3 - 1), y + F64(k / 3 - 1)))
}

// This looks for fur along the row where a fox is lying, so it doesn't matter how the view has
// slid sideways. A seed on the gold may be the color of fur, so one or two pixels aren't enough.
pub fn shows_whole_ring(tab: BrowserTab, fox: Vec2) -> Bool {
  draw_frame(tab)
  framing = framing_of(tab)
  (row, radius) = (framing.pixel_of(fox, 0.6).1, framing.box_around(fox, fox).width / 2)
  fur = List
    .filled_by(framing.window.width.to_int_clamped(0, 2000) / 2, k => F64(k * 2))
    .filter(x => is_fur(tab.color_at(css("canvas"), x, row)))
  fur.size >= 3 and radius <= fur.sum() / F64(fur.size) <= framing.window.width - radius
}

// The sizes are the least that's promised, those on each side of where the styles change or a hint
// wraps, and some large ones.
pub fn windows() -> List<(Int, Int)> {
  upright = [320, 390, 450, 500, 576, 577, 700].flat_map(width => [(width, 568), (width, 844)])
  upright
    + [844, 961, 1280, 2560].flat_map(width => [390, 513, 780, 1440].map(height => (width, height)))
}
