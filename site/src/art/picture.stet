// How the field is laid out in the picture. It's seen from above at a slant, as in a landscape with
// a high horizon: the ground is squashed, and whatever stands on it is drawn from the side.
import shading { Vec2, vec2 }

pub const squash: F32 = 0.72

// These are heights in the picture, where the field's far edge is at 0.
pub const top: F32 = -16
pub const horizon: F32 = -3.5
pub const bottom: F32 = 62

pub fn place(at: Vec2, height: F32 = 0) -> Vec2 { vec2(at.x, at.y * squash - height) }

pub fn ground_under(point: Vec2) -> Vec2 { vec2(point.x, point.y / squash) }
