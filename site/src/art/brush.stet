// What the shaders paint with. A shape is a distance to its outline, which is negative inside it.
import shading { Rgb, Rgba, Vec2, mix, saturate, transparent }

// Layers of paint on one pixel. `pixel` is that pixel's width, in the units of the shapes.
pub data Brush { pixel: F32, paint: Rgba = transparent }

pub fn Brush.fill(edit self, shape: F32, color: Rgb, opacity: F32 = 1) {
  @paint = @paint.mix(color.opaque(), coverage(shape, @pixel) * opacity)
}

// The finished paint under some light. It's premultiplied.
pub fn Brush.lit_by(self, light: Rgb) -> Rgba { @paint * light.opaque() }

// How much of a pixel is inside a shape, from 0 to 1.
pub fn coverage(shape: F32, pixel: F32) -> F32 { saturate(0.5 - shape / pixel) }

pub fn disc(at: Vec2, center: Vec2, radius: F32) -> F32 { (at - center).length() - radius }

pub fn oval(at: Vec2, center: Vec2, radii: Vec2) -> F32 {
  (((at - center) / radii).length() - 1) * min(radii.x, radii.y)
}

// A stroke with round ends, whose radius changes evenly along it.
pub fn stroke(at: Vec2, from: Vec2, to: Vec2, from_radius: F32, to_radius: F32) -> F32 {
  along = saturate((at - from).dot(to - from) / max((to - from).length_squared(), 1e-6))
  (at - from.mix(to, along)).length() - mix(from_radius, to_radius, along)
}

// Joins two shapes, and rounds the crease between them.
pub fn blend(a: F32, b: F32, softness: F32) -> F32 {
  overlap = saturate(1 - (a - b).abs() / softness)
  min(a, b) - overlap * overlap * softness / 4
}

// A number from 0 to 1 that looks random, for each square of a grid.
pub fn scatter(square: Vec2, salt: F32 = 0) -> F32 {
  a = (shading.vec3(square.x, square.y, square.x + salt * 17.3) * 0.1031).map(shading.fract)
  b = a + a.dot(shading.vec3(a.y, a.z, a.x) + 33.33)
  shading.fract((b.x + b.y) * b.z)
}
