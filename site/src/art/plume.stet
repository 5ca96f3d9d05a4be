// A stolen tail feather. It's larger than life and outlined, so that it shows on a phone.
import shading { Vec2, smoothstep, srgb, vec2 }
import ./brush { Brush, oval, stroke }

pub const length: F32 = 3.4
const vane = srgb(0xfffdf7)
const sulphur = srgb(0xffe02e)
const ink = srgb(0x2b1420)

// `heading` points from its quill to its tip.
pub fn paint(edit brush: Brush, from_quill: Vec2, heading: Vec2) {
  at = vec2(from_quill.dot(heading), from_quill.dot(heading.perpendicular()))
  shaft = stroke(at, vec2(0, 0), vec2(length * 0.8, 0), 0.08, 0.02)
  shape = min(oval(at, vec2(length * 0.6, 0), vec2(length * 0.4, 0.5)), shaft)
  brush.fill(shape - 0.13, ink, 0.92)
  brush.fill(shape, sulphur.mix(vane, smoothstep(0.45, 0.7, at.x / length)))
  brush.fill(max(shaft + 0.02, length * 0.25 - at.x), ink, 0.45)
}
