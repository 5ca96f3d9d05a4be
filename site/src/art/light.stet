// The light that everything is painted in, which makes the parts look like one place.
import shading { Rgb, Vec2, rgb, srgb, vec2 }

// `pixel` is the width of one pixel in the picture's units. `slant` is how far a shadow reaches for
// each pace of height.
pub data Light { time: F32, pixel: F32, sun: Rgb, zenith: Rgb, haze: Rgb, slant: Vec2 }

pub fn Light.new(time: F32, pixel: F32) -> Light {
  Light {
    time,
    pixel,
    sun: rgb(1, 1, 1),
    zenith: srgb(0x2f7fb8),
    haze: srgb(0xf3dcc0),
    slant: vec2(0.6, 0.25),
  }
}
