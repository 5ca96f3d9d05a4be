// The light that everything is painted in, which makes the parts look like one place.
import math { pi }
import shading { Rgb, Vec2, cos, mix, rgb, sin, smoothstep, srgb, vec2 }
import ../life/day { sunset }
import ../life/land
import ./picture

// `pixel` is the width of one pixel in the picture's units. `orb` is where the sun or the moon is
// in the picture, and `slant` is how far a shadow reaches for each pace of height.
pub data Light {
  time: F32,
  pixel: F32,
  darkness: F32,
  sun: Rgb,
  zenith: Rgb,
  haze: Rgb,
  orb: Vec2,
  slant: Vec2,
  shadow_strength: F32,
}

// The colors at one hour. Those in between are mixed.
data Palette { hour: F32, sun: Rgb, zenith: Rgb, haze: Rgb }

const palettes = [
  Palette { hour: 0, sun: rgb(0.8, 0.6, 0.68), zenith: srgb(0x4a559c), haze: srgb(0xffb394) },
  Palette { hour: 0.12, sun: rgb(1, 0.98, 0.96), zenith: srgb(0x2f7fb8), haze: srgb(0xf8dcbc) },
  Palette { hour: 0.52, sun: rgb(1.04, 1, 0.94), zenith: srgb(0x2a7cc0), haze: srgb(0xf3e2c8) },
  Palette { hour: 0.65, sun: rgb(1.08, 0.86, 0.66), zenith: srgb(0x4a6fa8), haze: srgb(0xffc47a) },
  Palette { hour: 0.73, sun: rgb(0.92, 0.56, 0.5), zenith: srgb(0x4c3f86), haze: srgb(0xff8a4a) },
  Palette { hour: 0.82, sun: rgb(0.22, 0.36, 0.78), zenith: srgb(0x0a1030), haze: srgb(0x3a4480) },
  Palette { hour: 0.93, sun: rgb(0.22, 0.36, 0.78), zenith: srgb(0x0a1030), haze: srgb(0x3a4480) },
  Palette { hour: 1, sun: rgb(0.8, 0.6, 0.68), zenith: srgb(0x4a559c), haze: srgb(0xffb394) },
]

// An F32 would lose the birds' quick movements in a large time, so theirs starts again each hour.
const seconds_before_restart = 3600.0

pub fn Light.new(time: F64, pixel: F32) -> Light {
  hour = day.hour_at(time)
  next = (palettes.find_where(palette => palette.hour > hour) else palettes.size - 1)
  (before, after) = (palettes[next - 1], palettes[next])
  between = smoothstep(before.hour, after.hour, hour)

  // The sun and then the moon rise on the left and set on the right.
  arc = (if hour < sunset { hour / sunset } else { (hour - sunset) / (1 - sunset) }) * pi
  Light {
    time: F32(time % seconds_before_restart),
    pixel,
    darkness: day.darkness_at(hour),
    sun: before.sun.mix(after.sun, between),
    zenith: before.zenith.mix(after.zenith, between),
    haze: before.haze.mix(after.haze, between),
    orb: vec2(
      land.width * (0.5 - cos(arc) * 0.38),
      picture.horizon + 2 - sin(arc) * (if hour < sunset { 24 } else { 11 }),
    ),
    slant: vec2(cos(arc) * mix(1.2, 0.6, sin(arc)), mix(0.5, 0.25, sin(arc))),
    shadow_strength: smoothstep(0, 0.15, sin(arc)),
  }
}
