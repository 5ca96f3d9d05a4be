// The sky, the far ranges, and the haze where the plain meets them.
import shading { Rgb, Vec2, exp, floor, noise, sin, smoothstep, srgb, vec2, white }
import ./brush { coverage, scatter }
import ./light { Light }
import ./picture { horizon }

const orb = srgb(0xfff8e0)
const far_rock = srgb(0x8a78a8)
const near_rock = srgb(0xa5503f)
const mulga = srgb(0x4c4a3c)

pub fn color_at(point: Vec2, light: Light) -> Rgb {
  height = horizon - point.y
  far = 0.6 + noise(vec2(point.x * 0.05, 4)) * 3.4 + noise(vec2(point.x * 0.3, 9)) * 0.6
  near = smoothstep(0.52, 0.68, noise(vec2(point.x * 0.062, 21.3))) * 2.7
    + noise(vec2(point.x * 0.7, 2)) * 0.4
  gullies = noise(vec2(point.x * 1.3 + height * 0.5, height * 0.35))
  scrub = noise(vec2(point.x * 1.9, 7)) * noise(vec2(point.x * 0.17, 3)) * 1.1
  air(point, light)
    .mix(
      (far_rock * light.sun).mix(light.haze, 0.5 - height * 0.07),
      coverage(height - far, light.pixel),
    )
    .mix(
      (near_rock * light.sun * (0.75 + gullies * 0.45)).mix(light.haze, 0.17),
      coverage(height - near, light.pixel),
    )
    .mix((mulga * light.sun).mix(light.haze, 0.14), coverage(height - scrub, light.pixel))
}

fn air(point: Vec2, light: Light) -> Rgb {
  height = horizon - point.y
  clear = light.haze.mix(light.zenith, smoothstep(-3, 9, height)) + white * star_at(point, light)
  from_orb = (point - light.orb).length()
  glow = light.haze * (exp(from_orb * -0.16) * 0.7)
  (clear + glow)
    .mix(orb, coverage(from_orb - 1.5, light.pixel))
    .mix(light.haze * 1.1 + glow, cloud_at(point, light) * 0.6)
}

fn cloud_at(point: Vec2, light: Light) -> F32 {
  drift = vec2(point.x * 0.06 - light.time * 0.012, (horizon - point.y) * 0.55)
  billows =
    noise(drift) * 0.6 + noise(drift * vec2(3.7, 2.9)) * 0.28 + noise(drift * vec2(11, 7)) * 0.12
  smoothstep(0.5, 0.85, billows) * smoothstep(11, 5, horizon - point.y)
}

fn star_at(point: Vec2, light: Light) -> F32 {
  square = point.map(floor)
  center = square + vec2(scatter(square, 1), scatter(square, 2)) * 0.6 + 0.2
  brightness = scatter(square, 3).powi(14) * (0.8 + sin(light.time * 2 + center.x * 9) * 0.2)
  coverage((point - center).length() - 0.07, light.pixel) * brightness * light.darkness
}

// The ground pales toward the horizon.
pub fn hazed(ground: Rgb, point: Vec2, light: Light) -> Rgb {
  ground.mix(light.haze, smoothstep(horizon + 9, horizon - 3, point.y).powi(2) * 0.24)
}
