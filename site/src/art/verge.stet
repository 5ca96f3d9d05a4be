// Where the field ends: a row of stones, sand that has drifted up behind them, and then rough dark
// plain.
import shading { Rgb, Vec2, noise, round, smoothstep, srgb, vec2 }
import ../life/land
import ./brush { Brush, oval, scatter }
import ./light { Light }
import ./picture

const drift = srgb(0xc9754a)
const gibber = srgb(0x5c2a22)
const stone_top = srgb(0xdcbc9c)
const stone_side = srgb(0x8a6050)
const stone_shadow = srgb(0x3a1412)

// The field's width and depth are both whole numbers of these.
const stone_spacing: F32 = 1.6

pub fn paint(ground: Rgb, at: Vec2, light: Light) -> Rgb {
  beyond = distance_beyond(at)
  if beyond < -stone_spacing { return ground }
  ragged = beyond + (noise(at * 0.13) - 0.5) * 3 + (noise(at * 0.9) - 0.5) * 1.2
  rough = smoothstep(0.35, 0.75, noise(at * vec2(0.5, 0.9)) * 0.6 + noise(at * 2.2) * 0.4)
  plain = ground
    .mix(gibber, smoothstep(1, 4.5, ragged) * smoothstep(0, 1, beyond) * (0.3 + rough * 0.3))
    .mix(drift, smoothstep(-0.2, 0.2, beyond) * smoothstep(3.4, 0.6, ragged) * (0.5 - rough * 0.2))
  paint_stone(plain, at, light)
}

// It's negative inside the field.
fn distance_beyond(at: Vec2) -> F32 {
  half = vec2(land.width, land.depth) / 2
  over = (at - half).abs() - half
  over.max(Vec2.zero()).length() + min(max(over.x, over.y), 0)
}

fn paint_stone(ground: Rgb, at: Vec2, light: Light) -> Rgb {
  square = (at / stone_spacing).map(round)
  if distance_beyond(square * stone_spacing).abs() > 0.1 { return ground }
  size = 0.4 + scatter(square, 3) * 0.6
  nudge = (vec2(scatter(square, 1), scatter(square, 2)) - 0.5) * (1.45 - size * 1.3)
  from_center = picture.place(at - square * stone_spacing - nudge)
  radii = vec2(0.7, 0.36 + scatter(square, 4) * 0.08) * size
  var brush = Brush { pixel: light.pixel, paint: ground.opaque() }
  brush.fill(oval(from_center, vec2(0, 0.1), radii), stone_shadow, 0.7)
  brush.fill(
    oval(from_center, vec2(0, -0.06), radii),
    stone_top.mix(
      stone_side,
      smoothstep(-0.4, 0.5, from_center.y) * 0.5 + scatter(square, 5) * 0.5,
    ),
  )
  brush.paint.rgb()
}
