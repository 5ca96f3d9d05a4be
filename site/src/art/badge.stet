// The dark disc behind a sentry, which picks it out from the flock. It has a bead for each seed
// that the sentry can still digest before it has to come down, so the viewer can see a gap coming.
import shading { Quad, Rgba, Vec2, direction, smoothstep, srgb, vec2 }
import ../life/watch { Sentry }
import ../rules/ledger { Account }
import ./brush { Brush, disc }
import ./light { Light }
import ./picture

const radius: F32 = 2.15
const most_beads = 10
const backing = srgb(0x2b1420)
const bead = srgb(0xffd95e)

// The last of the `beads` shrinks as it's digested.
pub data Badge { foot: Vec2, center: Vec2, size: F32, beads: F32 }

pub fn Badge.of(sentry: Sentry, account: Account, hunger: F32) -> Badge {
  Badge {
    foot: sentry.tree.at,
    center: picture.place(sentry.tree.under_perch(), sentry.tree.height() + 0.95),
    size: radius * smoothstep(-0.05, 0.3, sentry.openness),
    beads: F32(account.reserve - account.margin + 1) - hunger,
  }
}

pub fn Badge.quad(self) -> Quad { Quad.square(@center, @size * 1.1) }

pub fn Badge.color_at(self, point: Vec2, light: Light) -> Rgba {
  at = (point - @center) / @size
  var brush = Brush { pixel: light.pixel / @size }
  brush.fill(disc(at, vec2(0, 0), 1), backing, 0.93)
  for k in 0..most_beads {
    center = direction(2.2 + F32(k) * 0.555) * 0.83
    fullness = shading.saturate(@beads - F32(k))
    brush.fill(
      disc(at, center, 0.035 + fullness * 0.065),
      bead,
      0.15 + smoothstep(0, 0.2, fullness) * 0.85,
    )
  }

  brush.paint
}
