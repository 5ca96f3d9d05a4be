// The shadows that the sun casts. They're kept short and faint, so that nobody takes them for the
// gaps in the watch.
import shading { Quad, Vec2, smoothstep, vec2 }
import ./brush { stroke }
import ./figure { Figure }
import ./light { Light }
import ./picture

// A shadow is a soft stroke on the ground.
pub data Shadow { from: Vec2, to: Vec2, radius: F32, darkness: F32 = 1 }

pub fn Shadow.of(figure: Figure, light: Light) -> Shadow? {
  match figure {
    :badge(_) => none
    :bird(bird) => {
      under = cast(bird.at, vec2(0, -bird.height - 0.3), light)
      half = vec2(0.3 + bird.pose.spread * 0.2, 0)
      Shadow {
        from: under - half,
        to: under + half,
        radius: 0.36,
        darkness: 0.9 / (1 + bird.height * 0.12),
      }
    }
    :fox(fox, _) => {
      under = cast(fox.at, vec2(0, -fox.height - 0.3), light)
      Shadow {
        from: under - vec2(fox.facing * 1.9, 0),
        to: under + vec2(fox.facing, 0),
        radius: 0.6,
      }
    }
    :bush(bush, _) => Shadow {
      from: bush.at + vec2(0, 0.15),
      to: bush.at + light.slant * bush.radius * 0.6,
      radius: bush.radius,
    }
    :limb(limb) => Shadow {
      from: cast(limb.foot, limb.from, light),
      to: cast(limb.foot, limb.to, light),
      radius: limb.from_radius * 0.9 + 0.03,
      darkness: 0.8,
    }
  }
}

fn cast(foot: Vec2, offset: Vec2, light: Light) -> Vec2 {
  foot + vec2(offset.x, 0) - light.slant * offset.y
}

pub fn Shadow.quad(self) -> Quad {
  half = (@to - @from).abs() / 2 + @radius * 1.2
  Quad.rectangle(picture.place(@from.mix(@to, 0.5)), picture.place(half * 2), 0)
}

pub fn Shadow.darkness_at(self, point: Vec2) -> F32 {
  outside = stroke(picture.ground_under(point), @from, @to, @radius, @radius)
  smoothstep(@radius * 0.2, -min(@radius * 0.5, 0.25), outside) * @darkness
}
