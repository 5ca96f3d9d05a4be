// Everything that stands on the field or flies over it. They share one list, so that they can be
// drawn in order from far to near.
import shading { Quad, Rgba, Vec2, mix, smoothstep }
import ../life/fox { Fox }
import ../life/land
import ../life/scrub { Bush }
import ../world { World }
import ./badge { Badge }
import ./bush as bush_art
import ./cockatoo { Cockatoo }
import ./fox as fox_art
import ./light { Light }
import ./limb { Limb, limbs_of }

pub type Figure =
  | badge(Badge)
  | bird(Cockatoo)
  | bush(Bush, opacity: F32)
  | fox(Fox, has_feather: Bool)
  | limb(Limb)

pub fn figures_of(world: World) -> List<Figure> {
  fox = world.hunt.fox
  var figures: List<Figure> = [:fox(fox, world.hunt.has_feather())]
  for bush in world.scrub.bushes {
    over_den = if world.hunt.is_raid { opacity_of(bush, land.den) } else { 1 }
    figures.push(:bush(bush, min(opacity_of(bush, fox.at), over_den)))
  }

  for sentry in world.watch.sentries {
    (account, hunger) = (world.ledger.birds[sentry.bird], world.flock.birds[sentry.bird].hunger)
    figures.push(:badge(Badge.of(sentry, account, hunger)))
  }

  for tree in world.grove.trees {
    for limb in limbs_of(tree) { figures.push(:limb(limb)) }
  }

  for id, bird in world.flock.birds { figures.push(:bird(Cockatoo.of(bird, id))) }
  figures.sort_by(figure => figure.nearness())
  figures
}

// The birds can't see into a bush, but the viewer can while the fox or its den is there.
fn opacity_of(bush: Bush, hidden: Vec2) -> F32 {
  mix(0.4, 1, smoothstep(bush.radius, bush.radius + 2, (bush.at - hidden).length()))
}

fn Figure.nearness(self) -> F32 {
  match self {
    :badge(badge) => badge.foot.y
    :bird(bird) => bird.at.y + bird.height * 0.01
    :bush(bush, _) => bush.at.y
    :fox(fox, _) => fox.at.y - 0.4
    :limb(limb) => limb.foot.y
  }
}

pub fn Figure.quad(self, light: Light) -> Quad {
  match self {
    :badge(badge) => badge.quad()
    :bird(bird) => bird.quad()
    :bush(bush, _) => bush_art.quad(bush)
    :fox(fox, _) => fox_art.quad(fox)
    :limb(limb) => limb.quad(light)
  }
}

pub fn Figure.color_at(self, point: Vec2, light: Light) -> Rgba {
  match self {
    :badge(badge) => badge.color_at(point, light)
    :bird(bird) => bird.color_at(point, light)
    :bush(bush, opacity) => bush_art.color_at(bush, point, light) * opacity
    :fox(fox, has_feather) => fox_art.color_at(fox, has_feather, point, light)
    :limb(limb) => limb.color_at(point, light)
  }
}
