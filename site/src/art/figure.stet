// Everything that stands on the field or flies over it. They share one list, so that they can be
// drawn in order from far to near.
import shading { Quad, Rgba, Vec2 }
import ../life/scrub { Bush }
import ../world { World }
import ./badge { Badge }
import ./bush as bush_art
import ./cockatoo { Cockatoo }
import ./light { Light }
import ./limb { Limb, limbs_of }

pub type Figure = badge(Badge) | bird(Cockatoo) | bush(Bush) | limb(Limb)

pub fn figures_of(world: World) -> List<Figure> {
  var figures = List<Figure>()
  for bush in world.scrub.bushes { figures.push(:bush(bush)) }
  for sentry in world.watch.sentries {
    (account, hunger) = (world.ledger.birds[sentry.bird], world.flock.birds[sentry.bird].hunger)
    figures.push(:badge(Badge.of(sentry, account, hunger)))
  }

  for tree in world.grove.trees {
    for limb in limbs_of(tree) { figures.push(:limb(limb)) }
  }

  for id, bird in world.flock.birds { figures.push(:bird(Cockatoo.of(bird, id))) }
  figures.sort_by(figure => figure.nearness())
  figures
}

fn Figure.nearness(self) -> F32 {
  match self {
    :badge(badge) => badge.foot.y
    :bird(bird) => bird.at.y + bird.height * 0.01
    :bush(bush) => bush.at.y
    :limb(limb) => limb.foot.y
  }
}

pub fn Figure.quad(self, light: Light) -> Quad {
  match self {
    :badge(badge) => badge.quad()
    :bird(bird) => bird.quad()
    :bush(bush) => bush_art.quad(bush)
    :limb(limb) => limb.quad(light)
  }
}

pub fn Figure.color_at(self, point: Vec2, light: Light) -> Rgba {
  match self {
    :badge(badge) => badge.color_at(point, light)
    :bird(bird) => bird.color_at(point, light)
    :bush(bush) => bush_art.color_at(bush, point, light)
    :limb(limb) => limb.color_at(point, light)
  }
}
