// Everything that stands on the field or flies over it. They share one list, so that they can be
// drawn in order from far to near.
import shading { Quad, Rgba, Vec2 }
import ../life/scrub { Bush }
import ../world { World }
import ./bush as bush_art
import ./light { Light }
import ./limb { Limb, limbs_of }

pub type Figure = bush(Bush) | limb(Limb)

pub fn figures_of(world: World) -> List<Figure> {
  var figures = List<Figure>()
  for bush in world.scrub.bushes { figures.push(:bush(bush)) }
  for tree in world.grove.trees {
    for limb in limbs_of(tree) { figures.push(:limb(limb)) }
  }

  figures.sort_by(figure => figure.nearness())
  figures
}

fn Figure.nearness(self) -> F32 {
  match self {
    :bush(bush) => bush.at.y
    :limb(limb) => limb.foot.y
  }
}

pub fn Figure.quad(self, light: Light) -> Quad {
  match self {
    :bush(bush) => bush_art.quad(bush)
    :limb(limb) => limb.quad(light)
  }
}

pub fn Figure.color_at(self, point: Vec2, light: Light) -> Rgba {
  match self {
    :bush(bush) => bush_art.color_at(bush, point, light)
    :limb(limb) => limb.color_at(point, light)
  }
}
