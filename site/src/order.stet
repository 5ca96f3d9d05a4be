// What the viewer can ask of a field, whether it's their own or a raid's.
import shading { Vec2 }
import ./world { World }

pub type Order =
  | lead_fox(to: Vec2)
  | plant_tree(at: Vec2)
  | fell_tree(id: Int)
  | plant_bush(at: Vec2)
  | clear_bush(index: Size)
  | call_rain(at: Vec2)

pub fn Order.carry_out(self, edit world: World) {
  match self {
    :lead_fox(to) => world.lead_fox(to)
    :plant_tree(at) => world.plant_tree(at)
    :fell_tree(id) => world.fell_tree(id)
    :plant_bush(at) => world.plant_bush(at)
    :clear_bush(index) => world.clear_bush(index)
    :call_rain(at) => world.call_rain(at)
  }
}
