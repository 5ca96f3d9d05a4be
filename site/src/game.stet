// The viewer's own field, and the raid that takes its place while there's one.
import ./order { Order }
import ./raid { Raid }
import ./world { World }

pub type Game { pub readonly own_field: World, pub readonly raid: Raid? = none, raid_seed: u32 }
  // Nothing alters the viewer's own field from the start of a raid until it has been left.
  claim every method {
    if old @raid is not none or @raid is not none { identical(@own_field, old @own_field) }
  }
  // A raid that has ended stays as it is, until the viewer leaves it or starts another.
  claim every method except [start_raid, leave_raid] {
    if old @is_over() { identical(self, old self) }
  }

pub fn Game.new(raid_seed: u32) -> Game { Game { own_field: World.opening(), raid_seed } }

// The field that the viewer is looking at.
pub fn Game.world(self) -> read World {
  if @raid is some(raid) { raid.world } else { @own_field }
}

pub fn Game.is_over(self) -> Bool { @raid is some(raid) and raid.is_over() }

pub fn Game.start_raid(edit self) {
  raid = Raid(@raid_seed)
  @raid_seed = raid.next_seed()
  @raid = raid
}

pub fn Game.leave_raid(edit self) { @raid = none }

pub fn Game.step(edit self) {
  if edit @raid is some(raid) { raid.step() } else { @own_field.step() }
}

pub fn Game.obey(edit self, order: Order) {
  if edit @raid is some(raid) { raid.obey(order) } else { order.carry_out(edit @own_field) }
}
