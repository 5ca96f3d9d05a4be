// These put a world in a state that would take long to play up to. They're here because no other
// file can write a World's fields.
import ./rules/ledger { Reserve }

pub fn set_time(edit world: World, seconds: F64) { world.time = seconds }

// Puts a new fox there, with an empty ring and mouth, and wipes the score.
pub fn restart_hunt(edit world: World, at: Vec2) {
  world.hunt = Hunt(at, is_raid: world.hunt.is_raid)
}

// Changes the fox's place, and nothing else.
pub fn move_fox(edit world: World, to: Vec2) { hunt.move_fox(edit world.hunt, to) }

pub fn fill_ring(edit world: World, suspicion: F32) { hunt.fill_ring(edit world.hunt, suspicion) }

pub fn give_feather(edit world: World) { hunt.give_feather(edit world.hunt) }

pub fn add_to_score(edit world: World, feathers_home: Int, alarms: Int) {
  hunt.add_to_score(edit world.hunt, feathers_home, alarms)
}

pub fn put_bird(edit world: World, id: Size, bird: Bird) {
  flock.put_bird(edit world.flock, id, bird)
}

// Sends the first bird that's full and off duty up to a tree.
pub fn send_up(edit world: World, tree: Tree) {
  id = world.ledger.birds.find_where(account => account.is_full() and account.turn is none)
    else panic("a bird should be full")
  if not world.ledger.volunteer(id, tree.id) { return }
  var bird = copy world.flock.birds[id]
  bird.fly_to_top_of(tree)
  put_bird(edit world, id, bird)
}

// Gives each bird that many seeds in its crop, and a safety margin of five.
pub fn set_crops(edit world: World, reserves: [Reserve]) {
  world.ledger = Ledger.new(copy world.ledger.patches)
  for reserve in reserves { world.ledger.add_bird(reserve, 5) }
}

pub fn digest(edit world: World, id: Size, seeds: Int) {
  for _ in 0..seeds { world.ledger.digest(id) }
}

// Takes every seed off a field that has no birds, and then lets nothing but ripening happen.
pub fn ripen_bare_field(edit world: World, steps: Int) {
  world.ledger = Ledger.new(List.filled(land.patch_count, 0))
  for _ in 0..steps { world.ripen_seeds() }
}
