// Only this file can write a hunt's fields. Other tests get here through world.tests.

pub fn move_fox(edit hunt: Hunt, to: Vec2) { hunt.fox.at = to }

pub fn fill_ring(edit hunt: Hunt, suspicion: F32) { hunt.suspicion = suspicion }

pub fn give_feather(edit hunt: Hunt) {
  hunt.mouth = :cargo
  hunt.feathers += 1
}

pub fn add_to_score(edit hunt: Hunt, feathers_home: Int, alarms: Int) {
  hunt.feathers += feathers_home
  hunt.feathers_home += feathers_home
  hunt.alarms += alarms
}
