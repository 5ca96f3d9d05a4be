// These put a hunt in a state that would take long to play up to.

pub fn move_fox(edit hunt: Hunt, to: Vec2) { hunt.fox.at = to }

pub fn fill_ring(edit hunt: Hunt, suspicion: F32) { hunt.suspicion = suspicion }

pub fn give_feather(edit hunt: Hunt) {
  hunt.fox.has_feather = true
  hunt.feathers += 1
}
