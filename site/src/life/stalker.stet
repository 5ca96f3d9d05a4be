// Where the fox means to go. It goes where the viewer sends it, and if it's left alone for a while
// it hunts by itself.
import math { tau }
import shading { Vec2, direction }
import ./flock { Flock }
import ./land
import ./scrub { Scrub }
import ./watch { Watch }

const seconds_of_rest: F32 = 40
const seconds_between_moves: F32 = 0.4
const seconds_of_patience: F32 = 35
const move_length: F32 = 1.3
const headings = 16

// It would go this many paces out of its way to keep off the gold, until its patience runs out.
const fear_of_gold: F32 = 8

// It `is_led` if the viewer chose its destination. `wait` is the seconds until it next chooses for
// itself, and `stalked` is how long it has been doing so. A fox that won its last hunt is cocky,
// and walks straight at the middle of the flock.
pub type Stalker {
  pub readonly destination: Vec2? = none,
  is_led: Bool = false,
  wait: F32 = seconds_of_rest,
  stalked: F32 = 0,
  is_cocky: Bool = false,
}

pub fn Stalker.new(is_cocky: Bool = false) -> Stalker { Stalker { is_cocky } }

pub fn Stalker.sent_to(destination: Vec2) -> Stalker {
  Stalker { destination: land.keep_inside(destination), is_led: true }
}

// Where it's going, unless that was its own idea.
pub fn Stalker.viewers_destination(self) -> Vec2? {
  if @is_led { @destination } else { none }
}

pub fn Stalker.stop_on_arrival(edit self, fox: Vec2) {
  if @destination is some(destination) and (destination - fox).length() < 0.1 {
    @destination = none
  }
}

pub fn Stalker.hunt_if_idle(
  edit self,
  seconds: F32,
  fox: Vec2,
  flock: Flock,
  watch: Watch,
  scrub: Scrub,
) {
  @wait -= seconds
  if @wait > 0 { return }
  @wait = seconds_between_moves
  @stalked += seconds_between_moves
  @destination = @next_move(fox, flock, watch, scrub)
  @is_led = false
}

// It creeps toward the nearest feeder that can't see a sentry, and waits where the shadows end.
fn Stalker.next_move(self, fox: Vec2, flock: Flock, watch: Watch, scrub: Scrub) -> Vec2? {
  if @is_cocky {
    return fox + (flock.pasture.center - fox).normalize_or_zero() * move_length
  }

  feeders = flock.birds.filter(bird => bird.activity == :feeding)
  prey =
    try feeders.min_by(bird => (bird.at - fox).length() + (if bird.is_relaxed { 25 } else { 0 }))
  fear = if @stalked < seconds_of_patience { fear_of_gold } else { 0 }
  moves = List.filled_by(
    headings,
    k => land.keep_inside(fox + direction(F32(k) * tau / headings) * move_length),
  )
  ([fox] + moves).min_by(
    at => (at - prey.at).length() + (if watch.covers(at, scrub) { fear } else { 0 })
  )
}
