// The flock, and what each bird decides to do. A bird has the same number here as in the ledger,
// which has the last word on whether it may eat.
import shading { Vec2, vec2 }
import ../rules/ledger { Ledger }
import ./bird { Bird }
import ./dice { Dice }
import ./land
import ./pasture { Pasture }
import ./scrub { Scrub }

const seconds_per_seed: F32 = 8
const chance_of_a_seed: F32 = 0.3

// `crowding` counts the birds that are in each patch, or are heading for it.
pub type Flock {
  pub readonly birds: List<Bird> = [],
  pub readonly pasture: Pasture,
  crowding: List<Int> = List.filled(land.patch_count, 0),
  dice: Dice,
}

pub fn Flock.new(size: Size, edit ledger: Ledger, scrub: Scrub, seed: u32) -> Flock {
  var flock = Flock { pasture: Pasture(vec2(62, 42)), dice: Dice(seed) }
  while flock.birds.size < size {
    at = flock.pasture.any_spot(edit flock.dice)
    if scrub.is_near(at, 0.6) { continue }
    ledger.add_bird(reserve: 5 + flock.dice.below(8), margin: 3 + flock.dice.below(4))
    (wait, hunger) = (flock.dice.between(0, 1.5), flock.dice.between(0, 1))
    flock.birds.push(Bird { at, goal: at, wait, hunger })
  }

  flock
}

pub fn Flock.step(edit self, seconds: F32, edit ledger: Ledger, scrub: Scrub) {
  @pasture.step(seconds, ledger.patches)
  @crowding.fill(0)
  for bird in @birds { @crowding[land.patch_at(bird.goal)] += 1 }
  for id in 0..@birds.size {
    @digest(id, seconds, edit ledger)
    @birds[id].wait -= seconds
    @decide(id, edit ledger, scrub)
    @birds[id].move(seconds)
  }
}

fn Flock.digest(edit self, id: Size, seconds: F32, edit ledger: Ledger) {
  edit bird = @birds[id]
  bird.hunger += seconds / seconds_per_seed
  if bird.hunger < 1 { return }
  bird.hunger -= 1
  ledger.digest(id)
}

fn Flock.decide(edit self, id: Size, edit ledger: Ledger, scrub: Scrub) {
  match @birds[id].activity {
    :feeding => if @birds[id].wait <= 0 { @feed(id, edit ledger, scrub) }
    :flying => if @birds[id].has_arrived() { @birds[id].land(:feeding) }
  }
}

// A feeder has just finished a peck or a look around, and chooses its next.
fn Flock.feed(edit self, id: Size, edit ledger: Ledger, scrub: Scrub) {
  edit bird = @birds[id]
  was_pecking = not bird.is_looking_up
  if was_pecking and @dice.chance(chance_of_a_seed) { _ = ledger.eat(id, land.patch_at(bird.at)) }
  bird.is_looking_up = was_pecking and @dice.chance(0.1)
  bird.wait = @dice.between(0.7, 1.5)
  if not bird.is_looking_up { @move_on(id, ledger, scrub) }
}

// It shuffles toward more seeds, or flies to the front of the flock if there are none in reach.
fn Flock.move_on(edit self, id: Size, ledger: Ledger, scrub: Scrub) {
  at = @birds[id].at
  nearby = [at, @dice.near(at, 2), @dice.near(at, 2)]
  spot = @best_spot(nearby, ledger, scrub) else at
  is_bare = ledger.patches[land.patch_at(spot)] == 0 or scrub.is_near(spot, 0)
  if not (is_bare or @pasture.has_left_behind(at)) or @dice.chance(0.8) {
    @birds[id].goal = spot
    return
  }

  @rejoin(id, ledger, scrub)
}

fn Flock.rejoin(edit self, id: Size, ledger: Ledger, scrub: Scrub) {
  spots = List.filled_by(7, _ => @pasture.any_spot(edit @dice))
  @birds[id].fly_to(@best_spot(spots, ledger, scrub) else @pasture.center)
}

fn Flock.best_spot(self, spots: [Vec2], ledger: Ledger, scrub: Scrub) -> Vec2? {
  spots.filter(spot => land.contains(spot) and not scrub.is_near(spot, 0.6)).max_by(spot => {
    patch = land.patch_at(spot)
    ledger.patches[patch] - @crowding[patch] * 3
  })
}
