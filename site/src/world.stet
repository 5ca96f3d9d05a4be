// The whole world, moved on in short steps. It knows nothing of the page or of the GPU.
import shading { Vec2, vec2 }
import ./life/dice { Dice }
import ./life/flock { Flock, Surroundings }
import ./life/grove { Grove }
import ./life/hunt { Hunt, Outcry }
import ./life/land
import ./life/scrub { Scrub }
import ./life/watch { Watch }
import ./rules/ledger { Ledger }

pub const step_seconds: F32 = 1.0 / 60.0

const opening_steps = 14 * 60

// This many patches, chosen at random, get a chance to ripen a seed in each step.
const ripening_patches = 4

// The latest outcry, and how many seconds ago it was.
pub data Echo { outcry: Outcry, age: F32 = 0 }

pub type World {
  pub readonly ledger: Ledger,
  pub readonly flock: Flock,
  pub readonly scrub: Scrub,
  pub readonly grove: Grove = Grove(),
  pub readonly watch: Watch = Watch(),
  pub readonly hunt: Hunt = Hunt(vec2(27, 63)),
  pub readonly echo: Echo? = none,
  pub readonly time: F64 = 0.0,
  dice: Dice,
}

pub fn World.new(seed: u32 = 1, flock_size: Size = 640) -> World {
  var ledger = Ledger.new(List.filled_by(land.patch_count, land.fertility))
  scrub = Scrub()
  flock = Flock.new(flock_size, edit ledger, scrub, seed)
  World { ledger, flock, scrub, dice: Dice(seed +% 1) }
}

// The world as the viewer first finds it, with a guard already posted.
pub fn World.opening() -> World {
  var world = World()
  for _ in 0..opening_steps { world.step() }
  world
}

// `lead` is where the viewer is leading the fox.
pub fn World.step(edit self, lead: Vec2? = none) {
  @time += step_seconds
  @ripen_seeds()
  @grove.step(step_seconds)
  @flock.step(step_seconds, edit @ledger, Surroundings {
    scrub: @scrub,
    grove: @grove,
    watch: @watch,
  })

  @watch.step(step_seconds, @flock.perched(@ledger, @grove))
  @play_hunt(lead)
}

fn World.play_hunt(edit self, lead: Vec2?) {
  if edit @echo is some(echo) { echo.age += step_seconds }
  outcry = @hunt.step(step_seconds, lead, edit @flock, @watch, @scrub) else return
  @flock.take_fright(outcry.alarm, @ledger)
  @echo = Echo { outcry }
}

fn World.ripen_seeds(edit self) {
  for _ in 0..ripening_patches {
    patch = @dice.below(land.patch_count)
    if @ledger.patches[patch] < land.fertility(patch) { @ledger.ripen(patch) }
  }
}
