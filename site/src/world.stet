// The whole world, moved on in short steps. It knows nothing of the page or of the GPU.
import shading { Vec2 }
import ./life/bird { Bird }
import ./life/day
import ./life/dice { Dice }
import ./life/flock {
  Flock, Surroundings, can_be_called, has_answered, has_lost_just_meals, is_fair_step, is_nearer,
  meals_in,
}
import ./life/grove { Grove, Tree }
import ./life/hunt { Hunt, Outcry, eye_on_ground, is_justified, sees_fox }
import ./life/land
import ./life/refuge { Duty }
import ./life/scrub { Scrub }
import ./life/watch { Sentry, Watch }
import ./life/weather { Weather }
import ./rules/ledger { Account, Ledger }

pub const step_seconds: F32 = 1.0 / 60.0

const most_trees = 16
const most_bushes = 64
const most_showers = 3
const opening_steps = 14 * 60

// This many patches, chosen at random, get a chance to ripen a seed in each step.
const ripening_patches = 4

// Each of these has its own dice, whose seeds run on in a row from the world's.
type Luck = flock | ground | weather

fn Luck.seed(self, first: u32) -> u32 { first +% u32(Int(self)) }

// Worlds whose seeds are this far apart share no dice.
pub const seeds_per_world = u32(Luck.all.size)

// The latest outcry, and how many seconds ago it was.
pub data Echo { outcry: Outcry, age: F32 = 0 }

pub type World {
  pub readonly ledger: Ledger,
  pub readonly flock: Flock,
  pub readonly scrub: Scrub,
  pub readonly grove: Grove = Grove(),
  pub readonly watch: Watch = Watch(),
  pub readonly hunt: Hunt,
  pub readonly weather: Weather,
  pub readonly echo: Echo? = none,
  pub readonly time: F64 = 0.0,
  dice: Dice,
}
  // A sentry whose tree is felled only comes down in the next step, so `step` claims more.
  claim @flock.follows(@ledger, @grove)
  claim every sentry in @watch.sentries { @grove.has_planted(sentry.tree) }
  // Nothing that the viewer does moves a bird, or touches a seed or a crop.
  claim every pub method except [step] {
    identical(@flock, old @flock)
      and @ledger.patches == old @ledger.patches
      and every id, had in old @ledger.birds {
        @ledger.birds[id] == had or @ledger.birds[id] == Account { ..had, turn: none }
      }
  }
  // Felling its tree is the only way for the viewer to end a bird's turn.
  claim every pub method except [step, fell_tree] { identical(@ledger, old @ledger) }
  // Nor can the viewer hand the fox a feather, or take back an alarm.
  claim every pub method except [step] { @hunt.has_same_score_as(old @hunt) }

pub fn World.new(seed: u32 = 1, flock_size: Size = 640, is_raid: Bool = false) -> World {
  var ledger = Ledger.new(List.filled_by(land.patch_count, land.fertility))
  scrub = Scrub()
  flock = Flock.new(flock_size, edit ledger, scrub, Luck.flock.seed(seed))
  hunt = Hunt(land.den, is_raid: is_raid)
  weather = Weather(Luck.weather.seed(seed))
  World { ledger, flock, scrub, hunt, weather, dice: Dice(Luck.ground.seed(seed)) }
}

// The world as the viewer first finds it, with a guard already posted.
pub fn World.opening(seed: u32 = 1, is_raid: Bool = false) -> World {
  claim result.hunt.is_raid == is_raid and if is_raid { result.hunt.is_unplayed() }

  var world = World(seed: seed, is_raid: is_raid)
  for _ in 0..opening_steps { world.step() }

  world
}

pub fn World.step(edit self) {
  claim @are_fair_steps_from(old @flock.birds, old @ledger.birds, old @grove)

  // A tree calls in the first step that finds it at full height. `call_lookouts` says who goes.
  claim never uses Grove.take_callers except [World.call_lookouts]
  claim @grove.has_made_calls_since(old @grove)

  // A patch may ripen, but it only loses seeds to the birds that are standing in it.
  claim @ledger.patches.size == old @ledger.patches.size and every patch, seeds in @ledger.patches {
    seeds
      >= old @ledger.patches[patch]
        - meals_in(patch, old @flock.birds, old @ledger.birds, @ledger.birds, @flock.birds.size)
  }

  // The sentries are just the birds that are on a perch, and each looks out from its own tree.
  claim every sentry in @watch.sentries { @is_at_post(sentry) }
  claim every id, bird in @flock.birds {
    if bird.activity == :watching {
      any sentry in @watch.sentries { sentry.bird == id }
    }
  }

  // No bird takes fright unless there's an outcry, and the fox is in view as the step ends.
  // `play_hunt` says whose view.
  claim never uses Flock.take_fright except [World.play_hunt]
  claim every id, bird in @flock.birds {
    if bird.is_frightened() and not old @flock.birds[id].is_frightened() { @is_fox_in_view() }
  }

  claim Hunt.step returned some(_) or every id, bird in @flock.birds {
    if bird.is_frightened() { old @flock.birds[id].is_frightened() }
  }

  claim @hunt.is_raid == old @hunt.is_raid
  claim @hunt.alarms == old @hunt.alarms + (if Hunt.step returned some(_) { 1 } else { 0 })
  claim if @hunt.is_raid { @hunt.is_fair_raid_step_from(old @hunt) }

  @time += step_seconds
  @ripen_seeds()
  @weather.step(step_seconds, edit @ledger)
  @grove.step(step_seconds)
  @scrub.step(step_seconds)
  @step_flock()
  @watch.step(step_seconds, @flock.perched(@ledger, @grove), day.darkness_at(day.hour_at(@time)))
  @play_hunt()
}

// The calls come after the birds have moved and digested, so they go by this step's places and
// crops.
fn World.step_flock(edit self) {
  claim @are_fair_steps_from(old @flock.birds, old @ledger.birds, old @grove)
  claim has_lost_just_meals(@ledger, old @ledger, old @flock.birds, @flock.birds.size)
  claim every id, bird in @flock.birds {
    if bird.is_frightened() { old @flock.birds[id].is_frightened() }
  }

  claim @grove.has_made_calls_since(old @grove)

  @flock.step(step_seconds, edit @ledger, Surroundings {
    scrub: @scrub,
    grove: @grove,
    watch: @watch,
  })

  spec before_calls = @ledger.birds
  @call_lookouts()

  // A call is no meal.
  prove every patch in 0..@ledger.patches.size {
    meals_in(patch, old @flock.birds, old @ledger.birds, @ledger.birds, @flock.birds.size)
      == meals_in(patch, old @flock.birds, old @ledger.birds, before_calls, @flock.birds.size)
  }
}

fn World.call_lookouts(edit self) {
  claim @grove.has_made_calls_since(old @grove)
  claim @ledger.patches == old @ledger.patches and @flock.birds.size == old @flock.birds.size
  claim if not old @grove.trees.any(tree => tree.is_due_to_call()) { identical(self, old self) }

  // Each bird is left as it was, unless it answers a tree that's due to call.
  claim every id, before in old @flock.birds {
    (identical(@flock.birds[id], before) and @ledger.birds[id] == old @ledger.birds[id])
      or any tree in old @grove.trees {
        tree.is_due_to_call()
          and has_answered(before, old @ledger.birds[id], @flock.birds[id], @ledger.birds[id], tree)
      }
  }

  // Each such tree gets the nearest bird that can be called, of those that no earlier tree took.
  claim every tree in old @grove.trees {
    if tree.is_due_to_call() { has_nearest(tree, old @flock.birds, @ledger.birds) }
  }

  callers = @grove.take_callers()
  prove every later in 0..callers.size {
    every earlier in 0..later { callers[earlier].id < callers[later].id }
  }

  for k, tree in callers {
    invariant @flock.follows(@ledger, @grove) and @flock.birds.size == old @flock.birds.size
    invariant every id, before in old @flock.birds {
      (identical(@flock.birds[id], before) and @ledger.birds[id] == old @ledger.birds[id])
        or any done in 0..k {
          has_answered(
            before,
            old @ledger.birds[id],
            @flock.birds[id],
            @ledger.birds[id],
            callers[done],
          )
        }
    }

    invariant every done in 0..k { has_nearest(callers[done], old @flock.birds, @ledger.birds) }

    @flock.answer_call(tree, edit @ledger)
    prove has_nearest(tree, old @flock.birds, @ledger.birds)
  }
}

fn World.play_hunt(edit self) {
  // An outcry frightens every bird that isn't on duty, and nothing else frightens any.
  claim if Hunt.step returned some(_) {
    @echo is some(echo)
      and is_justified(echo.outcry, @hunt.fox.at, old @flock.birds, @watch, @scrub)
      and every bird in @flock.birds { bird.is_on_duty() or bird.is_frightened() }
  } else {
    every id, bird in @flock.birds { bird.is_frightened() == old @flock.birds[id].is_frightened() }
  }

  claim @flock.birds.size == old @flock.birds.size and every id, before in old @flock.birds {
    identical(@flock.birds[id].at, before.at)
      and if before.is_on_duty() {
        identical(@flock.birds[id], before)
      } else {
        not @flock.birds[id].is_on_duty()
      }
  }

  if edit @echo is some(echo) { echo.age += step_seconds }
  outcry = @hunt.step(step_seconds, edit @flock, @watch, @scrub, Duty {
    ledger: @ledger,
    grove: @grove,
  }) else return

  @flock.take_fright(outcry.alarm, @ledger, @grove)
  @echo = Echo { outcry }
}

fn World.ripen_seeds(edit self) {
  for _ in 0..ripening_patches {
    patch = @dice.below(land.patch_count)
    if @ledger.patches[patch] < land.fertility(patch) { @ledger.ripen(patch) }
  }
}

// A bird counts as called if its tree hadn't made its call in `grove`.
spec fn World.are_fair_steps_from(self, birds: [Bird], accounts: [Account], grove: Grove) -> Bool {
  @flock.birds.size == birds.size
    and accounts.size == birds.size
    and every id, bird in @flock.birds {
      account = @ledger.birds[id]
      is_called = account.perch() is some(perch) and not grove.has_made_call(perch)
      is_fair_step(birds[id], accounts[id], bird, account, is_called: is_called)
    }
}

spec fn has_nearest(tree: Tree, birds: [Bird], accounts: [Account]) -> Bool {
  birds.size == accounts.size and every id, bird in birds {
    is_spoken_for = accounts[id].perch() is some(perch) and perch < tree.id
    if can_be_called(bird, accounts[id]) and not is_spoken_for {
      any called, account in accounts {
        account.perch() == tree.id and not is_nearer(bird, birds[called], tree)
      }
    }
  }
}

spec fn World.is_at_post(self, sentry: Sentry) -> Bool {
  sentry.bird < @flock.birds.size
    and @flock.birds[sentry.bird].activity == :watching
    and any tree in @grove.trees {
      @ledger.birds[sentry.bird].perch() == tree.id and identical(tree.at, sentry.tree.at)
    }
}

spec fn World.is_fox_in_view(self) -> Bool {
  (any sentry in @watch.sentries { sees_fox(@watch.eye_of(sentry), @hunt.fox.at, @scrub) })
    or any bird in @flock.birds { sees_fox(eye_on_ground(bird), @hunt.fox.at, @scrub) }
}

// ## What the viewer can change

pub type Refusal =
  | off_the_field
  | no_room
  | too_many
  | no_clouds
  | no_felling
  | no_clearing
  | no_uses

pub fn World.lead_fox(edit self, to: Vec2) { @hunt.lead_fox(to) }

pub fn World.plant_tree(edit self, at: Vec2) {
  if not land.contains(at) { fail Refusal.off_the_field }
  if @grove.trees.size >= most_trees { fail Refusal.too_many }
  is_in_scrub = @scrub.bushes.any(bush => (bush.at - at).length() < bush.grown_radius + 0.8)
  if is_in_scrub or @grove.is_near(at, 3) { fail Refusal.no_room }
  @grove.add(at)
}

// Whoever is on its perch, or on the way there, is let off duty.
pub fn World.fell_tree(edit self, id: Int) {
  claim not @grove.has(id) and every bird, had in old @ledger.birds {
    @ledger.birds[bird].turn == (if had.perch() == id { none } else { had.turn })
  }

  @grove.remove(id)
  if @ledger.birds.find_where(bird => bird.perch() == id) is some(bird) { @ledger.stand_down(bird) }
}

// A bush is kept off the foot of a tree, where it would blind the sentry.
pub fn World.plant_bush(edit self, at: Vec2) {
  radius = @dice.between(1.5, 2.7)
  if not land.contains(at) { fail Refusal.off_the_field }
  if @scrub.bushes.size >= most_bushes { fail Refusal.too_many }
  if @grove.is_near(at, radius + 0.8) { fail Refusal.no_room }
  @scrub.add(at, radius)
}

pub fn World.clear_bush(edit self, index: Size) { @scrub.remove(index) }

pub fn World.call_rain(edit self, at: Vec2) {
  if not land.contains(at) { fail Refusal.off_the_field }
  if @weather.showers.size >= most_showers { fail Refusal.no_clouds }
  @weather.start_shower(at)
}
