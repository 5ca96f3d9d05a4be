// A raid: a short game on a field of its own, in which the fox has to carry three feathers home.
import ./order { Order }
import ./world { Refusal, World, seeds_per_world }

pub const feathers_to_win = 3
pub const alarms_to_lose = 3
const most_uses = 3
const steps_per_second = 60
const most_steps = 5 * 60 * steps_per_second

pub type Ending = won | too_many_alarms | out_of_time

pub type Raid {
  pub readonly world: World,
  pub readonly uses_left: Int = most_uses,
  seed: u32,
  steps: Int = 0,
}
  claim @world.hunt.is_raid and 0 <= @uses_left <= 3 and 0 <= @steps <= 300 * 60
  // Play never runs past an ending, and no raid is both won and lost.
  claim @world.hunt.alarms <= 3 and @world.hunt.feathers_home <= 3
  claim @world.hunt.alarms < 3 or @world.hunt.feathers_home < 3
  // Once it has ended, nothing about it ever changes.
  claim every method {
    if old @is_over() { identical(self, old self) }
  }

// By the opening's hour, an unlucky flock may have no guard yet, or have wandered up to the den.
// The next seed is tried then.
pub fn Raid.new(first_seed: u32) -> Raid {
  claim not result.world.watch.sentries.is_empty() and result.world.hunt.witnesses.is_empty()
  claim result.world.hunt.is_unplayed() and result.world.hunt.alarms == 0
  claim result.steps == 0 and result.uses_left == 3

  var seed = first_seed
  loop {
    world = World.opening(seed: seed, is_raid: true)
    if is_fair_start(world) { return Raid { world, seed } }
    seed = seed +% seeds_per_world
  }
}

fn is_fair_start(world: World) -> Bool {
  world.watch.sentries.any(sentry => sentry.openness == 1)
    and world.hunt.witnesses.is_empty()
    and world.hunt.suspicion == 0
    and world.hunt.alarms == 0
}

// A raid that starts from this seed has other luck than this one.
pub fn Raid.next_seed(self) -> u32 { @seed +% seeds_per_world }

pub fn Raid.ending(self) -> Ending? {
  claim (result == :won) == (@world.hunt.feathers_home == 3)
  claim (result == :too_many_alarms) == (@world.hunt.alarms == 3)
  claim (result is none)
    == (@world.hunt.feathers_home < 3 and @world.hunt.alarms < 3 and @steps < 300 * 60)

  if @world.hunt.alarms >= alarms_to_lose { return :too_many_alarms }
  if @world.hunt.feathers_home >= feathers_to_win { return :won }
  if @steps >= most_steps { return :out_of_time }
  none
}

pub fn Raid.is_over(self) -> Bool { @ending() is not none }

pub fn Raid.seconds_played(self) -> Int { @steps / steps_per_second }

pub fn Raid.seconds_left(self) -> Int { most_steps / steps_per_second - @seconds_played() }

pub fn Raid.step(edit self) {
  claim @uses_left == old @uses_left
  claim if not old @is_over() {
    @steps == old @steps + 1 and @world.hunt.is_fair_raid_step_from(old @world.hunt)
  }

  if @is_over() { return }
  @world.step()
  @steps += 1
}

pub fn Raid.obey(edit self, order: Order) {
  claim World.fell_tree never called and World.clear_bush never called
  claim @steps == old @steps and @world.hunt.has_same_score_as(old @world.hunt)

  // A use buys one tree, bush or shower, and nothing else costs one.
  claim @uses_left + @things_made() == old @uses_left + old @things_made()
  claim if fails { @uses_left == old @uses_left }
  claim if order is :lead_fox(_) { succeeds }

  if @is_over() { return }
  match order {
    :lead_fox(_) => order.carry_out(edit @world)
    :fell_tree(_) => fail Refusal.no_felling
    :clear_bush(_) => fail Refusal.no_clearing
    :plant_tree(_) | :plant_bush(_) | :call_rain(_) => {
      if @uses_left == 0 { fail Refusal.no_uses }
      order.carry_out(edit @world)
      @uses_left -= 1
    }
  }
}

spec fn Raid.things_made(self) -> Int {
  @world.grove.trees.size + @world.scrub.bushes.size + @world.weather.showers.size
}
