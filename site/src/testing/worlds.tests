// Helpers that run a world, and set one up for a test.
import ../world { World }

pub fn steps_in(time: Duration) -> Int { time.ms() * 60 / 1000 }

pub fn run_steps(edit world: World, steps: Int) {
  for _ in 0..steps { world.step() }
}

pub fn run_for(edit world: World, time: Duration) { run_steps(edit world, steps_in(time)) }
