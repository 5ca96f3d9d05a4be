// Works out who can see the fox a second way, to check the rules against.
import shading { Vec2 }
import ../world { World }
import ../life/bird { Activity, Bird }
import ../life/hunt { Outcry }
import ../life/land

// The rules round their places, so a line that only grazes a bush or the limit of sight may go
// either way.
pub type View = clear | doubtful | hidden

// This walks along the line in floats, which shares nothing with the rules. The eye can surely see
// as far as `least_reach`, and surely no farther than `most_reach`.
fn view_of_fox(world: World, eye: Vec2, least_reach: F32, most_reach: F32) -> View {
  fox = world.hunt.fox.at
  distance = (fox - eye).length()
  if distance > most_reach + 0.15 { return :hidden }
  near = world.scrub.bushes.filter(bush => (bush.at - eye).length() < distance + bush.radius + 1)
  line = List.filled_by(201, k => eye.mix(fox, F32(k) / 200))
  gap = near.flat_map(bush => line.map(at => (bush.at - at).length() - bush.radius)).min() else 1
  if gap < -0.15 { return :hidden }
  if gap > 0.25 and distance < least_reach - 0.15 { :clear } else { :doubtful }
}

pub data Looker { perch: Vec2, view: View }

// These tests end before dusk, so a sentry that has settled sees for 28 paces.
pub fn sentry_lookers(world: World) -> List<Looker> {
  var lookers = List<Looker>()
  for id, bird in world.flock.birds {
    if bird.activity != :watching { continue }
    tree = world.grove.trees.first_where(tree => tree.under_perch() == bird.at)
      else panic("a sentry should be on a tree")
    has_settled = world.watch.sentries.any(sentry => sentry.bird == id and sentry.openness == 1)
    view = view_of_fox(world, tree.at, if has_settled { 28 } else { 0 }, 28)
    lookers.push(Looker { perch: bird.at, view })
  }

  lookers
}

pub fn feeder_looker(world: World, bird: Bird) -> Looker {
  Looker { perch: bird.at, view: view_of_fox(world, bird.at, 8.5, 8.5) }
}

// Returns the step's outcry, if it had one.
pub fn step_and_check_sight(edit world: World) -> Outcry? {
  world.step()
  expect world.hunt.suspicion < 1
  outcry = if world.echo is some(echo) and echo.age == 0 { echo.outcry } else { none }

  // An outcry has startled the feeders by now, but they haven't moved.
  on_ground = if outcry is none { Activity.feeding } else { :startled }

  // Nor has a bird that was bitten in this step.
  heads_up = world.flock.birds.filter(
    bird => (bird.activity == on_ground or bird.pose.tail == 0) and bird.is_looking_up
  )
  lookers = sentry_lookers(world) + heads_up.map(bird => feeder_looker(world, bird))
  if outcry is some(cry) {
    bitten = world.flock.birds.filter(bird => bird.pose.tail == 0)
    callers = if cry.cause == :bite {
      bitten.map(bird => feeder_looker(world, bird))
    } else {
      lookers
    }

    expect callers.any(caller => caller.perch == cry.witness.perch and caller.view != :hidden)
    expect (land.from_point(cry.alarm.fox) - world.hunt.fox.at).length() < 0.05
  } else if world.hunt.fox.gait != :bolting {
    perches = world.hunt.witnesses.map(witness => witness.perch)
    expect lookers.all(looker => looker.view != :clear or perches.has(looker.perch))
    expect perches.all(at => lookers.any(looker => looker.perch == at and looker.view != :hidden))
  }

  outcry
}
