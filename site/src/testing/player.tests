// A made-up player of raids, who uses just the arrow keys.
import shading { Vec2, vec2 }
import test_tabs { BrowserTab, css, wait }
import ../life/land
import ../raid { Raid }
import ../world { Refusal, World }

// Which arrows to hold. A player that isn't careful runs straight at its goal.
pub fn heading_for(world: World, is_careful: Bool) -> Vec2 {
  fox = world.hunt.fox.at
  feeders = world.flock.birds.filter(bird => bird.activity == :feeding).map(bird => bird.at)
  goals = if world.hunt.is_carrying() {
    [land.den]
  } else {
    feeders.filter(at => not (is_careful and is_watched(world, at)))
  }

  if goals.min_by(at => (at - fox).length()) is some(goal)
      and (not is_careful or (goal - fox).length() < 3) {
    return headings().max_by(way => way.normalize_or_zero().dot(goal - fox)) else Vec2.zero()
  }

  // With no quiet way to its goal, it waits, and in a bush if it's been seen.
  var costs = costs_to_reach(goals, world)
  if costs[land.patch_at(fox)] > 40 {
    if world.hunt.witnesses.is_empty() { return Vec2.zero() }
    costs = costs_to_reach(world.scrub.bushes.map(bush => bush.at), world)
  }

  headings().min_by(way => costs[land.patch_at(fox + way * 2)]) else Vec2.zero()
}

fn headings() -> List<Vec2> {
  List.filled_by(9, k => vec2(F32(k % 3 - 1), F32(k / 3 - 1))).filter(way => way != Vec2.zero())
}

fn is_watched(world: World, at: Vec2) -> Bool {
  headings().any(way => world.watch.covers(at + way * 1.2, world.scrub))
}

// From each patch, by the least watched way.
fn costs_to_reach(goals: [Vec2], world: World) -> List<F32> {
  var tolls = List.filled_by(
    land.patch_count,
    patch => if world.watch.covers(land.patch_center(patch), world.scrub) { F32(25) } else { 0.3 },
  )

  ways = headings()
  for bird in world.flock.birds.filter(bird => bird.activity == :feeding and not bird.is_relaxed) {
    for k in 0..81 {
      offset = vec2(F32(k % 9 - 4), F32(k / 9 - 4)) * 2
      if offset.length() < 8.5 { tolls[land.patch_at(bird.at + offset)] += 3.5 }
    }
  }

  var costs = List.filled(land.patch_count, F32(1e9)), queue = Deque<Size>()
  for goal in goals {
    costs[land.patch_at(goal)] = 0
    queue.push_back(land.patch_at(goal))
  }

  while queue.pop_front() is some(patch) {
    for way in ways {
      next = land.patch_at(land.patch_center(patch) + way * 2)
      cost = costs[patch] + tolls[next] * way.length()
      if cost < costs[next] {
        costs[next] = cost
        queue.push_back(next)
      }
    }
  }

  costs
}

// This is what the page does in three frames of a test, while those arrows are held.
pub fn hold_for_a_moment(edit raid: Raid, heading: Vec2) {
  for _ in 0..18 {
    if heading != Vec2.zero() {
      raid.obey(
        :lead_fox(raid.world.hunt.fox.at + heading.normalize_or_zero() * 2.5)
      ) catch Refusal(_) {
        panic("leading is never refused")
      }
    }

    raid.step()
  }
}

// ## Playing in the page

fn arrows_for(heading: Vec2) -> List<Text> {
  var keys = List<Text>()
  if heading.x != 0 {
    keys.push(if heading.x < 0 { "left" } else { "right" })
  }

  if heading.y != 0 {
    keys.push(if heading.y < 0 { "up" } else { "down" })
  }

  keys
}

// Holds the same arrows in the page and in the test's own raid, for as long as `steer` chooses any.
pub fn play(tab: BrowserTab, edit raid: Raid, steer: fn(Raid) -> Vec2?) {
  var held = List<Text>()
  while not raid.is_over() and steer(raid) is some(heading) {
    keys = arrows_for(heading)
    for key in held.filter(key => not keys.has(key)) { tab.key_up(key) }
    for key in keys.filter(key => not held.has(key)) { tab.key_down(key) }
    held = keys
    wait(300ms)
    hold_for_a_moment(edit raid, heading)
  }

  for key in held { tab.key_up(key) }
}

// It plays carefully until the fox has a feather, or with `is_carrying: false`, until it hasn't.
pub fn play_until_carrying(tab: BrowserTab, edit raid: Raid, is_carrying: Bool = true) {
  play(tab, edit raid, now => {
    if now.world.hunt.is_carrying() == is_carrying { none } else { heading_for(now.world, true) }
  })
}

// The fox runs straight at the birds, in the page's first raid.
pub fn lose_raid(tab: BrowserTab) {
  var raid = Raid(1000)
  play(tab, edit raid, now => heading_for(now.world, false))
  expect tab.texts(css(".raid-card h2")) == ["Raid lost: the third alarm"]
}
