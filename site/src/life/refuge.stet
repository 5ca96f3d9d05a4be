// Where the fox runs after an alarm or a pounce.
import shading { Vec2, vec2 }
import ../rules/clearing { Area, Circle, clearance, squared_distance }
import ../rules/ledger { Ledger }
import ../rules/sight { Eye, Point }
import ./grove { Grove }
import ./land
import ./scrub { Scrub }
import ./watch { sight_by_day }

const shortest_dash = land.to_distance(10)
const daytime_reach = land.to_distance(sight_by_day)
const pace = land.to_distance(1)

// All the ground that the fox can stand on.
const field = Area {
  low: land.to_point(land.keep_inside(vec2(0, 0))),
  high: land.to_point(land.keep_inside(vec2(land.width, land.depth))),
}

// Who is on duty, and where. Unlike the watch, this counts the birds that are still flying up.
pub data Duty { ledger: read Ledger, grove: read Grove }

// The feet of the trees whose birds are on duty.
pub fn Duty.posts(self) -> List<Point> {
  claim every account in @ledger.birds {
    every tree in @grove.trees {
      if account.perch() == tree.id { result.has(land.to_point(tree.at)) }
    }
  }

  claim every post in result {
    any tree in @grove.trees {
      post == land.to_point(tree.at) and any account in @ledger.birds { account.perch() == tree.id }
    }
  }

  @grove.trees.filter(tree => @ledger.is_taken(tree.id)).map(tree => land.to_point(tree.at))
}

// The fox has got there once it's within `leeway` paces.
pub data Refuge { at: Vec2, leeway: F32 }

// It runs for a large bush, or for unwatched ground if there are no bushes.
pub fn choose(fox: Vec2, flock: Vec2, scrub: Scrub, duty: Duty) -> Refuge {
  if scrub.bushes.min_by(bush => cost_of_dash(fox, bush.at, flock) - bush.radius * 4)
      is some(bush) {
    return Refuge { at: bush.at, leeway: 0.3 }
  }

  spot = open_ground(land.to_point(fox), duty.posts(), at => cost_of_dash(fox, at, flock))

  // The gold may begin at the very next point, so it mustn't stop short.
  Refuge { at: land.from_point(spot), leeway: 0.02 }
}

// The best refuge is a short dash off, and away from the flock.
fn cost_of_dash(from: Vec2, to: Vec2, flock: Vec2) -> F32 {
  ((to - from).length() - 15).abs() - min((to - flock).length(), 36) * 1.3
}

// Of the spots that have a pace to spare, it takes the one that costs least. If there's none, it
// makes do with any sliver of ground that's far enough off, and then with the least watched.
fn open_ground(fox: Point, posts: [Point], cost: fn(Vec2) -> F32) -> Point {
  claim is_refuge(result, fox, posts)

  watched = posts.map(post => Circle { center: post, radius: daytime_reach })
  unfit = watched + [Circle { center: fox, radius: shortest_dash }]
  cramped = unfit.map(circle => Circle { ..circle, radius: circle.radius + pace })
  roomy = every_pace().filter(spot => clearance(spot, cramped) > 0)
  if roomy.min_by(spot => cost(land.from_point(spot))) is some(spot) { return spot }

  // The circles say the same as the rule for sight.
  prove every spot: Point { (clearance(spot, watched) > 0) == is_unwatched(spot, posts) }
  prove every spot: Point { (clearance(spot, unfit) > 0) == is_safe(spot, fox, posts) }

  sliver = field.clearest(unfit)
  if clearance(sliver, unfit) > 0 { return sliver }
  farthest = field.clearest(watched)
  prove every spot: Point {
    if clearance(spot, watched) <= clearance(farthest, watched) {
      is_no_farther(spot, farthest, posts)
    }
  }

  farthest
}

fn every_pace() -> List<Point> {
  List.filled_by(land.width * land.depth, k => {
    Point { x: field.low.x + k % land.width * pace, y: field.low.y + k / land.width * pace }
  })
}

// ## What makes a refuge

pub spec fn is_refuge(refuge: Point, fox: Point, posts: [Point]) -> Bool {
  field.has(refuge)
    // It's never on watched ground, if there's any other.
    and (every spot: Point {
      if field.has(spot) and is_unwatched(spot, posts) { is_unwatched(refuge, posts) }
    })
    // It's unwatched and a dash away. Or else no spot is, and none is farther from the guard.
    and (is_safe(refuge, fox, posts) or every spot: Point {
      if field.has(spot) {
        not is_safe(spot, fox, posts) and is_no_farther(spot, refuge, posts)
      }
    })
}

spec fn is_safe(spot: Point, fox: Point, posts: [Point]) -> Bool {
  is_unwatched(spot, posts) and squared_distance(spot, fox) > Int(shortest_dash) * shortest_dash
}

spec fn is_unwatched(spot: Point, posts: [Point]) -> Bool {
  every post in posts {
    not sight.has_clear_view(Eye { at: post, reach: daytime_reach }, spot, [])
  }
}

// Some post is at least as near to the spot as any is to the refuge.
spec fn is_no_farther(spot: Point, refuge: Point, posts: [Point]) -> Bool {
  every post in posts {
    any other in posts {
      squared_distance(spot, other) <= squared_distance(refuge, post)
    }
  }
}
