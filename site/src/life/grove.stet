// The dead trees. Each has one perch, at its very top.
import shading { Vec2, random, smoothstep, vec2 }

const seconds_to_rise: F32 = 0.7
const seconds_of_novelty: F32 = 8

// The id is also the perch's number in the ledger, and decides the tree's shape. `age` is in
// seconds. A tree calls for a lookout once, as it reaches its full height, and no bird may take it
// until then.
pub data Tree { id: Int, at: Vec2, age: F32 = 0, has_called: Bool = false }

pub fn Tree.height(self) -> F32 { 8 + random(@id) * 2.2 }

// The spot on the ground that's under the perch, since a tree leans a little.
pub fn Tree.under_perch(self) -> Vec2 { @at + vec2(random(@id + 500) * 2.4 - 1.2, 0) }

// How much of its full size a tree has reached, from 0 to 1.
pub fn Tree.growth(self) -> F32 { smoothstep(-0.1, seconds_to_rise, @age) }

pub fn Tree.is_new(self) -> Bool { @age < seconds_of_novelty }

pub fn Tree.is_due_to_call(self) -> Bool { not @has_called and @growth() == 1 }

pub type Grove { pub readonly trees: List<Tree> = [], next_id: Int = 0 }
  // A tree never moves, and its id is never given to another.
  claim every tree in @trees { @has_planted(tree) }
  claim every method {
    every tree: Tree {
      if (old self).has_planted(tree) { @has_planted(tree) }
    }
  }
  // They're listed in the order that they were planted.
  claim every later in 0..@trees.size {
    every earlier in 0..later { @trees[earlier].id < @trees[later].id }
  }
  // A tree that has called never calls again.
  claim every method {
    every tree in @trees {
      if (old self).has_made_call(tree.id) { tree.has_called }
    }
  }

pub fn Grove.new() -> Grove {
  claim every tree in result.trees { tree.has_called }

  var grove = Grove {}
  for at in [
    vec2(13, 26), vec2(43, 46), vec2(64, 20), vec2(85, 51), vec2(108, 27), vec2(16, 76),
    vec2(108, 66),
  ] {
    invariant every tree in grove.trees { identical(tree.age, 0) }

    grove.add(at)
  }

  // These are grown before there's any bird to hear them.
  grove.step(seconds_of_novelty)
  _ = grove.take_callers()
  grove
}

pub fn Grove.add(edit self, at: Vec2) {
  @trees.push(Tree { id: @next_id, at })
  @next_id += 1
}

pub fn Grove.remove(edit self, id: Int) { @trees.retain(tree => tree.id != id) }

pub fn Grove.step(edit self, seconds: F32) {
  claim @trees.size == old @trees.size and every k, before in old @trees {
    identical(@trees[k], Tree { ..before, age: before.age + seconds })
  }

  for edit tree in @trees { tree.age += seconds }
}

// The trees that have just reached their full height, in the order that they were planted.
pub fn Grove.take_callers(edit self) -> List<Tree> {
  claim identical(result, old @trees.filter(tree => tree.is_due_to_call()))
  claim @trees.size == old @trees.size and every k, before in old @trees {
    identical(@trees[k], Tree { ..before, has_called: before.has_called or before.growth() == 1 })
  }

  callers = @trees.filter(tree => tree.is_due_to_call())
  for edit tree in @trees {
    if tree.is_due_to_call() { tree.has_called = true }
  }

  callers
}

pub spec fn Grove.has(self, id: Int) -> Bool {
  any tree in @trees { tree.id == id }
}

// The tree is standing and has made its call, so a bird may take it.
pub spec fn Grove.has_made_call(self, id: Int) -> Bool {
  any tree in @trees { tree.id == id and tree.has_called }
}

// The trees are the same, and those at full height have all called, but no others.
pub spec fn Grove.has_made_calls_since(self, before: Grove) -> Bool {
  @trees.size == before.trees.size and every k, tree in @trees {
    tree.id == before.trees[k].id
      and tree.has_called == (before.trees[k].has_called or tree.growth() == 1)
  }
}

// The tree has been given its id, and if it's still standing then this is where.
pub spec fn Grove.has_planted(self, tree: Tree) -> Bool {
  tree.id < @next_id
    and every standing in @trees { standing.id != tree.id or identical(standing.at, tree.at) }
}

pub fn Grove.find(self, id: Int) -> Tree? { @trees.first_where(tree => tree.id == id) }

pub fn Grove.is_near(self, at: Vec2, gap: F32) -> Bool {
  @trees.any(tree => (tree.at - at).length() < gap)
}
