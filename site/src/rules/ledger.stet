// The flock's books: where every seed is, what each bird has in its crop, and who is on duty.
// Other modules can only change a Ledger through these methods, so its rules hold whatever they do.

pub const crop_size = 12
pub const full_crop = 11
pub const patch_size = 16

pub type Reserve = Int where 0 <= it <= crop_size
pub type Margin = Int where 1 <= it <= crop_size
pub type Seeds = Int where 0 <= it <= patch_size

// A turn of duty lasts from the moment that a bird volunteers until it stands down.
pub data Turn { perch: Int, eaten_before: Int }

// One bird's entry. `eaten` counts all the seeds that it has ever taken from the field.
pub data Account { reserve: Reserve, margin: Margin, eaten: Int = 0, turn: Turn? = none }

pub fn Account.perch(self) -> Int? { @turn?.perch }

pub fn Account.is_full(self) -> Bool { @reserve >= max(full_crop, @margin) }

pub fn Account.can_keep_watch(self) -> Bool { @reserve >= @margin }

// `ripened` counts all the seeds that the field has ever held.
pub type Ledger {
  pub readonly patches: List<Seeds>,
  pub readonly birds: List<Account>,
  pub readonly ripened: Int,
}
  // Every seed that has ripened is either still lying there, or was eaten by exactly one bird.
  claim @patches.sum() + @birds.sum(bird => bird.eaten) == @ripened
  // Nobody is on duty below its safety margin, and nobody on duty has eaten since volunteering.
  claim every bird in @birds {
    if bird.turn is some(turn) {
      bird.reserve >= bird.margin and bird.eaten == turn.eaten_before
    }
  }
  // No two birds share a perch.
  claim every i, a in @birds {
    every j, b in @birds { i == j or a.perch() is none or a.perch() != b.perch() }
  }
  // Whatever is added later, no bird or patch is ever dropped, and no margin is ever moved.
  claim every method {
    @patches.size == old @patches.size
      and @birds.size >= old @birds.size
      and every id, before in old @birds { @birds[id].margin == before.margin }
  }
  // Only `eat` takes a seed from the field, counts one as eaten, or adds one to a crop.
  claim every method except [eat] {
    (every patch, before in old @patches { @patches[patch] >= before })
      and every id, before in old @birds {
        @birds[id].eaten == before.eaten and @birds[id].reserve <= before.reserve
      }
  }
  // Only `ripen` adds a seed to the field, or counts one as ripened.
  claim every method except [ripen] {
    @ripened == old @ripened and every patch, before in old @patches { @patches[patch] <= before }
  }
  // Only `volunteer` starts a turn of duty, or changes one.
  claim every method except [volunteer] {
    every id, before in old @birds { @birds[id].turn is none or @birds[id].turn == before.turn }
  }

pub fn Ledger.new(patches: [Seeds]) -> Ledger {
  claim result.patches == patches and result.birds.is_empty()

  Ledger { patches, birds: [], ripened: patches.sum() }
}

pub fn Ledger.add_bird(edit self, reserve: Reserve, margin: Margin) {
  claim @birds == old @birds + [Account { reserve, margin }]
  claim @patches == old @patches

  @birds.push(Account { reserve, margin })
}

// Adds one seed to a patch, if it has room.
pub fn Ledger.ripen(edit self, patch: Size) {
  require patch < @patches.size
  claim @patches[patch] == min(old @patches[patch] + 1, patch_size)
  claim @ripened == old @ripened + @patches[patch] - old @patches[patch]
  claim are_same_except(@patches, old @patches, patch) and @birds == old @birds

  if @patches[patch] == patch_size { return }
  @patches[patch] += 1
  @ripened += 1
}

// Moves one seed from a patch to a bird's crop, and returns whether it could.
pub fn Ledger.eat(edit self, bird: Size, patch: Size) -> Bool {
  require bird < @birds.size and patch < @patches.size
  spec before = old @birds[bird]
  claim result == (before.turn is none and before.reserve < crop_size and old @patches[patch] > 0)
  claim if not result { identical(self, old self) }
  claim if result {
    @patches[patch] == old @patches[patch] - 1
      and @birds[bird].reserve == before.reserve + 1
      and @birds[bird].eaten == before.eaten + 1
  }

  claim are_same_except(@patches, old @patches, patch)
  claim are_same_except(@birds, old @birds, bird) and @birds[bird].turn == before.turn

  account = @birds[bird]
  if account.turn is not none or account.reserve == crop_size or @patches[patch] == 0 {
    return false
  }

  @patches[patch] -= 1
  @birds[bird].reserve += 1
  @birds[bird].eaten += 1
  true
}

// Uses up one seed of a bird's reserve. A sentry that this takes below its margin stands down.
pub fn Ledger.digest(edit self, bird: Size) {
  require bird < @birds.size
  spec before = old @birds[bird]
  claim @birds[bird].reserve == max(before.reserve - 1, 0) and @birds[bird].margin == before.margin
  claim @birds[bird].turn == (if before.reserve > before.margin { before.turn } else { none })
  claim are_same_except(@birds, old @birds, bird) and @patches == old @patches

  edit account = @birds[bird]
  account.reserve = max(account.reserve - 1, 0)
  if account.reserve < account.margin { account.turn = none }
}

// Puts a bird on duty if it's full and the perch is free, and returns whether it did. One that's
// called needn't be full, but no call takes it up below its margin.
pub fn Ledger.volunteer(edit self, bird: Size, perch: Int, is_called: Bool = false) -> Bool {
  require bird < @birds.size
  spec before = old @birds[bird]
  spec is_free = every other in old @birds { other.perch() != perch }
  claim result
    == (before.turn is none
      and (is_called or before.reserve >= full_crop)
      and before.reserve >= before.margin
      and is_free)
  claim if result { @birds[bird].perch() == perch } else { identical(self, old self) }
  claim @birds[bird].reserve == before.reserve and @birds[bird].margin == before.margin
  claim are_same_except(@birds, old @birds, bird) and @patches == old @patches

  account = @birds[bird]
  is_fed_enough = if is_called { account.can_keep_watch() } else { account.is_full() }
  if account.turn is not none or not is_fed_enough or @is_taken(perch) { return false }
  @birds[bird].turn = Turn { perch, eaten_before: account.eaten }
  true
}

pub fn Ledger.stand_down(edit self, bird: Size) {
  require bird < @birds.size
  claim @birds[bird] == Account { ..old @birds[bird], turn: none }
  claim are_same_except(@birds, old @birds, bird) and @patches == old @patches

  @birds[bird].turn = none
}

pub fn Ledger.is_taken(self, perch: Int) -> Bool { @birds.any(bird => bird.perch() == perch) }

pub spec fn Ledger.has_only_ripened(self, before: Ledger) -> Bool {
  @birds == before.birds
    and @patches.size == before.patches.size
    and every patch, seeds in @patches { seeds >= before.patches[patch] }
}

pub spec fn are_same_except<T>(now: [T], before: [T], changed: Int) -> Bool {
  now.size == before.size
    and every k in 0..now.size { k == changed or identical(now[k], before[k]) }
}
