// The sentries that are on their perches, and the ground that they can see.
import shading { Vec2, mix, saturate, smoothstep }
import ../rules/sight { Eye }
import ./grove { Tree }
import ./land
import ./scrub { Scrub }

pub const sight_by_day: F32 = 28
const sight_by_night: F32 = 20
const seconds_to_settle: F32 = 1.6
const seconds_to_fade: F32 = 0.7

// A sentry's view widens as it settles on its perch, and `openness` goes from 0 to 1.
pub data Sentry { bird: Size, tree: Tree, openness: F32 = 0 }

// `departed` has the sentries that have just left. They see nothing, and are only kept so that
// their gold can fade. `turns` counts all the turns of duty that have reached a perch.
pub type Watch {
  pub readonly sentries: List<Sentry> = [],
  pub readonly departed: List<Sentry> = [],
  pub readonly turns: Int = 0,
  farthest_sight: F32 = sight_by_day,
}

pub fn Watch.new() -> Watch { Watch {} }

// `perched` lists the birds that are now at the top of a tree.
pub fn Watch.step(edit self, seconds: F32, perched: [(Size, Tree)], darkness: F32) {
  claim every sentry in @sentries { sentry.is_among(perched) }
  claim every (bird, _) in perched {
    any sentry in @sentries { sentry.bird == bird }
  }

  claim every sentry in @sentries {
    (any before in old @sentries { identical(before.tree, sentry.tree) })
      or any (_, tree) in perched { identical(tree, sentry.tree) }
  }

  @farthest_sight = mix(sight_by_day, sight_by_night, darkness)
  @departed.extend(@sentries.filter(sentry => not sentry.is_among(perched)))
  @sentries.retain(sentry => sentry.is_among(perched))
  for (bird, tree) in perched {
    if @sentries.any(sentry => sentry.bird == bird) { continue }
    @sentries.push(Sentry { bird, tree })
    @turns += 1
  }

  for edit sentry in @sentries {
    sentry.openness = saturate(sentry.openness + seconds / seconds_to_settle)
  }

  for edit sentry in @departed { sentry.openness -= seconds / seconds_to_fade }
  @departed.retain(sentry => sentry.openness > 0)
}

fn Sentry.is_among(self, perched: [(Size, Tree)]) -> Bool {
  perched.any(((bird, tree)) => bird == @bird and tree.id == @tree.id)
}

pub fn Watch.eye_of(self, sentry: Sentry) -> Eye {
  claim result.at == land.to_point(sentry.tree.at)

  reach = @farthest_sight * smoothstep(0, 1, sentry.openness)
  Eye { at: land.to_point(sentry.tree.at), reach: land.to_distance(reach) }
}

// Sight goes both ways, so this is also whether a bird that's there can see a sentry.
pub fn Watch.covers(self, at: Vec2, scrub: Scrub) -> Bool {
  claim result == any sentry in @sentries {
    sight.has_clear_view(@eye_of(sentry), land.to_point(at), scrub.cover)
  }

  point = land.to_point(at)
  @sentries.any(sentry => @eye_of(sentry).sees(point, scrub.cover))
}
