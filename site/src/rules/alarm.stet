// An Alarm is the only thing that puts the flock to flight. Its fields can't be written by other
// modules, so the only way to get one is to have a clear line of sight to the fox.
import ./sight { Cover, Eye, Point }

pub type Alarm { pub readonly caller: Point, pub readonly fox: Point }

pub fn Alarm.raise(eye: Eye, fox: Point, scrub: [Cover]) -> Alarm? {
  claim (result is not none) == sight.has_clear_view(eye, fox, scrub)
  claim if result is some(alarm) { alarm.caller == eye.at and alarm.fox == fox }

  if eye.sees(fox, scrub) { Alarm { caller: eye.at, fox } } else { none }
}
