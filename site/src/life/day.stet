// The time of day. The flock feeds on through a short moonlit night, when sentries can't see as
// far.
import shading { smoothstep }

const seconds_in_a_day = 300.0
const first_hour = 0.14
pub const sunset: F32 = 0.74

// The share of the day that has passed since sunrise, from 0 to 1.
pub fn hour_at(time: F64) -> F32 { F32((time / seconds_in_a_day + first_hour) % 1.0) }

// This is 0 by day and 1 in the middle of the night.
pub fn darkness_at(hour: F32) -> F32 {
  smoothstep(sunset - 0.02, sunset + 0.08, hour) * smoothstep(1, 0.93, hour)
}
