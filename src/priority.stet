// Forward-decay priorities, stored as fixed-point logarithms to base 2.
//
// A record's weight doubles with each half-life that its time is past the landmark. Its priority is
// that weight divided by an exponentially distributed random number. Keeping the highest priorities
// is then the same as drawing records one at a time, each with a chance in proportion to its
// weight (Efraimidis and Spirakis, 2006). As a logarithm, that's the sum of two terms: the number
// of half-lives since the landmark, and the record's luck.
import ./timestamp { Time, max_time }

// The fixed-point number 1.0, which stands for a factor of two.
pub const one = 1 << 24

// In milliseconds. Outside these limits, the arithmetic wouldn't fit in 64 bits. The message for a
// bad --half-life spells them out.
pub const min_half_life = 1000
pub const max_half_life = 3650 * 24 * 60 * 60 * 1000
pub type HalfLife = Int where min_half_life <= it <= max_half_life

// A landmark is a whole number of half-lives since 1970. Moving it therefore changes every priority
// by exactly the same integer, with nothing to round.
const max_landmark = max_time / min_half_life
pub type Landmark = Int where 0 <= it <= max_landmark

const min_luck = -6 * one
const max_luck = 54 * one
pub type Luck = Int where min_luck <= it <= max_luck

// Turns 64 random bits into the random term of a priority.
pub fn luck(bits: u64) -> Luck {
  // This is strictly between 0 and 1, so both logarithms are finite.
  uniform = (F64(bits >> 12) + 0.5) / F64(1 << 52)
  exponential = -uniform.ln()
  scaled = (-exponential.log2() * F64(one)).floor()
  scaled.to_int(min_luck, max_luck) else panic("the logarithm is between -5.2 and 53")
}

// Returns the last landmark at or before this time.
pub fn landmark_at(time: Time, half_life: HalfLife) -> Landmark { time / half_life }

// The priority that a record would have if the landmark never moved, in exact arithmetic.
pub spec fn since_1970(time: Int, luck: Int, half_life: HalfLife) -> Int {
  time * one / half_life + luck
}

// A time may be long before the landmark, since files overlap in time. Its priority is then far
// below zero, and is never clamped, because that would make old records tie.
pub fn of(time: Time, luck: Luck, half_life: HalfLife, landmark: Landmark) -> Int {
  claim result == since_1970(time, luck, half_life) - landmark * one

  whole = landmark_at(time, half_life) - landmark
  fraction = (time % half_life) * one / half_life
  whole * one + fraction + luck
}

// Being newer never counts against a record, and no luck makes up for 61 half-lives.
pub proof fn newer_is_favored(
  older: Time,
  newer: Time,
  a: Luck,
  b: Luck,
  half_life: HalfLife,
  landmark: Landmark,
) {
  require older <= newer

  claim of(older, a, half_life, landmark) <= of(newer, a, half_life, landmark)
  claim if newer - older >= 61 * half_life {
    of(older, a, half_life, landmark) < of(newer, b, half_life, landmark)
  }

  prove if newer - older >= 61 * half_life {
    newer * one / half_life >= (older + 61 * half_life) * one / half_life
  }
}
