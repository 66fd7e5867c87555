// How the drawings move from one winter or age to another.

// A whole `year` is New Year's Day in the winter that starts in that year, and a whole `age` is a
// birthday. `alignment` runs from 0, where the year is drawn, to 1, where the age is.
pub data Instant { year: F64, age: F64, alignment: F64 }

// How long a year takes to go by.
pub const step_time = 1600ms

pub fn Instant.within(self, first: Int, last: Int) -> Instant {
  Instant { ..self, year: @year.clamp(F64(first), F64(last)) }
}

pub fn Instant.toward(self, goal: Instant, milliseconds: F64) -> Instant {
  step = milliseconds / F64(step_time.ms())
  Instant {
    year: approach(@year, goal.year, step),
    age: approach(@age, goal.age, step),
    alignment: approach(@alignment, goal.alignment, 1.5 * step),
  }
}

pub fn Instant.aligned(self) -> F64 { ease(@alignment, 0.0, 1.0) }

// It hurries while there's more than one to go, so that only the last year plays out in full.
fn approach(from: F64, to: F64, step: F64) -> F64 {
  distance = (to - from).abs()
  stride = step * (1.0 + 8.0 * max(distance - 1.0, 0.0))
  if stride >= distance { to } else if to > from { from + stride } else { from - stride }
}

pub fn mix(from: F64, to: F64, share: F64) -> F64 { from + (to - from) * share }

// Rises smoothly from 0 at `start` to 1 at `end`.
pub fn ease(value: F64, start: F64, end: F64) -> F64 {
  share = ((value - start) / (end - start)).clamp(0.0, 1.0)
  share * share * (3.0 - 2.0 * share)
}

pub fn whole(value: F64) -> Int { value.floor().to_int() else panic("not a finite number") }

expect approach(2026.0, 2027.0, 0.25) == 2026.25
expect approach(2026.0, 2025.9, 0.25) == 2025.9
expect approach(2026.0, 2023.0, 0.125) == 2023.875
