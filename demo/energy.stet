// The stars' kinetic energy, in 64-bit floats.

import ./star { Star }

// The total's last bits depend on this, so it mustn't depend on the number of workers.
pub const stars_per_piece = 1024

pub fn of_star(star: Star) -> F64 {
  (x, y, z) = (F64(star.velocity.x), F64(star.velocity.y), F64(star.velocity.z))
  0.5 * F64(star.mass) * (x * x + y * y + z * z)
}

// Adds it up in a sweep's order, on this thread alone and with none of the scheduler's code.
pub fn total_alone(stars: [Star]) -> F64 {
  decreases stars.size

  if stars.size <= stars_per_piece { return stars.sum(of_star) }
  cut = stars.size.ceil_div(stars_per_piece) / 2 * stars_per_piece
  total_alone(stars[..cut]) + total_alone(stars[cut..])
}

// Writes an energy with 17 significant digits, which is enough to tell any two apart.
pub fn text_of(energy: F64) -> Text {
  for places in 0..=100 {
    text = energy.to_fixed(places)
    digits = text.replace(".", "")
    if digits.size - digits.skip(0, "0") >= 17 { return text }
  }

  // It's zero, or isn't finite.
  energy.to_fixed(16)
}
