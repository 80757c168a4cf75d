// A float can't hold most decimals, so what's 0 on paper often comes out in its last digits. Left
// there, that would be shown, divided by, or used as a point's weight.

// A difference that's smaller than this share of a number is lost in its last digits.
pub const noise_share = 1e-13

// A limit is stretched by this share of itself, since what's held against it has been through many
// steps, and each adds noise.
const leeway = 1e-9

// Returns 0 if the value is lost in the last digits of a number of this size.
pub fn unless_noise(value: F64, size: F64) -> F64 {
  if value.abs() < noise_share * size.abs() { 0.0 } else { value }
}

// Readings come in whole divisions, so a gap can be exactly at a limit, and noise mustn't tip it
// over.
pub fn lenient(limit: F64) -> F64 { limit * (1.0 + leeway) }
