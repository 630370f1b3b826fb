// The quantities that the whole program shares.

// Several times the largest reservoir on Earth.
pub const max_volume = 1_000_000_000_000

// Whole cubic meters, so that shares can add up exactly.
pub type Volume = Int where 0 <= it <= max_volume
pub type PositiveVolume = Int where 1 <= it <= max_volume

pub type Name = Text where 1 <= it.char_count() <= 100
