// The quantities that the whole program shares.
import error
import unicode

// Several times the largest reservoir on Earth.
pub const max_volume = 1_000_000_000_000

// Whole cubic meters, so that shares can add up exactly.
pub type Volume = Int where 0 <= it <= max_volume
pub type PositiveVolume = Int where 1 <= it <= max_volume

// Hour 24 is the end of the day.
pub type HourOfDay = Int where 0 <= it <= 24

// One that an older build saved may have white space around it.
pub type Name = Text where 1 <= it.char_count() <= 100
pub type NewName = Name where unicode.trim(it) == it, "can't begin or end with white space"

// A name that's left as it was doesn't stand in the way of a change to another field.
pub fn check_renaming(before: Name, after: Name) {
  if after == before { return }
  _ = error.check_field("name", NewName.of(after), "can't begin or end with white space")
}
