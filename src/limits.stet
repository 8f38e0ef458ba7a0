// The carrier's size limits, in units.

// A part has to have room for a character that takes two units.
pub type Limit = Int where it >= 2, "must be at least 2"

// `single` is for a message of one part. Each part of a longer message gives up some room to a
// header, and holds `multi`.
pub data Sizes { single: Limit, multi: Limit } where multi <= single

pub data Limits { basic: Sizes, unicode: Sizes }

pub const standard = Limits {
  basic: Sizes { single: 160, multi: 153 },
  unicode: Sizes { single: 70, multi: 67 },
}
