// The bounds on one target, and the reason that's given when it's beyond one.

// Beyond a million photons, lgamma's rounding would use up the slack in the highest confidence.
pub const max_photons = 1_000_000

// With a measured background, this bounds the photons counted on source, and those expected there
// from background.
pub const max_on_source = 10_000

// A target gets no limit if its time on source is over this many times its time off.
pub const max_time_ratio = 10.0

// Photons that were counted, over all of a target's segments.
pub type Count = Int where 0 <= it <= max_photons

// In cm² s. No telescope comes near these bounds, which keep a brightness from overflowing.
pub type Exposure = F64 where 1e-40 <= it <= 1e40

// One target that's out of range refuses the whole file.
pub table OutOfRange  | reason: Str {
  staring_photons     | "its counts or its background add up to over a million photons"
  on_source           | "its counts on source add up to over 10,000 photons"
  off_source          | "its counts off source add up to over a million photons"
  measured_background | "over 10,000 photons are expected from its background"
  exposure            | "its exposure isn't between 1e-40 and 1e40 cm² s"
}
