// What an experiment reserves.

// The name of a part of the ranking. It has one spelling, so equal parts have equal names.
pub type Part = Text
  where 1 <= it.size <= 64 and it.bytes.all(c => c is 'a'..='z' | '0'..='9' | '-'),
    "must be 1 to 64 lower-case letters, digits or hyphens"

pub const max_buckets = 1_000

pub type BucketCount = Int
  where 2 <= it <= max_buckets and it % 2 == 0, "must be an even number from 2 to 1000"

pub type Searches = Int where 0 <= it <= 1_000_000_000_000
pub type RestWeeks = Int where 0 <= it <= 52
