// What an experiment reserves.

// The name of a part of the ranking. It has one spelling, so equal parts have equal names.
pub type Part = Text
  where 1 <= it.size <= 64 and it.bytes.all(c => c is 'a'..='z' | '0'..='9' | '-'),
    "must be 1 to 64 lower-case letters, digits or hyphens"
