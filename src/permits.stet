// An issued permit.
import ./bridges { Route }

const number_characters = ascii_set_where(c => c is 'A'..='Z' | '0'..='9' | '-')

// The number that's printed on the permit. It has one spelling, and is safe in a path.
pub type PermitNumber = Text
  where 1 <= it.size <= 40 and it.bytes.all(c => number_characters.has(c)),
    "must be 1 to 40 capital letters, digits or hyphens"

pub data Permit { route: Route, expires_at: Moment }
