// An issued permit, and whether it's in force.
import unicode
import ./bridges { Route }
import ./characters
import ./stretches { Stretch }

const number_characters = ascii_set_where(c => c is 'A'..='Z' | '0'..='9' | '-')

// The number that's printed on the permit. It has one spelling, and is safe in a path.
pub type PermitNumber = Text
  where 1 <= it.size <= 40 and it.bytes.all(c => number_characters.has(c)),
    "must be 1 to 40 capital letters, digits or hyphens"

// An officer may have typed a number on a phone, or pasted it from a document that has typeset
// hyphens and invisible marks.
pub fn as_printed(typed: Str) -> Text {
  var number = ""
  for c in unicode.trim_where(typed, c => characters.is_blank(c)).chars {
    number.push_char(if characters.is_hyphen(c) { '-' } else { c })
  }

  number.upper_ascii()
}

pub data Permit { route: Route, expires_at: Moment, revoked_at: Moment? = none }

// Only a permit that's in force has stretches to show.
pub type Standing = in_force(List<Stretch>) | revoked(Moment) | expired

pub fn Permit.standing(self, now: Moment) -> Standing {
  claim (result is :revoked(_)) == (@revoked_at is not none)
  claim (result is :in_force(_)) == (@revoked_at is none and now < @expires_at)
  claim if result is :in_force(merged) { stretches.are_right_for(merged, @route) }

  // This ignores `now`, so that setting the clock back can't undo a revocation.
  if @revoked_at is some(moment) { return :revoked(moment) }
  if now >= @expires_at { return :expired }
  :in_force(stretches.merge(@route))
}
