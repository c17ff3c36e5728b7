// The kinds of character that get special treatment in a permit's number, a name or a road.
import unicode

pub fn is_blank(c: Char) -> Bool { c.is_space() or unicode.is_default_ignorable(c) }

// A plain hyphen, or one of those that a document may have in its place.
pub fn is_hyphen(c: Char) -> Bool { c is '-' | '\u{2010}'..='\u{2013}' | '\u{2212}' }

pub fn has_control(text: Str) -> Bool { text.chars.any(c => is_control(c)) }

fn is_control(c: Char) -> Bool {
  c is '\u{0}'..='\u{1f}' | '\u{7f}'..='\u{9f}' and c is not '\t' | '\n' | '\r'
}

pub fn forces_direction(text: Str) -> Bool {
  text.chars.any(c => c is '\u{202a}'..='\u{202e}' | '\u{2066}'..='\u{2069}')
}
