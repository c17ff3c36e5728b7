// A route's bridges, and the conditions for crossing each. The sizes are generous limits of this
// server's own.
import json { Json }
import unicode

pub type Speed = Int where 1 <= it <= 200
pub type Escorts = Int where 0 <= it <= 100

// Lanes are counted from the right, in the direction of travel.
pub type Lane = u8 where 1 <= it <= 32
pub type Lanes = Set<Lane> where it.size > 0, "must allow at least one lane"

// A saved permit may have any such name, but a new one needs a ReadableName.
pub type BridgeName = Text
  where it.char_count() <= 200 and not unicode.trim(it).is_empty(), "must be 1 to 200 characters"

pub data Bridge is Json { name: BridgeName, speed_mph: Speed, lanes: Lanes, escorts: Escorts }

// The bridges in the order that the load crosses them.
pub type Route = List<Bridge> where it.size <= 5_000, "can have at most 5,000 bridges"

// A name that an officer can match to a bridge.
pub type ReadableName = BridgeName
  where not it.chars.all(c => is_blank(c)), "can't be just spaces and invisible marks",
    not it.chars.any(c => is_control(c)), "can't have a control character",
    not it.chars.any(c => forces_direction(c)), "can't have a mark that forces its direction"

pub fn is_blank(c: Char) -> Bool { c.is_space() or unicode.is_default_ignorable(c) }

fn is_control(c: Char) -> Bool {
  c is '\u{0}'..='\u{1f}' | '\u{7f}'..='\u{9f}' and c is not '\t' | '\n' | '\r'
}

fn forces_direction(c: Char) -> Bool { c is '\u{202a}'..='\u{202e}' | '\u{2066}'..='\u{2069}' }

// A route as the office posts it. It's a type of its own, so that older permits still open.
pub data NewBridge is Json { name: ReadableName, speed_mph: Speed, lanes: Lanes, escorts: Escorts }
pub type NewRoute = List<NewBridge> where it.size <= 5_000, "can have at most 5,000 bridges"

pub fn to_route(posted: NewRoute) -> Route {
  claim result.size == posted.size
  claim every i in 0..posted.size {
    result[i].name == posted[i].name
      and result[i].speed_mph == posted[i].speed_mph
      and identical(result[i].lanes, posted[i].lanes)
      and result[i].escorts == posted[i].escorts
  }

  posted.map(it => Bridge {
    name: it.name,
    speed_mph: it.speed_mph,
    lanes: it.lanes,
    escorts: it.escorts,
  })
}
