// A route's bridges, and the conditions for crossing each. The sizes are generous limits of this
// server's own.
import json { Json }
import unicode

pub type Speed = Int where 1 <= it <= 200
pub type Escorts = Int where 0 <= it <= 100

// Lanes are counted from the right, in the direction of travel.
pub type Lane = u8 where 1 <= it <= 32
pub type Lanes = Set<Lane> where it.size > 0, "must allow at least one lane"

pub type BridgeName = Text
  where it.char_count() <= 200 and not unicode.trim(it).is_empty(), "must be 1 to 200 characters"

pub data Bridge is Json { name: BridgeName, speed_mph: Speed, lanes: Lanes, escorts: Escorts }

// The bridges in the order that the load crosses them.
pub type Route = List<Bridge> where it.size <= 5_000, "can have at most 5,000 bridges"
