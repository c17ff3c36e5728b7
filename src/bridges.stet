// A route's bridges as they're saved, and the conditions for crossing each. The sizes are generous
// limits of this server's own.
import json { Json }
import unicode

pub const min_speed_mph = 1
pub const max_speed_mph = 200
pub const max_escorts = 100

pub type Speed = u8 where min_speed_mph <= it <= max_speed_mph
pub type Escorts = u8 where 0 <= it <= max_escorts

// Lanes are counted from the right, in the direction of travel.
pub type Lane = u8 where 1 <= it <= 32
pub type Lanes = Set<Lane> where it.size > 0, "must allow at least one lane"

// A saved permit may have any such name, but a new one needs a posted.ReadableName.
pub type BridgeName = Text
  where it.char_count() <= 200 and not unicode.trim(it).is_empty(), "must be 1 to 200 characters"

// A saved permit may have any such road, but a new one needs a posted.ReadableRoad.
pub type Road = Text where it.char_count() <= 40, "can have at most 40 characters"

pub type Miles = Decimal(3)
pub type Milepost = Miles where 0 <= it <= 9999.999

pub fn read_milepost(number: Str) -> Milepost? { Milepost.of(try Miles.read(number)) }

pub fn miles_text(miles: Miles) -> Text { miles.text().without_trailing_zeros() }

// Where a bridge is.
pub data Place { road: Road, milepost: Milepost }

// If a Bridge grew, a server that an earlier release had filled would have too little memory left
// for pages and logins. So its numbers are bytes, and its place is in a Box.
pub data Bridge is Json {
  name: BridgeName,
  speed_mph: Speed,
  lanes: Lanes,
  escorts: Escorts,
  place: Box<Place>? = none,
}

// Saved or posted bridges, in the order that the load crosses them.
pub type RouteOf<T> = List<T> where it.size <= 5_000, "can have at most 5,000 bridges"
pub type Route = RouteOf<Bridge>
