// A route's bridges, and the conditions for crossing each. The sizes are generous limits of this
// server's own.
import json { Json }
import unicode

pub type Speed = u8 where 1 <= it <= 200
pub type Escorts = u8 where 0 <= it <= 100

// Lanes are counted from the right, in the direction of travel.
pub type Lane = u8 where 1 <= it <= 32
pub type Lanes = Set<Lane> where it.size > 0, "must allow at least one lane"

// A saved permit may have any such name, but a new one needs a ReadableName.
pub type BridgeName = Text
  where it.char_count() <= 200 and not unicode.trim(it).is_empty(), "must be 1 to 200 characters"

// A saved permit may have any such road, but a new one needs a ReadableRoad.
pub type Road = Text where it.char_count() <= 40, "can have at most 40 characters"

pub type Miles = Decimal(3)
pub type Milepost = Miles where 0 <= it <= 9999.999

pub fn read_milepost(number: Str) -> Milepost? { Milepost.of(try Miles.read(number)) }

pub fn miles_text(miles: Miles) -> Text { miles.text().without_trailing_zeros() }

// Where a bridge is.
pub data Place { road: Road, milepost: Milepost }

// If a Bridge grew, a server that an earlier release had filled would have too little memory left
// for pages and logins. So its numbers are bytes, and its place is in a Box.
pub data Bridge is Json {
  name: BridgeName,
  speed_mph: Speed,
  lanes: Lanes,
  escorts: Escorts,
  place: Box<Place>? = none,
}

// The bridges in the order that the load crosses them.
pub type Route = List<Bridge> where it.size <= 5_000, "can have at most 5,000 bridges"

// A name that an officer can match to a bridge.
pub type ReadableName = BridgeName
  where not it.chars.all(c => is_blank(c)), "can't be just spaces and invisible marks",
    not it.chars.any(c => is_control(c)), "can't have a control character",
    not it.chars.any(c => forces_direction(c)), "can't have a mark that forces its direction"

pub type ReadableRoad = Road
  where not it.chars.all(c => is_blank(c) or is_hyphen(c)),
    "can't be just spaces, hyphens and invisible marks",
    not it.chars.any(c => is_control(c)), "can't have a control character",
    not it.chars.any(c => forces_direction(c)), "can't have a mark that forces its direction"

pub fn is_blank(c: Char) -> Bool { c.is_space() or unicode.is_default_ignorable(c) }

// A plain hyphen, or one of those that a document may have in its place.
pub fn is_hyphen(c: Char) -> Bool { c is '-' | '\u{2010}'..='\u{2013}' | '\u{2212}' }

fn is_control(c: Char) -> Bool {
  c is '\u{0}'..='\u{1f}' | '\u{7f}'..='\u{9f}' and c is not '\t' | '\n' | '\r'
}

fn forces_direction(c: Char) -> Bool { c is '\u{202a}'..='\u{202e}' | '\u{2066}'..='\u{2069}' }

// A u8 would refuse a speed of 300 with "must be 0 to 255".
pub type PostedSpeed = Int where 1 <= it <= 200
pub type PostedEscorts = Int where 0 <= it <= 100

// A field of type Milepost would also take a number in quotes.
pub type PostedMilepost = json.Number
  where read_milepost(it.source) is not none, "must be 0 to 9999.999, with at most three decimals"

// A route as the office posts it. It's a type of its own, so that older permits still open.
pub data NewBridge is Json {
  name: ReadableName,
  speed_mph: PostedSpeed,
  lanes: Lanes,
  escorts: PostedEscorts,
  road: ReadableRoad?,
  milepost: PostedMilepost?,
}

pub type PostedRoute = List<NewBridge> where it.size <= 5_000, "can have at most 5,000 bridges"

// A route that may be saved. A `where` can't say which bridge is at fault, so a request is read as
// a PostedRoute.
pub type NewRoute = PostedRoute where missing_field(it) is none

// Either every bridge has a road and a milepost, or none has either. If not, this returns the first
// that's missing, as in "[1].road".
pub fn missing_field(posted: [NewBridge]) -> Text? {
  claim (result is none)
    == (posted.all(it => it.road is not none and it.milepost is not none)
      or posted.all(it => it.road is none and it.milepost is none))

  if posted.all(it => it.road is none and it.milepost is none) { return none }
  index = try posted.find_where(it => it.road is none or it.milepost is none)
  if posted[index].road is none { "[{index}].road" } else { "[{index}].milepost" }
}

pub fn to_route(posted: NewRoute) -> Route {
  claim result.size == posted.size
  claim every i in 0..posted.size {
    result[i].name == posted[i].name
      and result[i].speed_mph == posted[i].speed_mph
      and identical(result[i].lanes, posted[i].lanes)
      and result[i].escorts == posted[i].escorts
      and result[i].place?.road == posted[i].road
      and if posted[i].milepost is some(number) {
        result[i].place?.milepost == Miles.read(number.source)
      }
  }

  posted.map(it => Bridge {
    name: it.name,
    speed_mph: u8(it.speed_mph),
    lanes: it.lanes,
    escorts: u8(it.escorts),
    place: it.place().map(place => Box.of(place)),
  })
}

fn NewBridge.place(self) -> Place? {
  Place { road: try @road, milepost: try read_milepost((try @milepost).source) }
}
