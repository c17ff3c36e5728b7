// A permit as the office posts it, and how its route becomes a saved one. These types are apart
// from the saved ones, so that older permits still open when the rules for new ones get stricter.
import json { Json }
import ./bridges { Bridge, BridgeName, Lanes, Miles, Place, Road, Route, RouteOf }
import ./characters { forces_direction, has_control, is_blank, is_hyphen }
import ./permits { PermitNumber }

// A name that an officer can match to a bridge.
pub type ReadableName = BridgeName
  where not it.chars.all(c => is_blank(c)), "can't be just spaces and invisible marks",
    not has_control(it), "can't have a control character",
    not forces_direction(it), "can't have a mark that forces its direction"

// This can't inherit its last two messages from a type that it shares with ReadableName. A parent's
// rules are tested first, and a text that's also too long or blank has to be told that.
pub type ReadableRoad = Road
  where not it.chars.all(c => is_blank(c) or is_hyphen(c)),
    "can't be just spaces, hyphens and invisible marks",
    not has_control(it), "can't have a control character",
    not forces_direction(it), "can't have a mark that forces its direction"

// A u8 would refuse a speed of 300 with "must be 0 to 255".
pub type PostedSpeed = Int where bridges.min_speed_mph <= it <= bridges.max_speed_mph
pub type PostedEscorts = Int where 0 <= it <= bridges.max_escorts

// A field of type Milepost would also take a number in quotes.
pub type PostedMilepost = json.Number
  where bridges.read_milepost(it.source) is not none,
    "must be 0 to 9999.999, with at most three decimals"

pub data PostedBridge is Json {
  name: ReadableName,
  speed_mph: PostedSpeed,
  lanes: Lanes,
  escorts: PostedEscorts,
  road: ReadableRoad?,
  milepost: PostedMilepost?,
}

pub type PostedRoute = RouteOf<PostedBridge>

pub data PostedPermit is Json { number: PermitNumber, expires_at: Moment, route: PostedRoute }

// A route that may be saved. A `where` can't say which bridge is at fault, so a request is read as
// a PostedRoute.
pub type CheckedRoute = PostedRoute where missing_field(it) is none

// Either every bridge has a road and a milepost, or none has either. If not, this returns the first
// that's missing, as in "[1].road".
pub fn missing_field(posted: [PostedBridge]) -> Text? {
  claim (result is none)
    == (posted.all(it => it.road is not none and it.milepost is not none)
      or posted.all(it => it.road is none and it.milepost is none))

  if posted.all(it => it.road is none and it.milepost is none) { return none }
  index = try posted.find_where(it => it.road is none or it.milepost is none)
  if posted[index].road is none { "[{index}].road" } else { "[{index}].milepost" }
}

pub fn to_route(posted: CheckedRoute) -> Route {
  claim result.size == posted.size
  claim every i in 0..posted.size {
    result[i].name == posted[i].name
      and result[i].speed_mph == posted[i].speed_mph
      and identical(result[i].lanes, posted[i].lanes)
      and result[i].escorts == posted[i].escorts
      and result[i].place?.road == posted[i].road
      and if posted[i].milepost is some(number) {
        result[i].place?.milepost == Miles.read(number.source)
      }
  }

  posted.map(it => Bridge {
    name: it.name,
    speed_mph: u8(it.speed_mph),
    lanes: it.lanes,
    escorts: u8(it.escorts),
    place: it.place().map(place => Box.of(place)),
  })
}

fn PostedBridge.place(self) -> Place? {
  Place { road: try @road, milepost: try bridges.read_milepost((try @milepost).source) }
}
