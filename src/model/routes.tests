// A bridge as the office posts it, and generated routes of them.
import json { Json }

pub data PostedBridge {
  name: Text,
  speed_mph: Int,
  lanes: List<Int>,
  escorts: Int,
  road: Text? = none,
  milepost: json.Number? = none,  // with no trailing zeros
}

pub PostedBridge is Json

type Speed = Int where 1 <= it <= 200
type Lane = Int where 1 <= it <= 32
type Escorts = Int where 0 <= it <= 100

// How a bridge differs from the one before it. Bridges that were drawn one by one would seldom
// match, or differ in just one condition.
type Difference = same | lanes_reordered | speed(Speed) | lane(Lane) | escorts(Escorts)

table Naming | prefix: Str {
  plain      | "Creek "
  markup     | "</h2><dd>5 mph &amp; "
  quoted     | "Río \"A\",\nO'Hare "
  formula    | "=1+"
  repeated   | ""
}

// There are few roads and mileposts, so that a route often comes back to one.
pub table Road | spelling: Str {
  interstate   | "I-80"
  spaced       | "i 80"
  typeset      | "I\u{2011}80"
  shorter      | "I-8"
  markup       | "=\"Río\" </b>&amp;"
  divided      | "I-8-0"
}

pub table Milepost | text: Str {
  zero             | "0"
  least            | "0.001"
  nine             | "9"
  ten              | "10"
  past_ten         | "10.05"
  eleven           | "11"
  most             | "9999.999"
}

pub type Steps = List<(Difference, Naming, Road, Milepost)> where it.size <= 30
pub data RouteRecipe { steps: Steps, has_roads: Bool }

pub fn route_from(recipe: RouteRecipe) -> List<PostedBridge> {
  var route = List<PostedBridge>()
  var bridge = PostedBridge { name: "Creek", speed_mph: 45, lanes: [10, 2], escorts: 1 }
  for index, (difference, naming, road, milepost) in recipe.steps {
    if recipe.has_roads {
      bridge.road = road.spelling
      bridge.milepost = json.Number.of(milepost.text)
    }

    if naming is not :repeated { bridge.name = "{naming.prefix}{index}" }
    match difference {
      :same => {}
      :lanes_reordered => bridge.lanes.reverse()
      :speed(speed) => bridge.speed_mph = speed
      :escorts(escorts) => bridge.escorts = escorts
      :lane(lane) if bridge.lanes.has(lane) and bridge.lanes.size > 1 => {
        bridge.lanes.retain(it => it != lane)
      }
      :lane(lane) => bridge.lanes.push_unique(lane)
    }

    route.push(bridge)
  }

  route
}
