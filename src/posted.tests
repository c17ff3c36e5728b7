import ./model/names { can_be_read }
import ./model/roads { bare_road }

// `fields` is the JSON of all but a bridge's conditions.
fn is_accepted(fields: Str) -> Bool {
  bridge = "\{{fields},\"speed_mph\":45,\"lanes\":[1],\"escorts\":0}"
  permit = "\{\"number\":\"OS-1\",\"expires_at\":\"2027-03-05T17:00:00Z\",\"route\":[{bridge}]}"
  json.try_decode<PostedPermit>(permit) is not none
}

test "every character, alone or inside a name, is accepted just if the name can be read" {
  set_time_limit(120s)
  var wrong = List<Text>()
  for code in 0..=0x10ffff {
    c = Char.of(u32(code)) else continue
    for name in ["{c}", "A{c}B"] {
      if is_accepted("\"name\":{json.quote(name)}") != can_be_read(name) { wrong.push(code.hex(4)) }
    }
  }

  expect wrong == []
}

test "every character, alone or inside a road, is accepted just if the road can be read" {
  set_time_limit(120s)
  var wrong = List<Text>()
  for code in 0..=0x10ffff {
    c = Char.of(u32(code)) else continue
    for road in ["{c}", "A{c}B"] {
      is_good = can_be_read(road) and bare_road(road) != ""
      if is_accepted("\"name\":\"A\",\"road\":{json.quote(road)},\"milepost\":1") != is_good {
        wrong.push(code.hex(4))
      }
    }
  }

  expect wrong == []
}
