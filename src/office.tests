import ./model

fn is_accepted(name: Str) -> Bool {
  bridge = "\{\"name\":{json.quote(name)},\"speed_mph\":45,\"lanes\":[1],\"escorts\":0}"
  permit = "\{\"number\":\"OS-1\",\"expires_at\":\"2027-03-05T17:00:00Z\",\"route\":[{bridge}]}"
  json.try_decode<NewPermit>(permit) is not none
}

test "every character, alone or inside a name, is accepted just if the name can be read" {
  set_time_limit(120s)
  var wrong = List<Text>()
  for code in 0..=0x10ffff {
    c = Char.of(u32(code)) else continue
    for name in ["{c}", "A{c}B"] {
      if is_accepted(name) != model.can_be_read(name) { wrong.push(code.hex(4)) }
    }
  }

  expect wrong == []
}
