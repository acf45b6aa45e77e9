const rain = `
  {"name": "rain", "from": "2027-01-06T18:00:00Z", "to": "2027-01-07T06:00:00Z",
    "step_minutes": 30, "min_frames": 4, "slot_ms": 8000}
  `

fn refusal(maps: Str) -> Text {
  _ = parse("\{\"maps\": [{maps}]}") catch e { return "{e}" }
  "accepted"
}

test "a map has a frame at each step, including both ends" {
  map = parse("\{\"maps\": [{rain}]}").maps[0]
  expect map.frame_count() == 25
  expect map.time_of(0) == map.from and map.time_of(1) == map.from + 30m
  expect map.time_of(24) == map.to
  expect map.frame_at(map.from) == 0 and map.frame_at(map.to) == 24
  expect map.frame_at(each(map.from - 30m, map.from + 10m, map.to + 30m)) is none
}

test "a show that can't be drawn is refused, with the reason" {
  expect refusal("").contains("at least one map")
  expect refusal("{rain}, {rain}").contains("same name")
  expect refusal(rain.replace("rain", each("", "../up", "-x", "Rain"))).contains("lower-case")
  expect refusal(rain.replace("18:00:00", "18:00:30")).contains("whole minute")
  expect refusal(rain.replace("06:00:00", "06:10:00")).contains("whole number of steps")
  expect refusal(rain.replace("01-07", "01-05")).contains("whole number of steps")
  expect refusal(rain.replace(": 30", ": 0")).contains("step_minutes")
  expect refusal(rain.replace(": 30", ": {Int.max_value()}")).contains("whole number of steps")
  expect refusal(rain.replace(": 4", ": 26")).contains("min_frames is more")
  expect refusal(rain.replace("8000", "24")).contains("1 ms for each frame")
  expect refusal(rain.replace("slot_ms", "slot")).contains("slot")
}

fn rain_with(key_times: Str) -> Text { rain.replace("}", ", \"key_times\": [{key_times}]}") }

const two_keys = `
  {"time": "2027-01-07T06:00:00Z", "hold_ms": 2000}, {"time": "2027-01-06T18:00:00Z", "hold_ms": 500}
  `

test "key times may come in any order, and a hold is 0 if it's left out" {
  map = parse("\{\"maps\": [{rain_with(two_keys.replace(`, "hold_ms": 500`, ""))}]}").maps[0]
  expect map.key_times
    == [KeyTime { time: map.to, hold_ms: 2000 }, KeyTime { time: map.from, hold_ms: 0 }]
  expect parse("\{\"maps\": [{rain_with("")}]}") == parse("\{\"maps\": [{rain}]}")
}

test "a key time that isn't one of the map's, or is repeated, is refused" {
  time = each(
    "06T17:30:00Z",
    "06T18:10:00Z",
    "06T18:00:01Z",
    "07T06:30:00Z",
    "07T06:00:00Z",
    "07T07:00:00+01:00",
  )
  reason = refusal(rain_with(two_keys.replace("06T18:00:00Z", time)))
  expect reason.contains("key_times") and not reason.contains("hold_ms")
}

test "holds can't be negative, and must leave a millisecond for each of the map's frames" {
  expect refusal(rain_with(two_keys.replace("500", each("0", "5975")))) == "accepted"
  hold_ms = each(-1, 5976, Int.max_value(), Int.min_value())
  expect refusal(rain_with(two_keys.replace("500", "{hold_ms}"))).contains("hold_ms")
}

test "a damaged show never panics" (position: u16, new_byte: u8) {
  var text = copy "\{\"maps\": [{each(copy rain, rain_with(two_keys))}]}".bytes
  text[Int(position) % text.size] = new_byte
  show = parse(text) catch _ { return }
  for map in show.maps { expect map.time_of(map.frame_count() - 1) == map.to }
}
